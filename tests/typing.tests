// Random typing on random grids, judged by what the fingers really did.
import random
import ../keymatrix { Event, Grid, Interval, Key, Repeat, Timing }
import ./circuit
import ./runs { Heard, Keyboard, key }

const longest_bounce = 4ms
const typing_time = 1s

// The debounce time, and a scan on either side of it.
const latency = 5ms + 2200us

// `until` is when the finger lifts. The contact chatters for a while after that.
type Stroke { key: Key, from: Duration, until: Duration, bounce: Duration }

type Session { board: Keyboard, switches: List<Key>, strokes: List<Stroke> }

// Returns a map's drawing, and its switches.
fn random_map(edit rng: random.Rng) -> (Text, List<Key>) {
  var switches = List<Key>(), drawing = ""
  size = 2 + rng.below(4)
  for row in 0..size {
    for column in 0..size {
      has_switch = row == column or rng.below(3) != 0
      if has_switch { switches.push(key(row, column)) }
      drawing.add(if has_switch { "x" } else { "." })
    }

    drawing.add("\n")
  }

  (drawing, switches)
}

fn random_session(seed: u64, stuck_after: Interval? = none) -> Session {
  var rng = random.new(seed)
  (drawing, switches) = random_map(edit rng)
  repeat = Repeat { delay: 20ms, interval: 7ms }
  timing = Timing { repeat, sleep_after: rng.below(3) * 4ms, stuck_after }
  var board = Keyboard.new(drawing, timing, seed), strokes = List<Stroke>()

  // Short rests make loops, and long ones let the scanner sleep.
  longest_rest = 100ms * (1 + rng.below(12))
  for switch in switches {
    var from = rng.below(longest_rest.micros()) * 1us
    while from < typing_time {
      bounce = rng.below(longest_bounce.micros()) * 1us
      until = from + bounce + rng.below(150_000) * 1us
      strokes.push(Stroke { key: switch, from, until, bounce })
      board.grid.hold(switch, from, until, bounce)
      from = until + bounce + rng.below(longest_rest.micros()) * 1us
    }
  }

  Session { board, switches, strokes }
}

// The stroke, if any, that could have had this key's contact closed during the scan before `at`.
fn Session.stroke_at(self, pressed: Key, at: Duration) -> Int? {
  @strokes.find_last_where(stroke => {
    stroke.key == pressed and stroke.from <= at <= stroke.until + stroke.bounce + 100us
  })
}

// Checks a session's events, in order, against what the fingers did and which keys are off.
type Judge { off: Set<Key> = Set(), down: Set<Key> = Set(), pressed_strokes: Set<Int> = Set() }

fn Judge.check(edit self, session: Session, heard: Heard) {
  match heard.event {
    :press(pressed) => {
      stroke = session.stroke_at(pressed, heard.at) else panic("{pressed} is a phantom")
      expect not (@off.has(pressed) or @down.has(pressed) or @pressed_strokes.has(stroke))
      @down.add(pressed)
      @pressed_strokes.add(stroke)
    }
    :repeat(held) => {
      expect @down.has(held) and not @off.has(held)
      expect session.stroke_at(held, heard.at) is not none
    }
    :release(released) => {
      expect @down.has(released)
      _ = @down.swap_remove(released)
    }
  }
}

test "every event is of a real stroke, and each stroke is pressed and released once" (seed: u64) {
  var session = random_session(seed, stuck_after: each(none, some(3ms), some(40ms)))
  var judge = Judge {}
  for heard in session.board.listen_until(typing_time + 1s) { judge.check(session, heard) }
  expect judge.down.is_empty() and session.board.scanner.is_idle()
}

test "keys that go off and on at any moment type nothing while off, and work afterward" (
  seed: u64,
) {
  var session = random_session(seed, stuck_after: each(none, some(40ms)))
  var rng = random.new(~seed), judge = Judge {}
  end = typing_time + 300ms
  while session.board.grid.time < end {
    // A key is often turned off between a scan and the taking of its events.
    if session.board.scanner.next_event() is some(event) {
      judge.check(session, Heard { at: session.board.grid.time, event })
    } else {
      session.board.grid.set_alarm(end)
      session.board.wait_and_scan()
    }

    if rng.below(3) == 0 {
      turned = session.switches[rng.below(session.switches.size)]
      if rng.below(3) == 0 {
        session.board.scanner.turn_off(turned)
        judge.off.add(turned)
      } else {
        session.board.scanner.turn_on(turned)
        _ = judge.off.swap_remove(turned)
      }
    }
  }

  expect judge.down.is_empty()
  for switch in session.switches {
    session.board.scanner.turn_on(switch)
    from = session.board.grid.time
    session.board.grid.hold(switch, from, from + 30ms)
    expect session.board.events_until(from + 50ms)
      == [:press(switch), :repeat(switch), :release(switch)]
  }
}

fn Stroke.moves_between(self, from: Duration, until: Duration) -> Bool {
  [@from, @until].any(start => start <= until and from <= start + @bounce)
}

test "once the contacts are still, certain keys are down and open ones are up" (seed: u64) {
  var session = random_session(seed)
  for tick in 1..typing_time / 5ms {
    at = tick * 5ms
    _ = session.board.listen_until(at)
    if session.strokes.any(stroke => stroke.moves_between(at - latency, at + 2ms)) { continue }

    closed = session.strokes.filter(stroke => stroke.from < at < stroke.until).map(held => held.key)
    for switch in session.switches {
      is_down = session.board.scanner.is_down(switch)
      is_held_back = session.board.scanner.is_held_back(switch)
      if circuit.is_certain(session.switches, closed, switch) { expect is_down }
      expect (is_down or is_held_back) == circuit.reads_closed(closed, switch)
    }
  }
}

test "stuck keys make no ghost, hide no stroke, and work again once they're let go" (seed: u64) {
  var rng = random.new(seed)
  (drawing, switches) = random_map(edit rng)
  timing = Timing { stuck_after: 60ms, sleep_after: rng.below(3) * 4ms }
  var board = Keyboard.new(drawing, timing, seed), jammed = List<Key>()
  for _ in 0..=rng.below(4) { jammed.push_unique(switches[rng.below(switches.size)]) }
  for jam in jammed { board.grid.set_contact(jam, true, rng.below(20_000) * 1us) }
  _ = board.events_until(150ms)
  for switch in switches {
    expect board.scanner.is_dozing()
    if circuit.reads_closed(jammed, switch) {
      expect board.scanner.is_stuck(switch)
      continue
    }

    // A stroke is sure to arrive once it has been clean for 33ms.
    from = board.grid.time + rng.below(25_000) * 1us
    bounce = rng.below(longest_bounce.micros()) * 1us
    board.grid.hold(switch, from, from + bounce + 33ms, bounce)
    is_certain = circuit.is_certain(switches, jammed + [switch], switch)
    expected: List<Event> = if is_certain { [:press(switch), :release(switch)] } else { [] }
    expect board.events_until(from + 70ms) == expected
  }

  off = board.grid.time + rng.below(25_000) * 1us
  for jam in jammed { board.grid.set_contact(jam, false, off) }
  expect board.events_until(off + 33ms) == []
  for jam in jammed {
    from = board.grid.time
    board.grid.hold(jam, from, from + 20ms)
    expect board.events_until(from + 40ms) == [:press(jam), :release(jam)]
  }
}
