// Random typing on random grids, judged by what the fingers really did.
import random
import ../keymatrix { Event, Key, Repeat, Timing }
import ./circuit
import ./runs { Heard, Keyboard, key }

const longest_bounce = 4ms
const typing_time = 1s

// The debounce time, and a scan on either side of it.
const latency = 5ms + 2200us

// `until` is when the finger lifts. The contact chatters for a while after that.
type Stroke { key: Key, from: Duration, until: Duration, bounce: Duration }

type Session { board: Keyboard, switches: List<Key>, strokes: List<Stroke> }

fn random_session(seed: u64) -> Session {
  var rng = random.new(seed), switches = List<Key>(), drawing = ""
  size = 2 + rng.below(4)
  for row in 0..size {
    for column in 0..size {
      has_switch = row == column or rng.below(3) != 0
      if has_switch { switches.push(key(row, column)) }
      drawing.add(if has_switch { "x" } else { "." })
    }

    drawing.add("\n")
  }

  timing = Timing { repeat: Repeat { delay: 20ms, interval: 7ms }, sleep_after: rng.below(3) * 4ms }
  var board = Keyboard.new(drawing, timing, seed), strokes = List<Stroke>()

  // Short rests make loops, and long ones let the scanner sleep.
  longest_rest = 100ms * (1 + rng.below(12))
  for switch in switches {
    var from = rng.below(longest_rest.micros()) * 1us
    while from < typing_time {
      bounce = rng.below(longest_bounce.micros()) * 1us
      until = from + bounce + rng.below(150_000) * 1us
      strokes.push(Stroke { key: switch, from, until, bounce })
      board.grid.hold(switch, from, until, bounce)
      from = until + bounce + rng.below(longest_rest.micros()) * 1us
    }
  }

  Session { board, switches, strokes }
}

// The stroke, if any, that could have had this key's contact closed during the scan before `at`.
fn Session.stroke_at(self, pressed: Key, at: Duration) -> Int? {
  @strokes.find_last_where(stroke => {
    stroke.key == pressed and stroke.from <= at <= stroke.until + stroke.bounce + 100us
  })
}

test "every event is of a real stroke, and each stroke is pressed and released once" (seed: u64) {
  var session = random_session(seed), down = Set<Key>(), pressed_strokes = Set<Int>()
  for heard in session.board.listen_until(typing_time + 1s) {
    match heard.event {
      :press(pressed) => {
        stroke = session.stroke_at(pressed, heard.at) else panic("{pressed} is a phantom")
        expect not down.has(pressed) and not pressed_strokes.has(stroke)
        down.add(pressed)
        pressed_strokes.add(stroke)
      }
      :repeat(held) => expect down.has(held) and session.stroke_at(held, heard.at) is not none
      :release(released) => {
        expect down.has(released)
        _ = down.swap_remove(released)
      }
    }
  }

  expect down.is_empty() and session.board.scanner.is_idle()
}

fn Stroke.moves_between(self, from: Duration, until: Duration) -> Bool {
  [@from, @until].any(start => start <= until and from <= start + @bounce)
}

test "once the contacts are still, certain keys are down and open ones are up" (seed: u64) {
  var session = random_session(seed)
  for tick in 1..typing_time / 5ms {
    at = tick * 5ms
    _ = session.board.listen_until(at)
    if session.strokes.any(stroke => stroke.moves_between(at - latency, at + 2ms)) { continue }

    closed = session.strokes.filter(stroke => stroke.from < at < stroke.until).map(held => held.key)
    for switch in session.switches {
      is_down = session.board.scanner.is_down(switch)
      is_held_back = session.board.scanner.is_held_back(switch)
      if circuit.is_certain(session.switches, closed, switch) { expect is_down }
      expect (is_down or is_held_back) == circuit.reads_closed(closed, switch)
    }
  }
}
