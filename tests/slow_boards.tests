// The stroke that README.md promises in a doze, on boards with slow pins or a late timer.
import random
import ../keymatrix { Event, Grid, Timing }
import ./circuit
import ./runs { Keyboard, jam, key, poll_until, with_stuck_time }

const letter = key(7, 3)

// How long README.md says that a stroke has to last.
fn promised(timing: Timing, longest_scan: Duration, most_late: Duration) -> Duration {
  step = max(timing.scan_every, longest_scan) + most_late
  max(timing.doze_every, step) + timing.debounce + step * 3
}

test promised {
  with_stuck_time, 90us, 0ms   => 33ms
  with_stuck_time, 3600us, 0ms => 40800us
  with_stuck_time, 90us, 4ms   => 45ms
  with_stuck_time, 90us, 10ms  => 63ms
}

// Slows down the grid around it. Each read may be retried, as on a busy bus. Each pause ends at the
// next multiple of `tick`, or as much as `jitter` after that.
type Lag {
  retries: Int = 0,
  tick: Duration = 1us,
  jitter: Duration = 0s,
  rng: random.Rng = random.new(0),
}

// The extremes are what loses a stroke, so they're drawn most often.
fn Lag.up_to(edit self, most: Int) -> Int {
  match @rng.below(4) {
    0 => 0
    1 => @rng.below(most + 1)
    else => most
  }
}

Lag is Grid {
  fn read(edit self) -> u64 {
    for _ in 0..@up_to(@retries) { _ = Grid.read() }
    Grid.read()
  }

  fn pause_until(edit self, time: Duration) -> Grid.pause_until {
    due = max(time, Grid.now()).micros()
    Grid.pause_until((due.round_up(@tick.micros()) + @up_to(@jitter.micros())) * 1us)
  }

  forward drive, now, arm, wait_for_interrupt, disarm
}

// Runs the board with this lag between its scanner and its grid.
fn Lag.events_until(edit self, edit board: Keyboard, end: Duration) -> List<Event> {
  board.grid.set_alarm(end)
  with Grid = edit board.grid {
    with Grid = edit self {
      poll_until(edit board.scanner, end).map(heard => heard.event)
    }
  }
}

// The time of each drive and read, the timer's tick, and the promise in whole milliseconds.
const boards: List<(Duration, Duration, Duration)> = [
  (5us, 1us, 33ms),
  (200us, 1us, 41ms),
  (5us, 4ms, 45ms),
  (5us, 10ms, 63ms),
]

test "a stroke of the promised length arrives with slow pins or a coarse timer" {
  (call_time, tick, length) = boards[each(0..boards.size)]
  var dozing = Keyboard.jammed(call_time: call_time), lag = Lag { tick }
  _ = lag.events_until(edit dozing, 2950ms)
  expect dozing.scanner.is_dozing()
  for start in 0..1000 {
    var board = copy dozing
    from = 3s + start * 100us
    board.grid.hold(letter, from, from + length)
    expect lag.events_until(edit board, from + length + 40ms) == [:press(letter), :release(letter)]
  }
}

test "letting go for the promised time frees a stuck key with slow pins or a coarse timer" {
  (call_time, tick, length) = boards[each(0..boards.size)]
  var dozing = Keyboard.jammed(call_time: call_time), lag = Lag { tick }
  _ = lag.events_until(edit dozing, 2950ms)
  expect dozing.scanner.is_dozing()
  for start in 0..1000 {
    var board = copy dozing
    from = 3s + start * 100us
    board.grid.set_contact(jam, false, from)
    board.grid.set_contact(jam, true, from + length)
    expect lag.events_until(edit board, from + length + 40ms) == [:press(jam)]
  }
}

// Up to 0.1ms, 1ms, 10ms or 100ms, so that any part of the promise can outweigh the others.
fn any_time(edit rng: random.Rng) -> Duration { rng.below(Int(10).pow(2 + rng.below(4))) * 1us }

test "the promise holds with any timing, any stuck keys, and pins and a timer of any speed" (
  seed: u64,
) {
  var rng = random.new(seed)
  for _ in 0..10 { try_a_random_board(edit rng) }
}

fn try_a_random_board(edit rng: random.Rng) {
  timing = Timing {
    scan_every: any_time(edit rng),
    debounce: any_time(edit rng),
    repeat: none,
    sleep_after: any_time(edit rng),
    stuck_after: 1us + any_time(edit rng),
    doze_every: 1us + any_time(edit rng),
  }

  (rows, call_time) = (1 + rng.below(4), 1us + any_time(edit rng) / 10)
  var lag = Lag {
    retries: rng.below(3),
    jitter: any_time(edit rng),
    rng: random.new(u64(rng.below(9999))),
  }

  // At most, a scan drives and reads several rows together, and then each of them.
  longest_scan = call_time * (2 + lag.retries) * (1 + rows)
  length = promised(timing, longest_scan, lag.jitter)
  var board = Keyboard.new("xxx\n".repeat(rows), timing, call_time: call_time)
  switches = List.filled_by(rows * 3, at => key(at / 3, at % 3))
  surely_jammed = switches[rng.below(switches.size)]
  jammed = switches.filter(one => one == surely_jammed or rng.below(5) == 0)
  for one in jammed { board.grid.set_contact(one, true, 0s) }
  for moved in switches {
    while not board.scanner.is_dozing() { _ = lag.events_until(edit board, board.grid.time + 1us) }

    // The worst time to start is during a look, just after the key's row has been read.
    with Grid = edit board.grid { board.scanner.wait() }
    from = board.grid.time + rng.below(longest_scan.micros()) * 1us
    until = from + length
    board.grid.set_contact(moved, not jammed.has(moved), from)
    board.grid.set_contact(moved, jammed.has(moved), until)
    during = lag.events_until(edit board, until)
    is_stuck = board.scanner.is_stuck(moved)
    afterward = lag.events_until(edit board, until + length)
    if jammed.has(moved) {
      expect is_stuck == circuit.reads_closed(jammed.filter(one => one != moved), moved)
    } else if circuit.is_certain(switches, jammed + [moved], moved) {
      expect during + afterward == [:press(moved), :release(moved)]
    }
  }
}
