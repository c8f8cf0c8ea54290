import ../keymatrix { Grid, Layout, Scanner, Timing }
import ../simulated { SimulatedGrid }
import ./runs { Keyboard, key }

test "a stroke that bounces is one press and one release" (seed: u64) {
  var board = Keyboard.new("xx \n xx", seed: seed)
  board.grid.hold(key(1, 0), 10ms, 60ms, bounce: 4900us)
  expect board.events_until(15ms) == []
  expect board.events_until(22ms) == [:press(key(1, 0))] and board.scanner.is_down(key(1, 0))
  expect board.events_until(65ms) == []
  expect board.events_until(72ms) == [:release(key(1, 0))] and not board.scanner.is_down(key(1, 0))
}

test "of two strokes that overlap, the first one's end opens the key, unless chatter follows it" {
  (bounce, earliest, latest) = each((0ms, 56, 56), (3ms, 205, 210))
  var board = Keyboard.full(Timing {})
  board.grid.hold(key(0, 0), 10ms, 50ms)
  board.grid.hold(key(0, 0), 48ms, 200ms, bounce)
  heard = board.timeline_until(1s)
  expect heard.map(((_, event)) => event) == [:press(key(0, 0)), :release(key(0, 0))]
  expect heard[0].0 == 16 and earliest <= heard[1].0 <= latest
}

test "a glitch is neither a press nor a release" {
  var board = Keyboard.new("xx")
  board.grid.hold(key(0, 0), 10ms, 14900us)
  board.grid.hold(key(0, 1), 0ms, 30ms)
  board.grid.hold(key(0, 1), 34900us, 90ms)
  expect board.events_until(80ms) == [:press(key(0, 1))]
}

test "the third corner is held back with its ghost, and pressed once the loop opens" (seed: u64) {
  var board = Keyboard.new("xx \n xx", seed: seed)
  board.grid.hold(key(0, 0), 0ms, 200ms, bounce: 3ms)
  board.grid.hold(key(0, 1), 20ms, 100ms, bounce: 3ms)
  board.grid.hold(key(1, 0), 40ms, 200ms, bounce: 3ms)
  expect board.events_until(99ms) == [:press(key(0, 0)), :press(key(0, 1))]
  expect board.scanner.is_held_back(key(1, 0)) and board.scanner.is_held_back(key(1, 1))
  expect not board.scanner.is_held_back(key(0, 0)) and not board.scanner.is_held_back(key(9, 0))

  events = board.events_until(199ms)
  expect events.size == 2 and events.has(:release(key(0, 1))) and events.has(:press(key(1, 0)))
  expect not board.scanner.is_held_back(key(1, 1))
}

test "a key that's let go inside a loop is released when the loop opens" {
  var board = Keyboard.new("xx \n xx")
  board.grid.hold(key(0, 0), 0ms, 40ms)
  for other in [key(0, 1), key(1, 0), key(1, 1)] { board.grid.hold(other, 20ms, 80ms) }
  expect board.events_until(80ms) == [:press(key(0, 0))]
  expect board.events_until(200ms) == [:release(key(0, 0))]
}

test "an empty crossing is never a key, and holds nothing back" {
  var board = Keyboard.new("xx \n x.")
  for held in [key(0, 0), key(0, 1), key(1, 0)] { board.grid.hold(held, 0ms, 1s) }
  expect board.events_until(50ms) == [:press(key(0, 0)), :press(key(0, 1)), :press(key(1, 0))]
  expect not board.scanner.is_held_back(key(1, 1))
}

// A board with four real switches, on which all but (0, 1) are struck.
fn with_three_corners_held() -> Keyboard {
  var board = Keyboard.new("x x \n x x")
  board.grid.hold(key(0, 0), 10ms, 200ms)
  board.grid.hold(key(1, 0), 30ms, 200ms)
  board.grid.hold(key(1, 1), 50ms, 200ms)
  board
}

test "a real switch that the map leaves out makes a phantom press, as README.md warns" {
  var board = with_three_corners_held()
  board.scanner = Scanner.new(Layout.parse("x x \n x ."))
  expect board.timeline_until(200ms)
    == [(16, :press(key(0, 0))), (36, :press(key(1, 0))), (56, :press(key(0, 1)))]
}

test "the same switch makes no phantom if it's in the map, and turned off" {
  var board = with_three_corners_held()
  board.scanner.turn_off(key(1, 1))
  expect board.timeline_until(200ms) == [(16, :press(key(0, 0))), (36, :press(key(1, 0)))]
  expect board.timeline_until(1s) == [(206, :release(key(0, 0))), (206, :release(key(1, 0)))]
}

test "a scan takes one read while the keys are up, and otherwise one for each row with keys" {
  var board = Keyboard.new("xx \n .. \n xx \n xx")
  board.grid.hold(key(0, 0), 9500us, 1s)
  with Grid = edit board.grid {
    for _ in 0..10 { _ = board.scanner.poll() }
  }

  expect board.grid.reads == 10
  _ = board.events_until(20ms)
  before = board.grid.reads
  with Grid = edit board.grid { board.scanner.scan() }
  expect board.grid.reads == before + 3
}

test "a row that has no key is never driven, in a scan or in a sleep" {
  var board = Keyboard.new("x \n . \n x", Timing { sleep_after: 1ms })
  board.grid.hold(key(2, 0), 5ms, 20ms)
  with Grid = edit board.grid {
    while Grid.now() < 10ms { _ = board.scanner.poll() }
    expect Set.of(Grid.drive.calls.map(call => call.args.rows)).keys() == [0b101, 0b001, 0b100]
    expect Grid.wait_for_interrupt called
  }
}

test "a caller that's slow to take events still gets the press, and then its release" {
  var board = Keyboard.new("x")
  board.grid.hold(key(0, 0), 0ms, 20ms)
  with Grid = edit board.grid {
    for tick in 0..50 {
      _ = Grid.pause_until(tick * 1ms)
      board.scanner.scan()
    }
  }

  expect board.events_until(100ms) == [:press(key(0, 0)), :release(key(0, 0))]
}

test "a key that's still held after release_all is debounced and pressed anew" {
  var board = Keyboard.new("x")
  board.grid.hold(key(0, 0), 0ms, 1s)
  expect board.events_until(20ms) == [:press(key(0, 0))]
  board.scanner.release_all()
  expect board.events_until(25ms) == [:release(key(0, 0))]
  expect board.events_until(30ms) == [:press(key(0, 0))]
}

test "time that was counted toward a release doesn't count toward a press after release_all" {
  var board = Keyboard.new("x")
  board.grid.hold(key(0, 0), 0ms, 20ms)
  board.grid.hold(key(0, 0), 23500us, 1s)
  expect board.events_until(23ms) == [:press(key(0, 0))]
  board.scanner.release_all()
  expect board.events_until(29ms) == [:release(key(0, 0))]
  expect board.events_until(30ms) == [:press(key(0, 0))]
}

test "a column that has no key is ignored, even if it floats" {
  var board = Keyboard.new("xx")
  board.grid.hold(key(0, 1), 0ms, 1s)
  board.scanner = Scanner.new(Layout.parse("x."))
  expect board.events_until(20ms) == []
}

test "a wait that breaks is a failure, and the scanner can go on afterward" {
  var board = Keyboard.new("x")
  board.grid.hold(key(0, 0), 0ms, 1s)
  with Grid = edit board.grid {
    Grid.pause_until.answer_next(each(:canceled, :timed_out, :malformed))
    expect board.scanner.poll() fails NoAnswer {}
  }

  expect board.events_until(20ms) == [:press(key(0, 0))]
}

test "on the largest grid, a loop through every row and column is held back until it opens" {
  ring = List.filled_by(64, row => u64(0b11).rotate_left(row))
  layout = Layout.from_masks(ring)
  var board = Keyboard { grid: SimulatedGrid.new(layout), scanner: Scanner.new(layout) }
  ghost = key(63, 0)
  for row in 0..64 {
    board.grid.hold(key(row, row), 0ms, if row == 0 { 50ms } else { 100ms })
    if row < 63 { board.grid.hold(key(row, row + 1), 0ms, 100ms) }
  }

  expect board.events_until(49ms) == [] and board.scanner.is_held_back(ghost)
  presses = board.events_until(100ms)
  expect presses.size == 126 and presses.all(event => event is :press(_))
  expect not presses.has(:press(ghost)) and not presses.has(:press(key(0, 0)))
  releases = board.events_until(1s)
  expect releases.size == 126 and releases.all(event => event is :release(_))
}

// Holds one key, and twice presses both keys of the other row between the two reads of a scan.
fn with_chords_inside_scans(scan_every: Duration) -> Keyboard {
  var board = Keyboard.new("xx \n xx", Timing { scan_every, repeat: none })
  board.grid.hold(key(1, 0), 0ms, 1s)
  for from in [200ms, 300ms] {
    for column in 0..2 { board.grid.hold(key(0, column), from + 8us, from + 50ms) }
  }

  board
}

fn reads_until(edit board: Keyboard, end: Duration) -> List<u64?> {
  with Grid = edit board.grid {
    earlier = Grid.read.calls.size
    while Grid.now() < end { _ = board.scanner.poll() }
    Grid.read.calls[earlier..].map(call => call.result)
  }
}

test "a chord that hides from one scan lets no ghost through" {
  var board = with_chords_inside_scans(1ms)
  expect board.events_until(900ms) == [:press(key(1, 0))]
}

test "chords that hide from every scan read just as a real key does" {
  var ghostly = with_chords_inside_scans(100ms)
  var real = Keyboard.new("xx \n xx", Timing { scan_every: 100ms, repeat: none })
  real.grid.hold(key(1, 0), 0ms, 1s)
  real.grid.hold(key(1, 1), 150ms, 350ms)
  expect reads_until(edit ghostly, 900ms) == reads_until(edit real, 900ms)
}
