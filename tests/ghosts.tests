// A key that other closed switches could explain is held back until they can't.
import ../keymatrix { Grid, Layout, Scanner, Timing }
import ../simulated { SimulatedGrid }
import ./runs { Keyboard, key }

test "the third corner is held back with its ghost, and pressed once the loop opens" (seed: u64) {
  var board = Keyboard.new("xx \n xx", seed: seed)
  board.grid.hold(key(0, 0), 0ms, 200ms, bounce: 3ms)
  board.grid.hold(key(0, 1), 20ms, 100ms, bounce: 3ms)
  board.grid.hold(key(1, 0), 40ms, 200ms, bounce: 3ms)
  expect board.events_until(99ms) == [:press(key(0, 0)), :press(key(0, 1))]
  expect board.scanner.is_held_back(key(1, 0)) and board.scanner.is_held_back(key(1, 1))
  expect not board.scanner.is_held_back(key(0, 0)) and not board.scanner.is_held_back(key(9, 0))

  events = board.events_until(199ms)
  expect events.size == 2 and events.has(:release(key(0, 1))) and events.has(:press(key(1, 0)))
  expect not board.scanner.is_held_back(key(1, 1))
}

test "a key that's let go inside a loop is released when the loop opens" {
  var board = Keyboard.new("xx \n xx")
  board.grid.hold(key(0, 0), 0ms, 40ms)
  for other in [key(0, 1), key(1, 0), key(1, 1)] { board.grid.hold(other, 20ms, 80ms) }
  expect board.events_until(80ms) == [:press(key(0, 0))]
  expect board.events_until(200ms) == [:release(key(0, 0))]
}

test "on the largest grid, a loop through every row and column is held back until it opens" {
  ring = List.filled_by(64, row => u64(0b11).rotate_left(row))
  layout = Layout.from_masks(ring)
  var board = Keyboard { grid: SimulatedGrid.new(layout), scanner: Scanner.new(layout) }
  ghost = key(63, 0)
  for row in 0..64 {
    board.grid.hold(key(row, row), 0ms, if row == 0 { 50ms } else { 100ms })
    if row < 63 { board.grid.hold(key(row, row + 1), 0ms, 100ms) }
  }

  expect board.events_until(49ms) == [] and board.scanner.is_held_back(ghost)
  presses = board.events_until(100ms)
  expect presses.size == 126 and presses.all(event => event is :press(_))
  expect not presses.has(:press(ghost)) and not presses.has(:press(key(0, 0)))
  releases = board.events_until(1s)
  expect releases.size == 126 and releases.all(event => event is :release(_))
}

// Holds one key, and twice presses both keys of the other row between the two reads of a scan.
fn with_chords_inside_scans(scan_every: Duration) -> Keyboard {
  var board = Keyboard.new("xx \n xx", Timing { scan_every, repeat: none })
  board.grid.hold(key(1, 0), 0ms, 1s)
  for from in [200ms, 300ms] {
    for column in 0..2 { board.grid.hold(key(0, column), from + 8us, from + 50ms) }
  }

  board
}

fn reads_until(edit board: Keyboard, end: Duration) -> List<u64?> {
  with Grid = edit board.grid {
    earlier = Grid.read.calls.size
    while Grid.now() < end { _ = board.scanner.poll() }
    Grid.read.calls[earlier..].map(call => call.result)
  }
}

test "a chord that hides from one scan lets no ghost through" {
  var board = with_chords_inside_scans(1ms)
  expect board.events_until(900ms) == [:press(key(1, 0))]
}

test "chords that hide from every scan read just as a real key does" {
  var ghostly = with_chords_inside_scans(100ms)
  var real = Keyboard.new("xx \n xx", Timing { scan_every: 100ms, repeat: none })
  real.grid.hold(key(1, 0), 0ms, 1s)
  real.grid.hold(key(1, 1), 150ms, 350ms)
  expect reads_until(edit ghostly, 900ms) == reads_until(edit real, 900ms)
}
