// What the scanner makes of a map's empty crossings, and of a board that doesn't match its map.
import ../keymatrix { Event, Grid, Layout, Scanner, Timing }
import ./runs { Keyboard, key, poll_until, strokes, with_stuck_time }

test "an empty crossing is never a key, and holds nothing back" {
  var board = Keyboard.new("xx \n x.")
  for held in [key(0, 0), key(0, 1), key(1, 0)] { board.grid.hold(held, 0ms, 1s) }
  expect board.events_until(50ms) == [:press(key(0, 0)), :press(key(0, 1)), :press(key(1, 0))]
  expect not board.scanner.is_held_back(key(1, 1))
}

test "a row that has no key is never driven, in a scan or in a sleep" {
  var board = Keyboard.new("x \n . \n x", Timing { sleep_after: 1ms })
  board.grid.hold(key(2, 0), 5ms, 20ms)
  with Grid = edit board.grid {
    while Grid.now() < 10ms { _ = board.scanner.poll() }
    expect Set.of(Grid.drive.calls.map(call => call.args.rows)).keys() == [0b101, 0b001, 0b100]
    expect Grid.wait_for_interrupt called
  }
}

test "a column that has no key is ignored, even if it floats" {
  var board = Keyboard.new("xx")
  board.grid.hold(key(0, 1), 0ms, 1s)
  board.scanner = Scanner.new(Layout.parse("x."))
  expect board.events_until(20ms) == []
}

// A board with four real switches, on which all but (0, 1) are struck.
fn with_three_corners_held() -> Keyboard {
  var board = Keyboard.new("x x \n x x")
  board.grid.hold(key(0, 0), 10ms, 200ms)
  board.grid.hold(key(1, 0), 30ms, 200ms)
  board.grid.hold(key(1, 1), 50ms, 200ms)
  board
}

test "a real switch that the map leaves out makes a phantom press, as README.md warns" {
  var board = with_three_corners_held()
  board.scanner = Scanner.new(Layout.parse("x x \n x ."))
  expect board.timeline_until(200ms)
    == [(16, :press(key(0, 0))), (36, :press(key(1, 0))), (56, :press(key(0, 1)))]
}

test "the same switch makes no phantom if it's in the map, and turned off" {
  var board = with_three_corners_held()
  board.scanner.turn_off(key(1, 1))
  expect board.timeline_until(200ms) == [(16, :press(key(0, 0))), (36, :press(key(1, 0)))]
  expect board.timeline_until(1s) == [(206, :release(key(0, 0))), (206, :release(key(1, 0)))]
}

// Makes these columns of the grid around it active in every read.
type Short { columns: u64 }

Short is Grid {
  fn read(self) -> u64 { Grid.read() | @columns }

  forward drive, now, pause_until, arm, wait_for_interrupt, disarm
}

test "a shorted column presses all its keys, which become stuck, and the scanner dozes" {
  var board = Keyboard.full(with_stuck_time)
  heard = with Grid = edit board.grid {
    with Grid = Short { columns: 1 << 2 } { poll_until(edit board.scanner, 2200ms) }
  }

  presses = List.filled_by(8, row => (6, Event.press(key(row, 2))))
  releases = List.filled_by(8, row => (2006, Event.release(key(row, 2))))
  expect strokes(heard) == presses + releases
  expect board.scanner.is_dozing()
}
