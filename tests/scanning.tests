// What a scan costs, and how scanning goes on after a slow caller or a broken wait.
import ../keymatrix { Grid }
import ./runs { Keyboard, key }

test "a scan takes one read while the keys are up, and otherwise one for each row with keys" {
  var board = Keyboard.new("xx \n .. \n xx \n xx")
  board.grid.hold(key(0, 0), 9500us, 1s)
  with Grid = edit board.grid {
    for _ in 0..10 { _ = board.scanner.poll() }
  }

  expect board.grid.reads == 10
  _ = board.events_until(20ms)
  before = board.grid.reads
  with Grid = edit board.grid { board.scanner.scan() }
  expect board.grid.reads == before + 3
}

test "a caller that's slow to take events still gets the press, and then its release" {
  var board = Keyboard.new("x")
  board.grid.hold(key(0, 0), 0ms, 20ms)
  with Grid = edit board.grid {
    for tick in 0..50 {
      _ = Grid.pause_until(tick * 1ms)
      board.scanner.scan()
    }
  }

  expect board.events_until(100ms) == [:press(key(0, 0)), :release(key(0, 0))]
}

test "a wait that breaks is a failure, and the scanner can go on afterward" {
  var board = Keyboard.new("x")
  board.grid.hold(key(0, 0), 0ms, 1s)
  with Grid = edit board.grid {
    Grid.pause_until.answer_next(each(:canceled, :timed_out, :malformed))
    expect board.scanner.poll() fails NoAnswer {}
  }

  expect board.events_until(20ms) == [:press(key(0, 0))]
}
