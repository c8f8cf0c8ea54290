// One stroke is one press and one release, however its contact bounces.
import ../keymatrix { Timing }
import ./runs { Keyboard, key }

test "a stroke that bounces is one press and one release" (seed: u64) {
  var board = Keyboard.new("xx \n xx", seed: seed)
  board.grid.hold(key(1, 0), 10ms, 60ms, bounce: 4900us)
  expect board.events_until(15ms) == []
  expect board.events_until(22ms) == [:press(key(1, 0))] and board.scanner.is_down(key(1, 0))
  expect board.events_until(65ms) == []
  expect board.events_until(72ms) == [:release(key(1, 0))] and not board.scanner.is_down(key(1, 0))
}

test "a glitch is neither a press nor a release" {
  var board = Keyboard.new("xx")
  board.grid.hold(key(0, 0), 10ms, 14900us)
  board.grid.hold(key(0, 1), 0ms, 30ms)
  board.grid.hold(key(0, 1), 34900us, 90ms)
  expect board.events_until(80ms) == [:press(key(0, 1))]
}

test "a press and a release each wait out the debounce time that was asked for" {
  debounce = each(0, 2, 5, 20)
  var board = Keyboard.new("x", Timing { debounce: debounce * 1ms })
  board.grid.hold(key(0, 0), 9500us, 49500us)

  // The scans at 10ms and 50ms see the changes, and the time runs from when those end.
  expect board.timeline_until(200ms)
    == [(11 + debounce, :press(key(0, 0))), (51 + debounce, :release(key(0, 0)))]
}

test "a long debounce time hides a glitch that the default would report" {
  var board = Keyboard.new("xx", Timing { debounce: 20ms })
  board.grid.hold(key(0, 0), 10ms, 29ms)
  board.grid.hold(key(0, 1), 0ms, 40ms)
  board.grid.hold(key(0, 1), 59ms, 1s)
  expect board.events_until(200ms) == [:press(key(0, 1))]
}
