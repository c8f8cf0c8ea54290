// The scanner has to follow the Timing that it's given, and not just the default one.
import ../keymatrix { Grid, Timing }
import ./runs { Keyboard, key }

test "a press and a release each wait out the debounce time that was asked for" {
  debounce = each(0, 2, 5, 20)
  var board = Keyboard.new("x", Timing { debounce: debounce * 1ms })
  board.grid.hold(key(0, 0), 9500us, 49500us)

  // The scans at 10ms and 50ms see the changes, and the time runs from when those end.
  expect board.timeline_until(200ms)
    == [(11 + debounce, :press(key(0, 0))), (51 + debounce, :release(key(0, 0)))]
}

test "a long debounce time hides a glitch that the default would report" {
  var board = Keyboard.new("xx", Timing { debounce: 20ms })
  board.grid.hold(key(0, 0), 10ms, 29ms)
  board.grid.hold(key(0, 1), 0ms, 40ms)
  board.grid.hold(key(0, 1), 59ms, 1s)
  expect board.events_until(200ms) == [:press(key(0, 1))]
}

test "scans begin at the rate that was asked for, however long each one takes" {
  scan_every = each(250us, 1ms, 8ms)
  var board = Keyboard.new("x \n x \n x", Timing { scan_every, debounce: 1s })
  board.grid.hold(key(1, 0), 0ms, 1s)
  with Grid = edit board.grid {
    for tick in 0..10 {
      board.scanner.wait()
      expect Grid.now() == scan_every * tick
      board.scanner.scan()
    }
  }
}

test "it stays awake for the time that was asked for" {
  sleep_after = each(10ms, 3s)
  var board = Keyboard.new("x", Timing { sleep_after, repeat: none })
  board.grid.hold(key(0, 0), 0ms, 49500us)
  _ = board.events_until(1m)
  expect (1m - board.grid.time_asleep).ms() == (50ms + sleep_after).ms()
}

test "a caller that stalls isn't given a burst of scans to catch up" {
  var board = Keyboard.new("x", Timing { scan_every: 3ms, sleep_after: none })
  with Grid = edit board.grid {
    _ = Grid.pause_until(1s)
    expect board.scanner.poll() is none
    board.scanner.wait()
    expect Grid.now() == 1003ms
  }
}
