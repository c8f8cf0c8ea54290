// The scanner has to follow the Timing that it's given, and not just the default one.
import ../keymatrix { Grid, Timing }
import ./runs { Keyboard, key }

test "scans begin at the rate that was asked for, however long each one takes" {
  scan_every = each(250us, 1ms, 8ms)
  var board = Keyboard.new("x \n x \n x", Timing { scan_every, debounce: 1s })
  board.grid.hold(key(1, 0), 0ms, 1s)
  with Grid = edit board.grid {
    for tick in 0..10 {
      board.scanner.wait()
      expect Grid.now() == scan_every * tick
      board.scanner.scan()
    }
  }
}

test "it stays awake for the time that was asked for" {
  sleep_after = each(10ms, 3s)
  var board = Keyboard.new("x", Timing { sleep_after, repeat: none })
  board.grid.hold(key(0, 0), 0ms, 49500us)
  _ = board.events_until(1m)
  expect (1m - board.grid.time_asleep).ms() == (50ms + sleep_after).ms()
}

test "a caller that stalls isn't given a burst of scans to catch up" {
  var board = Keyboard.new("x", Timing { scan_every: 3ms, sleep_after: none })
  with Grid = edit board.grid {
    _ = Grid.pause_until(1s)
    expect board.scanner.poll() is none
    board.scanner.wait()
    expect Grid.now() == 1003ms
  }
}
