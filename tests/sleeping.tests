import ../keymatrix { Event, Grid, Layout, Scanner, Timing }
import ./runs { Keyboard, key }

test "an idle scanner sleeps without reading the grid, until any key wakes it" (seed: u64) {
  var board = Keyboard.new("xx. \n ... \n .xx", seed: seed)
  pressed = each(key(0, 0), key(0, 1), key(2, 1), key(2, 2))
  board.grid.hold(pressed, 1h, 1h + 50ms, bounce: 3ms)
  heard = board.listen_until(2h)
  expect heard.map(one => one.event) == [:press(pressed), :release(pressed)]
  expect heard[0].at < 1h + 11ms
  expect board.grid.time_asleep > 2h - 260ms and board.grid.reads < 400
  expect board.scanner.is_idle()
}

test "a key wakes it at whatever microsecond of going to sleep it's pressed" {
  timing = Timing { sleep_after: 2ms }

  // The last scan is at 2ms, so this covers each gap between the calls that follow it.
  for at in 1950..2100 {
    var board = Keyboard.new("xx \n xx", timing)
    board.grid.hold(key(1, 1), at * 1us, 1s)
    expect board.events_until(10ms) == [:press(key(1, 1))]
    if at <= 2000 { expect board.grid.time_asleep == 0s }
    if at >= 2050 { expect board.grid.time_asleep > 0s }
  }
}

test "a key that's pressed long after the last scan, but before the sleep, wakes it" {
  var board = Keyboard.new("x")
  _ = board.events_until(200ms)
  expect board.scanner.is_idle()
  board.grid.hold(key(0, 0), 250ms, 1s)
  with Grid = edit board.grid { _ = Grid.pause_until(300ms) }
  expect board.events_until(310ms) == [:press(key(0, 0))]
}

test "it doesn't sleep while a key is held, or while it owes a release" {
  var board = Keyboard.new("x", Timing { sleep_after: 0s, repeat: none })
  board.grid.hold(key(0, 0), 0ms, 1s)
  expect board.events_until(1005ms) == [:press(key(0, 0))] and board.grid.time_asleep == 0s
  expect board.timeline_until(2s) == [(1006, :release(key(0, 0)))]
  expect board.grid.time_asleep > 990ms
}

// Scans every millisecond, as a caller with its own schedule would, and takes no events.
fn scan_until(edit board: Keyboard, end: Duration) {
  with Grid = edit board.grid {
    while Grid.now() < end {
      board.scanner.scan()
      _ = Grid.pause_until(Grid.now() + 1ms)
    }
  }
}

test "it isn't idle until the last release has been taken" {
  var board = Keyboard.new("x", Timing { sleep_after: 0s })
  board.grid.hold(key(0, 0), 0ms, 20ms)
  expect board.events_until(10ms) == [:press(key(0, 0))]
  scan_until(edit board, 50ms)
  expect not board.scanner.is_idle()
  expect board.scanner.next_event() == :release(key(0, 0))
  expect board.scanner.is_idle()
}

test "a wait returns at once if there's a press or a release to take" {
  var board = Keyboard.new("x", Timing { scan_every: 1s, sleep_after: 0s })
  board.grid.hold(key(0, 0), 0ms, 20ms)
  for (end, event) in [(10ms, Event.press(key(0, 0))), (50ms, Event.release(key(0, 0)))] {
    scan_until(edit board, end)
    before = board.grid.time
    with Grid = edit board.grid { board.scanner.wait() }
    expect board.grid.time == before and board.scanner.next_event() == event
  }
}

test "a column that has no key doesn't keep it awake or wake it, even if it floats" {
  // The scanner's map leaves out column 1, which is stuck active and then chatters.
  var board = Keyboard.new("xx \n xx")
  board.scanner = Scanner.new(Layout.parse("x. \n x."))
  board.grid.hold(key(0, 1), 0ms, 500ms, bounce: 50ms)
  expect board.events_until(1s) == [] and board.scanner.is_idle()
  expect board.grid.time_asleep > 899ms and board.grid.reads == 103
}

test "it stays awake for sleep_after once the last key is up" {
  var board = Keyboard.new("x")
  board.grid.hold(key(0, 0), 0ms, 300ms)
  _ = board.events_until(398ms)
  expect not board.scanner.is_idle()
  _ = board.events_until(402ms)
  expect board.scanner.is_idle()
}

test "after another device's interrupt, it goes straight back to sleep" {
  var board = Keyboard.new("x")
  _ = board.events_until(1s)
  before = board.grid.reads
  expect board.events_until(2s) == [] and board.grid.reads == before + 2
}

test "sleep can be turned off" {
  var board = Keyboard.new("x", Timing { sleep_after: none })
  expect board.events_until(1s) == [] and board.grid.time_asleep == 0s
}

test "a sleep that breaks is a failure, and leaves the interrupt disarmed" {
  var board = Keyboard.new("x", Timing { sleep_after: 0s })
  with Grid = edit board.grid {
    board.scanner.scan()
    Grid.wait_for_interrupt.answer_next(each(:canceled, :timed_out, :malformed))
    expect board.scanner.poll() fails NoAnswer {}
    expect Grid.disarm.calls.size == 1
  }
}

test "a scanner that's made long after power-on stays awake for sleep_after" {
  var board = Keyboard.new("x", Timing { sleep_after: 3s })
  with Grid = edit board.grid { _ = Grid.pause_until(1h) }
  _ = board.events_until(1h + 2999ms)
  expect board.grid.time_asleep == 0s and not board.scanner.is_idle()
  _ = board.events_until(1h + 3002ms)
  expect board.scanner.is_idle()
}

test "the time for which a key was held while the caller stalled doesn't count toward a sleep" {
  var board = Keyboard.new("x", Timing { sleep_after: 3s })
  board.grid.hold(key(0, 0), 0ms, 5s)
  _ = board.events_until(20ms)
  with Grid = edit board.grid { _ = Grid.pause_until(5s) }
  expect board.events_until(7999ms) == [:release(key(0, 0))]
  expect board.grid.time_asleep == 0s and not board.scanner.is_idle()
  _ = board.events_until(8002ms)
  expect board.scanner.is_idle()
}

// What the switch is doing during a scan, and for how many milliseconds the caller then stalls.
type Look { is_closed: Bool, stall: u8 }

test "it's idle just when its scans have seen every switch open for sleep_after" (
  first_scan: u32,
  sleep_ms: u8,
  looks: List<Look>,
) {
  sleep_after = Int(sleep_ms) * 1ms
  var board = Keyboard.new("x", Timing { sleep_after, debounce: 0s, repeat: none })
  var at = Int(first_scan) * 1ms, open_scans = List<Duration>()
  for look in looks {
    board.grid.set_contact(key(0, 0), look.is_closed, at)
    with Grid = edit board.grid {
      _ = Grid.pause_until(at)
      board.scanner.scan()
    }

    _ = board.scanner.next_event()
    if look.is_closed { open_scans.clear() } else { open_scans.push(at) }
    is_quiet = open_scans.any(scanned_at => at - scanned_at >= sleep_after)
    expect board.scanner.is_idle() == (is_quiet and not board.scanner.is_down(key(0, 0)))
    at += 1ms + Int(look.stall) * 1ms
  }
}
