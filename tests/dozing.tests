import ../keymatrix { Grid, Key, Layout, Scanner, Timing }
import ./runs { Keyboard, jam, key, take_events }

// Waits and scans once. Returns how long after the call the scan began, and how many reads it took.
fn next_scan(edit board: Keyboard) -> (Duration, Int) {
  (time, reads) = (board.grid.time, board.grid.reads)
  with Grid = edit board.grid { board.scanner.wait() }
  waited = board.grid.time - time
  with Grid = edit board.grid { board.scanner.scan() }
  (waited, board.grid.reads - reads)
}

// Whether no column would read active, even with a switch closed in each of a full grid's rows.
fn are_rows_floating(board: Keyboard, rows: Int) -> Bool {
  var grid = copy board.grid
  for row in 0..rows { grid.set_contact(key(row, 0), true, 0s) }
  with Grid = edit grid { Grid.read() == 0 }
}

test "it dozes from the sleep time after a key became stuck, and is never idle" {
  var board = Keyboard.jammed()
  for tick in 0..=2116 {
    _ = board.events_until(tick * 1ms + 1us)
    expect board.scanner.is_dozing() == (tick == 2116) and not board.scanner.is_idle()
  }
}

test "an hour of a jammed key gives no more events, and takes under 310,000 reads" {
  set_time_limit(120s)
  var board = Keyboard.jammed()
  _ = board.events_until(2017ms)
  expect board.events_until(1h) == [] and board.grid.reads < 310_000
  expect board.scanner.is_dozing() and not board.scanner.is_idle() and board.grid.time_asleep == 0s
}

test "a stroke of 33ms arrives wherever it starts between two looks, and the doze resumes" {
  set_time_limit(120s)
  var dozing = Keyboard.jammed()
  _ = dozing.events_until(2900ms)

  // There's a look at 3016ms, and the short steps cover each gap between its calls.
  offsets = List.filled_by(50, step => step * 500us) + List.filled_by(20, step => 16ms + step * 2us)
  strokes = [(3s, key(0, 1)), (4s, key(1, 0)), (5s, key(7, 3)), (6s, key(1, 1))]
  for offset in offsets {
    var board = copy dozing
    for (from, pressed) in strokes {
      board.grid.hold(pressed, from + offset, from + offset + 33ms)
      expect board.events_until(from + 200ms) == [:press(pressed), :release(pressed)]
      expect board.scanner.is_dozing() and are_rows_floating(board, 8)
    }
  }
}

// This isn't README.md's rule, which is `promised` in slow_boards.tests. These strokes are as long
// as that, except where `scan_every` is longer than `doze_every`, and there they're 7ms shorter.
test "on a fast, exact board, a stroke of doze_every, debounce and three scans arrives" (at: u16) {
  (scan_every, debounce, doze_every) = (each(300us, 8ms), each(0ms, 9ms), each(1ms, 60ms))
  timing = Timing {
    scan_every,
    debounce,
    doze_every,
    sleep_after: each(0ms, 9ms),
    stuck_after: 99ms,
  }

  var board = Keyboard.new("xx \n xx", timing)
  board.grid.set_contact(jam, true, 0s)
  _ = board.events_until(160ms)
  expect board.scanner.is_dozing()
  (pressed, from) = (each(key(0, 1), key(1, 0)), board.grid.time + Int(at) * 1us)
  until = from + doze_every + debounce + scan_every * 3
  board.grid.hold(pressed, from, until)
  expect board.events_until(until + 40ms) == [:press(pressed), :release(pressed)]
}

test "it looks once each doze interval, or each scan interval if that's longer" {
  (scan_every, doze_every, pause) = each((1ms, 70ms, 70ms), (8ms, 3ms, 8ms))
  var board = Keyboard.jammed(Timing { scan_every, doze_every, stuck_after: 50ms })
  _ = board.events_until(300ms)

  // The three drives and two reads of the look before take 25us.
  for _ in 0..3 { expect next_scan(edit board) == (pause - 25us, 2) }
}

test "a look reads each row that has a stuck key, and the others together, and then drives none" {
  cases: List<(Text, List<Key>, List<Int>)> = [
    ("xx \n .. \n xx \n xx", [key(2, 1)], [0b1001, 0b0100, 0]),
    ("xx \n xx \n xx \n xx", [key(0, 0), key(3, 1)], [0b0110, 0b0001, 0b1000, 0]),
    ("xx \n x.", [key(0, 0), key(0, 1), key(1, 0)], [0b01, 0b10, 0]),
  ]

  (drawing, closed, drives) = cases[each(0..cases.size)]
  var board = Keyboard.new(drawing, Timing { stuck_after: 50ms })
  for held in closed { board.grid.set_contact(held, true, 0s) }
  _ = board.events_until(200ms)
  expect board.scanner.is_dozing()
  with Grid = edit board.grid {
    earlier = Grid.drive.calls.size
    board.scanner.scan()
    expect Grid.drive.calls[earlier..].map(call => Int(call.args.rows)) == drives
  }
}

test "a bounce that only one read sees brings back the full rate, and restarts the sleep time" {
  sleep_after = each(0ms, 100ms)
  var board = Keyboard.jammed(Timing { stuck_after: 50ms, sleep_after })
  _ = board.events_until(300ms)
  with Grid = edit board.grid { board.scanner.wait() }
  look = board.grid.time

  // The other rows are read 5us into the look, and the stuck key's row at 15us.
  is_other_key = each(false, true)
  if is_other_key {
    board.grid.hold(key(5, 5), look, look + 8us)
  } else {
    board.grid.set_contact(jam, false, look + 12us)
    board.grid.set_contact(jam, true, look + 18us)
  }

  with Grid = edit board.grid { board.scanner.scan() }
  expect not board.scanner.is_dozing()

  // After a scan that found every switch open, the next starts with a read of all the rows.
  (waited, reads) = next_scan(edit board)
  expect waited < 1ms and reads == if is_other_key { 8 } else { 9 }
  expect board.events_until(look + sleep_after - 1ms) == []
  if sleep_after > 0s { expect not board.scanner.is_dozing() }
  expect board.events_until(look + sleep_after + 2ms) == []
  expect board.scanner.is_dozing() and board.scanner.is_stuck(jam)
}

test "with no sleep time, it never dozes" {
  var board = Keyboard.jammed(Timing { stuck_after: 50ms, sleep_after: none })
  _ = board.events_until(1s)
  expect board.scanner.is_stuck(jam) and not board.scanner.is_dozing()
  expect next_scan(edit board) == (920us, 8)
}

test "it doesn't doze while another key is down, or with no key stuck" {
  var board = Keyboard.jammed()
  board.grid.hold(key(3, 3), 3s, 4s)
  _ = board.events_until(3900ms)
  expect not board.scanner.is_dozing()
  board.grid.set_contact(jam, false, 5s)
  _ = board.events_until(4900ms)
  expect board.scanner.is_dozing()
  _ = board.events_until(6s)
  expect board.scanner.is_idle() and not board.scanner.is_dozing()
}

// The milliseconds of the scans that begin or end a doze, each with whether it began one. It runs
// a copy of the board.
fn doze_changes_until(board: Keyboard, end: Duration) -> List<(Int, Bool)> {
  var trial = copy board, changes = List<(Int, Bool)>()
  while trial.grid.time < end {
    was_dozing = trial.scanner.is_dozing()
    trial.wait_and_scan()
    _ = take_events(edit trial.scanner)
    is_dozing = trial.scanner.is_dozing()
    if is_dozing != was_dozing { changes.push((trial.grid.time.ms(), is_dozing)) }
  }

  changes
}

test "a second jam ends the doze until it's stuck too, and then each look takes three reads" {
  var board = Keyboard.jammed()
  second = key(4, 4)
  board.grid.set_contact(second, true, 3s)
  expect doze_changes_until(board, 7s) == [(2116, true), (3016, false), (5122, true)]
  expect board.strokes_until(6s)
    == [(16, :press(jam)), (2016, :release(jam)), (3022, :press(second)), (5022, :release(second))]
  expect board.scanner.is_stuck(second)
  before = board.grid.reads
  expect board.events_until(7s) == [] and board.grid.reads == before + 120
}

test "turning a key off doesn't end a doze, but striking that key does" {
  var board = Keyboard.jammed()
  _ = board.events_until(2500ms)
  board.scanner.turn_off(key(3, 3))
  expect board.scanner.is_dozing()
  board.grid.hold(key(3, 3), 3000ms, 3100ms)
  expect doze_changes_until(board, 4s) == [(3016, false), (3200, true)]
  expect board.events_until(4s) == []
}

test "a closed switch that the map leaves out keeps it from dozing, as it does from sleeping" {
  timing = Timing { stuck_after: 50ms }
  var board = Keyboard.new("xx \n xx")
  board.scanner = Scanner.new(Layout.parse("xx \n x."), timing)
  for held in [jam, key(1, 1)] { board.grid.set_contact(held, true, 0s) }
  _ = board.events_until(1s)
  expect board.scanner.is_stuck(jam) and not board.scanner.is_dozing()
}

test "release_all doesn't end a doze" {
  var board = Keyboard.jammed()
  _ = board.events_until(3s)
  board.scanner.release_all()
  expect board.scanner.is_dozing()
  for _ in 0..2 { expect next_scan(edit board) == (24975us, 2) }
}

test "a caller that waits and scans separately gets the same events for the same reads" {
  var polled = Keyboard.jammed()
  polled.grid.hold(key(1, 0), 3s, 3033ms)
  var parts = copy polled, events = polled.events_until(4s)
  while parts.grid.time < polled.grid.time {
    _ = next_scan(edit parts)
    for event in take_events(edit parts.scanner) { expect event == events.remove(0) }
  }

  expect events == [] and parts.grid.reads == polled.grid.reads and parts.scanner.is_dozing()
}

test "on the largest grid, a stroke arrives in the last corner while all the other rows are stuck" {
  var board = Keyboard.new("{"x".repeat(64)}\n".repeat(64), Timing { stuck_after: 20ms })
  for line in 0..63 {
    for held in [key(line, 0), key(0, line)] { board.grid.set_contact(held, true, 0s) }
  }

  expect board.events_until(150ms) == [] and board.scanner.is_dozing()
  for line in 0..63 { expect board.scanner.is_stuck(key(line, 62 - line)) }
  expect next_scan(edit board).1 == 64
  corner = key(63, 63)
  board.grid.hold(corner, 200ms, 233ms)
  expect board.events_until(400ms) == [:press(corner), :release(corner)]
  expect board.scanner.is_dozing() and are_rows_floating(board, 64)
}
