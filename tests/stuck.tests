import ../keymatrix { Timing }
import ./runs { Keyboard, jam, key, repeats, with_stuck_time }

test "a jammed key repeats until the stuck time, and is then released for good" {
  var board = Keyboard.jammed()
  expect board.timeline_until(3s)
    == [(16, :press(jam))] + repeats(jam, 516, 46) + [(2016, :release(jam))]
  expect board.scanner.is_stuck(jam)
  expect not (board.scanner.is_down(jam) or board.scanner.is_held_back(jam))
  expect not (board.scanner.is_stuck(key(0, 1)) or board.scanner.is_stuck(key(63, 63)))
}

test "with no stuck time, a jammed key is never released" {
  var board = Keyboard.jammed(Timing {})
  expect board.strokes_until(10s) == [(16, :press(jam))]
  expect board.scanner.is_down(jam) and not board.scanner.is_stuck(jam)
}

test "short openings neither put off nor free a stuck key, and it works again once it's let go" {
  var board = Keyboard.full(with_stuck_time)
  for (from, until) in [(10ms, 1000ms), (1003ms, 2050ms), (2053ms, 4000ms), (4500ms, 4600ms)] {
    board.grid.hold(jam, from, until)
  }

  expect board.strokes_until(3s) == [(16, :press(jam)), (2016, :release(jam))]
  expect board.scanner.is_stuck(jam)
  expect board.events_until(4040ms) == [] and not board.scanner.is_stuck(jam)
  expect board.strokes_until(4800ms) == [(4506, :press(jam)), (4606, :release(jam))]
  before = board.grid.time_asleep
  expect board.scanner.is_idle() and board.events_until(5800ms) == []
  expect board.grid.time_asleep - before > 999ms
}

test "Shift stays down while I type" {
  var board = Keyboard.full(with_stuck_time)
  (shift, letter) = (key(0, 0), key(2, 2))
  board.grid.hold(shift, 10ms, 6s)
  for from in [1500ms, 3000ms] { board.grid.hold(letter, from, from + 50ms) }
  expect board.strokes_until(7s) == [
    (16, :press(shift)),
    (1506, :press(letter)),
    (1556, :release(letter)),
    (3006, :press(letter)),
    (3056, :release(letter)),
    (5006, :release(shift)),
  ]
}

test "a press in the very scan where Shift would become stuck keeps it down" {
  var board = Keyboard.jammed()
  board.grid.hold(key(2, 2), 2010ms, 2100ms)
  expect board.strokes_until(5s) == [
    (16, :press(jam)),
    (2016, :press(key(2, 2))),
    (2106, :release(key(2, 2))),
    (4016, :release(jam)),
  ]
}

test "a book's keys and its ghost become stuck, and none is pressed as it comes off" {
  var board = Keyboard.full(with_stuck_time)
  board.grid.hold(key(0, 0), 10ms, 3000ms)
  board.grid.hold(key(0, 1), 20ms, 3200ms)
  board.grid.hold(key(1, 0), 30ms, 3400ms)
  expect board.strokes_until(2029ms) == [
    (16, :press(key(0, 0))),
    (26, :press(key(0, 1))),
    (2026, :release(key(0, 0))),
    (2026, :release(key(0, 1))),
  ]

  hidden = [key(1, 0), key(1, 1)]
  expect hidden.all(one => board.scanner.is_held_back(one) and not board.scanner.is_stuck(one))
  expect board.events_until(2031ms) == []
  expect hidden.all(one => board.scanner.is_stuck(one) and not board.scanner.is_held_back(one))
  expect board.events_until(3500ms) == []
  expect not board.scanner.is_stuck(key(each(0..2), each(0..2)))
}

test "a stuck key still makes ghosts, and they're held back" {
  var board = Keyboard.jammed()
  board.grid.hold(key(0, 1), 3000ms, 3400ms)
  board.grid.hold(key(1, 0), 3100ms, 3600ms)
  _ = board.events_until(2999ms)
  expect board.events_until(3032ms) == [:press(key(0, 1))]
  expect board.events_until(3200ms) == []
  expect board.scanner.is_held_back(key(1, 0)) and board.scanner.is_held_back(key(1, 1))
  expect board.strokes_until(4s)
    == [(3406, :release(key(0, 1))), (3406, :press(key(1, 0))), (3606, :release(key(1, 0)))]
}

test "a key that has only just closed doesn't become stuck, and release_all doesn't free one" {
  var board = Keyboard.jammed()
  board.grid.hold(key(1, 1), 2014ms, 2114ms)
  expect board.strokes_until(2018ms) == [(16, :press(jam)), (2016, :release(jam))]
  expect not board.scanner.is_stuck(key(1, 1))
  expect board.strokes_until(3s) == [(2020, :press(key(1, 1))), (2120, :release(key(1, 1)))]
  board.scanner.release_all()
  expect board.events_until(6s) == [] and board.scanner.is_stuck(jam)
}

test "a key is stuck as its release arrives, which is once and in order, even with release_all" {
  var board = Keyboard.jammed()
  board.grid.hold(key(0, 1), 10ms, 2010ms)
  board.grid.set_contact(key(0, 2), true, 10ms)
  board.leave_waiting(2016ms)
  if each(false, true) { board.scanner.release_all() }
  for column in 0..3 {
    released = key(0, column)
    expect board.scanner.is_down(released) and not board.scanner.is_stuck(released)
    expect board.scanner.next_event() == :release(released)
    expect board.scanner.is_stuck(released) == (column != 1)
  }

  expect board.events_until(3s) == []
}

test "it doesn't sleep until a stuck key has been freed, so the next stroke is an ordinary one" {
  var board = Keyboard.new("x", Timing { stuck_after: 100ms, sleep_after: 0s })
  board.grid.hold(jam, 0ms, 200ms)
  board.grid.hold(jam, 1s, 1050ms)
  expect board.strokes_until(2s)
    == [(6, :press(jam)), (106, :release(jam)), (1006, :press(jam)), (1056, :release(jam))]
}

test "a held-back key's time doesn't run on through a sleep" {
  var board = Keyboard.new("xx \n xx", Timing { stuck_after: 100ms, sleep_after: 0s })
  for from in [0s, 1s] {
    for held in [key(0, 0), key(0, 1), key(1, 0)] { board.grid.hold(held, from, from + 50ms) }
  }

  expect board.events_until(1040ms) == [] and board.grid.time_asleep > 900ms
  expect board.scanner.is_held_back(key(1, 0))
}
