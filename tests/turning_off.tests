import ../keymatrix { Event, Grid, Key, Timing }
import ./runs { Keyboard, jam, key, repeats, with_stuck_time }

const arrow = key(0, 0)
const system = key(3, 3)

// A full grid whose system key is off.
fn game_mode(timing: Timing = Timing {}) -> Keyboard {
  var board = Keyboard.full(timing)
  board.scanner.turn_off(system)
  board
}

test "a key that's off gives no event, and the scanner sleeps once it's let go" {
  var board = game_mode()
  board.grid.hold(system, 10ms, 1000ms)
  expect board.events_until(500ms) == []
  expect board.scanner.is_off(system) and not board.scanner.is_off(key(3, 4))
  expect not (board.scanner.is_down(system) or board.scanner.is_held_back(system))
  expect board.events_until(1200ms) == []
  expect board.scanner.is_idle() and board.grid.time_asleep.ms() == 99
}

test "a stroke that ended while the key was off is never reported, and the next one is" {
  var board = game_mode()
  board.grid.hold(system, 10ms, 60ms)
  board.grid.hold(system, 300ms, 400ms)
  expect board.events_until(200ms) == []
  board.scanner.turn_on(system)
  expect board.scanner.is_idle()
  expect board.timeline_until(1s) == [(306, :press(system)), (406, :release(system))]
}

test "a key that's held as it's turned on is debounced from the next scan, and repeats" {
  var board = game_mode()
  board.grid.hold(system, 10ms, 790ms)
  expect board.events_until(199ms) == []
  board.scanner.turn_on(system)
  expect board.timeline_until(1s)
    == [(206, :press(system))] + repeats(system, 706, 3) + [(796, :release(system))]
}

test "striking a key that's off doesn't stop another key's repeats" {
  var board = game_mode()
  board.grid.hold(arrow, 10ms, 700ms)
  board.grid.hold(system, 560ms, 610ms)
  expect board.timeline_until(1s)
    == [(16, :press(arrow))] + repeats(arrow, 516, 6) + [(706, :release(arrow))]
}

test "a press that's waiting to be taken is dropped" {
  var board = Keyboard.full(Timing {})
  for held in [arrow, system] { board.grid.hold(held, 10ms, 100ms) }
  board.leave_waiting(16ms)
  expect board.scanner.next_event() == :press(arrow)
  board.scanner.turn_off(system)
  expect board.timeline_until(1s) == [(106, :release(arrow))]
}

test "turning a key off twice, or on when it's on, changes nothing" {
  var board = game_mode()
  board.scanner.turn_off(system)
  board.scanner.turn_on(system)
  board.scanner.turn_off(key(9, 20))
  expect not (board.scanner.is_off(system) or board.scanner.is_off(key(9, 20)))
  board.grid.hold(system, 10ms, 100ms)
  expect board.events_until(14ms) == []
  board.scanner.turn_on(system)
  expect board.timeline_until(1s) == [(16, :press(system)), (106, :release(system))]
}

test "a place that has no key is never off" {
  var board = Keyboard.new("x x \n x .")
  place = each(key(1, 1), key(0, 2), key(2, 0), key(63, 63))
  board.scanner.turn_off(place)
  expect not board.scanner.is_off(place)
  board.scanner.turn_on(place)
  expect not board.scanner.is_off(place)
}

test "off and on between two scans restarts a press's debounce time, even if it was waiting" {
  var board = Keyboard.full(Timing {})
  board.grid.hold(system, 10ms, 100ms)
  at = each(13, 16)
  board.leave_waiting(at * 1ms)
  board.scanner.turn_off(system)
  board.scanner.turn_on(system)
  expect board.timeline_until(1s) == [(at + 7, :press(system)), (106, :release(system))]
}

test "a key that's turned off while it's down stops repeating, and is released when it's let go" {
  var board = Keyboard.full(Timing {})
  board.grid.hold(system, 10ms, 700ms)
  board.grid.hold(system, 800ms, 900ms)

  // A repeat is waiting at 549ms, the release is being debounced at 703ms, and it's waiting at
  // 706ms.
  board.leave_waiting(each(100ms, 549ms, 703ms, 706ms))
  board.scanner.turn_off(system)
  expect board.scanner.is_down(system) and board.scanner.is_off(system)
  expect board.timeline_until(2s) == [(706, :release(system))] and board.scanner.is_idle()
}

test "a key that's still down when it's turned on isn't pressed again, and repeats after the delay" {
  var board = Keyboard.full(Timing {})
  board.grid.hold(system, 10ms, 1150ms)
  board.leave_waiting(549ms)
  board.scanner.turn_off(system)
  on = each(549, 600)
  if on > 549 { expect board.events_until(on * 1ms) == [] }
  board.scanner.turn_on(system)
  expect board.timeline_until(1150ms) == repeats(system, on + 500, if on == 549 { 4 } else { 2 })
}

test "a key that's turned on doesn't take the repeats back from a later one" {
  var board = Keyboard.full(Timing {})
  board.grid.hold(system, 10ms, 2s)
  board.grid.hold(arrow, 200ms, 750ms)
  expect board.events_until(100ms) == [:press(system)]
  board.scanner.turn_off(system)
  expect board.events_until(300ms) == [:press(arrow)]
  board.scanner.turn_on(system)
  expect board.timeline_until(3s)
    == repeats(arrow, 706, 2) + [(756, :release(arrow)), (2006, :release(system))]
}

test "a key's repeats come back when it's turned on, though another was released while it was off" {
  var board = Keyboard.full(Timing {})
  board.grid.hold(arrow, 10ms, 200ms)
  board.grid.hold(system, 50ms, 890ms)
  expect board.timeline_until(100ms) == [(16, :press(arrow)), (56, :press(system))]
  board.scanner.turn_off(system)
  expect board.timeline_until(300ms) == [(206, :release(arrow))]
  board.scanner.turn_on(system)
  expect board.timeline_until(2s) == repeats(system, 800, 3) + [(896, :release(system))]
}

test "release_all releases a key that's down and off, and leaves it off" {
  var board = Keyboard.full(Timing {})
  board.grid.hold(system, 10ms, 2s)
  expect board.events_until(100ms) == [:press(system)]
  board.scanner.turn_off(system)
  board.scanner.release_all()
  expect board.events_until(3s) == [:release(system)] and board.scanner.is_off(system)
}

test "a key that's off still makes ghosts, and the other keys on its loop are in doubt" {
  var board = game_mode()
  (second, ghost) = (key(0, 3), key(3, 0))
  board.grid.hold(second, 0ms, 2s)
  board.grid.hold(arrow, 10ms, 2s)
  board.grid.hold(system, 400ms, 600ms)
  expect board.events_until(590ms) == [:press(second), :press(arrow)]
  expect board.scanner.is_held_back(ghost) and not board.scanner.is_held_back(system)
  expect board.timeline_until(1110ms) == repeats(arrow, 1099, 1)
}

test "striking a key that's off isn't a press for the stuck time" {
  var board = game_mode(with_stuck_time)
  board.grid.hold(arrow, 10ms, 3000ms)
  board.grid.hold(system, 1500ms, 1550ms)
  expect board.timeline_until(4s)
    == [(16, :press(arrow))] + repeats(arrow, 516, 46) + [(2016, :release(arrow))]
}

test "a key that's off and stays closed becomes stuck, so the scanner dozes" {
  var board = game_mode(with_stuck_time)
  board.grid.set_contact(system, true, 10ms)
  expect board.events_until(1900ms) == [] and not board.scanner.is_stuck(system)
  expect board.events_until(2200ms) == []
  expect board.scanner.is_off(system) and board.scanner.is_stuck(system)
  expect board.scanner.is_dozing()
}

test "a stuck key that's turned on types nothing until it has been let go" {
  var board = game_mode(with_stuck_time)
  board.grid.hold(system, 10ms, 4s)
  board.grid.hold(system, 5s, 5100ms)
  expect board.events_until(3s) == []
  board.scanner.turn_on(system)
  expect board.scanner.is_stuck(system) and board.scanner.is_dozing()
  expect board.timeline_until(6s) == [(5006, :press(system)), (5106, :release(system))]
}

test "a jammed key that's turned off while it's down is released as it becomes stuck" {
  var board = Keyboard.jammed()
  expect board.events_until(100ms) == [:press(arrow)]
  board.scanner.turn_off(arrow)
  expect board.timeline_until(3s) == [(2016, :release(arrow))] and board.scanner.is_dozing()
}

test "a press that's dropped isn't a press for the stuck time, but another in its scan still is" {
  var board = Keyboard.jammed()
  board.grid.hold(system, 1500ms, 1550ms)
  letter = key(2, 2)
  (has_letter, is_letter_taken) = each((false, false), (true, false), (true, true))
  if has_letter { board.grid.hold(letter, 1500ms, 1550ms) }
  board.leave_waiting(1506ms)
  if is_letter_taken { expect board.scanner.next_event() == :press(letter) }
  board.scanner.turn_off(system)
  expect board.strokes_until(4s).last() == (if has_letter { 3506 } else { 2016 }, :release(arrow))
}

test "if all of a scan's presses are dropped, the stuck time runs from the press before them" {
  var board = Keyboard.jammed()
  (earlier, letter) = (key(1, 1), key(2, 2))
  board.grid.hold(earlier, 1000ms, 1050ms)
  for held in [letter, system] { board.grid.hold(held, 1500ms, 1550ms) }
  expect board.strokes_until(1100ms)
    == [(16, :press(jam)), (1006, :press(earlier)), (1056, :release(earlier))]
  board.leave_waiting(1506ms)
  board.scanner.turn_off(letter)
  if each(true, false) {
    board.scanner.turn_off(system)
    expect board.strokes_until(4s) == [(3006, :release(jam))]
  } else {
    expect board.strokes_until(4s)
      == [(1506, :press(system)), (1556, :release(system)), (3506, :release(jam))]
  }
}

test "turning a key off doesn't undo a press that release_all dropped, for the stuck time" {
  var board = Keyboard.full(with_stuck_time)
  for held in [key(0, 0), key(0, 1), key(1, 0)] { board.grid.set_contact(held, true, 10ms) }
  board.grid.hold(system, 1500ms, 1550ms)
  board.leave_waiting(1506ms)
  board.scanner.release_all()
  board.scanner.turn_off(system)
  expect board.events_until(3505ms) == [] and board.scanner.is_held_back(arrow)
  expect board.events_until(3506ms) == [] and board.scanner.is_stuck(arrow)
}

test "on the largest grid, every key can be turned off, and the last corner on again" {
  var board = Keyboard.new("{"x".repeat(64)}\n".repeat(64), Timing { stuck_after: 20ms })
  for row in 0..64 {
    for column in 0..64 { board.scanner.turn_off(key(row, column)) }
  }

  corner = key(63, 63)
  for line in 0..63 { board.grid.set_contact(key(line, line), true, 0s) }
  board.grid.hold(corner, 0ms, 10ms)
  board.grid.hold(corner, 200ms, 233ms)
  expect board.events_until(150ms) == [] and board.scanner.is_dozing()
  board.scanner.turn_on(corner)
  expect board.events_until(400ms) == [:press(corner), :release(corner)]
}
