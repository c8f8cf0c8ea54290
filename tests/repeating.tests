import ../keymatrix { Grid, Repeat, Timing }
import ./runs { Keyboard, key, repeats }

const quick = Timing { repeat: Repeat { delay: 100ms, interval: 20ms } }

test "a held key repeats after the delay, and keeps a rhythm that the scans don't divide" {
  var board = Keyboard.new("x", Timing { repeat: Repeat { delay: 100ms, interval: 2500us } })
  board.grid.hold(key(0, 0), 0ms, 117ms)
  heard = board.listen_until(500ms)
  expect heard.map(one => one.at.ms()) == [6, 106, 109, 111, 114, 116, 123]
  expect heard[1..6].all(one => one.event == :repeat(key(0, 0)))
}

test "by default, a key repeats after 500ms and then every 33ms" {
  var board = Keyboard.new("x")
  board.grid.hold(key(0, 0), 0ms, 1s)
  expect board.listen_until(600ms).map(one => one.at.ms()) == [6, 506, 539, 572]
}

test "a repeat that's a whole interval late is given at once, and only once" {
  var board = Keyboard.new("x", quick)
  board.grid.hold(key(0, 0), 0ms, 1s)
  _ = board.events_until(50ms)
  with Grid = edit board.grid {
    _ = Grid.pause_until(126ms)
    board.scanner.scan()
    before = Grid.now()
    expect board.scanner.poll() == :repeat(key(0, 0)) and Grid.now() == before
    expect board.scanner.next_event() is none
  }
}

test "only the latest key repeats, and an earlier one doesn't take over from it" {
  var board = Keyboard.new("xxx", quick)
  (a, b, c) = (key(0, 0), key(0, 1), key(0, 2))
  board.grid.hold(a, 0ms, 1s)
  board.grid.hold(b, 10ms, 50ms)
  board.grid.hold(c, 20ms, 150ms)
  expect board.events_until(900ms)
    == [:press(a), :press(b), :press(c), :release(b), :repeat(c), :repeat(c), :release(c)]
}

test "of two keys that one scan presses, the later one in the grid's order repeats" {
  var board = Keyboard.full(Timing {})
  (first, second) = (key(1, 7), key(2, 5))
  for held in [second, first] { board.grid.hold(held, 10ms, 600ms) }
  expect board.timeline_until(1s)
    == [(16, :press(first)), (16, :press(second))]
      + repeats(second, 516, 3)
      + [(606, :release(first)), (606, :release(second))]
}

test "a key that was held back takes the repeats from one that closed after it" {
  var board = Keyboard.full(Timing {})
  (held_back, later) = (key(1, 0), key(5, 5))
  board.grid.hold(key(0, 0), 10ms, 150ms)
  board.grid.hold(key(0, 1), 30ms, 200ms)
  board.grid.hold(held_back, 50ms, 700ms)
  board.grid.hold(later, 100ms, 700ms)
  expect board.timeline_until(2s) == [
    (16, :press(key(0, 0))),
    (36, :press(key(0, 1))),
    (106, :press(later)),
    (156, :release(key(0, 0))),
    (156, :press(held_back)),
    (206, :release(key(0, 1))),
    (656, :repeat(held_back)),
    (689, :repeat(held_back)),
    (706, :release(held_back)),
    (706, :release(later)),
  ]
}

test "an opening that's too short to be a release starts the delay again" {
  var board = Keyboard.full(Timing {})
  worn = key(0, 0)
  board.grid.hold(worn, 10ms, 560ms)
  board.grid.hold(worn, 562ms, 1150ms)
  expect board.timeline_until(2s)
    == [(16, :press(worn))]
      + repeats(worn, 516, 2)
      + repeats(worn, 1061, 3)
      + [(1156, :release(worn))]
}

test "a key doesn't repeat while a loop could be hiding its release" {
  var board = Keyboard.new("xx \n xx", quick)
  board.grid.hold(key(0, 0), 0ms, 1s)
  for other in [key(0, 1), key(1, 0)] { board.grid.hold(other, 50ms, 400ms) }
  expect board.events_until(495ms) == [:press(key(0, 0))]
  expect board.events_until(505ms) == [:repeat(key(0, 0))]
}

test "a key that's let go doesn't repeat, even when the clock can't go any further" {
  var board = Keyboard.new("x", quick)
  board.grid.hold(key(0, 0), 0ms, 1s)
  expect board.events_until(50ms) == [:press(key(0, 0))]
  with Grid = edit board.grid {
    _ = Grid.pause_until(Duration.from_seconds(Int.max_value()))
    board.scanner.scan()
  }

  expect board.scanner.next_event() is none
}

test "a caller that stalls gets one repeat, and not a burst" {
  var board = Keyboard.new("x", quick)
  board.grid.hold(key(0, 0), 0ms, 10s)
  _ = board.events_until(50ms)
  with Grid = edit board.grid { _ = Grid.pause_until(5s) }
  expect board.events_until(5015ms) == [:repeat(key(0, 0))]
}

test "repeats can be turned off" {
  var board = Keyboard.new("x", Timing { repeat: none })
  board.grid.hold(key(0, 0), 0ms, 2s)
  expect board.events_until(3s) == [:press(key(0, 0)), :release(key(0, 0))]
}

test "a repeat that's due is dropped by release_all" {
  var board = Keyboard.new("x", quick)
  board.grid.hold(key(0, 0), 0ms, 10s)
  _ = board.events_until(50ms)
  with Grid = edit board.grid {
    _ = Grid.pause_until(1s)
    board.scanner.scan()
  }

  board.scanner.release_all()
  expect board.events_until(1002ms) == [:release(key(0, 0))]
}
