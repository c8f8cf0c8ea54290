// What `release_all` does to a key that's still held.
import ./runs { Keyboard, key }

test "a key that's still held after release_all is debounced and pressed anew" {
  var board = Keyboard.new("x")
  board.grid.hold(key(0, 0), 0ms, 1s)
  expect board.events_until(20ms) == [:press(key(0, 0))]
  board.scanner.release_all()
  expect board.events_until(25ms) == [:release(key(0, 0))]
  expect board.events_until(30ms) == [:press(key(0, 0))]
}

test "time that was counted toward a release doesn't count toward a press after release_all" {
  var board = Keyboard.new("x")
  board.grid.hold(key(0, 0), 0ms, 20ms)
  board.grid.hold(key(0, 0), 23500us, 1s)
  expect board.events_until(23ms) == [:press(key(0, 0))]
  board.scanner.release_all()
  expect board.events_until(29ms) == [:release(key(0, 0))]
  expect board.events_until(30ms) == [:press(key(0, 0))]
}
