fn key(row: Line, column: Line) -> Key { Key { row, column } }

fn Reporter.take_all(edit self) -> List<Event> {
  var events = List<Event>()
  while @next(0s) is some(event) { events.push(event) }
  expect not @has_due
  events
}

test "releases come before presses, and each kind in the order of the grid" {
  var reporter = Reporter.new(2)
  reporter.queue(1, 0b101)
  expect reporter.take_all() == [:press(key(1, 0)), :press(key(1, 2))]
  reporter.queue(1, 0b110)
  reporter.queue(0, 1 << 63)
  expect reporter.take_all() == [:release(key(1, 2)), :press(key(0, 63)), :press(key(1, 1))]
}

test "releasing everything releases just the presses that were taken" {
  var reporter = Reporter.new(1)
  reporter.queue(0, 0b11)
  expect reporter.next(0s) == :press(key(0, 0))
  reporter.release_all(0s)
  expect reporter.take_all() == [:release(key(0, 0))]
  reporter.release_all(0s)
  expect reporter.take_all() == []
}

type Fate = waiting | taken | released_with_all | dropped

test "a press counts as the last one unless it's dropped by itself" {
  var reporter = Reporter.new(1)
  reporter.queue(0, 0b01)
  expect reporter.next(1s) == :press(key(0, 0))
  reporter.queue(0, 0b10)
  fate = each(Fate.all)
  match fate {
    :waiting => {}
    :taken => expect reporter.next(2s) == :press(key(0, 1))
    :released_with_all => reporter.release_all(2s)
    :dropped => reporter.drop(key(0, 1))
  }

  expect reporter.last_press(2s) == if fate == :dropped { 1s } else { 2s }
}
