fn instant(at: Duration) -> Span { Span { start: at, end: at } }

test "each key's time runs from the end of the first scan that reads it closed" {
  var row = HoldTimer.new()
  row.follow(1, Span { start: 0ms, end: 20ms }, 5ms)
  row.follow(1 | (1 << 63), instant(30ms), 5ms)
  expect row.held_for(u64.max_value(), 100ms, 119999us) == 0
  expect row.held_for(u64.max_value(), 100ms, 120ms) == 1
  expect row.held_for(u64.max_value(), 100ms, 130ms) == (1 | (1 << 63))
  expect row.held_for(0b110, 100ms, 1h) == 0
}

test "only an opening that lasts the debounce time restarts a key's time" {
  var row = HoldTimer.new()
  row.follow(0b11, instant(0ms), 5ms)
  row.follow(0b00, instant(10ms), 5ms)
  row.follow(0b00, instant(14999us), 5ms)
  expect row.held == 0b11
  row.follow(0b01, instant(15ms), 5ms)
  expect row.held == 0b01
  row.follow(0b11, instant(16ms), 5ms)
  expect row.held_for(0b11, 100ms, 115ms) == 0b01
  expect row.held_for(0b11, 100ms, 116ms) == 0b11
}

test "short openings don't add up" {
  var row = HoldTimer.new()
  for tick in 0..100 {
    row.follow(if tick % 5 == 0 { 1 } else { 0 }, instant(tick * 1ms), 5ms)
  }

  expect row.held_for(1, 100ms, 100ms) == 1
}
