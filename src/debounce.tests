fn instant(at: Duration) -> Span { Span { start: at, end: at } }

test "a change settles once it has lasted, and one scan without it starts it again" {
  var row = Debouncer.new()
  expect row.settle(0b11, instant(0ms), 5ms) == 0
  expect row.settle(0b01, instant(1ms), 5ms) == 0
  expect row.settle(0b11, instant(2ms), 5ms) == 0
  expect row.settle(0b11, instant(4999us), 5ms) == 0
  expect row.settle(0b11, instant(5ms), 5ms) == 0b01
  expect row.settle(0b10, instant(7ms), 5ms) == 0b10
  expect row.waiting == 0
}

test "the time for which a scan was held up doesn't count" {
  var row = Debouncer.new()
  expect row.settle(1, Span { start: 0ms, end: 20ms }, 5ms) == 0
  expect row.settle(1, Span { start: 21ms, end: 40ms }, 5ms) == 0
  expect row.settle(1, instant(41ms), 5ms) == 1
}

test "even with no delay, one scan isn't enough" {
  var row = Debouncer.new()
  expect row.settle(1 << 63, instant(0ms), 0s) == 0
  expect row.settle(1 << 63, instant(0ms), 0s) == 1 << 63
}

test "it agrees with counting each key's scans in a row" (scans: List<u64>, delay: u8) {
  needed = Int(delay) % 3 + 1
  var row = Debouncer.new(), streaks = [0; 64]
  for number, changed in scans {
    settled = row.settle(changed, instant(number * 1ms), needed * 1ms)
    for column, edit streak in streaks {
      streak = if masks.has(changed, column) { streak + 1 } else { 0 }
      expect masks.has(settled, column) == (streak > needed)
      if streak > needed { streak = 0 }
    }
  }
}
