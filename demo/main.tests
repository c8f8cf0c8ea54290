import system { FakeLog, FakeStdout }

test "the demo never presses the ghost S, and X wakes it" {
  var stdout = FakeStdout.new()
  code = with Console = edit stdout, Log = FakeLog.new() { main() }
  expect code == 0
  expect stdout.out.utf8_lossy().lines().map(line => line.trim()) == [
    "16 ms  press Q",
    "59 ms  press W",
    "100 ms  (holding back A and S)",
    "208 ms  release W",
    "208 ms  press A",
    "266 ms  release Q",
    "306 ms  release A",
    "400 ms  (asleep)",
    "5006 ms  press X",
    "5506 ms  repeat X",
    "5606 ms  repeat X",
    "5706 ms  repeat X",
    "5759 ms  release X",
    "5853 ms  (asleep)",
    "Asleep for 8746 of 10000 ms, with 3349 reads.",
  ]
}
