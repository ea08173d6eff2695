import system { FakeLog, FakeStdout }

test "the demo finds the fence, the wild fix and the slip, and stays near the deer" {
  var stdout = FakeStdout.new()
  code = with Console = edit stdout, Log = FakeLog.new() { main() }
  expect code == 0
  expect stdout.out.utf8_lossy().lines() == [
    "72001 samples, 600 with no heading",
    "8 fixes accepted",
    "fix at minute 60 rejected: too_far",
    "collar slipped by 70° from minute 80 to 100",
    "the path is never more than 49 m from the deer",
  ]
}
