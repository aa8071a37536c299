import system { FakeLog, FakeStdout }

test "it prints what its comments say" {
  var stdout = FakeStdout.new()
  code = with Console = edit stdout, Log = FakeLog.new() { main() }
  expect code == 0
  expect stdout.out.utf8_lossy().lines() == [
    "0: sample 0",
    "2: sample 2",
    "4: sample 4",
    "6: sample 6 again",
    "missed [1]",
    "can't take back 10 items, since the count is 7",
  ]
}
