import system { FakeLog, FakeStdout }

test "it prints what its comments say" {
  var stdout = FakeStdout.new()
  code = with Console = edit stdout, Log = FakeLog.new() { main() }
  expect code == 0
  expect stdout.out.utf8_lossy().lines() == ["256 readings, 0 missed"]
}
