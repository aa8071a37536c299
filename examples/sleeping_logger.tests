import system { FakeLog, FakeStdout }

test "it prints what its comments say" {
  var stdout = FakeStdout.new()
  code = with Console = edit stdout, Log = FakeLog.new() { main() }
  expect code == 0
  expect stdout.out.utf8_lossy().lines() == ["256 readings, 0 missed"]
}

test "a logger that wakes one item late every time for 30 days misses nothing" {
  var history = PatchyHistory<Text>.new(each(:even, :start), 256)
  while history.layout.next_kept(history.count) is some(next) and next < 2_592_000 {
    log_on_waking(edit history, next + 1, 1, "{next + 1}")
  }

  expect history.readings().size == 256 and history.missed() == []
  expect history.readings().all(reading => reading.item == "{reading.position + 1}")
}
