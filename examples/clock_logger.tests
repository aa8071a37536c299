import system { FakeLog, FakeStdout }
import thinned { Capacity, Count, Spacing }

test "it prints what its comments say" {
  var stdout = FakeStdout.new()
  code = with Console = edit stdout, Log = FakeLog.new() { main() }
  expect code == 0
  expect stdout.out.utf8_lossy().lines() == [
    "0: sample 0",
    "2: sample 2",
    "4: sample 4",
    "6: sample 6 again",
    "missed [1]",
    "can't take back 10 items, since the count is 7",
  ]
}

// Logs the samples that are due from 0 up to the count.
fn logged(spacing: Spacing, capacity: Capacity, count: Count) -> PatchyHistory<Text> {
  var history = PatchyHistory<Text>.new(spacing, capacity)
  for due in 0..count { log(edit history, due, 0, "{due}") }
  history
}

test "one wrong clock reading after 30 days is refused, and costs nothing" {
  set_time_limit(120s)
  spacing = each(Spacing.all)
  var history = logged(spacing, 256, 2_592_000)
  before = copy history
  for wrong in [0, 34_128_000] {
    expect log(edit history, wrong, 3600, "wrong") fails _
    expect history == before
  }

  log(edit history, 2_592_001, 3600, "2592001")
  missed: List<Int> = if spacing == :recent { [2_592_000] } else { [] }
  expect history.missed() == missed and history.readings().size == 256 - missed.size
  expect history.readings().all(reading => reading.item == "{reading.position}")
}
