import thinned { Capacity, Spacing, TooFewItems }
import ../tests/console { printed_lines }

test "it prints what its comments say" with console {
  expect main() == 0
  expect printed_lines() == [
    "the clock says that sample 0 is due, which is more than 3 from the count, 9",
    "0: sample 0",
    "2: sample 2",
    "4: sample 4",
    "6: sample 6 again",
    "missed [1]",
  ]
}

// Logs the samples that are due from 0 up to the count.
fn logged(spacing: Spacing, capacity: Capacity, count: Count, limit: Count) -> PatchyHistory<Text> {
  var history = PatchyHistory<Text>.new(spacing, capacity)
  for due in 0..count { log(edit history, due, limit, "{due}") }
  history
}

test "one wrong clock reading after 30 days is refused, and costs nothing" {
  set_time_limit(120s)
  spacing = each(Spacing.all)
  var history = logged(spacing, 256, 2_592_000, 3600)
  before = copy history
  for wrong in [0, 34_128_000] {
    expect log(edit history, wrong, 3600, "wrong") fails ClockJump { .. }
    expect history == before
  }

  log(edit history, 2_592_001, 3600, "2592001")
  missed: List<Int> = if spacing == :recent { [2_592_000] } else { [] }
  expect history.missed() == missed and history.readings().size == 256 - missed.size
  expect history.readings().all(reading => reading.item == "{reading.position}")
}

test "a jump that's past the limit changes nothing, either way" {
  var history = logged(:even, 5, 9, 3)
  due = each(5, 13, -1, Int.min_value(), Int.max_value())
  expect log(edit history, due, 3, "wrong") fails ClockJump { count: 9, limit: 3, .. }
  expect history == logged(:even, 5, 9, 3)
}

test "with a limit of 0, only the sample that's due at the count is filed" {
  var history = logged(:even, 5, 9, 0)
  for wrong in [8, 10] {
    expect log(edit history, wrong, 0, "wrong") fails ClockJump { .. }
    expect history == logged(:even, 5, 9, 0)
  }

  log(edit history, 9, 0, "9")
  expect history.count == 10
  expect history.readings().map(reading => reading.item) == ["0", "2", "4", "6", "8"]
}

// The readings and the missed positions after one more sample, from a count of 9.
fn after_jump(due: Int, limit: Count) -> (List<Text>, List<Int>) {
  var history = logged(:even, 5, 9, 3)
  log(edit history, due, limit, "{due}")
  expect history.count == due + 1
  expect history.readings().all(reading => reading.item == "{reading.position}")
  (history.readings().map(reading => reading.item), history.missed())
}

test after_jump {
  6, 3   => (["0", "2", "4", "6"], [1])
  12, 3  => (["0", "2", "4", "8", "12"], [])
  20, 11 => (["0", "4", "8"], [12, 16])
}

test "a clock that's set back leaves a blank until the count has caught up" {
  var history = logged(:even, 5, 9, 3)
  log(edit history, 6, 3, "6")
  expect history.readings().map(reading => reading.item) == ["0", "2", "4", "6"]
  expect history.missed() == [1]

  for due in 7..9 { log(edit history, due, 3, "{due}") }
  expect history == logged(:even, 5, 9, 3) and history.missed() == []
}

test "a sample that's due before the start changes nothing, even within the limit" {
  var history = logged(:even, 5, 2, 3)
  expect log(edit history, -1, 3, "wrong") fails TooFewItems { asked: 3, count: 2 }
  expect history == logged(:even, 5, 2, 3)
}

test "a wrong jump within the limit still costs readings" {
  var history = logged(:even, 5, 9, 3)
  (wrong, lost) = each((12, 6), (6, 8))
  log(edit history, wrong, 3, "wrong")
  log(edit history, 9, 4, "9")
  expect history.missed() == [lost]
}
