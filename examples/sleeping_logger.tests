import ../tests/console { printed_lines }

test "it prints what its comments say" with console {
  expect main() == 0
  expect printed_lines() == ["256 readings, 0 missed"]
}

test "a logger that wakes one item late every time for 30 days misses nothing" {
  var history = PatchyHistory<Text>.new(each(:even, :start), 256)
  while history.layout.next_kept(history.count) is some(next) and next < 2_592_000 {
    log_on_waking(edit history, next + 1, 1, "{next + 1}")
  }

  expect history.readings().size == 256 and history.missed() == []
  expect history.readings().all(reading => reading.item == "{reading.position + 1}")
}

// Each sample names the time that it was taken.
fn samples_up_to_12() -> PatchyHistory<Text> {
  var history = PatchyHistory<Text>.new(:even, 5)
  for position in 0..=12 { history.push("{position}") }
  history
}

// The count, the readings and the missed positions after a sleep until 16, with an allowance of 2.
fn after_waking(now: Int) -> (Int, List<(Position, Text)>, List<Int>) {
  var history = samples_up_to_12()
  log_on_waking(edit history, now, 2, "{now}")
  readings = history.readings().map(reading => (reading.position, reading.item))
  (history.count, readings, history.missed())
}

test after_waking {
  16 => (17, [(0, "0"), (4, "4"), (8, "8"), (12, "12"), (16, "16")], [])
  18 => (17, [(0, "0"), (4, "4"), (8, "8"), (12, "12"), (16, "18")], [])
  19 => (20, [(0, "0"), (4, "4"), (8, "8"), (12, "12")], [16])
  24 => (25, [(0, "0"), (4, "4"), (8, "8"), (24, "24")], [16])
}

test "an early wake, or a clock that's behind, changes nothing" {
  var history = samples_up_to_12()
  log_on_waking(edit history, each(15, 13, 12, 0, Int.min_value()), 2, "early")
  expect history == samples_up_to_12()
}

test "a clock that's ahead is believed, and the logger then waits for it to get there" {
  var history = samples_up_to_12()
  log_on_waking(edit history, 40, 2, "40")
  expect history.count == 41 and history.missed() == [16, 24, 32]
  expect history.readings().map(reading => reading.item) == ["0", "8"]

  before = copy history
  log_on_waking(edit history, 16, 2, "16")
  expect history == before
}

test "with one even slot, no wake after the first changes anything" (now: Int) {
  var history = PatchyHistory<Text>.new(:even, 1)
  log_on_waking(edit history, 0, 2, "0")
  expect history.count == 1 and history.slots == ["0"]

  before = copy history
  log_on_waking(edit history, now, 2, "later")
  expect history == before
}
