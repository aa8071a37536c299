// Sleeping until the next kept position.
import thinned { Count, PatchyHistory, Spacing }

import ./helpers { at, pushed }

// Pushes only the items that will be kept, until the count is `end`, and returns how many it
// pushed.
fn sleep_until(edit history: PatchyHistory<Int>, end: Count) -> Int {
  var pushes = 0
  while history.layout.next_kept(history.count) is some(position) and position < end {
    history.miss(position - history.count)
    history.push(position)
    pushes += 1
  }

  history.miss(end - history.count)
  pushes
}

test "a logger that sleeps for a decade wakes 2,839 times" {
  var history = pushed(:even, 256, 0)
  expect sleep_until(edit history, 315_360_000) == 2839
  expect history.readings().size == 256 and history.missed() == []
  expect history.readings().last()?.position == 314_572_800
}

test "a logger that sleeps ends like one that pushed every item" {
  (spacing, capacity, end) = (each(Spacing.all), each(1, 2, 5, 16, 33), each(0, 3, 64, 65, 3000))
  var history = pushed(spacing, capacity, 0)
  _ = sleep_until(edit history, end)
  expect history == pushed(spacing, capacity, end)
}

test "a logger can sleep to the largest count without a blank" {
  var history = pushed(each(:even, :start), each(1, 2, 5, 256), 0)
  _ = sleep_until(edit history, Int.max_value())
  expect history.readings() == at(history.layout.places(history.count).map(place => place.position))
}
