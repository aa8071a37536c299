// Missing items.
import thinned { Count, Spacing, TooLong }

import ./helpers { SmallCapacity, at, push_next, pushed, restarted }

test "a missed position takes its slot, until a later item overwrites it" {
  var history = pushed(:even, 5, 6)
  history.miss(7)
  push_next(edit history, 4)
  expect history.count == 17
  expect history.readings() == at([0, 4, 16]) and history.missed() == [8, 12]
  expect history.nearest(10, 2) == at([4, 16])

  push_next(edit history, 8)
  expect history.readings() == at([0, 4, 16, 24]) and history.missed() == [8]
}

test "a buffer that isn't full yet has blanks too, and they survive a restart" {
  var history = pushed(:even, 5, 0)
  history.miss(2)
  push_next(edit history, 1)
  history.miss(0)
  expect history.count == 3
  expect history.readings() == at([2]) and history.missed() == [0, 1]

  history = restarted(history)
  push_next(edit history, 6)
  expect history.readings() == at([2, 4, 6, 8]) and history.missed() == [0]
}

test "under recent spacing, an outage blanks the newest positions" {
  var history = pushed(:recent, 8, 990)
  history.miss(10)
  expect history.readings() == at([512, 896, 960, 976, 984])
  expect history.missed() == [992, 996, 999]
  expect history.nearest(999) == at([984])
}

test "under start spacing, an outage leaves the first items, whole or in pieces" {
  var history = pushed(:start, 8, 10)
  piece = each(990, 1)
  for _ in 0..990 / piece { history.miss(piece) }
  expect history.readings() == at([0, 4, 8]) and history.missed() == [16, 32, 64, 128, 512]
}

test "a huge miss returns at once, and one that can't be counted changes nothing" {
  (spacing, readings, blanks) = each((Spacing.even, at([0]), 255), (Spacing.recent, at([]), 256))
  var history = pushed(spacing, 256, 1001)
  history.miss(10.pow(18))
  expect history.readings() == readings and history.missed().size == blanks
  expect history.nearest(history.count) == readings

  before = copy history
  expect history.miss(Int.max_value()) fails TooLong {}
  expect history == before
}

test "a miss can reach the largest count, and nothing can pass it" {
  var history = pushed(each(Spacing.all), each(1, 5), 3)
  expect history.miss(Int.max_value() - 2) fails TooLong {}
  history.miss(Int.max_value() - 3)
  expect history.count == Int.max_value()

  before = copy history
  history.miss(0)
  expect history.miss(1) fails TooLong {}
  expect history.push(0) fails TooLong {}
  expect history == before
}

test "a miss of any length leaves what missing one item at a time does" {
  before = pushed(each(Spacing.all), each(1, 2, 3, 8, 13), each(0..40))
  var singly = copy before
  for how_many in 1..100 {
    singly.miss(1)
    var at_once = copy before
    at_once.miss(how_many)
    expect at_once == singly
  }
}

test "a long miss leaves what its pieces do, at any count" (
  spacing: Spacing,
  capacity: SmallCapacity,
  counts: (Count, Count, Count),
) {
  [start, middle, end] = [counts.0, counts.1, counts.2].sorted() else panic("there are three")
  var whole = pushed(spacing, capacity, 0)
  whole.miss(max(start - 500, 0))
  push_next(edit whole, start - whole.count)

  var pieces = copy whole
  whole.miss(end - start)
  pieces.miss(middle - start)
  pieces.miss(end - middle)
  expect pieces == whole
}
