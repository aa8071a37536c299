// Making, restoring and reading a PatchyHistory.
import thinned { History, Layout, PatchyHistory, Reading, Spacing, WrongSlotCount }

import ./helpers { at, push_next, pushed, whole_history }

test "restore refuses slots that don't fit the count" {
  layout = Layout { spacing: :even, capacity: 3 }
  expect PatchyHistory<Int>.restore(layout, 2, [7]) fails WrongSlotCount { expected: 2, found: 1 }
  expect PatchyHistory<Int>.restore(layout, 0, [none]) fails WrongSlotCount { expected: 0, .. }
  expect PatchyHistory<Int>.restore(layout, 9, [7, none]) fails WrongSlotCount { found: 2, .. }
  expect PatchyHistory<Int>.restore(layout, 9, [7, 7, 7, none]) fails WrongSlotCount { .. }
}

test "a history that the first version saved can be restored, and then miss items" {
  saved = History<Int>.restore(Layout { spacing: :even, capacity: 5 }, 17, [0, 8, 16, 12, 4])
  var history = PatchyHistory<Int>.from_history(saved)
  expect history.readings() == at([0, 4, 8, 12, 16]) and history.missed() == []

  history.miss(8)
  expect history.count == 25
  expect history.readings() == at([0, 4, 8, 16]) and history.missed() == [24]
}

test "a History becomes the PatchyHistory that got the same items" {
  (spacing, count) = (each(Spacing.all), each(0, 4, 10, 11, 333))
  whole = whole_history(spacing, 10, count)
  expect PatchyHistory<Int>.from_history(whole) == pushed(spacing, 10, count)
}

unique type Handle { id: Int }

test "the items needn't be ones that can be copied" {
  var whole = History<Handle>.new(:even, 5)
  whole.push(Handle { id: 0 })
  var history = PatchyHistory<Handle>.from_history(whole)
  history.miss(1)
  history.push(Handle { id: 2 })
  expect history.missed() == [1] and history.slots[2]?.id == 2

  history.take_back(1)
  history.push(Handle { id: 3 })
  expect history.slots[2]?.id == 3
}

test "nearest passes over blanks, and the older reading wins a tie" {
  var history = pushed(:even, 9, 2)
  history.miss(5)
  push_next(edit history, 2)
  expect history.nearest(4, 3) == at([1, 7, 0])
  expect history.nearest(5, Int.max_value()) == at([7, 8, 1, 0])
  expect history.nearest(4, 0) == []
  expect history.nearest(Int.min_value(), 3) == at([0, 1, 7])
  expect history.nearest(Int.max_value(), 3) == at([8, 7, 1])
}

test "an item that is itself none isn't a blank" {
  var history = PatchyHistory<Int?>.new(:even, 5)
  history.push(none)
  history.miss(1)
  expect history.readings() == [Reading<Int?> { position: 0, item: none }]
  expect history.missed() == [1]
}
