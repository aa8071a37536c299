// Taking items back.
import thinned { Count, Layout, PatchyHistory, Reading, Spacing, TooFewItems }

import ./helpers { SmallCapacity, at, push_next, pushed, restarted, whole_history }

test "an item that's taken back can be pushed again" {
  var history = PatchyHistory<Text>.new(:even, 5)
  for item in ["a", "b", "c"] { history.push(item) }
  history.take_back(1)
  expect history.count == 2
  expect history.readings().map(reading => "{reading.position} {reading.item}") == ["0 a", "1 b"]

  history.push("x")
  expect history.readings().last() == Reading<Text> { position: 2, item: "x" }
}

test "taking back items that weren't kept only lowers the count" {
  var history = pushed(:even, 5, 20)
  history.take_back(3)
  expect history.count == 17 and history.readings() == at([0, 4, 8, 12, 16])
}

test "missed items can be taken back, and the result survives a restart" {
  var history = pushed(:even, 5, 2)
  history.miss(2)
  history.take_back(1)
  expect history.count == 3 and history.readings() == at([0, 1]) and history.missed() == [2]

  history.take_back(1)
  expect history.missed() == []

  history = restarted(history)
  push_next(edit history, 7)
  expect history.readings() == at([0, 2, 4, 6, 8])
}

test "taking back none, or more than the count, changes nothing" {
  count = each(3, 0)
  var history = pushed(:even, 5, count)
  history.take_back(0)
  expect history == pushed(:even, 5, count)

  too_many = each(count + 1, Int.max_value())
  expect history.take_back(too_many) fails TooFewItems { .. }
  expect history == pushed(:even, 5, count)
}

test "the error for taking back too many says what was asked, and the count" {
  var history = pushed(:even, 5, 3)
  expect history.take_back(4) fails TooFewItems { asked: 4, count: 3 }
  expect "{TooFewItems { asked: 4, count: 3 }}" == "can't take back 4 items, since the count is 3"
}

test "taking back every item leaves an empty history, ready for use" {
  spacing = each(Spacing.all)
  var history = pushed(spacing, 8, 1000)
  history.take_back(1000)
  expect history == pushed(spacing, 8, 0)
  expect history.count == 0 and history.readings() == [] and history.missed() == []

  push_next(edit history, 8)
  expect history.readings() == at([0, 1, 2, 3, 4, 5, 6, 7])
}

test "a restored history can take items back" {
  var history = restarted(pushed(:start, 8, 1000))
  history.take_back(400)
  expect history.count == 600 and history.readings() == at([0, 4, 8, 16, 32, 64, 128, 512])
  expect history.nearest(900) == at([512])
}

test "a huge miss is taken back at once" {
  var history = pushed(each(Spacing.all), 256, 0)
  count = each(10.pow(18), Int.max_value())
  history.miss(count)
  history.take_back(count - 2)
  expect history.count == 2 and history.readings() == [] and history.missed() == [0, 1]
}

test "an item that a taken-back one overwrote leaves a blank, and not the wrong item" {
  var history = pushed(:even, 5, 7)  // Item 6 has overwritten item 3.
  history.take_back(1)
  expect history.readings() == at([0, 1, 2, 4]) and history.missed() == [3]
  expect history.nearest(6) == at([4]) and history.nearest(3) == at([2])

  var retaken = restarted(history)
  retaken.push(6)
  expect retaken == pushed(:even, 5, 7)

  history.take_back(2)
  expect history.readings() == at([0, 1, 2]) and history.missed() == [3]
}

test "under recent spacing, taking back one item can leave the newest position blank" {
  var history = pushed(:recent, 8, 1000)
  history.take_back(1)
  expect history.readings() == at([512, 896, 960, 976, 984, 992, 996]) and history.missed() == [998]
  expect history.nearest(998, 2) == at([996, 992])
}

test "with one slot, a take-back leaves a blank only under recent spacing" {
  spacing = each(Spacing.all)
  var history = pushed(spacing, 1, 3)
  history.take_back(1)
  if spacing == :recent {
    expect history.readings() == [] and history.missed() == [1]
  } else {
    expect history.readings() == at([0]) and history.missed() == []
  }
}

test "a History that's been taken over can take back items from before that" {
  var history = PatchyHistory<Int>.from_history(whole_history(:even, 5, 17))
  history.take_back(10)
  expect history.readings() == at([0, 4]) and history.missed() == [1, 2, 6]

  history.miss(1)
  push_next(edit history, 1)
  expect history.count == 9 and history.readings() == at([0, 4, 8]) and history.missed() == [2, 6]
}

test "taking back items and pushing as many others leaves what pushing only the others does" {
  before = pushed(each(Spacing.all), each(1, 2, 3, 8, 13), each(0..30))
  var right = copy before, wrong = copy before
  for how_many in 1..60 {
    push_next(edit right, 1)
    if how_many % 3 == 0 { wrong.miss(1) } else { wrong.push(-1) }

    var retaken = copy wrong
    retaken.take_back(how_many)
    expect retaken.readings() == wrong.readings().filter(reading => reading.item != -1)

    push_next(edit retaken, how_many)
    expect retaken == right
  }
}

test "a take-back of any length removes just its own readings, at any count" (
  spacing: Spacing,
  capacity: SmallCapacity,
  counts: (Count, Count, Count),
) {
  [start, middle, end] = [counts.0, counts.1, counts.2].sorted() else panic("there are three")
  layout = Layout { spacing, capacity }
  slots: List<Int?> = List.filled_by(min(capacity, end), slot => layout.position_in(slot, end))
  before = PatchyHistory<Int>.restore(layout, end, slots)

  var at_once = copy before, in_pieces = copy before
  at_once.take_back(end - start)
  in_pieces.take_back(end - middle)
  in_pieces.take_back(middle - start)
  expect at_once.count == start and in_pieces == at_once
  expect at_once.readings() == before.readings().filter(reading => reading.position < start)
}
