import json { Json }
import thinned { Capacity, Count, History, Layout, PatchyHistory, Reading, Spacing }
import thinned { TooFewItems, TooLong, WrongSlotCount }
import ./helpers { SmallCapacity }

// Each item is its own position, so an item under the wrong position shows.
fn push_next(edit history: PatchyHistory<Int>, how_many: Count) {
  for _ in 0..how_many { history.push(history.count) }
}

fn pushed(spacing: Spacing, capacity: Capacity, how_many: Count) -> PatchyHistory<Int> {
  var history = PatchyHistory<Int>.new(spacing, capacity)
  push_next(edit history, how_many)
  history
}

// The History that got the same items, and missed none.
fn whole_history(spacing: Spacing, capacity: Capacity, count: Count) -> History<Int> {
  var whole = History<Int>.new(spacing, capacity)
  for position in 0..count { whole.push(position) }
  whole
}

fn at(positions: [Int]) -> List<Reading<Int>> {
  positions.map(position => Reading { position, item: position })
}

data Saved { count: Count, slots: List<Int?> }

Saved is Json

fn restarted(history: PatchyHistory<Int>) -> PatchyHistory<Int> {
  saved = json.decode<Saved>(json.encode(Saved { count: history.count, slots: history.slots }))
  PatchyHistory<Int>.restore(history.layout, saved.count, saved.slots)
}

test "a missed position takes its slot, until a later item overwrites it" {
  var history = pushed(:even, 5, 6)
  history.miss(7)
  push_next(edit history, 4)
  expect history.count == 17
  expect history.readings() == at([0, 4, 16]) and history.missed() == [8, 12]
  expect history.nearest(10, 2) == at([4, 16])

  push_next(edit history, 8)
  expect history.readings() == at([0, 4, 16, 24]) and history.missed() == [8]
}

test "a buffer that isn't full yet has blanks too, and they survive a restart" {
  var history = pushed(:even, 5, 0)
  history.miss(2)
  push_next(edit history, 1)
  history.miss(0)
  expect history.count == 3
  expect history.readings() == at([2]) and history.missed() == [0, 1]

  history = restarted(history)
  push_next(edit history, 6)
  expect history.readings() == at([2, 4, 6, 8]) and history.missed() == [0]
}

test "restore refuses slots that don't fit the count" {
  layout = Layout { spacing: :even, capacity: 3 }
  expect PatchyHistory<Int>.restore(layout, 2, [7]) fails WrongSlotCount { expected: 2, found: 1 }
  expect PatchyHistory<Int>.restore(layout, 0, [none]) fails WrongSlotCount { expected: 0, .. }
  expect PatchyHistory<Int>.restore(layout, 9, [7, none]) fails WrongSlotCount { found: 2, .. }
  expect PatchyHistory<Int>.restore(layout, 9, [7, 7, 7, none]) fails WrongSlotCount { .. }
}

test "a history that the first version saved can be restored, and then miss items" {
  saved = History<Int>.restore(Layout { spacing: :even, capacity: 5 }, 17, [0, 8, 16, 12, 4])
  var history = PatchyHistory<Int>.from_history(saved)
  expect history.readings() == at([0, 4, 8, 12, 16]) and history.missed() == []

  history.miss(8)
  expect history.count == 25
  expect history.readings() == at([0, 4, 8, 16]) and history.missed() == [24]
}

test "a History becomes the PatchyHistory that got the same items" {
  (spacing, count) = (each(Spacing.all), each(0, 4, 10, 11, 333))
  whole = whole_history(spacing, 10, count)
  expect PatchyHistory<Int>.from_history(whole) == pushed(spacing, 10, count)
}

unique type Handle { id: Int }

test "the items needn't be ones that can be copied" {
  var whole = History<Handle>.new(:even, 5)
  whole.push(Handle { id: 0 })
  var history = PatchyHistory<Handle>.from_history(whole)
  history.miss(1)
  history.push(Handle { id: 2 })
  expect history.missed() == [1] and history.slots[2]?.id == 2

  history.take_back(1)
  history.push(Handle { id: 3 })
  expect history.slots[2]?.id == 3
}

test "under recent spacing, an outage blanks the newest positions" {
  var history = pushed(:recent, 8, 990)
  history.miss(10)
  expect history.readings() == at([512, 896, 960, 976, 984])
  expect history.missed() == [992, 996, 999]
  expect history.nearest(999) == at([984])
}

test "under start spacing, an outage leaves the first items, whole or in pieces" {
  var history = pushed(:start, 8, 10)
  piece = each(990, 1)
  for _ in 0..990 / piece { history.miss(piece) }
  expect history.readings() == at([0, 4, 8]) and history.missed() == [16, 32, 64, 128, 512]
}

test "a huge miss returns at once, and one that can't be counted changes nothing" {
  (spacing, readings, blanks) = each((Spacing.even, at([0]), 255), (Spacing.recent, at([]), 256))
  var history = pushed(spacing, 256, 1001)
  history.miss(10.pow(18))
  expect history.readings() == readings and history.missed().size == blanks
  expect history.nearest(history.count) == readings

  before = copy history
  expect history.miss(Int.max_value()) fails TooLong {}
  expect history == before
}

test "a miss can reach the largest count, and nothing can pass it" {
  var history = pushed(each(Spacing.all), each(1, 5), 3)
  expect history.miss(Int.max_value() - 2) fails TooLong {}
  history.miss(Int.max_value() - 3)
  expect history.count == Int.max_value()

  before = copy history
  history.miss(0)
  expect history.miss(1) fails TooLong {}
  expect history.push(0) fails TooLong {}
  expect history == before
}

test "nearest passes over blanks, and the older reading wins a tie" {
  var history = pushed(:even, 9, 2)
  history.miss(5)
  push_next(edit history, 2)
  expect history.nearest(4, 3) == at([1, 7, 0])
  expect history.nearest(5, Int.max_value()) == at([7, 8, 1, 0])
  expect history.nearest(4, 0) == []
  expect history.nearest(Int.min_value(), 3) == at([0, 1, 7])
  expect history.nearest(Int.max_value(), 3) == at([8, 7, 1])
}

test "an item that is itself none isn't a blank" {
  var history = PatchyHistory<Int?>.new(:even, 5)
  history.push(none)
  history.miss(1)
  expect history.readings() == [Reading<Int?> { position: 0, item: none }]
  expect history.missed() == [1]
}

type Step = push(u8) | miss(u8) | take_back(u8) | restart
type Steps = List<Step> where it.size <= 20
type ForwardStep = Step where it is not :take_back(_)
type ForwardSteps = List<ForwardStep> where it.size <= 20

test "the readings are those of a history that got every item, less the missed ones" (
  spacing: Spacing,
  capacity: SmallCapacity,
  steps: ForwardSteps,
  target: Int,
  wanted: u8,
) {
  var history = PatchyHistory<Int>.new(spacing, capacity), missed = Set<Int>()
  for step in steps {
    match step {
      :push(how_many) => push_next(edit history, Int(how_many))
      :miss(how_many) => {
        for position in history.count..history.count + how_many { missed.add(position) }
        history.miss(Int(how_many))
      }
      :take_back(_) => panic("it isn't a forward step")
      :restart => history = restarted(history)
    }

    whole = whole_history(spacing, capacity, history.count)
    kept = whole.readings()
    expect history.readings() == kept.filter(reading => not missed.has(reading.position))
    expect history.missed() == kept.map(reading => reading.position).filter(p => missed.has(p))

    nearest = whole.nearest(target, capacity).filter(reading => not missed.has(reading.position))
    expect history.nearest(target, Int(wanted)) == nearest.first_items(Int(wanted))
  }
}

test "a miss of any length leaves what missing one item at a time does" {
  before = pushed(each(Spacing.all), each(1, 2, 3, 8, 13), each(0..40))
  var singly = copy before
  for how_many in 1..100 {
    singly.miss(1)
    var at_once = copy before
    at_once.miss(how_many)
    expect at_once == singly
  }
}

test "a long miss leaves what its pieces do, at any count" (
  spacing: Spacing,
  capacity: SmallCapacity,
  counts: (Count, Count, Count),
) {
  [start, middle, end] = [counts.0, counts.1, counts.2].sorted() else panic("there are three")
  var whole = pushed(spacing, capacity, 0)
  whole.miss(max(start - 500, 0))
  push_next(edit whole, start - whole.count)

  var pieces = copy whole
  whole.miss(end - start)
  pieces.miss(middle - start)
  pieces.miss(end - middle)
  expect pieces == whole
}

// Pushes only the items that will be kept, until the count is `end`, and returns how many it
// pushed.
fn sleep_until(edit history: PatchyHistory<Int>, end: Count) -> Int {
  var pushes = 0
  while history.layout.next_kept(history.count) is some(position) and position < end {
    history.miss(position - history.count)
    history.push(position)
    pushes += 1
  }

  history.miss(end - history.count)
  pushes
}

test "a logger that sleeps for a decade wakes 2,839 times" {
  var history = pushed(:even, 256, 0)
  expect sleep_until(edit history, 315_360_000) == 2839
  expect history.readings().size == 256 and history.missed() == []
  expect history.readings().last()?.position == 314_572_800
}

test "a logger that sleeps ends like one that pushed every item" {
  (spacing, capacity, end) = (each(Spacing.all), each(1, 2, 5, 16, 33), each(0, 3, 64, 65, 3000))
  var history = pushed(spacing, capacity, 0)
  _ = sleep_until(edit history, end)
  expect history == pushed(spacing, capacity, end)
}

test "a logger can sleep to the largest count without a blank" {
  var history = pushed(each(:even, :start), each(1, 2, 5, 256), 0)
  _ = sleep_until(edit history, Int.max_value())
  expect history.readings() == at(history.layout.places(history.count).map(place => place.position))
}

test "an item that's taken back can be pushed again" {
  var history = PatchyHistory<Text>.new(:even, 5)
  for item in ["a", "b", "c"] { history.push(item) }
  history.take_back(1)
  expect history.count == 2
  expect history.readings().map(reading => "{reading.position} {reading.item}") == ["0 a", "1 b"]

  history.push("x")
  expect history.readings().last() == Reading<Text> { position: 2, item: "x" }
}

test "taking back items that weren't kept only lowers the count" {
  var history = pushed(:even, 5, 20)
  history.take_back(3)
  expect history.count == 17 and history.readings() == at([0, 4, 8, 12, 16])
}

test "missed items can be taken back, and the result survives a restart" {
  var history = pushed(:even, 5, 2)
  history.miss(2)
  history.take_back(1)
  expect history.count == 3 and history.readings() == at([0, 1]) and history.missed() == [2]

  history.take_back(1)
  expect history.missed() == []

  history = restarted(history)
  push_next(edit history, 7)
  expect history.readings() == at([0, 2, 4, 6, 8])
}

test "taking back none, or more than the count, changes nothing" {
  count = each(3, 0)
  var history = pushed(:even, 5, count)
  history.take_back(0)
  expect history == pushed(:even, 5, count)

  too_many = each(count + 1, Int.max_value())
  expect history.take_back(too_many) fails TooFewItems { .. }
  expect history == pushed(:even, 5, count)
}

test "the error for taking back too many says what was asked, and the count" {
  var history = pushed(:even, 5, 3)
  expect history.take_back(4) fails TooFewItems { asked: 4, count: 3 }
  expect "{TooFewItems { asked: 4, count: 3 }}" == "can't take back 4 items, since the count is 3"
}

test "taking back every item leaves an empty history, ready for use" {
  spacing = each(Spacing.all)
  var history = pushed(spacing, 8, 1000)
  history.take_back(1000)
  expect history == pushed(spacing, 8, 0)
  expect history.count == 0 and history.readings() == [] and history.missed() == []

  push_next(edit history, 8)
  expect history.readings() == at([0, 1, 2, 3, 4, 5, 6, 7])
}

test "a restored history can take items back" {
  var history = restarted(pushed(:start, 8, 1000))
  history.take_back(400)
  expect history.count == 600 and history.readings() == at([0, 4, 8, 16, 32, 64, 128, 512])
  expect history.nearest(900) == at([512])
}

test "a huge miss is taken back at once" {
  var history = pushed(each(Spacing.all), 256, 0)
  count = each(10.pow(18), Int.max_value())
  history.miss(count)
  history.take_back(count - 2)
  expect history.count == 2 and history.readings() == [] and history.missed() == [0, 1]
}

test "an item that a taken-back one overwrote leaves a blank, and not the wrong item" {
  var history = pushed(:even, 5, 7)  // Item 6 has overwritten item 3.
  history.take_back(1)
  expect history.readings() == at([0, 1, 2, 4]) and history.missed() == [3]
  expect history.nearest(6) == at([4]) and history.nearest(3) == at([2])

  var retaken = restarted(history)
  retaken.push(6)
  expect retaken == pushed(:even, 5, 7)

  history.take_back(2)
  expect history.readings() == at([0, 1, 2]) and history.missed() == [3]
}

test "under recent spacing, taking back one item can leave the newest position blank" {
  var history = pushed(:recent, 8, 1000)
  history.take_back(1)
  expect history.readings() == at([512, 896, 960, 976, 984, 992, 996]) and history.missed() == [998]
  expect history.nearest(998, 2) == at([996, 992])
}

test "with one slot, a take-back leaves a blank only under recent spacing" {
  spacing = each(Spacing.all)
  var history = pushed(spacing, 1, 3)
  history.take_back(1)
  if spacing == :recent {
    expect history.readings() == [] and history.missed() == [1]
  } else {
    expect history.readings() == at([0]) and history.missed() == []
  }
}

test "a History that's been taken over can take back items from before that" {
  var history = PatchyHistory<Int>.from_history(whole_history(:even, 5, 17))
  history.take_back(10)
  expect history.readings() == at([0, 4]) and history.missed() == [1, 2, 6]

  history.miss(1)
  push_next(edit history, 1)
  expect history.count == 9 and history.readings() == at([0, 4, 8]) and history.missed() == [2, 6]
}

test "README's clock that's set back leaves a blank until the count has caught up" {
  var history = pushed(:even, 5, 9)
  history.take_back(3)
  push_next(edit history, 1)
  expect history.readings() == at([0, 2, 4, 6]) and history.missed() == [1]

  push_next(edit history, 2)
  expect history.readings() == at([0, 2, 4, 6, 8]) and history.missed() == []
}

fn positions(history: History<Int>) -> List<Int> {
  history.readings().map(reading => reading.position)
}

test "with take-backs, the readings are the kept items that were never missed or overwritten" (
  spacing: Spacing,
  capacity: SmallCapacity,
  steps: Steps,
  target: Int,
) {
  var history = PatchyHistory<Int>.new(spacing, capacity)

  // The model has every position's item, or none if it's gone. No two items are the same.
  var stream = List<Int?>(), next_item = 0
  for step in steps {
    match step {
      :push(how_many) => for _ in 0..Int(how_many) {
        history.push(next_item)
        stream.push(next_item)
        next_item += 1
      }
      :miss(how_many) => {
        history.miss(Int(how_many))
        stream.grow_by(Int(how_many), none)
      }
      :take_back(how_many) if how_many > stream.size => {
        expect history.take_back(Int(how_many)) fails TooFewItems { .. }
      }
      :take_back(how_many) => {
        history.take_back(Int(how_many))
        survivors = Set.of(positions(whole_history(spacing, capacity, stream.size)))
        stream.truncate(stream.size - how_many)
        for position in 0..stream.size {
          if not survivors.has(position) { stream[position] = none }
        }
      }
      :restart => history = restarted(history)
    }

    whole = whole_history(spacing, capacity, stream.size)
    expect history.count == stream.size
    expect history.readings() == found_in(stream, whole.readings())
    expect history.nearest(target, capacity) == found_in(stream, whole.nearest(target, capacity))
    expect history.missed() == positions(whole).filter(position => stream[position] is none)
  }
}

// The stream's items at the positions of these readings, less those that are gone.
fn found_in(stream: [Int?], kept: [Reading<Int>]) -> List<Reading<Int>> {
  kept.filter_map(reading => {
    some(Reading<Int> { position: reading.position, item: try stream[reading.position] })
  })
}

test "taking back items and pushing as many others leaves what pushing only the others does" {
  before = pushed(each(Spacing.all), each(1, 2, 3, 8, 13), each(0..30))
  var right = copy before, wrong = copy before
  for how_many in 1..60 {
    push_next(edit right, 1)
    if how_many % 3 == 0 { wrong.miss(1) } else { wrong.push(-1) }

    var retaken = copy wrong
    retaken.take_back(how_many)
    expect retaken.readings() == wrong.readings().filter(reading => reading.item != -1)

    push_next(edit retaken, how_many)
    expect retaken == right
  }
}

test "a take-back of any length removes just its own readings, at any count" (
  spacing: Spacing,
  capacity: SmallCapacity,
  counts: (Count, Count, Count),
) {
  [start, middle, end] = [counts.0, counts.1, counts.2].sorted() else panic("there are three")
  layout = Layout { spacing, capacity }
  slots: List<Int?> = List.filled_by(min(capacity, end), slot => layout.position_in(slot, end))
  before = PatchyHistory<Int>.restore(layout, end, slots)

  var at_once = copy before, in_pieces = copy before
  at_once.take_back(end - start)
  in_pieces.take_back(end - middle)
  in_pieces.take_back(middle - start)
  expect at_once.count == start and in_pieces == at_once
  expect at_once.readings() == before.readings().filter(reading => reading.position < start)
}
