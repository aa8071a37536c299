import ./tests/helpers { SmallCapacity }

// Each item names its own position, so a wrong position shows.
fn history_of(spacing: Spacing, capacity: Capacity, count: Count) -> History<Text> {
  var history = History<Text>.new(spacing, capacity)
  for position in 0..count { history.push("item {position}") }
  history
}

fn positions(readings: [Reading<Text>]) -> List<Int> { readings.map(reading => reading.position) }

expect history_of(:even, 5, 0).readings() == []
expect positions(history_of(:even, 5, 3).readings()) == [0, 1, 2]
expect positions(history_of(:even, 5, 17).readings()) == [0, 4, 8, 12, 16]
expect positions(history_of(:even, 8, 1000).readings()) == [0, 128, 256, 384, 512, 640, 768, 896]
expect positions(history_of(:start, 8, 1000).readings()) == [0, 4, 8, 16, 32, 64, 128, 512]

expect positions(history_of(:recent, 8, 1000).readings())
  == [512, 896, 960, 976, 984, 992, 996, 999]

expect history_of(:even, 3, 5).slots == ["item 0", "item 4", "item 2"]

test "every reading has its exact position, and no item moves" {
  capacity = each(1, 2, 3, 8, 13, 50)
  var history = History<Text>.new(each(Spacing.all), capacity)
  for count in 1..=1000 {
    before = copy history.slots
    item = "item {count - 1}"
    history.push(item)
    for slot, kept in history.slots { expect kept == item or kept == before[slot] }

    readings = history.readings()
    expect readings.size == min(capacity, count)
    expect positions(readings).is_sorted() and Set.of(positions(readings)).size == readings.size
    expect readings.all(reading => reading.item == "item {reading.position}")
  }
}

test "the positions don't depend on the items" (spacing: Spacing, items: List<u8>) {
  var history = History<u8>.new(spacing, 4)
  for item in items { history.push(item) }
  expect history.readings().map(reading => reading.position)
    == positions(history_of(spacing, 4, items.size).readings())
}

test "a count that can't grow is refused, and nothing changes" {
  layout = Layout { spacing: each(Spacing.all), capacity: 2 }
  var history = History<Text>.restore(layout, Int.max_value() - 1, ["a", "b"])
  history.push("last")
  before = copy history
  expect history.push("one too many") fails TooLong {}
  expect history == before
}

test "the nearest readings come first, and the older one wins a tie" {
  history = history_of(:even, 5, 17)
  expect history.nearest(8) == [Reading { position: 8, item: "item 8" }]
  expect positions(history.nearest(7, 3)) == [8, 4, 12]
  expect positions(history.nearest(6, 2)) == [4, 8]
  expect positions(history.nearest(6, 99)) == [4, 8, 0, 12, 16]
  expect history.nearest(6, 0) == []
  expect history_of(:even, 5, 0).nearest(6) == []
}

test "a position outside the stream finds the readings at that end" {
  history = history_of(:even, 5, 17)
  expect positions(history.nearest(each(-1, Int.min_value()), 2)) == [0, 4]
  expect positions(history.nearest(each(17, Int.max_value()), 2)) == [16, 12]
}

test "nearest matches a walk outward from the position" {
  history = history_of(each(Spacing.all), each(1, 6, 17), each(4, 40, 150))
  kept = positions(history.readings())
  for target in -3..160 {
    var expected = List<Int>()
    for distance in 0..200 {
      for position in [target - distance, target + distance] {
        if kept.has(position) { expected.push_unique(position) }
      }
    }

    found = history.nearest(target, 5)
    expect positions(found) == expected.first_items(5)
    expect found.all(reading => reading.item == "item {reading.position}")
  }
}

test "a restored history carries on as if it had never stopped" {
  spacing = each(Spacing.all)
  saved = history_of(spacing, 10, each(0, 4, 10, 11, 333))
  var restored = History<Text>.restore(saved.layout, saved.count, saved.slots)
  for position in saved.count..500 { restored.push("item {position}") }
  expect restored == history_of(spacing, 10, 500)
}

type Step = push(u8) | restart
type Steps = List<Step> where it.size <= 20

test "restarts at any points change nothing" (
  spacing: Spacing,
  capacity: SmallCapacity,
  steps: Steps,
) {
  var history = History<Text>.new(spacing, capacity), count = 0
  for step in steps {
    match step {
      :push(how_many) => for _ in 0..Int(how_many) {
        history.push("item {count}")
        count += 1
      }
      :restart => history = History<Text>.restore(history.layout, history.count, history.slots)
    }

    expect history.readings().all(reading => reading.item == "item {reading.position}")
  }

  expect history == history_of(spacing, capacity, count)
}

// Each run crosses a power of two, since even and start spacing keep little else by then.
test "a history that's restored after years of items carries on with exact positions" {
  layout = Layout { spacing: each(Spacing.all), capacity: each(2, 10, 64, 256, 300) }
  count = (1 << each(28, 40, 62)) - 500
  slots = List.filled_by(layout.capacity, slot => "item {layout.position_in(slot, count) else -1}")
  var history = History<Text>.restore(layout, count, slots)
  for position in count..count + 1000 { history.push("item {position}") }

  expect history.count == count + 1000 and history.readings().size == layout.capacity
  expect history.readings().all(reading => reading.item == "item {reading.position}")
}

test "restore refuses slots that don't fit the count" {
  layout = Layout { spacing: :even, capacity: 3 }
  expect History<Int>.restore(layout, 2, [7]) fails WrongSlotCount { expected: 2, found: 1 }
  expect History<Int>.restore(layout, 0, [7]) fails WrongSlotCount { expected: 0, found: 1 }
  expect History<Int>.restore(layout, 9, [7, 7, 7, 7]) fails WrongSlotCount {
    expected: 3,
    found: 4,
  }
}

expect "{WrongSlotCount { expected: 2, found: 1 }}" == "expected 2 filled slots, but found 1"
