import thinned { PatchyHistory, Spacing }
import ../tests/console { printed_lines }

test "it prints what its comments say" with console {
  expect main() == 0
  expect printed_lines() == ["0: sample 0", "2: sample 2", "4: sample 4", "8: sample 8"]
}

// Each item names its own position.
fn at(position: Position) -> Reading<Text> { Reading { position, item: "{position}" } }

// Five even slots after the items 0 to 8.
fn nine_stored(writes_left: Count) -> Flash {
  layout = Layout { spacing: :even, capacity: 5 }
  Flash { layout, count: 9, slots: ["0", "8", "2", "6", "4"], writes_left }
}

test "a crash at any step of storing an item after a sleep leaves none under the wrong position" {
  var flash = nine_stored(each(0..=3))
  store(edit flash, 12, "12") catch PowerCut(_) {}
  expect [0, 2, 4, 1].filter_map(slot => read_slot(flash, slot)) == [at(0), at(2), at(4), at(8)]
  if read_slot(flash, 3) is some(reading) { expect reading == at(6) or reading == at(12) }

  // The clock is then set back.
  flash.writes_left = Int.max_value()
  store(edit flash, 7, none)
  expect flash.count == 7 and read_slot(flash, 1) is none
  if read_slot(flash, 3) is some(reading) { expect reading == at(6) }
}

fn readings_in(flash: Flash) -> List<Reading<Text>> {
  flash.layout.places(flash.count).filter_map(place => read_slot(flash, place.slot))
}

test "one call can set the clock back and store an item" {
  var flash = nine_stored(100)
  store(edit flash, 6, "again")
  expect flash.count == 7 and flash.slots[1] is none
  expect readings_in(flash) == [at(0), at(2), at(4), Reading<Text> { position: 6, item: "again" }]
}

test "a crash while the clock is set back loses no earlier item, and brings back no later one" {
  var flash = nine_stored(each(0..5))
  expect store(edit flash, 6, "again") fails PowerCut {}
  expect readings_in(flash).first_items(3) == [at(0), at(2), at(4)]
  expect flash.count == 9 or (flash.count == 7 and readings_in(flash).size == 3)
}

test "blanking the next kept position's slot mends an item that was written before its count" {
  var flash = nine_stored(100)
  flash.write(3, "12")

  next = flash.layout.next_kept(flash.count) else panic("there's more to keep")
  expect flash.layout.slot_for(next) == 3
  flash.write(3, none)
  expect readings_in(flash) == [at(0), at(2), at(4), at(8)]

  store(edit flash, 12, "12")
  expect readings_in(flash) == [at(0), at(2), at(4), at(8), at(12)]
}

type Writes = Int where 0 <= it <= 6
type Move = stay | sleep | miss(u8) | set_back(u8)

data Step { move: Move, has_item: Bool, crash_after: Writes? }

type Steps = List<Step> where it.size <= 40

// So few that a short run of steps overwrites some of them.
type FewSlots = Int where 1 <= it <= 20

test "after any mix of pushes, outages, sleeps, set-backs and crashes, each position is right" (
  spacing: Spacing,
  capacity: FewSlots,
  steps: Steps,
) {
  layout = Layout { spacing, capacity }
  var flash = Flash { layout, count: 0, slots: List.filled(capacity, some("junk")), writes_left: 0 }
  for step in steps {
    due = match step.move {
      :stay => flash.count
      :sleep => layout.next_kept(flash.count) else flash.count
      :miss(how_many) => flash.count + how_many
      :set_back(how_many) => max(flash.count - how_many, 0)
    }

    var history =
      PatchyHistory<Text>.restore(layout, flash.count, copy flash.slots.first_items(flash.count))
    if due < history.count {
      history.take_back(history.count - due)
    } else {
      history.miss(due - history.count)
    }

    if step.has_item { history.push("{due}") }

    flash.writes_left = step.crash_after else Int.max_value()
    var has_crashed = false
    store(edit flash, due, if step.has_item { "{due}" } else { none }) catch PowerCut(_) {
      has_crashed = true
    }

    expect readings_in(flash).all(reading => reading == at(reading.position))

    // Without a crash, the steps do just what a history does.
    if not has_crashed {
      expect flash.count == history.count and readings_in(flash) == history.readings()
    }
  }
}
