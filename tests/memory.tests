// How much memory the package's values hold on to. The claims only count slots, and can't see a
// list's spare room, so these tests ask the runtime.
import runtime
import tasks
import thinned { Count, History, Layout, PatchyHistory, Spacing }
import ./helpers { SmallCapacity }

// An item is large, so that the allocator's own few bytes don't add up to one.
const item_size = 4096

type Item = [u8; item_size]

fn new_item() -> Item { [0; item_size] }

fn memory_left() -> Int { runtime.read(:memory_left) else panic("a limit is set") }

// How many bytes are held by the value that `make` returns.
fn bytes_held<T: Owned>(make: concurrent fn() -> T) -> Int {
  tasks.isolated(limits: tasks.Limits { memory: 1 << 30 }, () => {
    var made: T? = make()
    before = memory_left()
    _ = made.take()
    memory_left() - before
  })
}

fn pushed_to(take history: History<Item>, how_many: Int) -> History<Item> {
  for _ in 0..how_many {
    history.push(new_item()) catch _ { panic("the count is small") }
  }

  history
}

fn restored(layout: Layout, count: Int, take slots: List<Item>) -> History<Item> {
  History<Item>.restore(layout, count, slots) catch _ { panic("the slots fit the count") }
}

test "a history that's restored just before it's full has room for its capacity, and no more" {
  layout = Layout { spacing: :even, capacity: 300 }
  expect bytes_held(() => restored(layout, 299, List.filled(299, new_item()))) / item_size == 300
}

test "a copy of a new history fills up to its capacity, and no more" {
  held = bytes_held(() => {
    original = History<Item>.new(:even, 257)
    pushed_to(copy original, 1000)
  })

  expect held / item_size == 257
}

// A restart reads its slots into a list of its own, which may have any amount of spare room.
type Step = push(u8) | miss(u16) | take_back(u16) | duplicate | restart(u8)
type Steps = List<Step> where it.size <= 6

// The steps that a History can take too.
type PlainStep = Step where it is :push(_) | :duplicate | :restart(_)
type PlainSteps = List<PlainStep> where it.size <= 6

data Histories { plain: History<Item>, patchy: PatchyHistory<Item> }

// Takes each step in both kinds of history, or in the one that can. The patchy one may start by
// taking over a History that has got some items.
fn after(steps: [Step], layout: Layout, inherited: u8? = none) -> Histories {
  var plain = History<Item>.new(layout.spacing, layout.capacity)
  var patchy = if inherited is some(count) {
    first = History<Item>.new(layout.spacing, layout.capacity)
    PatchyHistory<Item>.from_history(pushed_to(first, count))
  } else {
    PatchyHistory<Item>.new(layout.spacing, layout.capacity)
  }

  for step in steps {
    match step {
      :push(how_many) => for _ in 0..Int(how_many) {
        plain.push(new_item())
        patchy.push(new_item())
      }
      :miss(how_many) => patchy.miss(Int(how_many))
      :take_back(how_many) => patchy.take_back(min(Int(how_many), patchy.count))
      :duplicate => {
        plain = duplicate(plain)
        patchy = duplicate(patchy)
      }
      :restart(spare) => {
        plain = History<Item>.restore(layout, plain.count, with_room(plain.slots, spare))
        patchy = PatchyHistory<Item>.restore(layout, patchy.count, with_room(patchy.slots, spare))
      }
    }
  }

  Histories { plain, patchy }
}

// A real copy, where a plain assignment would only move the value.
fn duplicate<T: Owned + Copy>(value: T) -> T { List.filled(2, value).remove(0) }

fn with_room<T: Owned + Copy>(slots: [T], spare: u8) -> List<T> {
  var list = copy slots
  list.reserve_exact(Int(spare))
  list
}

// A copy starts with room for just the items that it has, until a step fills a slot or restarts it.
fn may_lack_room(steps: [Step]) -> Bool {
  steps.filter(step => step is not :push(0) | :miss(0) | :take_back(_)).last() == :duplicate
}

test "whatever is done to a history, it has room for exactly its capacity" (
  spacing: Spacing,
  capacity: SmallCapacity,
  steps: PlainSteps,
) {
  for done in 0..=steps.size {
    room = bytes_held(() => after(steps[..done], Layout { spacing, capacity }).plain) / item_size
    expect if may_lack_room(steps[..done]) { room <= capacity } else { room == capacity }
  }
}

test "a history that can miss items has room for exactly its capacity, and a byte more a slot" (
  spacing: Spacing,
  capacity: SmallCapacity,
  inherited: u8?,
  steps: Steps,
) {
  for done in 0..=steps.size {
    held = bytes_held(() => after(steps[..done], Layout { spacing, capacity }, inherited).patchy)
    room = held / (item_size + 1)
    expect if may_lack_room(steps[..done]) { room <= capacity } else { room == capacity }
  }
}

test "the nearest place in a large layout doesn't hold on to all the others" {
  expect bytes_held(() => Layout { spacing: :even, capacity: 100_000 }.nearest(7, 500_000)) < 1000
}

type LargerCapacity = Int where 1 <= it <= 3000

test "an answer holds memory only in proportion to its own size" (
  spacing: Spacing,
  capacity: LargerCapacity,
  count: Count,
  position: Int,
  how_many: u8,
) {
  layout = Layout { spacing, capacity }
  kept = min(capacity, count)
  nearest = min(kept, how_many)
  history = History<Int>.restore(layout, count, List.filled(kept, 0))
  expect fits(kept, bytes_held(() => layout.places(count)))
  expect fits(kept, bytes_held(() => history.readings()))
  for before in [
    count / 2,
    min(count, how_many),
    max(count - how_many, 0),
    max(count - capacity - 1, 0),
  ] {
    blanked = layout.places_between(before, count).size
    expect fits(blanked, bytes_held(() => layout.places_between(before, count)))

    taken_back = layout.places_between(count, before).size
    expect fits(taken_back, bytes_held(() => layout.places_between(count, before)))
  }

  expect fits(nearest, bytes_held(() => layout.nearest(position, count, how_many)))
  expect fits(nearest, bytes_held(() => history.nearest(position, how_many)))
}

test "an answer that leaves out blanks holds no memory for them" (
  spacing: Spacing,
  capacity: LargerCapacity,
  few: u8,
  are_few_blank: Bool,
  how_many: u8,
) {
  slots =
    List.filled_by(capacity, slot => if (slot < few) == are_few_blank { none } else { some(0) })
  history = PatchyHistory<Int>.restore(Layout { spacing, capacity }, 10 * capacity, slots)
  blanks = slots.count(slot => slot is none)
  expect fits(blanks, bytes_held(() => history.missed()))
  expect fits(capacity - blanks, bytes_held(() => history.readings()))
  expect fits(min(capacity - blanks, how_many), bytes_held(() => history.nearest(0, how_many)))
}

// A place or a reading of an Int takes 16 bytes, and a list that has grown may have room for as
// many again. The rest is for the allocator's own use.
fn fits(size: Int, bytes: Int) -> Bool { bytes <= 2 * 16 * size + 1000 }
