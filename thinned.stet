// A fixed-size buffer that keeps a well-spread selection from an endless stream. It stores no
// positions or timestamps, since it can work out each slot's position from the count of items.

pub module

must not panic

import ./layout as layouts
import ./numbers

part patchy

pub type Capacity = numbers.Capacity
pub type Count = numbers.Count
pub type Position = numbers.Position
pub type Slot = numbers.Slot
pub type Spacing = layouts.Spacing
pub type Layout = layouts.Layout
pub type Place = layouts.Place

// A kept item, and how many items came before it in the stream.
pub data Reading<T: Owned> { position: Position, item: T }

// `count` includes the items that were dropped. `slots` is in storage order, not stream order.
pub type History<T: Owned> {
  pub readonly layout: Layout,
  pub readonly count: Count,
  pub readonly slots: List<T>,
}
  claim @slots.size == min(@layout.capacity, @count)

// The count has reached the largest Int, which takes 292 years at one item a nanosecond.
pub data TooLong {}

TooLong is Shown {
  fn text(self) -> Text { "the stream has more items than can be counted" }
}

// The slots that were given to `restore` aren't as many as its count would have filled.
pub data WrongSlotCount { expected: Int, found: Int }

WrongSlotCount is Shown {
  fn text(self) -> Text {
    "expected {@expected.with_noun("filled slot")}, but found {@found}"
  }
}

// Makes an empty history, and sets aside the memory for all of its slots.
pub fn History.new(spacing: Spacing, capacity: Capacity) -> History<T> {
  claim result.layout == Layout { spacing, capacity } and result.count == 0

  var slots = List<T>()
  make_room(edit slots, capacity)
  History { layout: Layout { spacing, capacity }, count: 0, slots }
}

// Rebuilds a history from its three fields, as after a restart. The layout has to be the one that
// the slots were written with, since nothing in them shows which that was.
pub fn History.restore(layout: Layout, count: Count, take slots: List<T>) -> History<T>
    fails WrongSlotCount {
  claim fails == (old slots.size != min(layout.capacity, count))
  claim if succeeds {
    result.layout == layout and result.count == count and identical(result.slots, old slots)
  }

  expected = min(layout.capacity, count)
  if slots.size != expected { fail WrongSlotCount { expected, found: slots.size } }

  // The caller's list may have more room than the history will ever use.
  slots.shrink_to_fit()
  make_room(edit slots, layout.capacity)
  History { layout, count, slots }
}

// Adds the stream's next item, which is either written to one slot or dropped.
pub fn History.push(edit self, take item: T) fails TooLong {
  claim fails == (old @count == Int.max_value())
  claim if fails { identical(self, old self) }
  claim if succeeds { @count == old @count + 1 and @layout == old @layout }
  claim if succeeds {
    is_only_write(@layout.slot_for(old @count), old item, old @slots, @slots)
  }

  push_item(edit @slots, edit @count, @layout, item)
}

// Copies of all the kept items, oldest first.
pub fn History.readings<T: Owned + Copy>(self) -> List<Reading<T>> {
  @readings_at(@layout.places(@count))
}

// Copies of the `how_many` kept items nearest to a position, or of all of them if there are fewer.
// The nearest comes first, and of two that are equally near, the older.
pub fn History.nearest<T: Owned + Copy>(
  self,
  position: Int,
  how_many: Count = 1,
) -> List<Reading<T>> {
  @readings_at(@layout.nearest(position, @count, how_many))
}

// It's inline so that the index is proved in each caller, which knows that the slots are in use.
inline fn History.readings_at<T: Owned + Copy>(self, places: [Place]) -> List<Reading<T>> {
  places.map(place => Reading { position: place.position, item: @slots[place.slot] })
}

// Pushes an item in either kind of history. It's inline so that each caller proves the index.
inline fn push_item<T: Owned>(edit slots: List<T>, edit count: Count, layout: Layout, take item: T)
    fails TooLong {
  position = Position.of(count) else fail TooLong {}
  if layout.slot_for(position) is some(slot) { write_slot(edit slots, layout.capacity, slot, item) }
  count += 1
}

// Overwrites a slot, or fills the first empty one. It's inline so that each caller proves the
// index.
inline fn write_slot<T: Owned>(edit slots: List<T>, capacity: Capacity, slot: Slot, take item: T) {
  if slot == slots.size {
    // A copy of a history has no room set aside.
    make_room(edit slots, capacity)
    slots.push(item)
  } else {
    slots[slot] = item
  }
}

// Sets aside the memory for all of the slots. A list that's left to grow, even by `reserve`, can
// take twice as much.
fn make_room<T: Owned>(edit slots: List<T>, capacity: Capacity) {
  slots.reserve_exact(capacity - slots.size)
}

// Whether the item has gone in the `written` slot, if there is one, and every other slot has stayed
// as it was.
spec fn is_only_write<T: Exact>(written: Slot?, item: T, before: [T], after: [T]) -> Bool {
  every slot in 0..after.size {
    if written == some(slot) {
      identical(after[slot], item)
    } else {
      slot < before.size and identical(after[slot], before[slot])
    }
  }
}
