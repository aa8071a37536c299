// Which position goes in which slot, for a buffer whose items are stored elsewhere.
import ./numbers { Capacity, Count, Position, Slot }
import ./slot_order
import ./spacing/even
import ./spacing/gap_limit
import ./spacing/recent
import ./spacing/start

part proofs/layout

// Whether the kept items are spread evenly, or are densest in the recent past or at the start.
pub type Spacing = even | recent | start

// It has no state, so its answers depend on nothing but a count or a position.
pub data Layout { spacing: Spacing, capacity: Capacity }

// A kept item's position in the stream, and the slot that it's in.
pub data Place { position: Position, slot: Slot }

// The slot that the item at this position is to be written to, or none if it isn't to be kept.
pub fn Layout.slot_for(self, position: Position) -> Slot? {
  claim if result is some(slot) { slot < @capacity }
  claim if position < @capacity { result == some(position) }
  claim if @spacing == :recent { result is not none }

  // The slot is the one that the storage format gives.
  claim if @spacing == :even { result == slot_order.even_slot(@capacity, position) }
  claim if @spacing == :start { result == slot_order.start_slot(@capacity, position) }
  claim if @spacing == :recent { result == slot_order.recent_slot(@capacity, position) }

  // Each spacing has its own proof of that.
  proof even.follows_format(@capacity, position)
  proof recent.follows_format(@capacity, position)
  proof start.follows_format(@capacity, position)
  match @spacing {
    :even => even.slot_for(@capacity, position)
    :recent => recent.slot_for(@capacity, position)
    :start => start.slot_for(@capacity, position)
  }
}

// The next position that will be written to a slot once `count` items have arrived, which may be
// the count itself. It's none if no position ever will be.
pub fn Layout.next_kept(self, count: Count) -> Position? {
  claim if result is some(next) { next >= count and @slot_for(next) is not none }
  claim every position in count..(result else Int.max_value()) { @slot_for(position) is none }

  match @spacing {
    :even => even.next_kept(@capacity, count)
    :recent => Position.of(count)
    :start => start.next_kept(@capacity, count)
  }
}

// The position of the item that's in a slot after `count` items, or none if the slot is still
// empty or doesn't exist.
pub fn Layout.position_in(self, slot: Int, count: Count) -> Position? {
  claim (result is not none) == (0 <= slot < min(@capacity, count))
  claim if result is some(position) { @is_last_write(position, slot, count) }

  // The first item is kept for good.
  claim if (@spacing is :even | :start) and slot == 0 and count > 0 { result == some(0) }

  if not (0 <= slot < min(@capacity, count)) { return none }
  match @spacing {
    :even => even.position_in(@capacity, count, slot)
    :recent => recent.position_in(@capacity, count, slot)
    :start => start.position_in(@capacity, count, slot)
  }
}

// Every slot that's in use after `count` items, oldest item first.
pub fn Layout.places(self, count: Count) -> List<Place> {
  claim result.size == min(@capacity, count)
  claim every place in result { @position_in(place.slot, count) == some(place.position) }
  claim every slot in 0..result.size {
    any place in result { place.slot == slot }
  }

  claim is_oldest_first(result.map(place => place.position))

  // Under even spacing the first item stays, and no gap reaches 2 × count / capacity.
  claim if @spacing == :even and count >= @capacity {
    result[0].position == 0
      and every i in 0..result.size { gap_after(result, i, count) * @capacity < 2 * count }
  }

  // Under start spacing, each gap keeps to the limit for its distance from the start.
  claim if @spacing == :start and gap_limit.applies(@capacity, count) {
    result[0].position == 0 and every i, place in result {
      gap_limit.allows(@capacity, count, gap_after(result, i, count), place.position)
    }
  }

  // Under recent spacing, each gap keeps to the limit for its distance from the newest item.
  claim if @spacing == :recent and gap_limit.applies(@capacity, count) {
    every i, place in result {
      gap_limit.allows(@capacity, count, gap_before(result, i), count - 1 - place.position)
    }
  }

  var places = List<Place>()
  for slot in 0..min(@capacity, count) {
    position = @position_in(slot, count) else panic("the slot is in use")
    places.push(Place { position, slot })
  }

  // No two slots have the same position, so the sort leaves no ties.
  prove every slot, place in places {
    place.slot == slot and @slot_for(place.position) == some(slot)
  }

  places.sort_by_int(place => place.position)
  proof even_gaps(self, count, places)
  proof start_gaps(self, count, places)
  proof recent_gaps(self, count, places)
  places
}

// The slots that are blank once the count has gone from `before` to `after`, either up by missing
// items or down by taking them back. Each comes with the position that it now stands for, oldest
// first.
pub fn Layout.places_between(self, before: Count, after: Count) -> List<Place> {
  spec lower = min(before, after)
  spec higher = max(before, after)
  claim every place in result {
    @is_written_between(place.slot, lower, higher)
      and @position_in(place.slot, after) == some(place.position)
  }

  claim every slot in 0..min(@capacity, after) {
    if @is_written_between(slot, lower, higher) {
      any place in result { place.slot == slot }
    }
  }

  claim is_oldest_first(result.map(place => place.position))

  if before <= after { return @places_written(before, after) }

  // Each slot goes back to an earlier position, unless it's no longer in use.
  written = @places_written(after, before)
  prove has_no_slot_twice(written)

  var places = written.filter_map(place => {
    some(Place { ..place, position: try @position_in(place.slot, after) })
  })

  // No slot is listed twice, and no two have the same position, so the sort leaves no ties.
  prove has_no_slot_twice(places)

  places.sort_by_int(place => place.position)
  places
}

// The slots that are written to as the count goes up from `lower` to `higher`, each with the last
// position that goes in it, oldest first. It's inline so that the proof of `places_between` can see
// into it.
inline fn Layout.places_written(self, lower: Count, higher: Count) -> List<Place> {
  if shorter_walk(self, lower, higher) == :slots {
    return @places(higher).filter(place => place.position >= lower)
  }

  var places = List<Place>()
  for position in lower..higher {
    invariant every place in places {
      lower <= place.position < position
        and @position_in(place.slot, higher) == some(place.position)
    }

    // A slot is listed once the last write to it has been passed.
    invariant every slot in 0..@capacity {
      if @is_written_between(slot, lower, higher) {
        @is_written_between(slot, position, higher) or any place in places { place.slot == slot }
      }
    }

    if @slot_for(position) is some(slot) and @position_in(slot, higher) == some(position) {
      places.push(Place { position, slot })
    }
  }

  places
}

// There are two ways to find the slots that are written to between two counts. One asks each slot
// for its position, and the other asks each position for its slot.
pub type Walk = slots | positions

// Chooses the walk that has fewer steps.
pub fn shorter_walk(layout: Layout, lower: Count, higher: Count) -> Walk {
  if higher - lower > layout.capacity { :slots } else { :positions }
}

// The `how_many` places nearest to a position, or all of them if there are fewer. The nearest
// comes first, and of two that are equally near, the older. The position may be outside the stream.
pub fn Layout.nearest(self, position: Int, count: Count, how_many: Count = 1) -> List<Place> {
  claim result.size == min(how_many, min(@capacity, count))
  claim every place in result { @position_in(place.slot, count) == some(place.position) }
  claim every i in 0..result.size {
    every j in 0..i { is_nearer(result[j].position, result[i].position, position) }
  }

  // A kept item that's left out is no nearer than any that's returned.
  claim every other in @places(count) {
    result.has(other)
      or every place in result { is_nearer(place.position, other.position, position) }
  }

  // Every negative position ranks the places as 0 does, and its distances could overflow.
  target = max(position, 0)
  var places = @places(count)
  places.sort_by_int(place => (place.position - target).abs())
  places.truncate(how_many)
  places.shrink_to_fit()
  places
}

// Whether each position is later than all of those before it.
pub spec fn is_oldest_first(positions: [Int]) -> Bool {
  every i in 0..positions.size {
    every j in 0..i { positions[j] < positions[i] }
  }
}

// Whether `a` is nearer to the target than `b` is, or is as near and older.
pub spec fn is_nearer(a: Int, b: Int, target: Int) -> Bool {
  to_a = max(a - target, target - a)
  to_b = max(b - target, target - b)
  to_a < to_b or (to_a == to_b and a < b)
}

// Whether, of the first `count` items, the one at this position was the last to go in the slot.
pub spec fn Layout.is_last_write(self, position: Position, slot: Int, count: Count) -> Bool {
  position < count
    and @slot_for(position) == some(slot)
    and every later in position + 1..count { @slot_for(later) != some(slot) }
}

// Whether an item goes in the slot as the count goes from `before` to `after`.
pub spec fn Layout.is_written_between(self, slot: Int, before: Count, after: Count) -> Bool {
  @position_in(slot, after) is some(position) and position >= before
}

// How far it is from one place to the next, or from the last to the end of the stream.
pub spec fn gap_after(places: [Place], i: Int, count: Int) -> Int {
  require 0 <= i < places.size

  (if i + 1 < places.size { places[i + 1].position } else { count }) - places[i].position
}

// How far it is to a place from the one before, or to the first from the start of the stream.
pub spec fn gap_before(places: [Place], i: Int) -> Int {
  require 0 <= i < places.size

  places[i].position - (if i > 0 { places[i - 1].position } else { 0 })
}
