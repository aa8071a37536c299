// Laws about a whole stream. Each is a function that makes the calls that a user would. This file
// is only here for its proofs, and the package's users can't import it.
import ./layout { is_nearer }
import ./spacing/gap_limit
import ./thinned { Capacity, Count, History, PatchyHistory, Place, Reading, Spacing }

part proved_patchy, proved_take_back

// Whatever the stream, and however often the history is saved and restored along the way, each
// reading is the very item that arrived at its position.
pub fn readings_of<T: Owned + Copy>(
  spacing: Spacing,
  capacity: Capacity,
  stream: [T],
  restarts: [Count],
) -> List<Reading<T>> {
  claim terminates
  claim succeeds and result.size == min(capacity, stream.size)
  claim succeeds and every reading in result {
    reading.position < stream.size and identical(reading.item, stream[reading.position])
  }

  claim succeeds and every i in 1..result.size { result[i - 1].position < result[i].position }

  // Under even spacing, no gap reaches 2 × count / capacity, between readings or at either end.
  claim if succeeds and spacing == :even and stream.size >= capacity {
    result[0].position == 0
      and (stream.size - result[capacity - 1].position) * capacity < 2 * stream.size
      and every i in 1..capacity {
        (result[i].position - result[i - 1].position) * capacity < 2 * stream.size
      }
  }

  // Under start spacing, each gap keeps to the limit for its distance from the start.
  claim if succeeds and spacing == :start and gap_limit.applies(capacity, stream.size) {
    result[0].position == 0 and every i, reading in result {
      next = if i + 1 < capacity { result[i + 1].position } else { stream.size }
      gap_limit.allows(capacity, stream.size, next - reading.position, reading.position)
    }
  }

  // Under recent spacing, each gap keeps to the limit for its distance from the newest item.
  claim if succeeds and spacing == :recent and gap_limit.applies(capacity, stream.size) {
    every i, reading in result {
      previous = if i > 0 { result[i - 1].position } else { 0 }
      age = stream.size - 1 - reading.position
      gap_limit.allows(capacity, stream.size, reading.position - previous, age)
    }
  }

  history_of(spacing, capacity, stream, restarts).readings()
}

// Recent spacing keeps the newest item, and the others keep the first.
pub proof fn favored_item_is_kept<T: Owned + Copy>(history: History<T>) {
  require history.count > 0

  spec favored = if history.layout.spacing == :recent { history.count - 1 } else { 0 }
  claim any reading in history.readings() { reading.position == favored }

  position = if history.layout.spacing == :recent { history.count - 1 } else { 0 }
  if history.layout.slot_for(position) is some(slot) {
    places = history.layout.places(history.count)
    prove any place in places { place.slot == slot }
  }
}

// The positions don't depend on what the items are.
pub proof fn same_count_same_positions<T: Owned + Copy>(a: History<T>, b: History<T>) {
  require a.layout == b.layout, a.count == b.count
  claim a.readings().map(reading => reading.position)
    == b.readings().map(reading => reading.position)
}

// The nearest readings are exact too, and come nearest first.
pub fn nearest_of<T: Owned + Copy>(
  spacing: Spacing,
  capacity: Capacity,
  stream: [T],
  restarts: [Count],
  target: Int,
  how_many: Count,
) -> List<Reading<T>> {
  claim terminates
  claim succeeds and result.size == min(how_many, min(capacity, stream.size))
  claim succeeds and every reading in result {
    reading.position < stream.size and identical(reading.item, stream[reading.position])
  }

  claim succeeds and every i in 1..result.size {
    is_nearer(result[i - 1].position, result[i].position, target)
  }

  history_of(spacing, capacity, stream, restarts).nearest(target, how_many)
}

// Of all the readings, none that `nearest` leaves out is nearer than one that it returns.
pub proof fn nearest_skips_none<T: Owned + Copy>(
  history: History<T>,
  target: Int,
  how_many: Count,
) {
  spec found = history.nearest(target, how_many)
  claim every other in history.readings() {
    (any reading in found { reading.position == other.position })
      or every reading in found { is_nearer(reading.position, other.position, target) }
  }
}

// A history's own fields are always accepted, and give back the same history.
pub fn saved_and_restored<T: Owned + Copy>(history: History<T>) -> History<T> {
  claim succeeds and identical(result, history)

  History<T>.restore(history.layout, history.count, copy history.slots)
}

// A generic law is proved for the types that it's called with, so this calls them all with text,
// numbers and a record. A float may be NaN, which is why the laws say `identical` and not `==`.
pub fn laws_for_items(texts: [Text], counts: [Int], floats: [F64], samples: [Sample]) {
  laws_for(texts)
  laws_for(counts)
  laws_for(floats)
  laws_for(samples)
}

pub data Sample { celsius: F64, sensor: Text, flags: List<u8> }

// The laws are proved for all arguments, so it doesn't matter which are passed here.
fn laws_for<T: Owned + Copy>(stream: [T]) {
  _ = readings_of(:even, 1, stream, [])
  _ = nearest_of(:even, 1, stream, [], 0, 1)
  history = history_of(:even, 1, stream, [])
  proof if history.count > 0 { favored_item_is_kept(history) }  // Each step names a law for T.
  proof same_count_same_positions(history, history)  // Without this, it's only proved for Int.
  proof nearest_skips_none(history, 0, 1)  // And so is this.
  patchy_laws_for(stream)
  take_back_laws_for(stream)
}

// Pushes the whole stream, and restarts at each count that's among the `restarts`.
fn history_of<T: Owned + Copy>(
  spacing: Spacing,
  capacity: Capacity,
  stream: [T],
  restarts: [Count],
) -> History<T> {
  claim succeeds and result.count == stream.size and is_record_of(result, stream)
  claim succeeds and result.layout.spacing == spacing and result.layout.capacity == capacity

  var history = History<T>.new(spacing, capacity)
  for at, item in stream {
    invariant history.count == at and is_record_of(history, stream)

    if restarts.has(at) { history = saved_and_restored(history) }
    history.push(item)
  }

  if restarts.has(stream.size) { saved_and_restored(history) } else { history }
}

// Each slot has the last item of the stream so far that was written to it.
spec fn is_record_of<T: Owned + Copy>(history: History<T>, stream: [T]) -> Bool {
  history.count <= stream.size and every slot in 0..history.slots.size {
    every position in 0..history.count {
      if history.layout.is_last_write(position, slot, history.count) {
        identical(history.slots[slot], stream[position])
      }
    }
  }
}
