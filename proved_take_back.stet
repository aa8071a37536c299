// Laws about taking items back.
part of proved

// After items are taken back, no answer has a position at or past the count.
pub fn nothing_is_past_the_count<T: Owned + Copy>(
  history: PatchyHistory<T>,
  how_many: Count,
  target: Int,
  wanted: Count,
) -> ProofOnly<Bool> {
  require how_many <= history.count
  claim succeeds and result

  count = history.count - how_many
  var after = copy history
  after.take_back(how_many)
  proof_only(
    after.readings().all(reading => reading.position < count)
      and after.nearest(target, wanted).all(reading => reading.position < count)
      and after.missed().all(position => position < count),
  )
}

// Taking items back leaves exactly the earlier readings. None is lost, and none appears or moves.
pub fn earlier_readings_stay<T: Owned + Copy>(
  history: PatchyHistory<T>,
  how_many: Count,
) -> ProofOnly<Bool> {
  require how_many <= history.count
  claim succeeds and result

  count = history.count - how_many
  var after = copy history
  after.take_back(how_many)
  proof same_readings_below(after, history)
  proof_only(
    identical(after.readings(), history.readings().filter(reading => reading.position < count)),
  )
}

// When the count goes down, `places_between` lists exactly the slots that taking back blanks in a
// history with no blanks, in the order of the positions that are then missed.
pub fn listed_slots_are_the_blanked_ones<T: Owned + Copy>(
  history: PatchyHistory<T>,
  how_many: Count,
) -> ProofOnly<Bool> {
  require how_many <= history.count, every item in history.slots { item is not none }
  claim succeeds and result

  var after = copy history
  after.take_back(how_many)
  listed = history.layout.places_between(history.count, after.count)
  blanked = after.layout.places(after.count).filter(place => after.slots[place.slot] is none)

  // The two lists are sorted, and have the same members.
  prove every place in listed { after.layout.places(after.count).has(place) }
  prove every place in blanked { listed.has(place) }
  proof same_members_sorted(listed, blanked, (a, b) => a.position < b.position)
  proof_only(listed == blanked and listed.map(place => place.position) == after.missed())
}

// Taking back some items, each of which was pushed or missed, and then pushing as many others
// leaves the same history as pushing those others in the first place.
pub fn retaking_leaves_no_trace<T: Owned + Copy>(
  history: PatchyHistory<T>,
  mistakes: [T?],
  others: [T],
) -> ProofOnly<Bool> {
  require mistakes.size == others.size, history.count + others.size <= Int.max_value()
  claim succeeds and result

  var retaken = copy history
  for at, mistake in mistakes {
    invariant retaken.count == history.count + at and carries_on(retaken, history)

    if mistake is some(item) { retaken.push(item) } else { retaken.miss(1) }
  }

  retaken.take_back(mistakes.size)

  var direct = copy history
  for at, item in others {
    invariant direct.count == history.count + at and retaken.count == direct.count

    // They differ only in slots that are still to be overwritten.
    invariant every slot in 0..direct.slots.size {
      history.layout.is_written_between(slot, direct.count, history.count + others.size)
        or identical(retaken.slots[slot], direct.slots[slot])
    }

    retaken.push(item)
    direct.push(item)
  }

  proof_only(identical(retaken, direct))
}

pub type Step<T: Owned> = push(T) | miss(Count) | take_back(Count) | restart

// After any mix of pushes, misses, take-backs and restarts, a reading is the item that was last
// pushed at its position, and that hasn't been taken back. It follows one position, which may be
// any. A step that's refused is passed over.
pub fn taken_back_items_stay_gone<T: Owned + Copy>(
  spacing: Spacing,
  capacity: Capacity,
  steps: [Step<T>],
  position: Count,
) -> ProofOnly<Bool> {
  claim terminates
  claim succeeds and result

  var history = PatchyHistory<T>.new(spacing, capacity)
  var standing: T? = none  // What was pushed at the position, unless it has been taken back.
  for step in steps {
    invariant every slot in 0..history.slots.size {
      if history.layout.position_in(slot, history.count) == some(position) {
        history.slots[slot] is none or identical(history.slots[slot], standing)
      }
    }

    match step {
      :push(item) => {
        if history.count == position { standing = some(item) }
        history.push(item) catch _ {}
      }
      :miss(how_many) => history.miss(how_many) catch _ {}
      :take_back(how_many) => {
        history.take_back(how_many) catch _ {}
        if history.count <= position { standing = none }
      }
      :restart => history = patchy_saved_and_restored(history)
    }
  }

  proof_only(
    every reading in history.readings() {
      reading.position != position or identical(some(reading.item), standing)
    }
  )
}

// Whether the later history differs from the earlier only in slots that were written since.
spec fn carries_on<T: Owned + Copy>(later: PatchyHistory<T>, earlier: PatchyHistory<T>) -> Bool {
  later.layout == earlier.layout
    and later.count >= earlier.count
    and every slot in 0..earlier.slots.size {
      later.layout.is_written_between(slot, earlier.count, later.count)
        or identical(later.slots[slot], earlier.slots[slot])
    }
}

// Blanking just the slots that were written since an earlier count leaves the readings below it.
proof fn same_readings_below<T: Owned + Copy>(earlier: PatchyHistory<T>, later: PatchyHistory<T>) {
  require carries_on(later, earlier)
  require every slot in 0..earlier.slots.size {
    if later.layout.is_written_between(slot, earlier.count, later.count) {
      earlier.slots[slot] is none
    }
  }

  spec below = later.readings().filter(reading => reading.position < earlier.count)
  claim identical(earlier.readings(), below)

  prove every reading in below { earlier.has_reading(reading) }
  prove every reading in below {
    any other in earlier.readings() { identical(reading, other) }
  } by {
    reading_is_listed(earlier, reading)
  }

  prove every reading in earlier.readings() { later.has_reading(reading) }

  // The other way round too, so the two sorted lists have the same members.
  prove every reading in earlier.readings() {
    any other in below { identical(reading, other) }
  } by {
    reading_is_listed(later, reading)
  }

  same_members_sorted(earlier.readings(), below, (a, b) => a.position < b.position)
}

proof fn reading_is_listed<T: Owned + Copy>(history: PatchyHistory<T>, reading: Reading<T>) {
  require history.has_reading(reading)
  claim any other in history.readings() { identical(reading, other) }

  if history.layout.slot_for(reading.position) is some(slot) {
    places = history.layout.places(history.count)
    prove any place in places { place.slot == slot }
  }
}

// Names each of these laws for T, as `laws_for` does the others.
fn take_back_laws_for<T: Owned + Copy>(stream: [T]) {
  history = PatchyHistory<T>.new(:even, 1)
  _ = nothing_is_past_the_count(history, 0, 0, 1)
  _ = earlier_readings_stay(history, 0)
  _ = listed_slots_are_the_blanked_ones(history, 0)
  _ = retaking_leaves_no_trace(history, stream.map(item => some(item)), stream)
  _ = taken_back_items_stay_gone<T>(:even, 1, [], 0)
}
