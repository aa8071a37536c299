// No reading is lost or left out without cause.
part of proved

// Of all the readings, none that `nearest` leaves out is nearer than one that it returns.
pub proof fn nearest_skips_none<T: Owned + Copy>(
  history: History<T>,
  target: Int,
  how_many: Count,
) {
  spec found = history.nearest(target, how_many)
  claim every other in history.readings() {
    (any reading in found { reading.position == other.position })
      or every reading in found { is_nearer(reading.position, other.position, target) }
  }
}

// After any mix of pushes, misses and restarts, the readings are exactly those of a history that
// got every item, less the missed ones. Those are listed apart. `readings_of` says that the other
// history's readings are right, so an old item never comes back under a missed position.
pub fn misses_lose_nothing_else<T: Owned + Copy>(
  spacing: Spacing,
  capacity: Capacity,
  stream: [T],
  missed: [Count],
  pauses: [Count],
  restarts: [Count],
) -> ProofOnly<Bool> {
  claim terminates
  claim succeeds and result

  whole = history_of(spacing, capacity, stream, [])
  patchy = patchy_of(spacing, capacity, stream, missed, pauses, restarts)
  proof records_agree(patchy, whole, stream, missed)
  all = whole.readings()
  proof_only(
    identical(patchy.readings(), all.filter(reading => not missed.has(reading.position)))
      and patchy.missed() == all.map(reading => reading.position).filter(at => missed.has(at)),
  )
}

// A logger that sleeps until each kept position ends with the readings of one that never slept.
pub fn sleeping_loses_nothing<T: Owned + Copy>(
  spacing: Spacing,
  capacity: Capacity,
  stream: [T],
) -> ProofOnly<Bool> {
  claim terminates
  claim succeeds and result

  var sleeper = PatchyHistory<T>.new(spacing, capacity)
  while sleeper.layout.next_kept(sleeper.count) is some(position) and position < stream.size {
    invariant is_patchy_record_of(sleeper, stream, [])
    decreases stream.size - sleeper.count

    sleeper.miss(position - sleeper.count)
    sleeper.push(stream[position])
  }

  sleeper.miss(stream.size - sleeper.count)
  whole = history_of(spacing, capacity, stream, [])
  proof records_agree(sleeper, whole, stream, [])
  proof_only(identical(sleeper.readings(), whole.readings()) and sleeper.missed().is_empty())
}

// Taking items back leaves exactly the earlier readings. None is lost, and none appears or moves.
pub fn earlier_readings_stay<T: Owned + Copy>(
  history: PatchyHistory<T>,
  how_many: Count,
) -> ProofOnly<Bool> {
  require how_many <= history.count
  claim succeeds and result

  count = history.count - how_many
  var after = copy history
  after.take_back(how_many)
  proof same_readings_below(after, history)
  proof_only(
    identical(after.readings(), history.readings().filter(reading => reading.position < count)),
  )
}

// When the count goes down, `places_between` lists exactly the slots that taking back blanks in a
// history with no blanks, in the order of the positions that are then missed.
pub fn listed_slots_are_the_blanked_ones<T: Owned + Copy>(
  history: PatchyHistory<T>,
  how_many: Count,
) -> ProofOnly<Bool> {
  require how_many <= history.count, every item in history.slots { item is not none }
  claim succeeds and result

  var after = copy history
  after.take_back(how_many)
  listed = history.layout.places_between(history.count, after.count)
  blanked = after.layout.places(after.count).filter(place => after.slots[place.slot] is none)

  // The two lists are sorted, and have the same members.
  prove every place in listed { after.layout.places(after.count).has(place) }
  prove every place in blanked { listed.has(place) }
  proof same_members_sorted(listed, blanked, (a, b) => a.position < b.position)
  proof_only(listed == blanked and listed.map(place => place.position) == after.missed())
}
