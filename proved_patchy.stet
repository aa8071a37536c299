// Laws about a stream with missed items.
part of proved

// After any mix of pushes, misses and restarts, the readings are exactly those of a history that
// got every item, less the missed ones. Those are listed apart.
pub fn misses_lose_nothing_else<T: Owned + Copy>(
  spacing: Spacing,
  capacity: Capacity,
  stream: [T],
  missed: [Count],
  pauses: [Count],
  restarts: [Count],
) -> ProofOnly<Bool> {
  claim terminates
  claim succeeds and result

  whole = history_of(spacing, capacity, stream, [])
  patchy = patchy_of(spacing, capacity, stream, missed, pauses, restarts)
  proof records_agree(patchy, whole, stream, missed)
  all = whole.readings()
  proof_only(
    identical(patchy.readings(), all.filter(reading => not missed.has(reading.position)))
      and patchy.missed() == all.map(reading => reading.position).filter(at => missed.has(at)),
  )
}

// An old item never comes back under a missed position, or under any but its own.
pub fn patchy_readings_of<T: Owned + Copy>(
  spacing: Spacing,
  capacity: Capacity,
  stream: [T],
  missed: [Count],
  pauses: [Count],
  restarts: [Count],
) -> List<Reading<T>> {
  claim succeeds and every reading in result {
    reading.position < stream.size
      and not missed.has(reading.position)
      and identical(reading.item, stream[reading.position])
  }

  patchy_of(spacing, capacity, stream, missed, pauses, restarts).readings()
}

// One long miss leaves the same history as the same miss in two pieces, and so in any number.
pub fn miss_in_pieces<T: Owned + Copy>(
  history: PatchyHistory<T>,
  first: Count,
  second: Count,
) -> ProofOnly<Bool> {
  require history.count + first + second <= Int.max_value()
  claim succeeds and result

  var at_once = copy history, in_pieces = copy history
  at_once.miss(first + second)
  in_pieces.miss(first)
  in_pieces.miss(second)
  proof_only(identical(at_once, in_pieces))
}

// A logger that sleeps until each kept position ends with the readings of one that never slept.
pub fn sleeping_loses_nothing<T: Owned + Copy>(
  spacing: Spacing,
  capacity: Capacity,
  stream: [T],
) -> ProofOnly<Bool> {
  claim terminates
  claim succeeds and result

  var sleeper = PatchyHistory<T>.new(spacing, capacity)
  while sleeper.layout.next_kept(sleeper.count) is some(position) and position < stream.size {
    invariant is_patchy_record_of(sleeper, stream, [])
    decreases stream.size - sleeper.count

    sleeper.miss(position - sleeper.count)
    sleeper.push(stream[position])
  }

  sleeper.miss(stream.size - sleeper.count)
  whole = history_of(spacing, capacity, stream, [])
  proof records_agree(sleeper, whole, stream, [])
  proof_only(identical(sleeper.readings(), whole.readings()) and sleeper.missed().is_empty())
}

// A history's own fields are always accepted, and give back the same history, blanks and all.
pub fn patchy_saved_and_restored<T: Owned + Copy>(history: PatchyHistory<T>) -> PatchyHistory<T> {
  claim succeeds and identical(result, history)

  PatchyHistory<T>.restore(history.layout, history.count, copy history.slots)
}

// Names each of these laws for T, as `laws_for` does the others.
fn patchy_laws_for<T: Owned + Copy>(stream: [T]) {
  _ = misses_lose_nothing_else(:even, 1, stream, [], [], [])
  _ = patchy_readings_of(:even, 1, stream, [], [], [])
  _ = sleeping_loses_nothing(:even, 1, stream)
  history = PatchyHistory<T>.from_history(History<T>.new(:even, 1))
  _ = miss_in_pieces(history, 0, 0)
  _ = history.nearest(0)
}

// Pushes the stream's items, apart from those at the `missed` positions. It misses each run of
// those in one call, unless a count among the `pauses` or the `restarts` splits it.
fn patchy_of<T: Owned + Copy>(
  spacing: Spacing,
  capacity: Capacity,
  stream: [T],
  missed: [Count],
  pauses: [Count],
  restarts: [Count],
) -> PatchyHistory<T> {
  claim succeeds and result.count == stream.size and is_patchy_record_of(result, stream, missed)
  claim succeeds and result.layout.spacing == spacing and result.layout.capacity == capacity

  var history = PatchyHistory<T>.new(spacing, capacity)
  for at, item in stream {
    invariant history.layout.spacing == spacing and history.layout.capacity == capacity
    invariant history.count <= at and is_patchy_record_of(history, stream, missed)
    invariant every position in history.count..at { missed.has(position) }

    if pauses.has(at) or restarts.has(at) or not missed.has(at) { history.miss(at - history.count) }
    if restarts.has(at) { history = patchy_saved_and_restored(history) }
    if not missed.has(at) { history.push(item) }
  }

  history.miss(stream.size - history.count)
  if restarts.has(stream.size) { patchy_saved_and_restored(history) } else { history }
}

// Each slot has the last item of the stream so far that goes in it, or a blank if that was missed.
spec fn is_patchy_record_of<T: Owned + Copy>(
  history: PatchyHistory<T>,
  stream: [T],
  missed: [Count],
) -> Bool {
  history.count <= stream.size and every slot in 0..history.slots.size {
    every position in 0..history.count {
      if history.layout.is_last_write(position, slot, history.count) {
        identical(
          history.slots[slot],
          if missed.has(position) { none } else { some(stream[position]) },
        )
      }
    }
  }
}

// Two records of the same stream differ only where an item was missed.
proof fn records_agree<T: Owned + Copy>(
  patchy: PatchyHistory<T>,
  whole: History<T>,
  stream: [T],
  missed: [Count],
) {
  require patchy.layout == whole.layout, patchy.count == whole.count
  require is_patchy_record_of(patchy, stream, missed), is_record_of(whole, stream)

  spec all = whole.readings()
  spec got = all.filter(reading => not missed.has(reading.position))
  claim identical(patchy.readings(), got)
  claim patchy.missed() == all.map(reading => reading.position).filter(at => missed.has(at))

  places = whole.layout.places(whole.count)
  prove every place in places {
    identical(
      patchy.slots[place.slot],
      if missed.has(place.position) { none } else { some(whole.slots[place.slot]) },
    )
  }

  prove every i in 0..all.size {
    every j in 0..i { all[j].position < all[i].position }
  }

  prove every i in 0..got.size {
    every j in 0..i { got[j].position < got[i].position }
  }

  prove every reading in got { patchy.has_reading(reading) }
  prove every reading in got {
    any other in patchy.readings() { identical(reading, other) }
  }

  prove every reading in patchy.readings() {
    any other in all { identical(reading, other) }
  } by {
    if places.find_where(place => patchy.layout.slot_for(reading.position) == some(place.slot))
        is some(i) {
      prove identical(reading, all[i])
    }
  }

  same_members_sorted(patchy.readings(), got, (a, b) => a.position < b.position)

  filter_same(
    places,
    place => patchy.slots[place.slot] is none,
    place => missed.has(place.position),
  )
  positions_filter(places, missed)
}

proof fn positions_filter(places: [Place], missed: [Count]) {
  claim places.filter(place => missed.has(place.position)).map(place => place.position)
    == places.map(place => place.position).filter(at => missed.has(at))
}
