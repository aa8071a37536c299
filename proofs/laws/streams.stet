// Feeds a whole stream to each kind of history, and says what its slots then hold.
part of proved

// Pushes the whole stream, and restarts at each count that's among the `restarts`.
fn history_of<T: Owned + Copy>(
  spacing: Spacing,
  capacity: Capacity,
  stream: [T],
  restarts: [Count],
) -> History<T> {
  claim succeeds and result.count == stream.size and is_record_of(result, stream)
  claim succeeds and result.layout.spacing == spacing and result.layout.capacity == capacity

  var history = History<T>.new(spacing, capacity)
  for at, item in stream {
    invariant history.count == at and is_record_of(history, stream)

    if restarts.has(at) { history = saved_and_restored(history) }
    history.push(item)
  }

  if restarts.has(stream.size) { saved_and_restored(history) } else { history }
}

// Each slot has the last item of the stream so far that was written to it.
spec fn is_record_of<T: Owned + Copy>(history: History<T>, stream: [T]) -> Bool {
  history.count <= stream.size and every slot in 0..history.slots.size {
    every position in 0..history.count {
      if history.layout.is_last_write(position, slot, history.count) {
        identical(history.slots[slot], stream[position])
      }
    }
  }
}

// Pushes the stream's items, apart from those at the `missed` positions. It misses each run of
// those in one call, unless a count among the `pauses` or the `restarts` splits it.
fn patchy_of<T: Owned + Copy>(
  spacing: Spacing,
  capacity: Capacity,
  stream: [T],
  missed: [Count],
  pauses: [Count],
  restarts: [Count],
) -> PatchyHistory<T> {
  claim succeeds and result.count == stream.size and is_patchy_record_of(result, stream, missed)
  claim succeeds and result.layout.spacing == spacing and result.layout.capacity == capacity

  var history = PatchyHistory<T>.new(spacing, capacity)
  for at, item in stream {
    invariant history.layout.spacing == spacing and history.layout.capacity == capacity
    invariant history.count <= at and is_patchy_record_of(history, stream, missed)
    invariant every position in history.count..at { missed.has(position) }

    if pauses.has(at) or restarts.has(at) or not missed.has(at) { history.miss(at - history.count) }
    if restarts.has(at) { history = patchy_saved_and_restored(history) }
    if not missed.has(at) { history.push(item) }
  }

  history.miss(stream.size - history.count)
  if restarts.has(stream.size) { patchy_saved_and_restored(history) } else { history }
}

// Each slot has the last item of the stream so far that goes in it, or a blank if that was missed.
spec fn is_patchy_record_of<T: Owned + Copy>(
  history: PatchyHistory<T>,
  stream: [T],
  missed: [Count],
) -> Bool {
  history.count <= stream.size and every slot in 0..history.slots.size {
    every position in 0..history.count {
      if history.layout.is_last_write(position, slot, history.count) {
        identical(
          history.slots[slot],
          if missed.has(position) { none } else { some(stream[position]) },
        )
      }
    }
  }
}

// Whether the later history differs from the earlier only in slots that were written since.
spec fn carries_on<T: Owned + Copy>(later: PatchyHistory<T>, earlier: PatchyHistory<T>) -> Bool {
  later.layout == earlier.layout
    and later.count >= earlier.count
    and every slot in 0..earlier.slots.size {
      later.layout.is_written_between(slot, earlier.count, later.count)
        or identical(later.slots[slot], earlier.slots[slot])
    }
}
