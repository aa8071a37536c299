// Different runs of calls that end in the same history.
part of proved

// A history's own fields are always accepted, and give back the same history.
pub fn saved_and_restored<T: Owned + Copy>(history: History<T>) -> History<T> {
  claim succeeds and identical(result, history)

  History<T>.restore(history.layout, history.count, copy history.slots)
}

// A history's own fields are always accepted, and give back the same history, blanks and all.
pub fn patchy_saved_and_restored<T: Owned + Copy>(history: PatchyHistory<T>) -> PatchyHistory<T> {
  claim succeeds and identical(result, history)

  PatchyHistory<T>.restore(history.layout, history.count, copy history.slots)
}

// One long miss leaves the same history as the same miss in two pieces, and so in any number.
pub fn miss_in_pieces<T: Owned + Copy>(
  history: PatchyHistory<T>,
  first: Count,
  second: Count,
) -> ProofOnly<Bool> {
  require history.count + first + second <= Int.max_value()
  claim succeeds and result

  var at_once = copy history, in_pieces = copy history
  at_once.miss(first + second)
  in_pieces.miss(first)
  in_pieces.miss(second)
  proof_only(identical(at_once, in_pieces))
}

// Taking back some items, each of which was pushed or missed, and then pushing as many others
// leaves the same history as pushing those others in the first place.
pub fn retaking_leaves_no_trace<T: Owned + Copy>(
  history: PatchyHistory<T>,
  mistakes: [T?],
  others: [T],
) -> ProofOnly<Bool> {
  require mistakes.size == others.size, history.count + others.size <= Int.max_value()
  claim succeeds and result

  var retaken = copy history
  for at, mistake in mistakes {
    invariant retaken.count == history.count + at and carries_on(retaken, history)

    if mistake is some(item) { retaken.push(item) } else { retaken.miss(1) }
  }

  retaken.take_back(mistakes.size)

  var direct = copy history
  for at, item in others {
    invariant direct.count == history.count + at and retaken.count == direct.count

    // They differ only in slots that are still to be overwritten.
    invariant every slot in 0..direct.slots.size {
      history.layout.is_written_between(slot, direct.count, history.count + others.size)
        or identical(retaken.slots[slot], direct.slots[slot])
    }

    retaken.push(item)
    direct.push(item)
  }

  proof_only(identical(retaken, direct))
}
