// The types of item that the laws are proved for.
part of proved

// A generic law is proved for the types that it's called with, so this calls them all with text,
// numbers and a record. A float may be NaN, which is why the laws say `identical` and not `==`.
pub fn laws_for_items(texts: [Text], counts: [Int], floats: [F64], samples: [Sample]) {
  laws_for(texts)
  laws_for(counts)
  laws_for(floats)
  laws_for(samples)
}

pub data Sample { celsius: F64, sensor: Text, flags: List<u8> }

// The laws are proved for all arguments, so it doesn't matter which are passed here. A law that
// isn't named here is only proved for Int.
fn laws_for<T: Owned + Copy>(stream: [T]) {
  history = history_of(:even, 1, stream, [])
  patchy = PatchyHistory<T>.from_history(History<T>.new(:even, 1))

  // The laws only call these two inside `proof_only`, which wouldn't prove their own claims for T.
  _ = patchy.readings()
  _ = patchy.nearest(0)

  // Positions.
  proof if history.count > 0 { favored_item_is_kept(history) }  // Each step names a law for T.
  proof same_count_same_positions(history, history)  // Without this, it's only proved for Int.

  // Right readings.
  _ = readings_of(:even, 1, stream, [])
  _ = nearest_of(:even, 1, stream, [], 0, 1)
  _ = nothing_is_past_the_count(patchy, 0, 0, 1)
  _ = taken_back_items_stay_gone<T>(:even, 1, [], 0)

  // Nothing lost.
  proof nearest_skips_none(history, 0, 1)  // This step names a law for T too.
  _ = misses_lose_nothing_else(:even, 1, stream, [], [], [])
  _ = sleeping_loses_nothing(:even, 1, stream)
  _ = earlier_readings_stay(patchy, 0)
  _ = listed_slots_are_the_blanked_ones(patchy, 0)

  // The same history.
  _ = saved_and_restored(history)
  _ = patchy_saved_and_restored(patchy)
  _ = miss_in_pieces(patchy, 0, 0)
  _ = retaking_leaves_no_trace(patchy, stream.map(item => some(item)), stream)
}
