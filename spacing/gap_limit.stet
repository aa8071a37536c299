// README.md's limit on the gaps under recent and start spacing, in whole numbers for the claims.

// Whether the buffer is full, and has enough slots for a stream of this length.
pub spec fn applies(capacity: Int, count: Int) -> Bool {
  capacity <= count and (capacity >= 64 or count < capacity * pow2(capacity - 2))
}

// gap <= 4 × (log2(count / capacity) + 2) × max(1, distance / capacity), with the logarithm rounded
// down, which only makes it stricter.
pub spec fn allows(capacity: Int, count: Int, gap: Int, distance: Int) -> Bool {
  gap * capacity <= 2 * (half_doublings(capacity, count) + 4) * max(capacity, distance)
}

// How many half steps it takes to double the capacity up to the count.
pub spec fn half_doublings(capacity: Int, count: Int) -> Int {
  claim result >= 0

  if capacity < 1 or 2 * count < 3 * capacity { return 0 }
  if count < 2 * capacity { 1 } else { 2 + half_doublings(capacity, count / 2) }
}

// It's never more than 2 × log2(count / capacity), so `allows` is no looser than README.md.
pub proof fn is_within_logarithm(capacity: Int, count: Int) {
  require 1 <= capacity <= count
  claim pow2(half_doublings(capacity, count)) * capacity * capacity <= count * count
  decreases count

  if count >= 2 * capacity { is_within_logarithm(capacity, count / 2) }
}

proof fn doublings_are_below(capacity: Int, count: Int, most: Int) {
  require capacity >= 1, most >= 1, 0 <= count < capacity * pow2(most)
  claim half_doublings(capacity, count) < 2 * most
  decreases most

  if most > 1 { doublings_are_below(capacity, count / 2, most - 1) }
}

// Where the limit applies, there's a slot for each doubling of the count.
pub proof fn has_enough_slots(capacity: Int, count: Int) {
  require capacity >= 1, count <= Int.max_value(), applies(capacity, count)
  claim half_doublings(capacity, count) + 4 < 2 * capacity

  doublings_are_below(capacity, count, if capacity >= 64 { 62 } else { capacity - 2 })
}

// The proofs of the limit would all go through if `allows` or `applies` were made looser, so these
// two tie them to README.md's numbers. After a whole number of doublings, nothing is rounded.
pub proof fn allows_matches_readme(capacity: Int, doublings: Int, gap: Int, distance: Int) {
  require capacity >= 1, doublings >= 0
  claim half_doublings(capacity, capacity * pow2(doublings)) == 2 * doublings
  claim allows(capacity, capacity * pow2(doublings), gap, distance)
    == (gap * capacity <= 4 * (doublings + 2) * max(capacity, distance))

  decreases doublings

  if doublings > 0 {
    allows_matches_readme(capacity, doublings - 1, gap, distance)
  }
}

pub proof fn applies_matches_readme(capacity: Int, count: Int) {
  claim if 64 <= capacity <= count { applies(capacity, count) }
  claim applies(32, count) == (32 <= count < 34_359_738_368)
  claim applies(16, count) == (16 <= count < 262_144)
}
