part of scale

proof fn extra_bits_halves(scale: Scale, position: Position) {
  claim (scale.extra_bits(position) == 0) == (position < 2 * scale.marks_per_doubling()) by bits
  claim scale.extra_bits(position / 2) == max(0, scale.extra_bits(position) - 1) by bits
}

pub proof fn shift_halves(n: Position, shift: Int) {
  require 1 <= shift <= 63
  claim n >> shift == (n / 2) >> (shift - 1) by bits
  claim ((n >> shift) << shift == n)
    == (n % 2 == 0 and ((n / 2) >> (shift - 1)) << (shift - 1) == n / 2) by bits
}

proof fn matches_recursion(scale: Scale, position: Position) {
  spec per_doubling = scale.marks_per_doubling()
  spec shift = scale.extra_bits(position)
  claim rank_of(per_doubling, position) == shift * per_doubling + (position >> shift)
  claim is_mark(per_doubling, position) == ((position >> shift) << shift == position)

  decreases position

  extra_bits_halves(scale, position)
  if scale.extra_bits(position) > 0 {
    matches_recursion(scale, position / 2)
    shift_halves(position, scale.extra_bits(position))
  }
}

proof fn mark_is_shifted(per_doubling: Int, rank: Int) {
  require per_doubling >= 1, rank >= 0

  spec shift = max(0, rank / per_doubling - 1)
  claim mark_of(per_doubling, rank) == (rank - shift * per_doubling) * (1 << shift)

  decreases rank

  if rank >= 2 * per_doubling {
    mark_is_shifted(per_doubling, rank - per_doubling)
    division_is_unique(
      rank - per_doubling,
      per_doubling,
      rank / per_doubling - 1,
      rank % per_doubling,
    )
  }
}

// A mark is at or before a position exactly when its rank is at most the position's.
pub proof fn ranks_keep_order(per_doubling: Int, rank: Int, position: Int) {
  require per_doubling >= 1, rank >= 0, position >= 0
  claim (mark_of(per_doubling, rank) <= position) == (rank <= rank_of(per_doubling, position))
  decreases position

  if rank >= 2 * per_doubling and position >= 2 * per_doubling {
    ranks_keep_order(per_doubling, rank - per_doubling, position / 2)
  }
}

pub proof fn mark_has_its_rank(per_doubling: Int, rank: Int) {
  require per_doubling >= 1, rank >= 0
  claim is_mark(per_doubling, mark_of(per_doubling, rank))
    and rank_of(per_doubling, mark_of(per_doubling, rank)) == rank
  decreases rank

  if rank >= 2 * per_doubling { mark_has_its_rank(per_doubling, rank - per_doubling) }
}

pub proof fn rank_has_its_mark(per_doubling: Int, position: Int) {
  require per_doubling >= 1, position >= 0
  claim is_mark(per_doubling, position)
    == (mark_of(per_doubling, rank_of(per_doubling, position)) == position)
  decreases position

  if position >= 2 * per_doubling { rank_has_its_mark(per_doubling, position / 2) }
}

pub proof fn per_doubling_follows_format(capacity: Capacity) {
  claim Scale.for_capacity(capacity).marks_per_doubling() == slot_order.per_doubling(capacity)
  decreases capacity

  if capacity > 2 {
    half = (capacity + 1) / 2
    per_doubling_follows_format(half)
  }
}

pub proof fn marks_follow_format(per_doubling: Int, position: Int) {
  require per_doubling >= 1, position >= 0
  claim slot_order.odd_part(position) <= position
  claim is_mark(per_doubling, position) == (slot_order.odd_part(position) < 2 * per_doubling)
  claim rank_of(per_doubling, position) == slot_order.number_of(per_doubling, position)
  decreases position

  if position > 0 { marks_follow_format(per_doubling, position / 2) }
}

// Halving the marks that have even ranks gives the scale with half as many in each doubling.
pub proof fn scale_halves(per_doubling: Int, position: Int) {
  require per_doubling >= 1, position >= 0

  spec rank = rank_of(2 * per_doubling, position)
  claim rank / 2 == rank_of(per_doubling, position / 2)
  claim (is_mark(2 * per_doubling, position) and rank % 2 == 0)
    == (position % 2 == 0 and is_mark(per_doubling, position / 2))

  decreases position

  if position >= 4 * per_doubling { scale_halves(per_doubling, position / 2) }
}

pub proof fn ending_halves(n: Position, bits: Int) {
  require 1 <= bits <= 63
  claim n % (1 << bits) == 2 * ((n / 2) % (1 << (bits - 1))) + n % 2 by bits
}

// A mark's last bits make a mark too. On the coarsest scale, they make 0 or the whole mark.
pub proof fn ending_is_mark(per_doubling: Int, position: Position, bits: Int) {
  require per_doubling >= 1, 0 <= bits <= 63, is_mark(per_doubling, position)

  spec ending = position % (1 << bits)
  claim 0 <= ending <= position and is_mark(per_doubling, ending)
  claim if per_doubling == 1 { ending == 0 or ending == position }

  decreases bits

  if bits > 0 { ending_is_mark(per_doubling, position / 2, bits - 1) }
}

// How many bits there are from a position's highest set bit to its lowest.
pub spec fn significant_bits(n: Position) -> Int { n.bit_width() - n.trailing_zeros() }

pub proof fn bits_halve(n: Position) {
  require n > 0
  claim n.bit_width() == (n / 2).bit_width() + 1 by bits
  claim n.trailing_zeros() == if n % 2 == 1 { 0 } else { (n / 2).trailing_zeros() + 1 } by bits
  claim n.trailing_zeros() < n.bit_width() by bits
}

pub proof fn bit_width_is_logarithm(n: Position, bits: Int) {
  require bits >= 0
  claim (n < pow2(bits)) == (n.bit_width() <= bits)
  decreases n

  if n > 0 and bits > 0 { bit_width_is_logarithm(n / 2, bits - 1) }
}

// The marks are the positions that have few significant bits.
pub proof fn counts_bits(level: Int, n: Position) {
  require n > 0
  claim significant_bits(n) >= 1
  claim if level >= 0 { (n < 2 * pow2(level)) == (n.bit_width() <= level + 1) }
  claim if level >= 0 {
    is_mark(pow2(level), n) == (significant_bits(n) <= level + 1)
  }

  decreases n

  bits_halve(n)
  if level >= 0 { bit_width_is_logarithm(n, level + 1) }
  if n > 1 { counts_bits(level, n / 2) }
}

pub proof fn finer_has_mark(per_doubling: Int, more_per_doubling: Int, position: Int) {
  require 1 <= per_doubling <= more_per_doubling, is_mark(per_doubling, position)
  claim is_mark(more_per_doubling, position)
}
