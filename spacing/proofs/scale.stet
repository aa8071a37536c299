part of scale

proof fn extra_bits_halves(scale: Scale, position: Position) {
  claim (scale.extra_bits(position) == 0) == (position < 2 * scale.marks_per_doubling()) by bits
  claim scale.extra_bits(position / 2) == max(0, scale.extra_bits(position) - 1) by bits
}

proof fn shift_halves(n: Position, shift: Int) {
  require 1 <= shift <= 63
  claim n >> shift == (n / 2) >> (shift - 1) by bits
  claim ((n >> shift) << shift == n)
    == (n % 2 == 0 and ((n / 2) >> (shift - 1)) << (shift - 1) == n / 2) by bits
}

proof fn matches_recursion(scale: Scale, position: Position) {
  spec width = scale.marks_per_doubling()
  spec shift = scale.extra_bits(position)
  claim rank_of(width, position) == shift * width + (position >> shift)
  claim is_mark(width, position) == ((position >> shift) << shift == position)

  decreases position

  extra_bits_halves(scale, position)
  if scale.extra_bits(position) > 0 {
    matches_recursion(scale, position / 2)
    shift_halves(position, scale.extra_bits(position))
  }
}

proof fn mark_is_shifted(width: Int, rank: Int) {
  require width >= 1, rank >= 0

  spec shift = max(0, rank / width - 1)
  claim mark_of(width, rank) == (rank - shift * width) * (1 << shift)

  decreases rank

  if rank >= 2 * width {
    mark_is_shifted(width, rank - width)
    division_is_unique(rank - width, width, rank / width - 1, rank % width)
  }
}

// A mark is at or before a position exactly when its rank is at most the position's.
pub proof fn ranks_keep_order(width: Int, rank: Int, position: Int) {
  require width >= 1, rank >= 0, position >= 0
  claim (mark_of(width, rank) <= position) == (rank <= rank_of(width, position))
  decreases position

  if rank >= 2 * width and position >= 2 * width {
    ranks_keep_order(width, rank - width, position / 2)
  }
}

pub proof fn mark_has_its_rank(width: Int, rank: Int) {
  require width >= 1, rank >= 0
  claim is_mark(width, mark_of(width, rank)) and rank_of(width, mark_of(width, rank)) == rank
  decreases rank

  if rank >= 2 * width { mark_has_its_rank(width, rank - width) }
}

pub proof fn rank_has_its_mark(width: Int, position: Int) {
  require width >= 1, position >= 0
  claim is_mark(width, position) == (mark_of(width, rank_of(width, position)) == position)
  decreases position

  if position >= 2 * width { rank_has_its_mark(width, position / 2) }
}
