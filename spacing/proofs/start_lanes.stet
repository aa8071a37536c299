// When start spacing holds the positions on its grid and just off it. Recent spacing uses them as
// lanes, so its gaps depend on this.
part of start

// The buffer holds a position that has enough zeros and few enough significant bits.
pub proof fn coarse_is_held(capacity: Capacity, count: Count, position: Position) {
  require 0 < position < count, position.trailing_zeros() >= rounds(capacity, count)
  require scale.significant_bits(position) <= grid_bits(capacity, count)
  claim is_held(capacity, count, position)

  scale.counts_bits(grid_bits(capacity, count) - 1, position)
  counts_zeros(position, rounds(capacity, count))
  grid_is_held(capacity, count, position)
}

proof fn counts_zeros(n: Position, zeros: Int) {
  require n > 0, zeros <= n.trailing_zeros()
  claim ends_in_zeros(n, zeros)
  decreases n

  scale.bits_halve(n)
  if zeros > 0 { counts_zeros(n / 2, zeros - 1) }
}

proof fn lately_held_on(
  level: Int,
  zeros: Int,
  capacity: Int,
  ranks: Int,
  then: Int,
  position: Int,
) {
  require level >= 0, zeros >= 0, capacity >= 1, then >= 0, position >= 0
  require zeros < even.rounds(capacity, ranks)

  spec per_doubling = pow2(level + zeros)

  require is_held_on(per_doubling, capacity, then, position)
  require ranks <= scale.rank_of(per_doubling, position) + scale.rank_of(per_doubling, then) + 1

  claim scale.is_mark(pow2(level), position)

  decreases zeros

  if zeros > 0 {
    scale.scale_halves(pow2(level + zeros - 1), position)
    scale.scale_halves(pow2(level + zeros - 1), then)
    lately_held_on(level, zeros - 1, capacity, (ranks + 1) / 2, then / 2, position / 2)
  }
}

// What was held at some time in the later half of the stream is at most one bit off the grid.
pub proof fn lately_held_is_near_grid(
  capacity: Capacity,
  count: Count,
  then: Position,
  position: Position,
) {
  require grid_bits(capacity, count) >= 1, then < count <= 2 * then + 1
  require position > 0, is_held(capacity, then + 1, position)
  require position.trailing_zeros() >= rounds(capacity, count)
  claim scale.significant_bits(position) <= grid_bits(capacity, count) + 1

  level = Scale.for_capacity(capacity).bits - 1
  per_doubling = pow2(level)
  zeros = rounds(capacity, count)
  pow2_is_shift(level)
  if zeros == 0 or position < 2 * per_doubling { return }

  rank_grows(per_doubling, count - 1, 2 * then)
  ranks = scale.rank_of(per_doubling, count - 1) + 1
  lately_held_on(grid_bits(capacity, count), zeros - 1, capacity, ranks, then, position)
  scale.counts_bits(grid_bits(capacity, count), position)
}

// A position and the time at which it's overwritten have ranks that add up to a constant.
spec fn rank_sum(per_doubling: Int, position: Int, time: Int) -> Int {
  scale.rank_of(per_doubling, position) + scale.rank_of(per_doubling, time)
}

proof fn odd_rank(per_doubling: Int, position: Int) {
  require per_doubling >= 1,
    scale.is_mark(2 * per_doubling, position),
    not scale.is_mark(per_doubling, position)
  claim scale.rank_of(2 * per_doubling, position) % 2 == 1
}

proof fn outlasts_on(
  level: Int,
  zeros: Int,
  capacity: Int,
  fine: Int,
  then: Int,
  other: Int,
  now: Int,
) {
  require level >= 1, zeros >= 0, capacity >= 1

  spec per_doubling = pow2(level + zeros)

  require per_doubling <= fine <= then, per_doubling <= other <= now
  require scale.is_mark(pow2(level), fine), not scale.is_mark(pow2(level - 1), fine)
  require scale.is_mark(pow2(level), other), ends_in_zeros(fine, zeros), ends_in_zeros(other, zeros)
  require is_held_on(per_doubling, capacity, then, fine)
  require rank_sum(pow2(level), other, now) <= rank_sum(pow2(level), fine, then)

  claim is_held_on(per_doubling, capacity, now, other)

  decreases zeros

  if zeros == 0 {
    odd_rank(pow2(level - 1), fine)
    rank_grows(pow2(level), other, now)
    mirror_is_at_least_period(capacity, scale.rank_of(pow2(level), other))
  } else {
    half = pow2(level + zeros - 1)
    pow2_grows(level, level + zeros - 1)
    scale.finer_has_mark(pow2(level), half, other / 2)
    scale.scale_halves(half, fine)
    scale.scale_halves(half, then)
    scale.scale_halves(half, other)
    scale.scale_halves(half, now)
    outlasts_on(level, zeros - 1, capacity, fine / 2, then / 2, other / 2, now / 2)
  }
}

// Whether a position has one significant bit too many for the grid. This round overwrites those.
pub spec fn is_just_off_grid(capacity: Capacity, count: Int, position: Position) -> Bool {
  position > 0
    and position.trailing_zeros() >= rounds(capacity, count)
    and scale.significant_bits(position) == grid_bits(capacity, count) + 1
}

// Of the positions just off the grid, a smaller one lasts longer, by as many ranks as it's smaller.
proof fn outlasts(
  capacity: Capacity,
  count: Count,
  fine: Position,
  then: Position,
  other: Position,
  now: Position,
) {
  spec bits = grid_bits(capacity, count)

  require bits >= 1, is_held(capacity, then + 1, fine), other <= now
  require is_just_off_grid(capacity, count, fine), is_just_off_grid(capacity, count, other)
  require rank_sum(pow2(bits), 2 * other, now) <= rank_sum(pow2(bits), fine, then) + pow2(bits)

  claim is_held(capacity, now + 1, other)

  level = Scale.for_capacity(capacity).bits - 1
  zeros = rounds(capacity, count) - 1
  pow2_is_shift(level)
  scale.counts_bits(bits - 1, fine)
  scale.counts_bits(bits, fine)
  scale.counts_bits(bits, other)
  counts_zeros(fine, zeros)
  outlasts_on(bits, zeros, capacity, fine, then, other, now)
}

// One that's half the size lasts until twice the time.
pub proof fn half_outlasts(
  capacity: Capacity,
  count: Count,
  fine: Position,
  then: Position,
  other: Position,
  now: Position,
) {
  require grid_bits(capacity, count) >= 1, is_held(capacity, then + 1, fine)
  require is_just_off_grid(capacity, count, fine), is_just_off_grid(capacity, count, other)
  require 2 * other <= fine, other <= now <= 2 * then
  claim is_held(capacity, now + 1, other)

  per_doubling = pow2(grid_bits(capacity, count))
  rank_grows(per_doubling, 2 * other, fine)
  rank_grows(per_doubling, now, 2 * then)
  outlasts(capacity, count, fine, then, other, now)
}

proof fn rank_grows_slowly(per_doubling: Int, a: Int, b: Int) {
  require per_doubling >= 1, 0 <= a <= b
  claim scale.rank_of(per_doubling, b) - scale.rank_of(per_doubling, a) <= b - a
  decreases b

  if b >= 2 * per_doubling and a < b { rank_grows_slowly(per_doubling, a / 2, b / 2) }
}

proof fn within_half_a_doubling(level: Int, zeros: Int, a: Int, b: Int) {
  require level >= 1, zeros >= 0, ends_in_zeros(a, zeros + 1), a >= 2 * pow2(level + zeros)
  require 0 <= b <= a + pow2(level + zeros) + pow2(zeros)
  claim scale.rank_of(pow2(level), b) <= scale.rank_of(pow2(level), a) + pow2(level - 1)
  decreases zeros

  pow2_grows(level, level + zeros)
  if b <= a {
    rank_grows(pow2(level), b, a)
  } else if zeros == 0 {
    rank_grows_slowly(pow2(level), a / 2, b / 2)
  } else {
    within_half_a_doubling(level, zeros - 1, a / 2, b / 2)
  }
}

// One that's at least half a doubling smaller lasts for half a doubling longer.
pub proof fn smaller_outlasts(
  capacity: Capacity,
  count: Count,
  zeros: Int,
  fine: Position,
  then: Position,
  other: Position,
  now: Position,
) {
  spec span = pow2(grid_bits(capacity, count) + zeros)

  require grid_bits(capacity, count) >= 1, is_held(capacity, then + 1, fine), zeros >= 0
  require is_just_off_grid(capacity, count, fine), is_just_off_grid(capacity, count, other)
  require fine >= 2 * span, fine.trailing_zeros() > zeros, then.trailing_zeros() > zeros
  require 2 * other <= fine + span, other <= now <= then + span + pow2(zeros)

  claim is_held(capacity, now + 1, other)

  counts_zeros(fine, zeros + 1)
  within_half_a_doubling(grid_bits(capacity, count), zeros, fine, 2 * other)
  within_half_a_doubling(grid_bits(capacity, count), zeros, then, now)
  outlasts(capacity, count, fine, then, other, now)
}
