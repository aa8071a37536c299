// Why start spacing keeps to the gap limit.
//
// Each round of thinning halves the marks that are sure to be held. What's left is a grid: the
// positions that end in a zero for each round, and have one less significant bit for each round.
part of start

pub spec fn rounds(capacity: Capacity, count: Int) -> Int {
  even.rounds(
    capacity,
    scale.rank_of(Scale.for_capacity(capacity).marks_per_doubling(), count - 1) + 1,
  )
}

// The most significant bits that a position on the grid has.
pub spec fn grid_bits(capacity: Capacity, count: Int) -> Int {
  Scale.for_capacity(capacity).bits - rounds(capacity, count)
}

// How many positions the grid has in each doubling.
pub spec fn grid_per_doubling(capacity: Capacity, count: Int) -> Int {
  pow2(grid_bits(capacity, count) - 1)
}

pub spec fn ends_in_zeros(n: Int, zeros: Int) -> Bool {
  zeros <= 0 or (n % 2 == 0 and ends_in_zeros(n / 2, zeros - 1))
}

proof fn grid_is_held_on(level: Int, zeros: Int, capacity: Int, last: Int, position: Int) {
  require level >= 0, capacity >= 1, 0 <= position <= last
  require zeros == even.rounds(capacity, scale.rank_of(pow2(level + zeros), last) + 1)
  require ends_in_zeros(position, zeros), scale.is_mark(pow2(level), position)
  claim is_held_on(pow2(level + zeros), capacity, last, position)
  decreases zeros

  if zeros == 0 {
    rank_grows(pow2(level), position, last)
    even.first_are_kept(capacity, scale.rank_of(pow2(level), position))
  } else {
    scale.scale_halves(pow2(level + zeros - 1), position)
    scale.scale_halves(pow2(level + zeros - 1), last)
    grid_is_held_on(level, zeros - 1, capacity, last / 2, position / 2)
  }
}

// The buffer holds every position on the grid that has arrived.
pub proof fn grid_is_held(capacity: Capacity, count: Count, position: Position) {
  require position < count, grid_bits(capacity, count) >= 1
  require ends_in_zeros(position, rounds(capacity, count))
  require scale.is_mark(grid_per_doubling(capacity, count), position)
  claim is_held(capacity, count, position)

  pow2_is_shift(Scale.for_capacity(capacity).bits - 1)
  grid_is_held_on(
    grid_bits(capacity, count) - 1,
    rounds(capacity, count),
    capacity,
    count - 1,
    position,
  )
}

proof fn rank_is_logarithmic(per_doubling: Int, capacity: Int, count: Int, position: Int) {
  require per_doubling >= 1, 1 <= capacity <= 2 * per_doubling, 0 <= position <= count
  claim 2 * scale.rank_of(per_doubling, position)
    < (gap_limit.half_doublings(capacity, count) + 5) * per_doubling
  decreases count

  if count >= 2 * capacity {
    rank_is_logarithmic(per_doubling, capacity, count / 2, position / 2)
  }
}

proof fn factor_is_smaller(a: Int, b: Int, other: Int) {
  require other >= 1, a * other < b * other
  claim a < b
}

// Where the limit applies, the grid is fine enough for it, both at the start and further on.
pub proof fn grid_is_fine(capacity: Capacity, count: Count) {
  require gap_limit.applies(capacity, count)

  spec steps = gap_limit.half_doublings(capacity, count) + 4
  claim grid_bits(capacity, count) >= 1
  claim pow2(rounds(capacity, count)) <= steps
  claim capacity < (steps + 1) * grid_per_doubling(capacity, count)

  level = Scale.for_capacity(capacity).bits - 1
  per_doubling = pow2(level)
  zeros = rounds(capacity, count)
  most = gap_limit.half_doublings(capacity, count) + 5
  pow2_is_shift(level)
  if zeros == 0 { return }

  rank_is_logarithmic(per_doubling, capacity, count, count - 1)
  if zeros > level {
    pow2_grows(level, zeros)
    mul_monotonic(2 * per_doubling, pow2(zeros), capacity)
    gap_limit.has_enough_slots(capacity, count)
  } else {
    pow2_of_sum(level - zeros, zeros)
    factor_is_smaller(capacity, most * pow2(level - zeros), pow2(zeros))
  }
}

spec fn next_on_grid(per_doubling: Int, zeros: Int, position: Int) -> Int {
  decreases max(zeros, 0) + max(position, 0)

  if per_doubling < 1 or position < 0 or (zeros <= 0 and position < 2 * per_doubling) {
    return position + 1
  }

  2 * next_on_grid(per_doubling, max(zeros - 1, 0), position / 2)
}

proof fn next_is_near(level: Int, zeros: Int, position: Int) {
  require level >= 0, zeros >= 0, position >= 0

  spec next = next_on_grid(pow2(level), zeros, position)
  claim next > position and ends_in_zeros(next, zeros) and scale.is_mark(pow2(level), next)
  claim (next - position) * pow2(level) <= max(position, pow2(level + zeros))

  decreases zeros + position

  if zeros > 0 or position >= 2 * pow2(level) {
    next_is_near(level, max(zeros - 1, 0), position / 2)
  }
}

// A gap can't pass the next position on the grid.
pub proof fn gap_is_allowed(capacity: Capacity, count: Count, from: Position, to: Count) {
  require gap_limit.applies(capacity, count), from < to <= count
  require every slot in 0..capacity { not (from < position_in(capacity, count, slot) < to) }
  claim gap_limit.allows(capacity, count, to - from, from)

  grid_is_fine(capacity, count)
  per_doubling = grid_per_doubling(capacity, count)
  next = next_on_grid(per_doubling, rounds(capacity, count), from)
  next_is_near(grid_bits(capacity, count) - 1, rounds(capacity, count), from)
  if next < count {
    grid_is_held(capacity, count, next)
    held_is_in_its_slot(capacity, count, next)
  }

  pow2_is_shift(Scale.for_capacity(capacity).bits - 1)
  mul_monotonic(to - from, next - from, per_doubling)
  prove (to - from) * per_doubling <= max(capacity, from)
  steps = gap_limit.half_doublings(capacity, count) + 4
  mul_monotonic(capacity, 2 * steps * per_doubling, to - from)
}
