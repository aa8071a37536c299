// Why recent spacing keeps to the gap limit.
//
// Start spacing holds its whole grid, so a position's lane takes in at least `grid_bits` bits from
// its lowest set bit up. Nothing else goes in that lane until those bits come round again, so the
// more zeros a position ends in, the longer it stays. It can still be lost early, if its lane is
// just off the grid and start spacing overwrites that. But then the positions half a step to either
// side of it are still there, since their lanes are smaller and so are overwritten later.
part of recent

spec fn is_kept(capacity: Capacity, count: Count, position: Position) -> Bool {
  any slot in 0..min(capacity, count) { position_in(capacity, count, slot) == position }
}

// Whether the grid has the endings of this position that are up to `bits` bits long.
spec fn grid_has_endings(capacity: Capacity, count: Count, position: Position, bits: Int) -> Bool {
  0 < position < count
    and start.grid_bits(capacity, count) >= 1
    and position.trailing_zeros() >= start.rounds(capacity, count)
    and 0 <= bits <= position.trailing_zeros() + start.grid_bits(capacity, count)
}

proof fn lane_is_ending(capacity: Capacity, position: Position, bits: Int) {
  require position > 0, position.trailing_zeros() < bits <= 63
  require start.is_held(capacity, position + 1, low_bits(position, bits))

  spec lane = lane_of(capacity, position)
  claim lane > 0 and lane.trailing_zeros() == position.trailing_zeros()
  claim low_bits(lane, bits) == low_bits(position, bits)

  lane_is_longest(capacity, position, bits)
  ending_bits(position, bits)
  ending_bits(lane, bits)
}

proof fn grid_ending_is_held(capacity: Capacity, count: Count, position: Position, bits: Int) {
  require grid_has_endings(capacity, count, position, bits), bits <= 63
  claim start.is_held(capacity, count, low_bits(position, bits))
  claim start.is_held(capacity, position + 1, low_bits(position, bits))

  ending = low_bits(position, bits)
  ending_bits(position, bits)
  if ending > 0 {
    start.coarse_is_held(capacity, count, ending)
    start.was_held(capacity, count, position + 1, ending)
  }
}

// A position's lane ends in as many zeros as it does, and is at most one bit off the grid.
proof fn lane_bits(capacity: Capacity, count: Count, position: Position) {
  require grid_has_endings(capacity, count, position, 0)

  spec lane = lane_of(capacity, position)
  claim lane > 0 and lane.trailing_zeros() == position.trailing_zeros()
  claim if count <= 2 * position + 1 {
    scale.significant_bits(lane) <= start.grid_bits(capacity, count) + 1
  }

  grid_ending_is_held(capacity, count, position, position.trailing_zeros() + 1)
  lane_is_ending(capacity, position, position.trailing_zeros() + 1)
  if count <= 2 * position + 1 {
    start.lately_held_is_near_grid(capacity, count, position, lane_of(capacity, position))
  }
}

// A later position in the same lane is a whole number of turns away.
proof fn lane_comes_round(
  capacity: Capacity,
  count: Count,
  position: Position,
  later: Position,
  bits: Int,
) {
  require grid_has_endings(capacity, count, position, bits), position < later < count
  require lane_of(capacity, later) == lane_of(capacity, position)
  claim later.trailing_zeros() == position.trailing_zeros()
  claim later - position == pow2(bits) or later - position >= 2 * pow2(bits)

  lane = lane_of(capacity, position)
  lane_bits(capacity, count, position)
  ending_is_low_bits(later, lane)
  ending_bits(later, lane.bit_width())

  usable_bits = min(bits, 63)
  grid_ending_is_held(capacity, count, position, usable_bits)
  grid_ending_is_held(capacity, count, later, usable_bits)
  lane_is_longest(capacity, position, usable_bits)
  lane_is_longest(capacity, later, usable_bits)
  same_endings_are_apart(position, later, usable_bits)
}

proof fn stays(capacity: Capacity, count: Count, position: Position) {
  require position < count, capacity <= count
  require start.is_held(capacity, count, lane_of(capacity, position))
  require every later in position + 1..count {
    lane_of(capacity, later) != lane_of(capacity, position)
  }

  claim is_kept(capacity, count, position)

  found = position_in(capacity, count, slot_for(capacity, position))
  same_slot_same_lane(capacity, count, lane_of(capacity, position), found)
}

// The same as `is_beside`, for a round position that may be lost, as its lane is just off the grid.
spec fn is_beside_hole(
  capacity: Capacity,
  count: Count,
  zeros: Int,
  hole: Position,
  near: Position,
) -> Bool {
  is_beside(capacity, count, zeros, hole, near)
    and start.is_just_off_grid(capacity, count, lane_of(capacity, hole))
    and lane_of(capacity, hole).trailing_zeros() == hole.trailing_zeros()
}

// Whether `round` is a multiple of the step, which is 2^(zeros + 1), `near` is half a step from it,
// and both are less than a turn old.
spec fn is_beside(
  capacity: Capacity,
  count: Count,
  zeros: Int,
  round: Position,
  near: Position,
) -> Bool {
  capacity <= count
    and start.grid_bits(capacity, count) >= 1
    and start.rounds(capacity, count) <= zeros < round.trailing_zeros()
    and 0 < round < count
    and near < count
    and (near == round + pow2(zeros) or near == round - pow2(zeros))
    and count <= min(round, near) + pow2(turn_bits(capacity, count, zeros))
}

// How many bits the grid covers of a position that ends in more than `zeros` zeros. A turn is the
// time that those bits take to come round.
spec fn turn_bits(capacity: Capacity, count: Count, zeros: Int) -> Int {
  zeros + start.grid_bits(capacity, count) + 1
}

// The neighbor's ending is at most half the hole's lane.
proof fn hole_has_large_lane(
  capacity: Capacity,
  count: Count,
  zeros: Int,
  hole: Position,
  near: Position,
) {
  require is_beside_hole(capacity, count, zeros, hole, near)

  spec bits = turn_bits(capacity, count, zeros)
  spec lane = lane_of(capacity, hole)
  claim bits < 63 and near > 0 and near.trailing_zeros() == zeros
  claim lane >= pow2(bits) + 2 * pow2(zeros)
  claim lane + pow2(zeros) >= pow2(bits) + low_bits(near, bits)
  claim lane >= 2 * low_bits(near, bits)

  grid_ending_is_held(capacity, count, hole, bits)
  lane_is_longest(capacity, hole, bits)
  beside_bits(hole, near, zeros)
  ending_bits(lane, bits)
  ending_bits(near, bits)
  ending_leaves_room(hole, zeros + 1, bits)
  above_ending(lane, bits)
  if low_bits(hole, bits) == 0 {
    scale.bit_width_is_logarithm(lane, bits + 1)
  } else {
    ending_moves(hole, near, bits)
  }
}

proof fn neighbor_lane_is_held(
  capacity: Capacity,
  count: Count,
  zeros: Int,
  hole: Position,
  near: Position,
) {
  require is_beside_hole(capacity, count, zeros, hole, near)

  spec bits = turn_bits(capacity, count, zeros)
  claim bits < 63 and lane_of(capacity, near) == low_bits(near, bits)
  claim start.is_held(capacity, count, lane_of(capacity, near))

  hole_has_large_lane(capacity, count, zeros, hole, near)
  ending = low_bits(near, bits)
  ending_bits(near, bits)
  if ending.bit_width() < bits {
    start.coarse_is_held(capacity, count, ending)
  } else {
    start.half_outlasts(capacity, count, lane_of(capacity, hole), hole, ending, count - 1)
  }

  start.was_held(capacity, count, near + 1, ending)
  lane_is_longest(capacity, near, bits)
  lane_bits(capacity, count, near)
  short_lane_is_whole(lane_of(capacity, near), bits)
}

// Half a turn later, a position that would take the neighbor's slot goes in a longer lane instead.
proof fn neighbor_is_spared(
  capacity: Capacity,
  count: Count,
  zeros: Int,
  hole: Position,
  near: Position,
  later: Position,
) {
  require is_beside_hole(capacity, count, zeros, hole, near), near < later < count
  claim lane_of(capacity, later) != lane_of(capacity, near)

  if lane_of(capacity, later) != lane_of(capacity, near) { return }
  bits = turn_bits(capacity, count, zeros)
  hole_has_large_lane(capacity, count, zeros, hole, near)
  neighbor_lane_is_held(capacity, count, zeros, hole, near)
  lane_comes_round(capacity, count, near, later, bits - 1)
  prove later == near + pow2(bits - 1)

  ending = low_bits(later, bits)
  ending_bits(later, bits)
  scale.bit_width_is_logarithm(ending, bits - 1)
  if ending.bit_width() < bits {
    start.coarse_is_held(capacity, count, ending)
    start.was_held(capacity, count, later + 1, ending)
  } else {
    ending_moves(later, near, bits)
    ending_leaves_room(later, zeros, bits)
    start.smaller_outlasts(capacity, count, zeros, lane_of(capacity, hole), hole, ending, later)
  }

  lane_is_longest(capacity, later, bits)
  same_endings_are_apart(near, later, bits)
}

// Of a recent round position and one that's half a step from it, at least one is kept.
proof fn one_is_kept(
  capacity: Capacity,
  count: Count,
  zeros: Int,
  round: Position,
  near: Position,
) {
  require is_beside(capacity, count, zeros, round, near)
  claim is_kept(capacity, count, round) or is_kept(capacity, count, near)

  bits = turn_bits(capacity, count, zeros)
  lane = lane_of(capacity, round)
  lane_bits(capacity, count, round)
  if scale.significant_bits(lane) <= start.grid_bits(capacity, count) {
    start.coarse_is_held(capacity, count, lane)
    prove every later in round + 1..count { lane_of(capacity, later) != lane } by {
      if lane_of(capacity, later) == lane { lane_comes_round(capacity, count, round, later, bits) }
    }

    stays(capacity, count, round)
  } else {
    scale.bit_width_is_logarithm(lane, bits)
    neighbor_lane_is_held(capacity, count, zeros, round, near)
    prove every later in near + 1..count {
      lane_of(capacity, later) != lane_of(capacity, near)
    } by {
      neighbor_is_spared(capacity, count, zeros, round, near, later)
    }

    // The round position may have been lost with its lane, but its neighbor can't have been.
    stays(capacity, count, near)
  }
}

spec fn is_gap(capacity: Capacity, count: Count, from: Position, to: Position) -> Bool {
  gap_limit.applies(capacity, count)
    and from <= to < count
    and every slot in 0..capacity { not (from < position_in(capacity, count, slot) < to) }
}

// A gap is at most a step, if the positions that are a step apart haven't come round by its age.
proof fn gap_is_one_step(
  capacity: Capacity,
  count: Count,
  from: Position,
  to: Position,
  zeros: Int,
) {
  require is_gap(capacity, count, from, to), zeros >= start.rounds(capacity, count)
  require count - to + 2 * pow2(zeros) <= pow2(turn_bits(capacity, count, zeros))
  claim to - from <= 2 * pow2(zeros)

  if to - from <= 2 * pow2(zeros) { return }
  start.grid_is_fine(capacity, count)
  scale.bit_width_is_logarithm(to, zeros + 1)
  round = to - 1 - low_bits(to - 1, zeros + 1)
  ending_bits(to - 1, zeros + 1)
  rounded_down(to - 1, zeros + 1)
  near = if round + pow2(zeros) < to { round + pow2(zeros) } else { round - pow2(zeros) }
  one_is_kept(capacity, count, zeros, round, near)
}

// Doubles the step until it's long enough for the gap's age.
proof fn gap_grows_with_age(
  capacity: Capacity,
  count: Count,
  from: Position,
  to: Position,
  zeros: Int,
) {
  spec age = count - 1 - to
  spec bits = start.grid_bits(capacity, count)

  require is_gap(capacity, count, from, to), bits >= 1, zeros >= start.rounds(capacity, count)
  require zeros == start.rounds(capacity, count) or age >= pow2(bits + zeros) - pow2(zeros)

  claim to - from <= 2 * pow2(start.rounds(capacity, count))
    or (to - from) * (pow2(bits) - 1) <= 2 * age

  decreases max(count - pow2(zeros), 0)

  pow2_grows(zeros, bits + zeros)
  if count - to + 2 * pow2(zeros) > pow2(turn_bits(capacity, count, zeros)) {
    gap_grows_with_age(capacity, count, from, to, zeros + 1)
  } else {
    gap_is_one_step(capacity, count, from, to, zeros)
    pow2_of_sum(bits, zeros)
  }
}

pub proof fn gap_is_allowed(capacity: Capacity, count: Count, from: Position, to: Position) {
  require gap_limit.applies(capacity, count), from <= to < count
  require every slot in 0..capacity { not (from < position_in(capacity, count, slot) < to) }
  claim gap_limit.allows(capacity, count, to - from, count - 1 - to)

  start.grid_is_fine(capacity, count)
  gap_grows_with_age(capacity, count, from, to, start.rounds(capacity, count))

  gap = to - from
  reach = max(capacity, count - 1 - to)
  steps = gap_limit.half_doublings(capacity, count) + 4
  per_doubling = start.grid_per_doubling(capacity, count)
  if gap > 2 * steps {
    mul_monotonic(gap * (2 * per_doubling - 1), 2 * reach, steps)
  }
}
