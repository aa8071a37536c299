part of recent

proof fn ending_is_low_bits(position: Position, lane: Position) {
  claim if ends_with(position, lane) { low_bits(position, lane.bit_width()) == lane } by bits
}

proof fn candidate_is_latest(lane: Position, bits: Int, end: Count, later: Position) {
  require 0 <= bits <= 63, lane < end, low_bits(lane, bits) == lane
  require end - 1 - low_bits(end - 1 - lane, bits) < later < end
  claim low_bits(later, bits) != lane by bits
}

proof fn next_bit_is_set_or_clear(position: Position, lane: Position, bits: Int) {
  require 0 <= bits < 63, low_bits(position, bits) == lane
  claim low_bits(position, bits + 1) == lane
    or (position > lane and lowest_bit(position - lane) == 1 << bits) by bits
}

// While a lane one bit longer is held, no position that ends with it goes in the shorter lane.
proof fn longer_lane_takes_its_own(
  capacity: Capacity,
  count: Count,
  lane: Position,
  bits: Int,
  position: Position,
) {
  require 0 <= bits < 63, position < count, start.is_held(capacity, count, lane + (1 << bits))
  require lane_of(capacity, position) == lane, low_bits(position, bits) == lane
  claim low_bits(position, bits + 1) == lane

  next_bit_is_set_or_clear(position, lane, bits)
  if low_bits(position, bits + 1) != lane {
    start.was_held(capacity, count, position + 1, lane + (1 << bits))
  }
}

// From when a lane arrives and for as long as it's held, no other lane has its slot.
proof fn same_slot_same_lane(capacity: Capacity, count: Count, lane: Position, position: Position) {
  require start.is_held(capacity, count, lane), lane <= position < count
  claim (start.slot_for(capacity, lane) == some(slot_for(capacity, position)))
    == (lane_of(capacity, position) == lane)

  start.was_held(capacity, count, position + 1, lane)
  other = lane_of(capacity, position)
  if other != lane { start.slots_differ(capacity, position + 1, lane, other) }
}

proof fn low_bits_is_remainder(n: Position, bits: Int) {
  require 0 <= bits <= 63
  claim low_bits(n, bits) == n % (1 << bits) by bits
}

proof fn low_bits_nest(n: Position, short: Int, long: Int) {
  require 0 <= short <= long <= 63
  claim low_bits(low_bits(n, long), short) == low_bits(n, short) by bits
}

// A lane's next extension is an ending of the position too, and there's none between the two.
proof fn extension_is_ending(position: Position, lane: Position, bits: Int) {
  require 0 <= bits <= 63, ends_with(position, lane), lane < position

  spec longer = lane + lowest_bit(position - lane)
  claim low_bits(position, longer.bit_width()) == longer by bits
  claim if bits < longer.bit_width() { low_bits(lane, bits) == low_bits(position, bits) }

  rest = position - lane
  if bits < (lane + lowest_bit(rest)).bit_width() { prove low_bits(rest, bits) == 0 by bits }
}

// A position's lane takes in every ending of it that's held.
proof fn lane_is_longest(capacity: Capacity, position: Position, bits: Int) {
  require 0 <= bits <= 63, start.is_held(capacity, position + 1, low_bits(position, bits))
  claim low_bits(lane_of(capacity, position), bits) == low_bits(position, bits)

  lane = lane_of(capacity, position)
  ending = low_bits(position, bits)
  if low_bits(lane, bits) != ending {
    extension_is_ending(position, lane, bits)
    longer = lane + lowest_bit(position - lane)
    low_bits_nest(position, longer.bit_width(), bits)
    start.ending_is_held(capacity, position + 1, ending, longer.bit_width())
    low_bits_is_remainder(ending, longer.bit_width())
  }
}

proof fn short_lane_is_whole(lane: Position, bits: Int) {
  require 0 <= bits <= 63, lane.bit_width() <= bits
  claim low_bits(lane, bits) == lane by bits
}

proof fn lane_follows_format(capacity: Capacity, position: Position, bits: Int) {
  require lane_of(capacity, position).bit_width() <= bits <= 63
  claim slot_order.longest_ending(capacity, position, bits) == lane_of(capacity, position)
  decreases bits

  lane = lane_of(capacity, position)
  ending = low_bits(position, bits)
  start.held_follows_format(capacity, position + 1, ending)
  ending_is_low_bits(position, lane)
  if start.is_held(capacity, position + 1, ending) {
    lane_is_longest(capacity, position, bits)
  } else {
    lane_follows_format(capacity, position, bits - 1)
  }
}

pub proof fn follows_format(capacity: Capacity, position: Position) {
  claim some(slot_for(capacity, position)) == slot_order.recent_slot(capacity, position)

  lane_follows_format(capacity, position, 63)
  start.follows_format(capacity, lane_of(capacity, position))
}
