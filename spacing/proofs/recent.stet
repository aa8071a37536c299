part of recent

proof fn ending_is_low_bits(position: Position, lane: Position) {
  claim if ends_with(position, lane) { low_bits(position, lane.bit_width()) == lane } by bits
}

proof fn candidate_is_latest(lane: Position, width: Int, end: Count, later: Position) {
  require 0 <= width <= 63, lane < end, low_bits(lane, width) == lane
  require end - 1 - low_bits(end - 1 - lane, width) < later < end
  claim low_bits(later, width) != lane by bits
}

proof fn next_bit_is_set_or_clear(position: Position, lane: Position, width: Int) {
  require 0 <= width < 63, low_bits(position, width) == lane
  claim low_bits(position, width + 1) == lane
    or (position > lane and lowest_bit(position - lane) == 1 << width) by bits
}

// While a lane one bit longer is held, no position that ends with it goes in the shorter lane.
proof fn longer_lane_takes_its_own(
  capacity: Capacity,
  count: Count,
  lane: Position,
  width: Int,
  position: Position,
) {
  require 0 <= width < 63, position < count, start.is_held(capacity, count, lane + (1 << width))
  require lane_of(capacity, position) == lane, low_bits(position, width) == lane
  claim low_bits(position, width + 1) == lane

  next_bit_is_set_or_clear(position, lane, width)
  if low_bits(position, width + 1) != lane {
    start.was_held(capacity, count, position + 1, lane + (1 << width))
  }
}

// From when a lane arrives and for as long as it's held, no other lane has its slot.
proof fn same_slot_same_lane(capacity: Capacity, count: Count, lane: Position, position: Position) {
  require start.is_held(capacity, count, lane), lane <= position < count
  claim (start.slot_for(capacity, lane) == some(slot_for(capacity, position)))
    == (lane_of(capacity, position) == lane)

  start.was_held(capacity, count, position + 1, lane)
  other = lane_of(capacity, position)
  if other != lane { start.slots_differ(capacity, position + 1, lane, other) }
}
