// Spacing that's densest in the recent past.
//
// Each position that start spacing holds becomes a lane, which has the same slot. An arriving
// position goes in the longest lane that it ends with in binary. So the lane 0b1100 is rewritten by
// positions such as 0b1_1100 and 0b110_1100, unless one of those is a lane too. Short lanes are
// rewritten often and long ones seldom, which spreads the kept items' ages much as start spacing
// spreads positions. Lane 0 takes whatever fits no other, so the newest item is always kept.
import ../numbers { Capacity, Count, Position, Slot }
import ../slot_order
import ./even { lowest_bit }
import ./gap_limit
import ./scale
import ./start

part proofs/endings, proofs/recent, proofs/recent_gaps

// The slot that an arriving position is written to.
pub fn slot_for(capacity: Capacity, position: Position) -> Slot {
  claim result < capacity
  claim if position < capacity { result == position }
  claim start.slot_for(capacity, lane_of(capacity, position)) == some(result)

  lane = lane_of(capacity, position)
  prove if position < capacity { start.slot_for(capacity, position) == some(position) }
  start.slot_for(capacity, lane) else panic("a lane is a position that start spacing kept")
}

// The position that's in a slot after `count` items. It tries the latest position that ends like
// the slot's lane, and narrows the search by a bit each time that a longer lane took that position.
pub fn position_in(capacity: Capacity, count: Count, slot: Slot) -> Position {
  require slot < capacity, slot < count
  claim result < count and slot_for(capacity, result) == slot
  claim every later in result + 1..count { slot_for(capacity, later) != slot }

  lane = start.position_in(capacity, count, slot)
  prove every later in lane..count {
    (slot_for(capacity, later) == slot) == (lane_of(capacity, later) == lane)
      and (not ends_with(later, lane) or low_bits(later, lane.bit_width()) == lane)
  } by {
    same_slot_same_lane(capacity, count, lane, later)
    ending_is_low_bits(later, lane)
  }

  var bits = lane.bit_width(), end = count
  loop {
    invariant 0 <= bits <= 63 and lane < end <= count and low_bits(lane, bits) == lane
    invariant every later in lane..count {
      if lane_of(capacity, later) == lane { later < end and low_bits(later, bits) == lane }
    }

    decreases end

    candidate = end - 1 - low_bits(end - 1 - lane, bits)
    prove every later in candidate + 1..end { low_bits(later, bits) != lane } by {
      candidate_is_latest(lane, bits, end, later)
    }

    if lane_of(capacity, candidate) == lane { return candidate }
    if start.holds(capacity, candidate + 1, lane + (1 << bits)) {
      prove every later in lane..candidate {
        if lane_of(capacity, later) == lane { low_bits(later, bits + 1) == lane }
      } by {
        longer_lane_takes_its_own(capacity, candidate + 1, lane, bits, later)
      }

      bits += 1
    }

    end = candidate
  }
}

// The lane that a position goes in. It grows from 0 by one of the position's set bits at a time,
// for as long as the result is still a lane.
fn lane_of(capacity: Capacity, position: Position) -> Position {
  claim start.is_held(capacity, position + 1, result) and ends_with(position, result)
  claim if start.is_held(capacity, position + 1, position) { result == position }
  claim result == position
    or not start.is_held(capacity, position + 1, result + lowest_bit(position - result))

  count = position + 1
  if start.holds(capacity, count, position) { return position }

  var lane: Position = 0
  loop {
    // The lane so far is always one that the position could go in.
    invariant lane < position and start.is_held(capacity, count, lane) and ends_with(position, lane)
    decreases position - lane

    longer = lane + lowest_bit(position - lane)
    if not start.holds(capacity, count, longer) { return lane }
    lane = longer
  }
}

fn low_bits(n: Position, bits: Int) -> Position {
  require 0 <= bits <= 63
  claim result <= n

  n - ((n >> bits) << bits)
}

spec fn ends_with(position: Position, lane: Position) -> Bool {
  position == lane or (position > lane and lowest_bit(position - lane) > lane)
}
