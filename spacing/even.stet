// Even spacing, which the other spacings are built on.
//
// The buffer first fills with positions 0, 1, 2 and so on. From then on it takes only multiples of
// 2, and each overwrites the latest odd position that's left. When those have run out it takes only
// multiples of 4, which overwrite the odd multiples of 2, and so on. With five slots:
//
//     count   slots
//     5       0  1  2  3  4
//     7       0  1  2  6  4
//     9       0  8  2  6  4
//     13      0  8  2 12  4
//     17      0  8 16 12  4
//
// A position and the one that overwrites it always add up to a multiple of 2 × capacity - 1, which
// is 9 here. So a slot follows from the position's remainder, and needs no record of the past.
import ../numbers { Capacity, Count, Position, Slot }
import ../slot_order
import ./scale

part proofs/even

// The slot that an arriving position is written to, if it's kept.
pub fn slot_for(capacity: Capacity, position: Position) -> Slot? {
  claim (result is not none) == is_held(capacity, position + 1, position)
  claim if result is some(slot) { slot < capacity and slot == folded(capacity, position) }
  claim if position < capacity { result == some(position) }

  if holds(capacity, position + 1, position) { slot_of(capacity, position) } else { none }
}

// The first position from `count` on that's kept. It's the count rounded up to a multiple of the
// least power of two that leaves a quotient below the capacity.
pub fn next_kept(capacity: Capacity, count: Count) -> Position? {
  claim if result is some(next) { next >= count and slot_for(capacity, next) is not none }
  claim every position in count..(result else Int.max_value()) {
    slot_for(capacity, position) is none
  }

  if count == 0 { return 0 }
  if capacity == 1 { return none }

  proof rounded_up_is_kept(capacity, count)
  prove every position in count..min(rounded_up(capacity, count), Int.max_value()) {
    slot_for(capacity, position) is none
  } by {
    passed_over_is_dropped(capacity, count, position)
  }

  proof rounding_is_shift(capacity, count - 1)
  shift = ((count - 1) / (capacity - 1)).bit_width()
  next = i128(((count - 1) >> shift) + 1) << shift
  if next < Int.max_value() { Int(next) } else { none }
}

// Whether the position is in the buffer after `count` items.
pub fn holds(capacity: Capacity, count: Count, position: Position) -> Bool {
  claim result == is_held(capacity, count, position)

  position < count and (position == 0 or count <= successor(capacity, position))
}

// The slot that a position is in for as long as the buffer holds it.
pub fn slot_of(capacity: Capacity, position: Position) -> Slot {
  claim result < capacity and result == folded(capacity, position)

  period = 2 * capacity - 1
  remainder = position % period
  min(remainder, period - remainder)
}

// The position that's in a slot after `count` items. It takes at most 63 steps, since each
// successor has more trailing zeros than the last.
pub fn position_in(capacity: Capacity, count: Count, slot: Slot) -> Position {
  require slot < capacity, slot < count
  claim terminates
  claim is_held(capacity, count, result) and folded(capacity, result) == slot
  claim if slot == 0 { result == 0 }
  claim every later in result + 1..count { slot_for(capacity, later) != some(slot) } by {
    if is_held(capacity, later + 1, later) { slots_differ(capacity, later + 1, result, later) }
  }

  if slot == 0 { return 0 }
  var position: Position = slot
  loop {
    invariant 0 < position < count and is_held(capacity, position + 1, position)

    // Each successor is written to the same slot.
    invariant folded(capacity, position) == slot
    decreases count - position

    next = successor(capacity, position)
    if next >= count { return position }
    proof successor_takes_slot(capacity, position)
    position = Int(next)
  }
}

// The position that overwrites this one, which may be too far off to fit in an Int. For a position
// that isn't kept, it's an earlier one.
fn successor(capacity: Capacity, position: Position) -> i128 {
  require position > 0
  claim result == mirror(capacity, position) - position

  proof mirror_is_product(capacity, position)
  i128(2 * capacity - 1) * i128(lowest_bit(position)) - i128(position)
}

// The largest power of two that divides n.
pub fn lowest_bit(n: Position) -> Position {
  require n > 0
  claim 1 <= result <= n

  n & -n
}

// The claims above are written in terms of these definitions.

pub spec fn is_held(capacity: Int, count: Int, position: Int) -> Bool {
  0 <= position < count and (position == 0 or position + count <= mirror(capacity, position))
}

// What a position and its successor add up to.
pub spec fn mirror(capacity: Int, position: Int) -> Int {
  if position <= 0 or position % 2 == 1 { return 2 * capacity - 1 }
  2 * mirror(capacity, position / 2)
}

pub spec fn folded(capacity: Int, position: Int) -> Int {
  if capacity < 1 { return 0 }
  period = 2 * capacity - 1
  min(position % period, period - position % period)
}
