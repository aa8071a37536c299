part of even

proof fn lowest_bit_halves(n: Position) {
  require n > 0
  claim if n % 2 == 1 { lowest_bit(n) == 1 } else { lowest_bit(n) == 2 * lowest_bit(n / 2) } by bits
}

proof fn mirror_is_product(capacity: Int, position: Position) {
  require position > 0
  claim mirror(capacity, position) == (2 * capacity - 1) * lowest_bit(position)

  lowest_bit_halves(position)
  if position % 2 == 0 { mirror_is_product(capacity, position / 2) }
}

// Doubling a position moves it from one slot to another in a way that can be undone.
proof fn folded_doubles(capacity: Int, position: Int) {
  require capacity >= 1, position >= 0

  spec slot = folded(capacity, position)
  claim 0 <= slot < capacity
  claim folded(capacity, 2 * position) == min(2 * slot, 2 * capacity - 1 - 2 * slot)

  period = 2 * capacity - 1
  quotient = position / period
  remainder = position % period
  if 2 * remainder >= period {
    division_is_unique(2 * position, period, 2 * quotient + 1, 2 * remainder - period)
  }
}

// The successor of a kept position is kept too, and goes in the same slot.
proof fn successor_takes_slot(capacity: Int, position: Int) {
  require capacity >= 1, position > 0, is_held(capacity, position + 1, position)

  spec next = mirror(capacity, position) - position
  claim next > position and is_held(capacity, next + 1, next)
  claim folded(capacity, next) == folded(capacity, position)

  decreases position

  if position % 2 == 0 {
    half = position / 2
    successor_takes_slot(capacity, half)
    folded_doubles(capacity, half)
    folded_doubles(capacity, mirror(capacity, half) - half)
  } else {
    first_are_kept(capacity, next / 2)
  }
}

// The buffer drops nothing until it's full.
pub proof fn first_are_kept(capacity: Int, position: Int) {
  require 0 <= position < capacity
  claim mirror(capacity, position) >= 2 * capacity - 1
  claim is_held(capacity, capacity, position) and folded(capacity, position) == position
  decreases position

  if position > 0 { first_are_kept(capacity, position / 2) }
}

// Two positions that are held at the same time are in different slots.
pub proof fn slots_differ(capacity: Int, count: Int, a: Int, b: Int) {
  require capacity >= 1, is_held(capacity, count, a), is_held(capacity, count, b), a != b
  claim folded(capacity, a) != folded(capacity, b)
  decreases a + b

  if a % 2 == 0 and b % 2 == 0 {
    slots_differ(capacity, (count + 1) / 2, a / 2, b / 2)
    folded_doubles(capacity, a / 2)
    folded_doubles(capacity, b / 2)
  }
}

// The widest gap after `count` items, which is the least power of two that's at least
// count / capacity.
pub spec fn stride(capacity: Int, count: Int) -> Int {
  claim result >= 1
  claim result == 1 or result * capacity <= 2 * (count - 1)
  decreases max(count, 0)

  if capacity < 1 or count <= capacity { return 1 }
  2 * stride(capacity, (count + 1) / 2)
}

// How many rounds of thinning have begun after `count` items. Each doubles the stride.
pub spec fn rounds(capacity: Int, count: Int) -> Int {
  claim result >= 0 and pow2(result) == stride(capacity, count)
  decreases max(count, 0)

  if capacity < 1 or count <= capacity { return 0 }
  1 + rounds(capacity, (count + 1) / 2)
}

// The next multiple of the stride after a position.
pub spec fn next_on_stride(capacity: Int, count: Int, position: Int) -> Int {
  decreases max(count, 0)

  if capacity < 1 or count <= capacity { return position + 1 }
  2 * next_on_stride(capacity, (count + 1) / 2, position / 2)
}

// The buffer holds every multiple of the stride that has arrived.
pub proof fn stride_is_held(capacity: Int, count: Int, position: Int) {
  require capacity >= 1, count >= 0, position >= 0

  spec next = next_on_stride(capacity, count, position)
  claim position < next <= position + stride(capacity, count)
  claim next >= count or is_held(capacity, count, next)

  decreases count

  if count > capacity {
    stride_is_held(capacity, (count + 1) / 2, position / 2)
  } else if position + 1 < count {
    first_are_kept(capacity, position + 1)
  }
}

// A position that's held was kept when it arrived, and nothing has been written over it since.
pub proof fn held_is_in_its_slot(capacity: Capacity, count: Count, position: Position) {
  require is_held(capacity, count, position)

  spec slot = folded(capacity, position)
  claim 0 <= slot < min(capacity, count) and position_in(capacity, count, slot) == position

  found = position_in(capacity, count, folded(capacity, position))
  if found != position { slots_differ(capacity, count, found, position) }
}

pub proof fn follows_format(capacity: Capacity, position: Position) {
  claim slot_for(capacity, position) == slot_order.even_slot(capacity, position)
}

// What `next_kept` works out, one halving at a time.
spec fn rounded_up(capacity: Int, count: Int) -> Int {
  claim result >= count
  decreases max(count, 0)

  if capacity < 2 or count < capacity { return count }
  2 * rounded_up(capacity, (count + 1) / 2)
}

proof fn rounded_up_is_kept(capacity: Int, count: Int) {
  require capacity >= 2, count >= 0
  claim is_held(capacity, rounded_up(capacity, count) + 1, rounded_up(capacity, count))
  decreases count

  if count < capacity {
    first_are_kept(capacity, count)
  } else {
    rounded_up_is_kept(capacity, (count + 1) / 2)
  }
}

proof fn passed_over_is_dropped(capacity: Int, count: Int, position: Int) {
  require capacity >= 2, 0 <= count <= position < rounded_up(capacity, count)
  claim not is_held(capacity, position + 1, position)
  decreases position

  if position % 2 == 0 {
    passed_over_is_dropped(capacity, (count + 1) / 2, position / 2)
  }
}

proof fn rounding_is_shift(capacity: Capacity, last: Position) {
  require capacity >= 2

  spec shift = (last / (capacity - 1)).bit_width()
  claim rounded_up(capacity, last + 1) == ((last >> shift) + 1) * (1 << shift)

  decreases last

  quotient = last / (capacity - 1)
  if quotient > 0 {
    rounding_is_shift(capacity, last / 2)
    quotient_halves(last, capacity - 1)
    scale.shift_halves(last, quotient.bit_width())  // Half the number needs one less shift.
  }
}

proof fn quotient_halves(n: Int, divisor: Int) {
  require n >= 0, divisor >= 1
  claim n / 2 / divisor == n / divisor / 2
}
