// Which slot each position is written to. Users save slots, so this is a storage format, and these
// definitions must never change. The code is proved to follow them, and they share nothing with it
// or with its other claims, so no edit elsewhere can change the format and still be proved.

// Even spacing keeps a position if its odd part is below the capacity. The slot counts up and then
// back down as the position grows.
pub spec fn even_slot(capacity: Int, position: Int) -> Int? {
  if capacity < 1 or odd_part(position) >= capacity { return none }
  period = 2 * capacity - 1
  min(position % period, period - position % period)
}

// Start spacing numbers the positions that have few significant bits, and treats those numbers as
// even spacing treats positions.
pub spec fn start_slot(capacity: Int, position: Int) -> Int? {
  if odd_part(position) >= 2 * per_doubling(capacity) { return none }
  even_slot(capacity, number_of(per_doubling(capacity), position))
}

// Recent spacing uses the slot of the position's longest binary ending that start spacing still
// has.
pub spec fn recent_slot(capacity: Int, position: Int) -> Int? {
  start_slot(capacity, longest_ending(capacity, position, 63))
}

pub spec fn odd_part(n: Int) -> Int {
  if n <= 0 or n % 2 == 1 { n } else { odd_part(n / 2) }
}

// The largest power of two that's below the capacity, or 1 if there's none.
pub spec fn per_doubling(capacity: Int) -> Int {
  decreases max(capacity, 0)

  if capacity <= 2 { 1 } else { 2 * per_doubling((capacity + 1) / 2) }
}

// The first 2 × `step` positions are numbered in turn, and each doubling gets `step` more numbers.
pub spec fn number_of(step: Int, position: Int) -> Int {
  if step < 1 or position < 2 * step { position } else { step + number_of(step, position / 2) }
}

pub spec fn longest_ending(capacity: Int, position: Int, most_bits: Int) -> Int {
  if most_bits <= 0 { return 0 }
  ending = position % (1 << most_bits)
  if start_still_has(capacity, position + 1, ending) { return ending }
  longest_ending(capacity, position, most_bits - 1)
}

pub spec fn start_still_has(capacity: Int, count: Int, position: Int) -> Bool {
  slot = start_slot(capacity, position)
  slot is not none and every later in position + 1..count { start_slot(capacity, later) != slot }
}
