part of start

proof fn rank_grows(per_doubling: Int, a: Int, b: Int) {
  require per_doubling >= 1, 0 <= a <= b
  claim scale.rank_of(per_doubling, a) <= scale.rank_of(per_doubling, b)
}

// The marks from `count` on have later ranks than those before it.
proof fn ranks_split_at(per_doubling: Int, count: Count) {
  require per_doubling >= 1, count > 0
  claim every position in count..Int.max_value() {
    if scale.is_mark(per_doubling, position) {
      rank = scale.rank_of(per_doubling, position)
      scale.rank_of(per_doubling, count - 1)
        < rank
        <= scale.rank_of(per_doubling, Int.max_value() - 1)
    }
  } by {
    scale.rank_has_its_mark(per_doubling, position)
    scale.ranks_keep_order(per_doubling, scale.rank_of(per_doubling, position), count - 1)
    rank_grows(per_doubling, position, Int.max_value() - 1)
  }
}

// A position that's held has been held ever since it arrived.
pub proof fn was_held(capacity: Capacity, count: Int, earlier: Int, position: Int) {
  require is_held(capacity, count, position), position < earlier <= count
  claim is_held(capacity, earlier, position)

  per_doubling = Scale.for_capacity(capacity).marks_per_doubling()
  rank_grows(per_doubling, position, earlier - 1)
  rank_grows(per_doubling, earlier - 1, count - 1)
}

// Two positions that are held at the same time are in different slots.
pub proof fn slots_differ(capacity: Capacity, count: Int, a: Position, b: Position) {
  require is_held(capacity, count, a), is_held(capacity, count, b), a != b
  claim slot_for(capacity, a) != slot_for(capacity, b)

  per_doubling = Scale.for_capacity(capacity).marks_per_doubling()
  scale.rank_has_its_mark(per_doubling, a)
  ranks = scale.rank_of(per_doubling, count - 1) + 1
  even.slots_differ(capacity, ranks, scale.rank_of(per_doubling, a), scale.rank_of(per_doubling, b))
}

pub proof fn held_is_in_its_slot(capacity: Capacity, count: Count, position: Position) {
  require is_held(capacity, count, position), capacity <= count
  claim slot_for(capacity, position) is some(slot)
    and position_in(capacity, count, slot) == position

  if slot_for(capacity, position) is some(slot) {
    found = position_in(capacity, count, slot)
    if found != position { slots_differ(capacity, count, found, position) }
  }
}

pub proof fn follows_format(capacity: Capacity, position: Position) {
  claim slot_for(capacity, position) == slot_order.start_slot(capacity, position)

  marks = Scale.for_capacity(capacity)
  scale.per_doubling_follows_format(capacity)
  scale.marks_follow_format(marks.marks_per_doubling(), position)
  even.follows_format(capacity, marks.rank(position))
}

// A position that's held was kept when it arrived, and nothing has been written over it since.
pub proof fn held_follows_format(capacity: Capacity, count: Count, position: Position) {
  require position < count
  claim is_held(capacity, count, position) == slot_order.start_still_has(capacity, count, position)

  prove every other in 0..count {
    slot_for(capacity, other) == slot_order.start_slot(capacity, other)
  } by {
    follows_format(capacity, other)
  }

  if slot_for(capacity, position) is some(slot) {
    found = position_in(capacity, count, slot)
    if is_held(capacity, count, position) and found != position {
      slots_differ(capacity, count, found, position)
    }
  }
}

// The same as `is_held`, on any scale, just after the item at `last` has arrived.
spec fn is_held_on(per_doubling: Int, capacity: Int, last: Int, position: Int) -> Bool {
  scale.is_mark(per_doubling, position)
    and even.is_held(
      capacity,
      scale.rank_of(per_doubling, last) + 1,
      scale.rank_of(per_doubling, position),
    )
}

proof fn mirror_is_at_least_period(capacity: Int, position: Int) {
  require capacity >= 1
  claim even.mirror(capacity, position) >= 2 * capacity - 1
}

proof fn ending_is_held_on(level: Int, capacity: Int, last: Int, position: Position, bits: Int) {
  require level >= 0, capacity >= 1, last >= 0, 0 <= bits <= 63
  require is_held_on(pow2(level), capacity, last, position)
  claim is_held_on(pow2(level), capacity, last, position % (1 << bits))
  decreases level

  per_doubling = pow2(level)
  ending = position % (1 << bits)
  scale.ending_is_mark(per_doubling, position, bits)
  if level == 0 or bits == 0 { return }
  if scale.rank_of(per_doubling, position) % 2 == 1 {
    rank_grows(per_doubling, ending, position)
    mirror_is_at_least_period(capacity, scale.rank_of(per_doubling, ending))
  } else {
    scale.scale_halves(pow2(level - 1), position)
    scale.scale_halves(pow2(level - 1), ending)
    scale.scale_halves(pow2(level - 1), last)
    scale.ending_halves(position, bits)
    ending_is_held_on(level - 1, capacity, last / 2, position / 2, bits - 1)
  }
}

// While a position is held, so is each of its binary endings.
pub proof fn ending_is_held(capacity: Capacity, count: Count, position: Position, bits: Int) {
  require 0 <= bits <= 63, is_held(capacity, count, position)
  claim is_held(capacity, count, position % (1 << bits))

  level = Scale.for_capacity(capacity).bits - 1
  pow2_is_shift(level)
  ending_is_held_on(level, capacity, count - 1, position, bits)
}
