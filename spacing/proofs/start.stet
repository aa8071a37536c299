part of start

proof fn rank_grows(width: Int, a: Int, b: Int) {
  require width >= 1, 0 <= a <= b
  claim scale.rank_of(width, a) <= scale.rank_of(width, b)
}

// A position that's held has been held ever since it arrived.
pub proof fn was_held(capacity: Capacity, count: Int, earlier: Int, position: Int) {
  require is_held(capacity, count, position), position < earlier <= count
  claim is_held(capacity, earlier, position)

  width = Scale.for_capacity(capacity).marks_per_doubling()
  rank_grows(width, position, earlier - 1)
  rank_grows(width, earlier - 1, count - 1)
}

// Two positions that are held at the same time are in different slots.
pub proof fn slots_differ(capacity: Capacity, count: Int, a: Position, b: Position) {
  require is_held(capacity, count, a), is_held(capacity, count, b), a != b
  claim slot_for(capacity, a) != slot_for(capacity, b)

  width = Scale.for_capacity(capacity).marks_per_doubling()
  scale.rank_has_its_mark(width, a)
  ranks = scale.rank_of(width, count - 1) + 1
  even.slots_differ(capacity, ranks, scale.rank_of(width, a), scale.rank_of(width, b))
}
