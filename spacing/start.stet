// Spacing that's densest at the start of the stream. It's even spacing, applied to the marks of a
// logarithmic scale, so gaps grow in proportion to the position.
import ../numbers { Capacity, Count, Position, Slot }
import ../slot_order
import ./even
import ./gap_limit
import ./scale { Scale }

part proofs/start, proofs/start_gaps, proofs/start_lanes

// The slot that an arriving position is written to, if it's kept.
pub fn slot_for(capacity: Capacity, position: Position) -> Slot? {
  claim (result is not none) == is_held(capacity, position + 1, position)
  claim if result is some(slot) { slot < capacity }
  claim if position < capacity { result == some(position) }

  marks = Scale.for_capacity(capacity)
  if marks.has_mark(position) { even.slot_for(capacity, marks.rank(position)) } else { none }
}

// The first position from `count` on that's kept.
pub fn next_kept(capacity: Capacity, count: Count) -> Position? {
  claim if result is some(next) { next >= count and slot_for(capacity, next) is not none }
  claim every position in count..(result else Int.max_value()) {
    slot_for(capacity, position) is none
  }

  if count == 0 { return 0 }
  marks = Scale.for_capacity(capacity)
  proof ranks_split_at(marks.marks_per_doubling(), count)
  rank = try even.next_kept(capacity, marks.rank(count - 1) + 1)
  proof scale.mark_has_its_rank(marks.marks_per_doubling(), rank)
  proof scale.ranks_keep_order(marks.marks_per_doubling(), rank, count - 1)
  prove every position in count..scale.mark_of(marks.marks_per_doubling(), rank) {
    scale.rank_of(marks.marks_per_doubling(), position) < rank
  } by {
    scale.ranks_keep_order(marks.marks_per_doubling(), rank, position)
  }

  if rank <= marks.rank(Int.max_value() - 1) { marks.mark(rank) } else { none }
}

// Whether the position is in the buffer after `count` items.
pub fn holds(capacity: Capacity, count: Count, position: Position) -> Bool {
  claim result == is_held(capacity, count, position)

  marks = Scale.for_capacity(capacity)
  position < count
    and marks.has_mark(position)
    and even.holds(capacity, marks.rank(count - 1) + 1, marks.rank(position))
}

// The position that's in a slot after `count` items.
pub fn position_in(capacity: Capacity, count: Count, slot: Slot) -> Position {
  require slot < capacity, slot < count
  claim is_held(capacity, count, result) and slot_for(capacity, result) == some(slot)
  claim if slot == 0 { result == 0 }
  claim every later in result + 1..count { slot_for(capacity, later) != some(slot) }

  marks = Scale.for_capacity(capacity)
  rank = even.position_in(capacity, marks.rank(count - 1) + 1, slot)
  spec per_doubling = marks.marks_per_doubling()
  proof scale.ranks_keep_order(per_doubling, rank, count - 1)
  proof scale.ranks_keep_order(per_doubling, rank, Int.max_value() - 1)
  proof scale.mark_has_its_rank(per_doubling, rank)
  prove every later in scale.mark_of(per_doubling, rank) + 1..count {
    if scale.is_mark(per_doubling, later) {
      rank < scale.rank_of(per_doubling, later) <= scale.rank_of(per_doubling, count - 1)
    }
  } by {
    scale.rank_has_its_mark(per_doubling, later)
    scale.ranks_keep_order(per_doubling, scale.rank_of(per_doubling, later), count - 1)
    scale.ranks_keep_order(
      per_doubling,
      scale.rank_of(per_doubling, later),
      scale.mark_of(per_doubling, rank),
    )
  }

  marks.mark(rank)
}

pub spec fn is_held(capacity: Capacity, count: Int, position: Int) -> Bool {
  per_doubling = Scale.for_capacity(capacity).marks_per_doubling()
  0 <= position < count
    and scale.is_mark(per_doubling, position)
    and even.is_held(
      capacity,
      scale.rank_of(per_doubling, count - 1) + 1,
      scale.rank_of(per_doubling, position),
    )
}
