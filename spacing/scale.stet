// A logarithmic scale of positions, like the values that a floating-point number can have.
//
// Its marks are the positions that have only a few significant bits. With 3 bits, they're
//
//     0 1 2 3 4 5 6 7   8 10 12 14   16 20 24 28   32 40 48 56 ...
//
// A mark's rank is the number of marks before it.
import ../numbers { Capacity, Position }
import ../slot_order

part proofs/scale

pub data Scale { bits: Int } where 1 <= bits <= 48

// The coarsest scale on which the positions that first fill the buffer are all marks.
pub fn Scale.for_capacity(capacity: Capacity) -> Scale {
  claim result.marks_per_doubling() <= capacity <= 2 * result.marks_per_doubling()

  Scale { bits: max(1, (capacity - 1).bit_width()) }
}

pub fn Scale.marks_per_doubling(self) -> Int {
  claim 1 <= result <= 1 << 47

  1 << (@bits - 1)
}

pub fn Scale.has_mark(self, position: Position) -> Bool {
  claim result == is_mark(@marks_per_doubling(), position)

  proof matches_recursion(self, position)
  shift = @extra_bits(position)
  (position >> shift) << shift == position
}

// The rank of the last mark at or before a position.
pub fn Scale.rank(self, position: Position) -> Position {
  claim result == rank_of(@marks_per_doubling(), position)

  proof matches_recursion(self, position)
  shift = @extra_bits(position)
  shift * @marks_per_doubling() + (position >> shift)
}

// The mark that has this rank.
pub fn Scale.mark(self, rank: Position) -> Position {
  require rank <= @rank(Int.max_value() - 1)
  claim result == mark_of(@marks_per_doubling(), rank)

  proof ranks_keep_order(@marks_per_doubling(), rank, Int.max_value() - 1)
  proof mark_is_shifted(@marks_per_doubling(), rank)
  per_doubling = @marks_per_doubling()
  shift = max(0, rank / per_doubling - 1)
  (rank - shift * per_doubling) << shift
}

// How many more bits a position has than a mark can tell apart.
fn Scale.extra_bits(self, position: Position) -> Int { (position >> @bits).bit_width() }

// The claims above are written in terms of these definitions, where `per_doubling` is the number of
// marks in each doubling.

pub spec fn is_mark(per_doubling: Int, position: Int) -> Bool {
  if per_doubling < 1 or position < 2 * per_doubling { return true }
  position % 2 == 0 and is_mark(per_doubling, position / 2)
}

pub spec fn rank_of(per_doubling: Int, position: Int) -> Int {
  claim if position >= 0 { min(position, 2 * per_doubling) <= result <= position }

  if per_doubling < 1 or position < 2 * per_doubling { return position }
  per_doubling + rank_of(per_doubling, position / 2)
}

pub spec fn mark_of(per_doubling: Int, rank: Int) -> Int {
  claim result >= rank
  decreases max(rank, 0)

  if per_doubling < 1 or rank < 2 * per_doubling { return rank }
  2 * mark_of(per_doubling, rank - per_doubling)
}
