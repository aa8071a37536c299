fn slots_after(capacity: Capacity, count: Count) -> List<Int> {
  List.filled_by(min(capacity, count), slot => position_in(capacity, count, slot))
}

expect slots_after(5, 5) == [0, 1, 2, 3, 4]
expect slots_after(5, 7) == [0, 1, 2, 6, 4]
expect slots_after(5, 9) == [0, 8, 2, 6, 4]
expect slots_after(5, 13) == [0, 8, 2, 12, 4]
expect slots_after(5, 17) == [0, 8, 16, 12, 4]
expect slots_after(1, 1000) == [0]
expect slots_after(4, Int.max_value()).sorted() == [0, 1 << 61, 2 << 61, 3 << 61]

// A plain version, which stores each position and searches for the one to overwrite.
type Model { capacity: Capacity, positions: List<Int> = [], stride: Int = 1 }

fn Model.push(edit self, position: Int) -> Int? {
  if @positions.size < @capacity {
    @positions.push(position)
    return position
  }

  if position >= @capacity * @stride { @stride *= 2 }
  if position % @stride != 0 { return none }
  off_stride = @positions.filter(kept => kept % @stride != 0)
  latest = off_stride.max() else panic("there's nothing to overwrite")
  slot = @positions.find(latest) else panic("it was just found")
  @positions[slot] = position
  slot
}

test "it matches a buffer that stores its positions" {
  capacity = each(1..=20)
  var model = Model { capacity }
  for position in 0..700 {
    expect slot_for(capacity, position) == model.push(position)
    expect slots_after(capacity, position + 1) == model.positions
  }
}
