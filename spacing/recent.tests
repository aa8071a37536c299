// With eight slots, the lanes after 1,000 items are 0, 4, 8, 16, 32, 64, 128 and 512.
expect [992, 996, 999, 984].map(position => lane_of(8, position)) == [32, 4, 0, 8]

test "a position goes in the longest lane that it ends with" {
  capacity = each(1, 2, 3, 5, 8, 16, 17, 50)
  var lanes = Map<Int, Int>()
  for position in 0..3000 {
    if start.slot_for(capacity, position) is some(slot) { lanes[slot] = position }
    digits = position.to_radix(2)
    fitting = lanes.values().filter(lane => lane == 0 or digits.ends_with(lane.to_radix(2)))
    expect lanes.get(slot_for(capacity, position)) == fitting.max()
  }
}

// Trying every position that ends like a short lane would take days here.
test "a short lane's position is found quickly in a huge buffer" {
  capacity = 1 << 48
  count = each(capacity, 3 * capacity, Int.max_value())
  slot = each(0, 1, 2, 64, 1 << 20, 1 << 47)
  expect slot_for(capacity, position_in(capacity, count, slot)) == slot
}
