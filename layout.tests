test "each slot's position is the last one that was written to it" {
  layout = Layout { spacing: each(Spacing.all), capacity: each(1, 2, 3, 4, 7, 8, 9, 16, 33) }
  var written = Map<Int, Int>()
  for position in 0..1500 {
    if layout.slot_for(position) is some(slot) { written[slot] = position }
    for slot in -1..=layout.capacity {
      expect layout.position_in(slot, position + 1) == written.get(slot)
    }
  }
}

// No test can get this far by adding one item at a time, so this one looks at a single step.
fn expect_one_step(layout: Layout, position: Position) {
  written = layout.slot_for(position)
  for slot in 0..layout.capacity {
    before = layout.position_in(slot, position)
    after = layout.position_in(slot, position + 1)
    expect after == if written == some(slot) { some(position) } else { before }
  }
}

type SmallCapacity = Int where 1 <= it <= 300

test "an item changes only its own slot" (spacing: Spacing, capacity: SmallCapacity, at: Position) {
  expect_one_step(Layout { spacing, capacity }, at)
}

test "an item changes only its own slot at round positions, and at the last one" {
  layout = Layout { spacing: each(Spacing.all), capacity: each(1, 2, 5, 64, 100) }
  for shift in 0..=60 {
    for factor in [1, 3, 7] { expect_one_step(layout, factor << shift) }
  }

  expect_one_step(layout, Int.max_value() - 1)
}

test "the largest capacity and count don't overflow" {
  layout = Layout { spacing: each(Spacing.all), capacity: 1 << 48 }
  slot = each(1, 12_345, (1 << 48) - 1)
  position = layout.position_in(slot, Int.max_value()) else panic("the buffer is full")
  expect layout.slot_for(position) == slot
}
