import thinned { Count, Layout, Position, Reading, Slot }

// Stands in for your storage, with none for a blank slot. Its power fails after `writes_left`
// writes.
data Flash { layout: Layout, count: Count, slots: List<Text?>, writes_left: Count }
  where slots.size == layout.capacity

data PowerCut {}

fn Flash.write(edit self, slot: Slot, take item: Text?) {
  @writes_left = Count.of(@writes_left - 1) else fail PowerCut {}
  @slots[slot] = item
}

fn Flash.save_count(edit self, count: Count) {
  @writes_left = Count.of(@writes_left - 1) else fail PowerCut {}
  @count = count
}

// Moves the count to `due`, up or down, and stores the item there if there is one.
fn store(edit flash: Flash, due: Position, take item: Text?) {
  spec layout = old flash.layout
  spec lower = min(old flash.count, due)
  spec higher = max(old flash.count, due)
  claim never panics
  claim flash.layout == layout

  // Wherever the power fails, each reading is one from before, at the same position, or is the new
  // item at its own. This supposes nothing about the slots, so it holds after other crashes too.
  claim every slot in 0..layout.capacity {
    if read_slot(flash, slot) is some(reading) {
      read_slot(old flash, slot) == some(reading)
        or (reading.position == due and some(reading.item) == old item)
    }
  }

  // Only the item's own slot, and those that are due to be blanked, can lose a reading.
  claim every slot in 0..layout.capacity {
    read_slot(flash, slot) == read_slot(old flash, slot)
      or layout.is_written_between(slot, lower, higher)
      or (old item is not none and layout.slot_for(due) == some(slot))
  }

  // If the power lasts, the count is moved and the item can be read.
  claim if old flash.writes_left >= layout.capacity + 3 { succeeds }
  claim if succeeds {
    flash.count == if old item is none { due } else { due + 1 }
  }

  claim if succeeds and old item is some(stored) and layout.slot_for(due) is some(slot) {
    read_slot(flash, slot) == some(Reading<Text> { position: due, item: stored })
  }

  for place in flash.layout.places_between(flash.count, due) { flash.write(place.slot, none) }
  if item is none { return flash.save_count(due) }

  if flash.layout.slot_for(due) is some(slot) { flash.write(slot, item) }
  flash.save_count(due + 1)
}

// The item in a slot, with its position. After a crash, the next item's slot is in doubt.
fn read_slot(flash: Flash, slot: Int) -> Reading<Text>? {
  if Position.of(flash.count) is some(next) and flash.layout.slot_for(next) == slot { return none }
  position = try flash.layout.position_in(slot, flash.count)
  Reading { position, item: try flash.slots[slot] }
}

fn main() {
  layout = Layout { spacing: :even, capacity: 5 }

  // Prints "write item 12 to slot 3". For an item that isn't to be kept, there's no slot.
  if layout.slot_for(12) is some(slot) { Console.print("write item 12 to slot {slot}") }

  // Prints "slot 3 has item 12", which is still so after 17 items.
  if layout.position_in(3, 17) is some(position) { Console.print("slot 3 has item {position}") }
}
