import thinned { Count, Layout, Position, Reading, Slot }

// Stands in for your storage, with none for a blank slot. The power fails once there are no
// writes left.
data Flash { layout: Layout, count: Count, slots: List<Text?>, writes_left: Count }
  where slots.size == layout.capacity

data PowerCut {}

fn Flash.write(edit self, slot: Slot, take item: Text?) {
  @writes_left = Count.of(@writes_left - 1) else fail PowerCut {}
  @slots[slot] = item
}

fn Flash.save_count(edit self, count: Count) {
  @writes_left = Count.of(@writes_left - 1) else fail PowerCut {}
  @count = count
}

// Moves the count to `due`, up or down, and stores the item there if there is one.
fn store(edit flash: Flash, due: Position, take item: Text?) {
  spec layout = old flash.layout
  spec lower = min(old flash.count, due)
  spec higher = max(old flash.count, due)
  claim never panics
  claim flash.layout == layout

  // Wherever the power fails, each reading is one from before, at the same position, or is the new
  // item at its own. This supposes nothing about the slots, so it holds after other crashes too.
  claim every slot in 0..layout.capacity {
    if read_slot(flash, slot) is some(reading) {
      read_slot(old flash, slot) == some(reading)
        or (reading.position == due and some(reading.item) == old item)
    }
  }

  // Only the item's own slot, and those that are due to be blanked, can lose a reading.
  claim every slot in 0..layout.capacity {
    read_slot(flash, slot) == read_slot(old flash, slot)
      or layout.is_written_between(slot, lower, higher)
      or (old item is not none and layout.slot_for(due) == some(slot))
  }

  // If the power lasts, the count is moved and the item can be read.
  claim if old flash.writes_left >= layout.capacity + 3 { succeeds }
  claim if succeeds {
    flash.count == if old item is none { due } else { due + 1 }
  }

  claim if succeeds and old item is some(stored) and layout.slot_for(due) is some(slot) {
    read_slot(flash, slot) == some(Reading<Text> { position: due, item: stored })
  }

  spec blanks = layout.places_between(flash.count, due)
  spec var done = 0
  for place in flash.layout.places_between(flash.count, due) {
    // The old count is still saved, so a crash here only leaves some blanks.
    invariant flash.layout == layout and flash.count == old flash.count
    invariant every slot in 0..layout.capacity {
      flash.slots[slot] == (old flash.slots)[slot]
        or (flash.slots[slot] is none and layout.is_written_between(slot, lower, higher))
    }

    invariant every i in 0..done { flash.slots[blanks[i].slot] is none }

    flash.write(place.slot, none)
    spec done += 1
  }

  // Each slot that's left stands for the same position at both counts.
  prove every slot in 0..min(layout.capacity, due) {
    flash.slots[slot] is none
      or (flash.slots[slot] == (old flash.slots)[slot]
        and layout.position_in(slot, due) == layout.position_in(slot, flash.count))
  }

  if item is none { return flash.save_count(due) }

  // The slot stays blank while the count changes, so neither count can misplace what's in it.
  slot = flash.layout.slot_for(due) else return flash.save_count(due + 1)
  flash.write(slot, none)
  flash.save_count(due + 1)
  flash.write(slot, item)
}

fn read_slot(flash: Flash, slot: Int) -> Reading<Text>? {
  position = try flash.layout.position_in(slot, flash.count)
  Reading { position, item: try flash.slots[slot] }
}

fn main() {
  layout = Layout { spacing: :even, capacity: 5 }
  var flash = Flash { layout, count: 0, slots: List.filled(5, none), writes_left: 100 }
  for due in 0..9 { store(edit flash, due, "sample {due}") }

  // The logger sleeps until 12, and the power fails part of the way through storing that sample.
  flash.writes_left = 1
  store(edit flash, 12, "sample 12") catch _ {}

  // Prints positions 0, 2, 4 and 8, each with its sample. Sample 6 was about to be overwritten.
  for place in layout.places(flash.count) {
    if read_slot(flash, place.slot) is some(reading) {
      Console.print("{reading.position}: {reading.item}")
    }
  }
}
