import thinned { Layout }

fn main() {
  layout = Layout { spacing: :even, capacity: 5 }

  // Prints "write item 12 to slot 3". For an item that isn't to be kept, there's no slot.
  if layout.slot_for(12) is some(slot) { Console.print("write item 12 to slot {slot}") }

  // Prints "slot 3 has item 12", which is still so after 17 items.
  if layout.position_in(3, 17) is some(position) { Console.print("slot 3 has item {position}") }
}
