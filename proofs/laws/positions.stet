// Which positions a history keeps.
part of proved

// Recent spacing keeps the newest item, and the others keep the first.
pub proof fn favored_item_is_kept<T: Owned + Copy>(history: History<T>) {
  require history.count > 0

  spec favored = if history.layout.spacing == :recent { history.count - 1 } else { 0 }
  claim any reading in history.readings() { reading.position == favored }

  position = if history.layout.spacing == :recent { history.count - 1 } else { 0 }
  if history.layout.slot_for(position) is some(slot) {
    places = history.layout.places(history.count)
    prove any place in places { place.slot == slot }
  }
}

// The positions don't depend on what the items are.
pub proof fn same_count_same_positions<T: Owned + Copy>(a: History<T>, b: History<T>) {
  require a.layout == b.layout, a.count == b.count
  claim a.readings().map(reading => reading.position)
    == b.readings().map(reading => reading.position)
}
