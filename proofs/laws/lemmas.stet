// From what the slots hold to what `readings` and `missed` return.
part of proved

// Two records of the same stream differ only where an item was missed.
proof fn records_agree<T: Owned + Copy>(
  patchy: PatchyHistory<T>,
  whole: History<T>,
  stream: [T],
  missed: [Count],
) {
  require patchy.layout == whole.layout, patchy.count == whole.count
  require is_patchy_record_of(patchy, stream, missed), is_record_of(whole, stream)

  spec all = whole.readings()
  spec got = all.filter(reading => not missed.has(reading.position))
  claim identical(patchy.readings(), got)
  claim patchy.missed() == all.map(reading => reading.position).filter(at => missed.has(at))

  places = whole.layout.places(whole.count)
  prove every place in places {
    identical(
      patchy.slots[place.slot],
      if missed.has(place.position) { none } else { some(whole.slots[place.slot]) },
    )
  }

  prove is_oldest_first(all.map(reading => reading.position))

  prove is_oldest_first(got.map(reading => reading.position))

  prove every reading in got { patchy.has_reading(reading) }
  prove every reading in got {
    any other in patchy.readings() { identical(reading, other) }
  }

  prove every reading in patchy.readings() {
    any other in all { identical(reading, other) }
  } by {
    if places.find_where(place => patchy.layout.slot_for(reading.position) == some(place.slot))
        is some(i) {
      prove identical(reading, all[i])
    }
  }

  same_members_sorted(patchy.readings(), got, (a, b) => a.position < b.position)

  filter_same(
    places,
    place => patchy.slots[place.slot] is none,
    place => missed.has(place.position),
  )
  positions_filter(places, missed)
}

proof fn positions_filter(places: [Place], missed: [Count]) {
  claim places.filter(place => missed.has(place.position)).map(place => place.position)
    == places.map(place => place.position).filter(at => missed.has(at))
}

// Blanking just the slots that were written since an earlier count leaves the readings below it.
proof fn same_readings_below<T: Owned + Copy>(earlier: PatchyHistory<T>, later: PatchyHistory<T>) {
  require carries_on(later, earlier)
  require every slot in 0..earlier.slots.size {
    if later.layout.is_written_between(slot, earlier.count, later.count) {
      earlier.slots[slot] is none
    }
  }

  spec below = later.readings().filter(reading => reading.position < earlier.count)
  claim identical(earlier.readings(), below)

  prove every reading in below { earlier.has_reading(reading) }
  prove every reading in below {
    any other in earlier.readings() { identical(reading, other) }
  } by {
    reading_is_listed(earlier, reading)
  }

  prove every reading in earlier.readings() { later.has_reading(reading) }

  // The other way round too, so the two sorted lists have the same members.
  prove every reading in earlier.readings() {
    any other in below { identical(reading, other) }
  } by {
    reading_is_listed(later, reading)  // This is the same step as above, for the other history.
  }

  same_members_sorted(earlier.readings(), below, (a, b) => a.position < b.position)
}

proof fn reading_is_listed<T: Owned + Copy>(history: PatchyHistory<T>, reading: Reading<T>) {
  require history.has_reading(reading)
  claim any other in history.readings() { identical(reading, other) }

  if history.layout.slot_for(reading.position) is some(slot) {
    places = history.layout.places(history.count)
    prove any place in places { place.slot == slot }
  }
}
