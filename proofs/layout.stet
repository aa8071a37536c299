part of layout

spec fn lists_all_in_order(layout: Layout, count: Count, places: [Place]) -> Bool {
  (every place in places {
    layout.position_in(place.slot, count) == some(place.position)
  })
    and (every slot in 0..min(layout.capacity, count) {
      any place in places { place.slot == slot }
    })
    and is_oldest_first(places.map(place => place.position))
}

spec fn has_no_slot_twice(places: [Place]) -> Bool {
  every i in 0..places.size {
    every j in 0..i { places[j].slot != places[i].slot }
  }
}

// Each position that even spacing holds is among the places.
proof fn even_place(layout: Layout, count: Count, places: [Place], position: Position) {
  require layout.spacing == :even, lists_all_in_order(layout, count, places)
  require even.is_held(layout.capacity, count, position)
  claim any place in places { place.position == position }

  even.held_is_in_its_slot(layout.capacity, count, position)
}

// A gap can't pass the next multiple of the stride, since that's among the places.
proof fn even_gap(layout: Layout, count: Count, places: [Place], i: Int) {
  require layout.spacing == :even, lists_all_in_order(layout, count, places)
  require count >= layout.capacity, 0 <= i < places.size
  claim gap_after(places, i, count) * layout.capacity < 2 * count

  even.stride_is_held(layout.capacity, count, places[i].position)
  next = even.next_on_stride(layout.capacity, count, places[i].position)
  if next < count { even_place(layout, count, places, next) }

  // So the gap is at most the stride, whose own claim gives the bound.
  prove gap_after(places, i, count) <= even.stride(layout.capacity, count)
}

proof fn even_gaps(layout: Layout, count: Count, places: [Place]) {
  require lists_all_in_order(layout, count, places)
  claim if layout.spacing == :even and count >= layout.capacity {
    places.size > 0
      and places[0].position == 0
      and every i in 0..places.size { gap_after(places, i, count) * layout.capacity < 2 * count }
  }

  if layout.spacing == :even and count >= layout.capacity {
    prove every i in 0..places.size {
      gap_after(places, i, count) * layout.capacity < 2 * count
    } by {
      even_gap(layout, count, places, i)
    }
  }
}

proof fn start_gap(layout: Layout, count: Count, places: [Place], i: Int) {
  require layout.spacing == :start, lists_all_in_order(layout, count, places)
  require gap_limit.applies(layout.capacity, count), 0 <= i < places.size
  claim gap_limit.allows(layout.capacity, count, gap_after(places, i, count), places[i].position)

  from = places[i].position
  to = from + gap_after(places, i, count)

  start.gap_is_allowed(layout.capacity, count, from, to)
}

proof fn start_gaps(layout: Layout, count: Count, places: [Place]) {
  require lists_all_in_order(layout, count, places)
  claim if layout.spacing == :start and gap_limit.applies(layout.capacity, count) {
    places.size > 0 and places[0].position == 0 and every i, place in places {
      gap_limit.allows(layout.capacity, count, gap_after(places, i, count), place.position)
    }
  }

  if layout.spacing == :start and gap_limit.applies(layout.capacity, count) {
    prove every i, place in places {
      gap_limit.allows(layout.capacity, count, gap_after(places, i, count), place.position)
    } by {
      start_gap(layout, count, places, i)
    }
  }
}

proof fn recent_gap(layout: Layout, count: Count, places: [Place], i: Int) {
  require layout.spacing == :recent, lists_all_in_order(layout, count, places)
  require gap_limit.applies(layout.capacity, count), 0 <= i < places.size

  spec to = places[i].position
  claim gap_limit.allows(layout.capacity, count, gap_before(places, i), count - 1 - to)

  from = to - gap_before(places, i)

  recent.gap_is_allowed(layout.capacity, count, from, to)
}

proof fn recent_gaps(layout: Layout, count: Count, places: [Place]) {
  require lists_all_in_order(layout, count, places)
  claim if layout.spacing == :recent and gap_limit.applies(layout.capacity, count) {
    every i, place in places {
      gap_limit.allows(layout.capacity, count, gap_before(places, i), count - 1 - place.position)
    }
  }

  if layout.spacing == :recent and gap_limit.applies(layout.capacity, count) {
    prove every i, place in places {
      gap_limit.allows(layout.capacity, count, gap_before(places, i), count - 1 - place.position)
    } by {
      recent_gap(layout, count, places, i)
    }
  }
}
