// A history that can miss items. It's a type of its own because a History's users read and save its
// slots as plain items, which leaves no way to write a blank.
//
// It's made, restored and pushed to by the same code as a History<T?>. It doesn't wrap one, since
// its users read and save the three fields too.
part of thinned

// `count` includes the items that were dropped or missed. `slots` is in the same order as a
// History's, and has none for a blank, which is a kept position whose item was missed, or was
// overwritten by one that has since been taken back.
pub type PatchyHistory<T: Owned> {
  pub readonly layout: Layout,
  pub readonly count: Count,
  pub readonly slots: List<T?>,
}
  claim @slots.size == min(@layout.capacity, @count)

// `take_back` was asked for more items than the history has counted.
pub data TooFewItems { asked: Count, count: Count }

TooFewItems is Shown {
  fn text(self) -> Text {
    "can't take back {@asked.with_noun("item")}, since the count is {@count}"
  }
}

// Makes an empty history, and sets aside the memory for all of its slots.
pub fn PatchyHistory.new(spacing: Spacing, capacity: Capacity) -> PatchyHistory<T> {
  claim result.layout == Layout { spacing, capacity } and result.count == 0

  patchy_from(History<T?>.new(spacing, capacity))
}

// Rebuilds a history from its three fields, as after a restart. The layout has to be the one that
// the slots were written with, since nothing in them shows which that was.
pub fn PatchyHistory.restore(layout: Layout, count: Count, take slots: List<T?>) -> PatchyHistory<T>
    fails WrongSlotCount {
  claim fails == (old slots.size != min(layout.capacity, count))
  claim if succeeds {
    result.layout == layout and result.count == count and identical(result.slots, old slots)
  }

  patchy_from(History<T?>.restore(layout, count, slots))
}

// Carries on from a History, such as one that's just been restored, with no blanks.
pub fn PatchyHistory.from_history(take history: History<T>) -> PatchyHistory<T> {
  claim result.layout == old history.layout and result.count == old history.count
  claim every slot, item in old history.slots { identical(result.slots[slot], some(item)) }

  History { layout, count, slots: items } = take history
  var slots = List<T?>()
  make_room(edit slots, layout.capacity)
  for item in take items { slots.push(some(item)) }
  PatchyHistory { layout, count, slots }
}

// Adds the stream's next item, which is either written to one slot or dropped.
pub fn PatchyHistory.push(edit self, take item: T) fails TooLong {
  claim fails == (old @count == Int.max_value())
  claim if fails { identical(self, old self) }
  claim if succeeds { @count == old @count + 1 and @layout == old @layout }
  claim if succeeds {
    is_only_write(@layout.slot_for(old @count), some(old item), old @slots, @slots)
  }

  push_item(edit @slots, edit @count, @layout, some(item))
}

// Counts the stream's next `how_many` items as missed. Each slot that one of them would have been
// written to is left blank.
pub fn PatchyHistory.miss(edit self, how_many: Count) fails TooLong {
  claim fails == (old @count + how_many > Int.max_value())
  claim if fails { identical(self, old self) }
  claim if succeeds { @count == old @count + how_many and @layout == old @layout }

  // A slot that now stands for a missed position is blank, and every other slot stays as it was.
  claim if succeeds {
    every slot in 0..@slots.size {
      if @layout.is_written_between(slot, old @count, @count) {
        @slots[slot] is none
      } else {
        slot < old @slots.size and identical(@slots[slot], (old @slots)[slot])
      }
    }
  }

  end = @count.checked_add(how_many) else fail TooLong {}
  blank_between(edit @slots, @layout, @count, end, in_use: min(@layout.capacity, end))
  @count = end
}

// Takes back the last `how_many` items, whether they were pushed or missed. A slot that one of them
// overwrote stands for its earlier position again, but that item is gone, so it's left blank.
pub fn PatchyHistory.take_back(edit self, how_many: Count) fails TooFewItems {
  claim fails == (how_many > old @count)
  claim if fails { identical(self, old self) }
  claim if succeeds { @count == old @count - how_many and @layout == old @layout }

  // A slot that stood for a position that's taken back is blank, and every other stays as it was.
  claim if succeeds {
    every slot in 0..@slots.size {
      if @layout.is_written_between(slot, @count, old @count) {
        @slots[slot] is none
      } else {
        identical(@slots[slot], (old @slots)[slot])
      }
    }
  }

  count = Count.of(@count - how_many) else fail TooFewItems { asked: how_many, count: @count }

  // Slots fill in order, one for each item, so a buffer that's no longer full loses its last ones.
  in_use = min(@layout.capacity, count)
  @slots.truncate(in_use)
  blank_between(edit @slots, @layout, count, @count, in_use)
  @count = count
}

// Copies of all the kept items, oldest first. Blanks are left out.
pub fn PatchyHistory.readings<T: Owned + Copy>(self) -> List<Reading<T>> {
  claim every reading in result { @has_reading(reading) }
  claim every place in @layout.places(@count) {
    @slots[place.slot] is none or any reading in result { reading.position == place.position }
  }

  claim layouts.is_oldest_first(result.map(reading => reading.position))

  @first_non_blank_readings(@layout.places(@count), @slots.size)
}

// Copies of the `how_many` kept items nearest to a position, or of all of them if there are fewer.
// Blanks don't count. The nearest comes first, and of two that are equally near, the older.
pub fn PatchyHistory.nearest<T: Owned + Copy>(
  self,
  position: Int,
  how_many: Count = 1,
) -> List<Reading<T>> {
  claim result.size <= how_many and every reading in result { @has_reading(reading) }
  claim every i in 0..result.size {
    every j in 0..i {
      layouts.is_nearer(result[j].position, result[i].position, position)
    }
  }

  // An item is left out only if there are enough without it, and they're all nearer.
  claim every place in @layout.places(@count) {
    @slots[place.slot] is none
      or (any reading in result { reading.position == place.position })
      or (result.size == how_many and every reading in result {
        layouts.is_nearer(reading.position, place.position, position)
      })
  }

  @first_non_blank_readings(@layout.nearest(position, @count, @slots.size), how_many)
}

// The kept positions that are blank, oldest first.
pub fn PatchyHistory.missed(self) -> List<Position> {
  @layout.places(@count).filter(place => @slots[place.slot] is none).map(place => place.position)
}

// Takes over a History of optionals, in which none stands for a blank.
fn patchy_from<T: Owned>(take history: History<T?>) -> PatchyHistory<T> {
  History { layout, count, slots } = take history
  PatchyHistory { layout, count, slots }
}

// Blanks each of the first `in_use` slots that's written to between two counts, adding those that
// are new. `places_between` finds the same slots, but its list can take more memory than the
// history itself.
fn blank_between<T: Owned>(
  edit slots: List<T?>,
  layout: Layout,
  lower: Count,
  higher: Count,
  in_use: Count,
) {
  require lower <= higher
  require slots.size == min(layout.capacity, lower),
    slots.size <= in_use <= min(layout.capacity, higher)
  claim slots.size == in_use
  claim every slot in 0..slots.size {
    if layout.is_written_between(slot, lower, higher) {
      slots[slot] is none
    } else {
      slot < old slots.size and identical(slots[slot], (old slots)[slot])
    }
  }

  // Nothing is written before the first kept position, and starting there keeps a sleep cheap,
  // however large the buffer is.
  first = layout.next_kept(lower) else higher
  match layouts.shorter_walk(layout, first, higher) {
    :slots => for slot in 0..in_use {
      invariant slots.size == max(slot, old slots.size)
      invariant every other in 0..slots.size {
        if other < slot and layout.is_written_between(other, first, higher) {
          slots[other] is none
        } else {
          other < old slots.size and identical(slots[other], (old slots)[other])
        }
      }

      if layout.position_in(slot, higher) is some(position) and position >= first {
        write_slot(edit slots, layout.capacity, slot, none)
      }
    }
    :positions => for position in first..higher {
      invariant slots.size == min(in_use, position)
      invariant every other in 0..slots.size {
        if layout.is_written_between(other, first, position) {
          slots[other] is none
        } else {
          other < old slots.size and identical(slots[other], (old slots)[other])
        }
      }

      if layout.slot_for(position) is some(slot) and slot < in_use {
        write_slot(edit slots, layout.capacity, slot, none)
      }
    }
  }
}

// The readings at the first `how_many` of the places that aren't blank. It's inline so that the
// index is proved in each caller, which knows that the slots are in use.
inline fn PatchyHistory.first_non_blank_readings<T: Owned + Copy>(
  self,
  places: [Place],
  how_many: Count,
) -> List<Reading<T>> {
  var readings = List<Reading<T>>()
  spec var sources = List<Int>()  // Which of the places each reading came from.
  for at, place in places {
    invariant readings.size == sources.size and readings.size <= min(at, how_many)
    invariant every i in 0..readings.size {
      0 <= sources[i] < at
        and readings[i].position == places[sources[i]].position
        and identical(@slots.get(places[sources[i]].slot), some(some(readings[i].item)))
        and every j in 0..i { sources[j] < sources[i] }
    }

    invariant every k in 0..at {
      @slots.get(places[k].slot) is not some(some(_))
        or (any reading in readings { reading.position == places[k].position })
        or (readings.size == how_many and every source in sources { source < k })
    }

    if readings.size < how_many and @slots[place.slot] is some(item) {
      readings.push(Reading { position: place.position, item })
      spec sources = sources + [at]
    }
  }

  readings
}

// Whether the reading's position is kept, and its slot has that item.
pub spec fn PatchyHistory.has_reading(self, reading: Reading<T>) -> Bool {
  @layout.slot_for(reading.position) is some(slot)
    and @layout.position_in(slot, @count) == some(reading.position)
    and identical(@slots[slot], some(reading.item))
}
