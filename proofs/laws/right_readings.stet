// Each reading is the item that was pushed at its position.
part of proved

// Whatever the stream, and however often the history is saved and restored along the way, each
// reading is the very item that arrived at its position.
pub fn readings_of<T: Owned + Copy>(
  spacing: Spacing,
  capacity: Capacity,
  stream: [T],
  restarts: [Count],
) -> List<Reading<T>> {
  claim terminates
  claim succeeds and result.size == min(capacity, stream.size)
  claim succeeds and every reading in result {
    reading.position < stream.size and identical(reading.item, stream[reading.position])
  }

  claim succeeds and is_oldest_first(result.map(reading => reading.position))

  // Under even spacing, no gap reaches 2 × count / capacity, between readings or at either end.
  claim if succeeds and spacing == :even and stream.size >= capacity {
    result[0].position == 0
      and (stream.size - result[capacity - 1].position) * capacity < 2 * stream.size
      and every i in 1..capacity {
        (result[i].position - result[i - 1].position) * capacity < 2 * stream.size
      }
  }

  // Under start spacing, each gap keeps to the limit for its distance from the start.
  claim if succeeds and spacing == :start and gap_limit.applies(capacity, stream.size) {
    result[0].position == 0 and every i, reading in result {
      next = if i + 1 < capacity { result[i + 1].position } else { stream.size }
      gap_limit.allows(capacity, stream.size, next - reading.position, reading.position)
    }
  }

  // Under recent spacing, each gap keeps to the limit for its distance from the newest item.
  claim if succeeds and spacing == :recent and gap_limit.applies(capacity, stream.size) {
    every i, reading in result {
      previous = if i > 0 { result[i - 1].position } else { 0 }
      age = stream.size - 1 - reading.position
      gap_limit.allows(capacity, stream.size, reading.position - previous, age)
    }
  }

  history_of(spacing, capacity, stream, restarts).readings()
}

// The nearest readings are exact too, and come nearest first.
pub fn nearest_of<T: Owned + Copy>(
  spacing: Spacing,
  capacity: Capacity,
  stream: [T],
  restarts: [Count],
  target: Int,
  how_many: Count,
) -> List<Reading<T>> {
  claim terminates
  claim succeeds and result.size == min(how_many, min(capacity, stream.size))
  claim succeeds and every reading in result {
    reading.position < stream.size and identical(reading.item, stream[reading.position])
  }

  claim succeeds and every i in 1..result.size {
    is_nearer(result[i - 1].position, result[i].position, target)
  }

  history_of(spacing, capacity, stream, restarts).nearest(target, how_many)
}

// After items are taken back, no answer has a position at or past the count.
pub fn nothing_is_past_the_count<T: Owned + Copy>(
  history: PatchyHistory<T>,
  how_many: Count,
  target: Int,
  wanted: Count,
) -> ProofOnly<Bool> {
  require how_many <= history.count
  claim succeeds and result

  count = history.count - how_many
  var after = copy history
  after.take_back(how_many)
  proof_only(
    after.readings().all(reading => reading.position < count)
      and after.nearest(target, wanted).all(reading => reading.position < count)
      and after.missed().all(position => position < count),
  )
}

pub type Step<T: Owned> = push(T) | miss(Count) | take_back(Count) | restart

// After any mix of pushes, misses, take-backs and restarts, a reading is the item that was last
// pushed at its position, and that hasn't been taken back. It follows one position, which may be
// any. A step that's refused is passed over.
pub fn taken_back_items_stay_gone<T: Owned + Copy>(
  spacing: Spacing,
  capacity: Capacity,
  steps: [Step<T>],
  position: Count,
) -> ProofOnly<Bool> {
  claim terminates
  claim succeeds and result

  var history = PatchyHistory<T>.new(spacing, capacity)
  var standing: T? = none  // What was pushed at the position, unless it has been taken back.
  for step in steps {
    invariant every slot in 0..history.slots.size {
      if history.layout.position_in(slot, history.count) == some(position) {
        history.slots[slot] is none or identical(history.slots[slot], standing)
      }
    }

    match step {
      :push(item) => {
        if history.count == position { standing = some(item) }
        history.push(item) catch _ {}
      }
      :miss(how_many) => history.miss(how_many) catch _ {}
      :take_back(how_many) => {
        history.take_back(how_many) catch _ {}
        if history.count <= position { standing = none }
      }
      :restart => history = patchy_saved_and_restored(history)
    }
  }

  proof_only(
    every reading in history.readings() {
      reading.position != position or identical(some(reading.item), standing)
    }
  )
}
