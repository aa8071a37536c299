// Misses items in a buffer of a million slots, all the way to the largest count, and takes them
// back. It takes a few seconds, and would take hours if a short miss or a sleep, or taking one
// back, looked at each slot.
import thinned { PatchyHistory, Spacing }

const capacity = 1_000_000
const rounds = 100_000
const time_limit = 60s

fn check(spacing: Spacing) {
  deadline = Clock.monotonic() + time_limit
  var history = PatchyHistory<Int>.new(spacing, capacity)

  // Short outages and take-backs, which start before the buffer is full and go on after it.
  for _ in 0..rounds {
    history.miss(9)
    for _ in 0..24 { history.push(history.count) }
    history.take_back(9)
    if Clock.monotonic() > deadline { panic("short misses or take-backs are too slow") }
  }

  // After this, even and start spacing sleep for far more items than there are slots.
  history.miss(10.pow(15))
  for _ in 0..rounds {
    position = history.layout.next_kept(history.count) else panic("there's more to keep")
    sleep = position - history.count
    history.miss(sleep)
    history.take_back(sleep)
    history.miss(sleep)
    history.push(position)
    if Clock.monotonic() > deadline { panic("sleeping, or taking a sleep back, is too slow") }
  }

  history.miss(Int.max_value() - history.count)
  readings = history.readings()
  if readings.any(reading => reading.item != reading.position) { panic("an old item came back") }
  if readings.size + history.missed().size != capacity { panic("a slot is unaccounted for") }

  for count in [10.pow(16), capacity / 2, 0] {
    kept = history.readings().filter(reading => reading.position < count)
    history.take_back(history.count - count)
    if history.readings() != kept { panic("a take-back left the wrong readings") }
  }
}

fn main() {
  for spacing in Spacing.all { check(spacing) }
}
