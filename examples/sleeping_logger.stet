import thinned { Count, PatchyHistory }

// Files the sample that was taken on waking, when the clock said `now`.
fn log_on_waking(edit history: PatchyHistory<Text>, now: Int, allowance: Count, take sample: Text) {
  spec slept_for = (old history).layout.next_kept(old history.count)
  claim never panics

  // A wake within the allowance leaves no new blank, and an early one changes nothing.
  claim if slept_for is some(next) and now <= next + allowance {
    succeeds and every slot in 0..history.slots.size {
      history.slots[slot] is not none or (old history.slots).get(slot) is some(none)
    }
  }

  claim if slept_for is none or (slept_for is some(next) and now < next) {
    identical(history, old history)
  }

  // Any other sample is filed, and no more than the allowance before the time that it was taken.
  claim if slept_for is some(next) and next <= now < Int.max_value() {
    succeeds
      and history.count - 1 == (if now <= next + allowance { next } else { now })
      and if history.layout.slot_for(history.count - 1) is some(slot) {
        history.slots[slot] == some(old sample)
      }
  }

  history.miss(now - history.count)
  history.push(sample)
}

fn main() {
  decade = 315_360_000
  var history = PatchyHistory<Text>.new(:even, 256)
  while history.layout.next_kept(history.count) is some(next) and next < decade {
    // A real logger sleeps here, until sample `next` is due.
    log_on_waking(edit history, next, 1, "sample {next}")
  }

  history.miss(decade - history.count)

  // Prints "256 readings, 0 missed", after waking only 2,839 times.
  Console.print("{history.readings().size} readings, {history.missed().size} missed")
}
