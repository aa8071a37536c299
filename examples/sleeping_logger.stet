import thinned { Count, PatchyHistory, Position }

// Files the sample that was taken on waking, when the clock said `now`. If it's late by no more
// than the allowance, it goes at the position that was slept for, or else where the clock says.
fn log_on_waking(edit history: PatchyHistory<Text>, now: Int, allowance: Count, take sample: Text) {
  spec slept_for = (old history).layout.next_kept(old history.count)
  claim never panics
  claim history.layout == old history.layout

  // A wake within the allowance leaves no new blank, and an early one changes nothing.
  claim if slept_for is some(next) and now <= next + allowance {
    succeeds and every slot in 0..history.slots.size {
      history.slots[slot] is not none or (old history.slots).get(slot) is some(none)
    }
  }

  claim if slept_for is none or (slept_for is some(next) and now < next) {
    identical(history, old history)
  }

  // Any other sample is filed, and no more than the allowance before the time that it was taken.
  claim if slept_for is some(next) and next <= now < Int.max_value() {
    succeeds
      and history.count - 1 == (if now <= next + allowance { next } else { now })
      and if history.layout.slot_for(history.count - 1) is some(slot) {
        history.slots[slot] == some(old sample)
      }
  }

  next = history.layout.next_kept(history.count) else return
  if now < next { return }  // It's too early, so the caller goes back to sleep.

  position = if now - next <= allowance { next } else { now }
  history.miss(position - history.count)
  history.push(sample)
}

// A real logger would sleep until this sample is due, and then read its clock. This one always
// wakes one sample late.
fn sleep_and_read_clock(until: Position) -> Int { until + 1 }

fn main() {
  decade = 315_360_000
  allowance = 2
  var history = PatchyHistory<Text>.new(:even, 256)
  while history.layout.next_kept(history.count) is some(next) and next < decade {
    now = sleep_and_read_clock(next)
    log_on_waking(edit history, now, allowance, "sample {now}")
  }

  // Prints "256 readings, 0 missed", after waking only 2,839 times.
  Console.print("{history.readings().size} readings, {history.missed().size} missed")
}
