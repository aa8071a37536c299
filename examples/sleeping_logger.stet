import thinned { PatchyHistory }

// Files the sample that was taken on waking, when the clock said `now`.
fn log_on_waking(edit history: PatchyHistory<Text>, now: Int, take sample: Text) {
  history.miss(now - history.count)
  history.push(sample)
}

fn main() {
  decade = 315_360_000
  var history = PatchyHistory<Text>.new(:even, 256)
  while history.layout.next_kept(history.count) is some(next) and next < decade {
    // A real logger sleeps here, until sample `next` is due.
    log_on_waking(edit history, next, "sample {next}")
  }

  history.miss(decade - history.count)

  // Prints "256 readings, 0 missed", after waking only 2,839 times.
  Console.print("{history.readings().size} readings, {history.missed().size} missed")
}
