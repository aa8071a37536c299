import thinned { PatchyHistory }

fn main() {
  decade = 315_360_000
  var history = PatchyHistory<Text>.new(:even, 256)
  while history.layout.next_kept(history.count) is some(next) and next < decade {
    // A real logger sleeps here, until sample `next` is due.
    history.miss(next - history.count)
    history.push("sample {next}")
  }

  history.miss(decade - history.count)

  // Prints "256 readings, 0 missed", after waking only 2,839 times.
  Console.print("{history.readings().size} readings, {history.missed().size} missed")
}
