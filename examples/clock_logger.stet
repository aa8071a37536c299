import thinned { PatchyHistory }

// Files a sample where the clock says that it's due, whichever way the clock has moved.
fn log(edit history: PatchyHistory<Text>, due: Int, take sample: Text) {
  if due < history.count {
    history.take_back(history.count - due)
  } else {
    history.miss(due - history.count)
  }

  history.push(sample)
}

fn main() {
  var history = PatchyHistory<Text>.new(:even, 5)
  for due in 0..9 { log(edit history, due, "sample {due}") }

  // The clock was fast, and is set back by three samples.
  log(edit history, 6, "sample 6 again")

  // Prints samples 0, 2 and 4, then "6: sample 6 again", and then "missed [1]".
  for reading in history.readings() { Console.print("{reading.position}: {reading.item}") }
  Console.print("missed {history.missed()}")

  // Prints "can't take back 10 items, since the count is 7".
  log(edit history, -3, "before the start") catch e { Console.print("{e}") }
}
