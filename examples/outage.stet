import thinned { PatchyHistory }

fn main() {
  var saved = PatchyHistory<Text>.new(:even, 5)
  for n in 0..6 { saved.push("sample {n}") }

  // The power fails, and seven samples are missed.
  var history = PatchyHistory<Text>.restore(saved.layout, saved.count, saved.slots)
  history.miss(7)
  for n in 13..17 { history.push("sample {n}") }

  // Prints positions 0, 4 and 16, each with its sample, and then "missed [8, 12]".
  for reading in history.readings() { Console.print("{reading.position}: {reading.item}") }
  Console.print("missed {history.missed()}")
}
