import thinned { History }

fn main() {
  var history = History<Text>.new(:even, 5)
  for n in 0..17 { history.push("sample {n}") }

  // Prints positions 0, 4, 8, 12 and 16, each with its sample.
  for reading in history.readings() { Console.print("{reading.position}: {reading.item}") }

  // Prints sample 8, and then sample 4.
  for reading in history.nearest(7, 2) { Console.print(reading.item) }
}
