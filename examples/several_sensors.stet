import thinned { Count, History }

// The sensors take turns, one a second, and each has a history of its own. Here a sample is just
// the second at which it was taken.
fn log_in_turn(edit histories: [History<Int>], seconds: Count) {
  for second in 0..seconds { histories[second % histories.size].push(second) }
}

fn main() {
  var histories = List.filled_by(2, _ => History<Int>.new(:even, 128))
  log_in_turn(edit histories, 86_400)

  // Prints "sensor 0 has 128 readings", and the same for sensor 1.
  for sensor, history in histories {
    Console.print("sensor {sensor} has {history.readings().size} readings")
  }
}
