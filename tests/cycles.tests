import thinned { Count, History, Spacing }

// The seconds whose samples are kept in 256 slots, when the sensors take turns, one a second.
fn kept_seconds(spacing: Spacing, _sensors: Int, seconds: Count) -> List<Int> {
  var history = History<Int>.new(spacing, 256)
  for second in 0..seconds { history.push(second) }
  history.readings().map(reading => reading.item)
}

test "after a day, each of two sensors has readings from every hour" {
  kept = kept_seconds(:even, 2, 86_400)
  (sensor, hour) = (each(0, 1), each(0..24))
  expect kept.any(second => second % 2 == sensor and second / 3600 == hour)
}

type Sensors = Int where 1 <= it <= 16

test "however many sensors take turns, none is left with less than its share of the readings" (
  spacing: Spacing,
  sensors: Sensors,
  rounds: u16,
) {
  kept = kept_seconds(spacing, sensors, sensors * rounds)
  for sensor in 0..sensors {
    expect kept.count(second => second % sensors == sensor) >= min(rounds, 256 / sensors)
  }
}
