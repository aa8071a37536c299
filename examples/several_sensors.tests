import thinned { PatchyHistory, Spacing }
import ../tests/console { printed_lines }

test "it prints what its comments say" with console {
  expect main() == 0
  expect printed_lines() == ["sensor 0 has 128 readings", "sensor 1 has 128 readings"]
}

type Sensors = Int where 1 <= it <= 16

// The seconds whose samples are kept in 256 slots, when the sensors take turns, one a second.
fn kept_seconds(spacing: Spacing, sensors: Sensors, seconds: Count) -> List<Int> {
  var histories = List.filled_by(sensors, _ => History<Int>.new(spacing, 256 / sensors))
  log_in_turn(edit histories, seconds)
  histories.flat_map(history => history.readings().map(reading => reading.item))
}

test "after a day, each of two sensors has readings from every hour" {
  kept = kept_seconds(:even, 2, 86_400)
  (sensor, hour) = (each(0, 1), each(0..24))
  expect kept.any(second => second % 2 == sensor and second / 3600 == hour)
}

test "however many sensors take turns, none is left with less than its share of the readings" (
  spacing: Spacing,
  sensors: Sensors,
  rounds: u16,
) {
  kept = kept_seconds(spacing, sensors, sensors * rounds)
  for sensor in 0..sensors {
    expect kept.count(second => second % sensors == sensor) >= min(rounds, 256 / sensors)
  }
}

test "in one history, the second of two sensors is gone after 511 items" {
  (seconds, left) = each((510, 1), (511, 0))
  expect kept_seconds(:even, 1, seconds).count(second => second % 2 == 1) == left
}

test "in one history, missing every fourth item for a day leaves no readings" {
  var history = PatchyHistory<Int>.new(:even, 256)
  for second in 0..86_400 {
    if second % 4 == 0 { history.miss(1) } else { history.push(second) }
  }

  expect history.readings() == []
}
