// A thermometer logs once a minute for 30 days, into room for 128 readings. This shows what each
// spacing has kept by the end.
import math { tau }
import thinned { History, Spacing }

const minutes_per_day = 24 * 60
const days = 30
const capacity = 128

// It's coldest at midnight, and gets a little warmer each day.
fn temperature(minute: Int) -> F64 {
  day = F64(minute) / F64(minutes_per_day)
  10.0 + day / 5.0 - 4.0 * (day * tau).cos()
}

// A position stands in for a timestamp, since the readings come at a steady rate.
fn time_of(minute: Int) -> Text {
  hour = minute % minutes_per_day / 60
  "day {minute / minutes_per_day + 1} at {hour.zero_pad(2)}:{(minute % 60).zero_pad(2)}"
}

fn print_summary(history: History<F64>) {
  var per_day = List.filled(days, 0)
  for reading in history.readings() { per_day[reading.position / minutes_per_day] += 1 }
  Console.print("{history.layout.spacing.name} spacing")
  Console.print("  kept per day: {per_day.map(kept => "{kept}").join(" ")}")

  for minute in [100, history.count / 2 + 100, history.count - 100] {
    for reading in history.nearest(minute) {
      found = "{reading.item.to_fixed(1)} °C on {time_of(reading.position)}"
      Console.print("  nearest to {time_of(minute)}: {found}")
    }
  }
}

fn main() {
  for spacing in Spacing.all {
    var history = History<F64>.new(spacing, capacity)
    for minute in 0..days * minutes_per_day { history.push(temperature(minute)) }
    print_summary(history)
  }
}
