import system { FakeStdout }

test "it prints what its comments say" {
  var stdout = FakeStdout.new()
  with Console = edit stdout { main() }
  expect stdout.out.utf8_lossy().lines() == ["write item 12 to slot 3", "slot 3 has item 12"]
}

// Each item names its own position.
fn at(position: Position) -> Reading<Text> { Reading { position, item: "{position}" } }

test "a crash at any step of storing an item after a sleep leaves none under the wrong position" {
  var flash = Flash {
    layout: Layout { spacing: :even, capacity: 5 },
    count: 9,
    slots: ["0", "8", "2", "6", "4"],
    writes_left: each(0..=3),
  }

  store(edit flash, 12, "12") catch PowerCut(_) {}
  expect [0, 2, 4, 1].filter_map(slot => read_slot(flash, slot)) == [at(0), at(2), at(4), at(8)]
  if read_slot(flash, 3) is some(reading) { expect reading == at(6) or reading == at(12) }

  // The clock is then set back.
  flash.writes_left = Int.max_value()
  store(edit flash, 7, none)
  expect flash.count == 7 and read_slot(flash, 1) is none
  if read_slot(flash, 3) is some(reading) { expect reading == at(6) }
}
