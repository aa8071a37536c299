import thinned { Count, PatchyHistory }

data ClockJump { due: Int, count: Count, limit: Count }

ClockJump is Shown {
  fn text(self) -> Text {
    "the clock says that sample {@due} is due, which is more than {@limit} from the count, {@count}"
  }
}

// Files a sample where the clock says that it's due, whichever way the clock has moved. If that's
// more than `limit` from the count, it fails and changes nothing.
fn log(edit history: PatchyHistory<Text>, due: Int, limit: Count, take sample: Text) {
  spec start = old history.count
  spec is_near = start - limit <= due <= start + limit
  claim never panics
  claim history.layout == old history.layout
  claim (fails ClockJump) == not is_near
  claim if not is_near or due < 0 { fails and identical(history, old history) }
  claim if is_near and 0 <= due < Int.max_value() { succeeds and history.count == due + 1 }
  claim if succeeds and history.layout.slot_for(due) is some(slot) {
    history.slots[slot] == some(old sample)
  }

  // Whatever the clock says, a reading is only lost if it's within the limit of the count, or
  // shares its slot with a position that is.
  claim every slot, item in old history.slots {
    identical(history.slots.get(slot), some(item))
      or history.layout.is_written_between(
        slot,
        max(start - limit, 0),
        min(start + limit + 1, Int.max_value()),
      )
  }

  if (i128(due) - history.count).abs() > limit {
    fail ClockJump { due, count: history.count, limit }
  }

  if due < history.count {
    history.take_back(history.count - due)
  } else {
    history.miss(due - history.count)
  }

  history.push(sample)
}

fn main() {
  limit = 3
  var history = PatchyHistory<Text>.new(:even, 5)
  for due in 0..9 { log(edit history, due, limit, "sample {due}") }

  // Prints "the clock says that sample 0 is due, which is more than 3 from the count, 9".
  log(edit history, 0, limit, "at the wrong time") catch e { Console.print("{e}") }

  // The clock was fast, and is set back by three samples.
  log(edit history, 6, limit, "sample 6 again")

  // Prints samples 0, 2 and 4, then "6: sample 6 again", and then "missed [1]".
  for reading in history.readings() { Console.print("{reading.position}: {reading.item}") }
  Console.print("missed {history.missed()}")
}
