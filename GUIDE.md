# A guide to thinned
[README.md](README.md) introduces the package, and says what's proved and what's only tested. This
page has the detail and the longer programs, each of which is also in examples/.

## How far a buffer reaches
Under `:recent` and `:start`, the dense end is thinned too, though slowly. After a decade at one
item a second, 256 slots keep every 8th item there.

With fewer than 64 slots, README.md's gap limit for those two spacings only holds while the count is
below capacity × 2^(capacity - 2), which is 34 billion for 32 slots and 262,144 for 16. After that,
gaps can be much wider.

Any capacity is allowed, but under `:recent` and `:start` a small buffer doesn't reach far. After a
decade (3,650 days) at one item a second, all that it holds is from:

| Slots | `:recent` | `:start` |
|-|-|-|
| 2 | the last day | the first day |
| 8 | the last 155 days | the first 389 days |
| 16 | the last 1,320 days | the first 3,107 days |
| 64 | the last 2,874 days | the first 3,107 days |

**That table is for day 3,650 alone, and other days can be worse.** After 971 days, 64 `:recent`
slots have nothing from the first 388 days. After 1,165 days, 64 `:start` slots have nothing after
day 777.

## Streams with a cycle
**Under any spacing, a short cycle can end up being seen at only one point.** As the stream is
thinned, the positions that are left are multiples of ever larger powers of two. Push two sensors in
turn into 256 `:even` slots, and after 511 items none of the second's is left. Miss every fourth
item for a day, from position 0, and there are no readings at all.

So make each position stand for one whole turn of the cycle. Either push one item for each turn,
which holds all of its samples or a summary of them, or give each sensor its own history, as below.
A gap that comes in every turn is then no item at all, and isn't counted as missed.

```stet
import me/thinned { Count, History }

// The sensors take turns, one a second, and each has a history of its own. Here a sample is just
// the second at which it was taken.
fn log_in_turn(edit histories: [History<Int>], seconds: Count) {
  for second in 0..seconds { histories[second % histories.size].push(second) }
}

fn main() {
  var histories = List.filled_by(2, _ => History<Int>.new(:even, 128))
  log_in_turn(edit histories, 86_400)

  // Prints "sensor 0 has 128 readings", and the same for sensor 1.
  for sensor, history in histories {
    Console.print("sensor {sensor} has {history.readings().size} readings")
  }
}
```

A position now counts turns, so position `p` of sensor `s` is from second 2 × `p` + `s`.

## A History's calls
| `History<T>` | What it does |
|-|-|
| `new(spacing, capacity)` | Makes an empty history, with any capacity from 1 to 2^48, and sets aside its memory. |
| `push(item)` | Writes the item to one slot, or drops it. It fails with `TooLong` only after 2^63 - 1 items. |
| `readings()` | Returns a copy of each kept item with its position, oldest first. |
| `nearest(position, how_many = 1)` | Returns the nearest readings, nearest first. The older one wins a tie. |
| `layout`, `count`, `slots` | These fields are its whole state. Save them to survive a restart. |
| `restore(layout, count, slots)` | Rebuilds a history, or fails with `WrongSlotCount`. |

A history sets aside memory for exactly its capacity, in `new` and in `restore`. If there isn't that
much, the program ends, so check a capacity that you've read from a file before you pass it on.
It's also up to you to restore slots with the layout that they were written with.

A push takes a few nanoseconds, or about 20 under `:recent`. `readings` and `nearest` each work out
every slot's position, which takes under 0.1 ms for 256 slots, and about 0.1 s for a million. The
files in spacing/ explain the arithmetic.

**`nearest` needs about 30 bytes a slot while it runs,** even to find one reading, and so does a
`PatchyHistory`'s `missed`. That can be many times the history's own memory. A program with a
`PatchyHistory<u8>` of 4 million slots takes 13 MB, but 130 MB during either call.

## Missing items
Positions stand in for time only if every item is counted. If the power can fail or a sensor can
drop out, use a `PatchyHistory`, and tell it how many items it missed. A missed position that the
spacing keeps takes its slot as an item would, and leaves it blank until it's overwritten.

```stet
import me/thinned { PatchyHistory }

fn main() {
  var saved = PatchyHistory<Text>.new(:even, 5)
  for n in 0..6 { saved.push("sample {n}") }

  // The power fails, and seven samples are missed.
  var history = PatchyHistory<Text>.restore(saved.layout, saved.count, saved.slots)
  history.miss(7)
  for n in 13..17 { history.push("sample {n}") }

  // Prints positions 0, 4 and 16, each with its sample, and then "missed [8, 12]".
  for reading in history.readings() { Console.print("{reading.position}: {reading.item}") }
  Console.print("missed {history.missed()}")
}
```

**Don't give `miss` or `take_back` a number that comes straight from a clock.** One wrong reading
could wipe the history, and a negative number panics in your call. Use `log`, which is below.

It has all of a `History`'s calls and fields, with these differences:

| `PatchyHistory<T>` | What it does |
|-|-|
| `miss(how_many)` | Counts that many items as missed. If the count would pass 2^63 - 1, it fails with `TooLong` and changes nothing. |
| `take_back(how_many)` | Takes back that many of the last items, pushed or missed. If that's more than the count, it fails with `TooFewItems` and changes nothing. |
| `readings()`, `nearest(position, how_many = 1)` | They leave out blanks, which don't count toward `how_many`. |
| `missed()` | Returns the kept positions that are blank, oldest first. |
| `slots` | It's a `List<T?>`, with none for a blank, and `restore` takes the same. So a slot takes an optional's memory, which is the item's and at most a padded tag. |
| `from_history(history)` | Takes over a `History`, with no blanks. It needs the memory for both while it runs. |

To carry on from what a `History` saved, in this version or an earlier one, write
`PatchyHistory<T>.from_history(History<T>.restore(layout, count, slots))`.

A short miss costs about as much as that many pushes. A long one looks at each slot once, which
takes about 0.1 s for a million slots, however many items were missed.

## Taking items back
If the clock is set back, or a reading has to be taken again, `take_back` lowers a `PatchyHistory`'s
count. You keep each reading from before the new count, and the next item goes at that count.

```stet
import me/thinned { Count, PatchyHistory }

data ClockJump { due: Int, count: Count, limit: Count }

ClockJump is Shown {
  fn text(self) -> Text {
    "the clock says that sample {@due} is due, which is more than {@limit} from the count, {@count}"
  }
}

// Files a sample where the clock says that it's due, whichever way the clock has moved. If that's
// more than `limit` from the count, it fails and changes nothing.
fn log(edit history: PatchyHistory<Text>, due: Int, limit: Count, take sample: Text) {
  if (i128(due) - history.count).abs() > limit {
    fail ClockJump { due, count: history.count, limit }
  }

  if due < history.count {
    history.take_back(history.count - due)
  } else {
    history.miss(due - history.count)
  }

  history.push(sample)
}

fn main() {
  limit = 3
  var history = PatchyHistory<Text>.new(:even, 5)
  for due in 0..9 { log(edit history, due, limit, "sample {due}") }

  // Prints "the clock says that sample 0 is due, which is more than 3 from the count, 9".
  log(edit history, 0, limit, "at the wrong time") catch e { Console.print("{e}") }

  // The clock was fast, and is set back by three samples.
  log(edit history, 6, limit, "sample 6 again")

  // Prints samples 0, 2 and 4, then "6: sample 6 again", and then "missed [1]".
  for reading in history.readings() { Console.print("{reading.position}: {reading.item}") }
  Console.print("missed {history.missed()}")
}
```

**A wrong jump that's within the limit still costs readings,** since it looks like a real one. Going
back drops the readings that it passes, and going ahead blanks the slots of the positions that it
skips. So choose the smallest limit that covers your usual outages and corrections.

After a real outage that's longer than the limit, every sample is refused until you act. First make
sure of the time some other way, such as from a time server or a person. Then call `log` once with a
limit that covers the distance from the error's `count` to its `due`, and go back to your usual
limit. The same goes for a clock that really was set back that far. Don't raise the limit just
because a call failed, or it protects nothing.

**A take-back can't bring back what was overwritten.** Above, sample 8 had overwritten sample 1. At
the lower count that slot stands for position 1 again, so it's blank, and `missed` lists it. Such
blanks are all overwritten by the time that the count is back where it was. A miss overwrites too,
so taking back a long one that was made by mistake doesn't return the readings that it blanked.

Taking items back takes about as long as missing those items would.

## Sleeping
`layout.next_kept(count)` returns the next position that will be written to a slot, which may be the
count itself, or none if there will never be one. It takes a few nanoseconds. A logger can sleep
until then and lose nothing, so long as it files its sample at that position. The positions just
after it are seldom kept, so a logger that wakes a little late and goes by the clock may keep
nothing. Give it an allowance that covers how late it can wake.

```stet
import me/thinned { Count, PatchyHistory, Position }

// Files the sample that was taken on waking, when the clock said `now`. If it's late by no more
// than the allowance, it goes at the position that was slept for, or else where the clock says.
fn log_on_waking(edit history: PatchyHistory<Text>, now: Int, allowance: Count, take sample: Text) {
  next = history.layout.next_kept(history.count) else return
  if now < next { return }  // It's too early, so the caller goes back to sleep.

  position = if now - next <= allowance { next } else { now }
  history.miss(position - history.count)
  history.push(sample)
}

// A real logger would sleep until this sample is due, and then read its clock. This one always
// wakes one sample late.
fn sleep_and_read_clock(until: Position) -> Int { until + 1 }

fn main() {
  decade = 315_360_000
  allowance = 2
  var history = PatchyHistory<Text>.new(:even, 256)
  while history.layout.next_kept(history.count) is some(next) and next < decade {
    now = sleep_and_read_clock(next)
    log_on_waking(edit history, now, allowance, "sample {now}")
  }

  // Prints "256 readings, 0 missed", after waking only 2,839 times.
  Console.print("{history.readings().size} readings, {history.missed().size} missed")
}
```

**A reading's time can then be off by the allowance,** since its sample may have been taken that
much later than its position says. A wake that's later still counts as an outage, so the position
that was slept for is missed.

This logger waits for a clock that's behind to catch up, and believes one that's ahead, however far.
So if your clock can be wrong, refuse a `now` that's more than a limit past `next`, as `log` does,
or one wrong reading can blank most of the history. Don't measure that limit from the count, since a
sleep can be of any length. To take samples back after the clock is set back, call `log`.

`:recent` writes every item to a slot, so it never lets a logger sleep.

## Items stored elsewhere
If the items live somewhere else, such as in flash or in files, or are too large to copy, use a
`Layout`. It only does the arithmetic.

```stet
import me/thinned { Layout }

fn main() {
  layout = Layout { spacing: :even, capacity: 5 }

  // Prints "write item 12 to slot 3". For an item that isn't to be kept, there's no slot.
  if layout.slot_for(12) is some(slot) { Console.print("write item 12 to slot {slot}") }

  // Prints "slot 3 has item 12", which is still so after 17 items.
  if layout.position_in(3, 17) is some(position) { Console.print("slot 3 has item {position}") }
}
```

Its `places(count)` and `nearest(position, count, how_many)` return positions with their slots.

`places_between(before, after)` takes two counts and returns the slots that are now blank, each
once, with the position that it now stands for, oldest first. If the count went up, they're the
slots that the missed items would have been written to. If it went down, they're those that a
taken-back position was written to, and that are still in use. Either way, it's quick if the counts
are close, and looks at every slot if they're more than the capacity apart.

### Steps that survive a crash
A slot that's ahead of the saved count or behind it is given the wrong position. So follow these
steps for every push, outage, sleep and clock that's set back. `count` is the count that's saved,
and `due` is the item's position, which may be above it, below it or the same. If there's no item,
`due` is just the new count.

1. Mark each slot in `places_between(count, due)` as blank.
2. If there's an item, and `slot_for(due)` gives it a slot, mark that slot as blank too.
3. Save the new count, which is `due + 1` if there's an item, and otherwise `due`.
4. If the item has a slot, write it there.

After a crash, there's nothing to repair and no slot is in doubt. Read the saved count, skip the
blank slots, and carry on from step 1 with whatever comes next. A crash can cost the reading in the
slot that was about to be written, besides those that were due to be blanked.

```stet
import me/thinned { Count, Layout, Position, Reading, Slot }

// Stands in for your storage, with none for a blank slot. The power fails once there are no
// writes left.
data Flash { layout: Layout, count: Count, slots: List<Text?>, writes_left: Count }
  where slots.size == layout.capacity

data PowerCut {}

fn Flash.write(edit self, slot: Slot, take item: Text?) {
  @writes_left = Count.of(@writes_left - 1) else fail PowerCut {}
  @slots[slot] = item
}

fn Flash.save_count(edit self, count: Count) {
  @writes_left = Count.of(@writes_left - 1) else fail PowerCut {}
  @count = count
}

// Moves the count to `due`, up or down, and stores the item there if there is one.
fn store(edit flash: Flash, due: Position, take item: Text?) {
  for place in flash.layout.places_between(flash.count, due) {
    flash.write(place.slot, none)
  }

  if item is none { return flash.save_count(due) }

  // The slot stays blank while the count changes, so neither count can misplace what's in it.
  slot = flash.layout.slot_for(due) else return flash.save_count(due + 1)
  flash.write(slot, none)
  flash.save_count(due + 1)
  flash.write(slot, item)
}

fn read_slot(flash: Flash, slot: Int) -> Reading<Text>? {
  position = try flash.layout.position_in(slot, flash.count)
  Reading { position, item: try flash.slots[slot] }
}

fn main() {
  layout = Layout { spacing: :even, capacity: 5 }
  var flash = Flash { layout, count: 0, slots: List.filled(5, none), writes_left: 100 }
  for due in 0..9 { store(edit flash, due, "sample {due}") }

  // The logger sleeps until 12, and the power fails part of the way through storing that sample.
  flash.writes_left = 1
  store(edit flash, 12, "sample 12") catch _ {}

  // Prints positions 0, 2, 4 and 8, each with its sample. Sample 6 was about to be overwritten.
  for place in layout.places(flash.count) {
    if read_slot(flash, place.slot) is some(reading) {
      Console.print("{reading.position}: {reading.item}")
    }
  }
}
```

Each write has to reach your storage before the next begins. One that's cut short has to leave the
old value or the new, though a slot may read as blank instead, as it can if it has a checksum. The
steps believe `due`, so if it comes from a clock, first test it against a limit, as `log` does.

If you've been writing a slot before its count, and may have crashed between the two, blank the slot
of `next_kept(count)` once before you take up these steps.
