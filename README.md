# thinned
A fixed-size buffer that keeps a well-spread selection from an endless stream. It stores the items
and one count, and no timestamps. Each item's original position is worked out from the count, so a
logger can run for an hour or a decade in the same few hundred slots.

Add it to your program with `stet add PATH/TO/THIS/FOLDER me/thinned`.

```stet
import me/thinned { History }

fn main() {
  var history = History<Text>.new(:even, 5)
  for n in 0..17 { history.push("sample {n}") }

  // Prints positions 0, 4, 8, 12 and 16, each with its sample.
  for reading in history.readings() { Console.print("{reading.position}: {reading.item}") }

  // Prints sample 8, and then sample 4.
  for reading in history.nearest(7, 2) { Console.print(reading.item) }
}
```

Positions start at 0. demo/main.stet is a longer example, which compares the spacings.

## Spacings
| Spacing | Always keeps | What 8 slots hold after 1,000 items |
|-|-|-|
| `:even` | the first item | 0 128 256 384 512 640 768 896 |
| `:recent` | the newest item | 512 896 960 976 984 992 996 999 |
| `:start` | the first item | 0 4 8 16 32 64 128 512 |

If your stream repeats, as when sensors take turns, read Streams with a cycle before you choose.

Nothing is dropped until the buffer is full. From then on, a gap, which is the distance from one
kept position to the next or to an end of the stream, has these limits:

- Under `:even`, it's less than **2 × count / capacity**.
- Under `:recent` and `:start`, with 64 slots or more, it's at most
  4 × (log2(count / capacity) + 2) × max(1, distance / capacity), where the distance is from the
  dense end of the stream to the gap. That end is thinned too, though slowly: after a decade at one
  item a second, 256 slots keep every 8th item there. With fewer than 64 slots, the limit holds
  while the count is below capacity × 2^(capacity - 2), which is 34 billion for 32 slots and 262,144
  for 16. After that, gaps can be much wider.

The table and these limits are about kept positions. After an outage or a take-back, some of those
are blank, so the readings can be farther apart, and the first or the newest can be missing.

Any capacity is allowed, but under `:recent` and `:start` a small buffer doesn't reach far. After a
decade (3,650 days) at one item a second, all that it holds is from:

| Slots | `:recent` | `:start` |
|-|-|-|
| 2 | the last day | the first day |
| 8 | the last 155 days | the first 389 days |
| 16 | the last 1,320 days | the first 3,107 days |
| 64 | the last 2,874 days | the first 3,107 days |

### Streams with a cycle
**Under any spacing, a short cycle can end up being seen at only one point.** As the stream is
thinned, the positions that are left are multiples of ever larger powers of two. Push two sensors in
turn into 256 `:even` slots, and after 511 items none of the second's is left. Miss every fourth
item for a day, from position 0, and there are no readings at all.

So make each position stand for one whole turn of the cycle. Either push one item for each turn,
which holds all of its samples or a summary of them, or give each sensor its own history, as below.
A gap that comes in every turn is then no item at all, and isn't counted as missed.

```stet
import me/thinned { Count, History }

// The sensors take turns, one a second, and each has a history of its own. Here a sample is just
// the second at which it was taken.
fn log_in_turn(edit histories: [History<Int>], seconds: Count) {
  for second in 0..seconds { histories[second % histories.size].push(second) }
}

fn main() {
  var histories = List.filled_by(2, _ => History<Int>.new(:even, 128))
  log_in_turn(edit histories, 86_400)

  // Prints "sensor 0 has 128 readings", and the same for sensor 1.
  for sensor, history in histories {
    Console.print("sensor {sensor} has {history.readings().size} readings")
  }
}
```

A position now counts turns, so position `p` of sensor `s` is from second 2 × `p` + `s`.

## Calls
| `History<T>` | What it does |
|-|-|
| `new(spacing, capacity)` | Makes an empty history, with any capacity from 1 to 2^48, and sets aside its memory. |
| `push(item)` | Writes the item to one slot, or drops it. It fails with `TooLong` only after 2^63 - 1 items. |
| `readings()` | Returns a copy of each kept item with its position, oldest first. |
| `nearest(position, how_many = 1)` | Returns the nearest readings, nearest first. The older one wins a tie. |
| `layout`, `count`, `slots` | These fields are its whole state. Save them to survive a restart. |
| `restore(layout, count, slots)` | Rebuilds a history, or fails with `WrongSlotCount`. |

A history sets aside memory for exactly its capacity, in `new` and in `restore`. If there isn't that
much, the program ends, so check a capacity that you've read from a file before you pass it on.
It's also up to you to restore slots with the layout that they were written with.

A push takes a few nanoseconds, or about 20 under `:recent`. `readings` and `nearest` each work out
every slot's position, which takes under 0.1 ms for 256 slots, and about 0.1 s for a million. The
files in spacing/ explain the arithmetic.

## Missing items
Positions stand in for time only if every item is counted. If the power can fail or a sensor can
drop out, use a `PatchyHistory`, and tell it how many items it missed. A missed position that the
spacing keeps takes its slot as an item would, and leaves it blank until it's overwritten.

```stet
import me/thinned { PatchyHistory }

fn main() {
  var saved = PatchyHistory<Text>.new(:even, 5)
  for n in 0..6 { saved.push("sample {n}") }

  // The power fails, and seven samples are missed.
  var history = PatchyHistory<Text>.restore(saved.layout, saved.count, saved.slots)
  history.miss(7)
  for n in 13..17 { history.push("sample {n}") }

  // Prints positions 0, 4 and 16, each with its sample, and then "missed [8, 12]".
  for reading in history.readings() { Console.print("{reading.position}: {reading.item}") }
  Console.print("missed {history.missed()}")
}
```

**Don't give `miss` or `take_back` a number that comes straight from a clock.** One wrong reading
could wipe the history, and a negative number panics in your call. Use `log`, which is below.

It has all of a `History`'s calls and fields, with these differences:

| `PatchyHistory<T>` | What it does |
|-|-|
| `miss(how_many)` | Counts that many items as missed. If the count would pass 2^63 - 1, it fails with `TooLong` and changes nothing. |
| `take_back(how_many)` | Takes back that many of the last items, pushed or missed. If that's more than the count, it fails with `TooFewItems` and changes nothing. |
| `readings()`, `nearest(position, how_many = 1)` | They leave out blanks, which don't count toward `how_many`. |
| `missed()` | Returns the kept positions that are blank, oldest first. |
| `slots` | It's a `List<T?>`, with none for a blank, and `restore` takes the same. So a slot takes an optional's memory, which is the item's and at most a padded tag. |
| `from_history(history)` | Takes over a `History`, with no blanks. It needs the memory for both while it runs. |

To carry on from what a `History` saved, in this version or an earlier one, write
`PatchyHistory<T>.from_history(History<T>.restore(layout, count, slots))`.

A short miss costs about as much as that many pushes. A long one looks at each slot once, which
takes about 0.1 s for a million slots, however many items were missed.

## Taking items back
If the clock is set back, or a reading has to be taken again, `take_back` lowers a `PatchyHistory`'s
count. You keep each reading from before the new count, and the next item goes at that count.

```stet
import me/thinned { Count, PatchyHistory }

data ClockJump { due: Int, count: Count, limit: Count }

ClockJump is Shown {
  fn text(self) -> Text {
    "the clock says that sample {@due} is due, which is more than {@limit} from the count, {@count}"
  }
}

// Files a sample where the clock says that it's due, whichever way the clock has moved. If that's
// more than `limit` from the count, it fails and changes nothing.
fn log(edit history: PatchyHistory<Text>, due: Int, limit: Count, take sample: Text) {
  if (i128(due) - history.count).abs() > limit {
    fail ClockJump { due, count: history.count, limit }
  }

  if due < history.count {
    history.take_back(history.count - due)
  } else {
    history.miss(due - history.count)
  }

  history.push(sample)
}

fn main() {
  limit = 3
  var history = PatchyHistory<Text>.new(:even, 5)
  for due in 0..9 { log(edit history, due, limit, "sample {due}") }

  // Prints "the clock says that sample 0 is due, which is more than 3 from the count, 9".
  log(edit history, 0, limit, "at the wrong time") catch e { Console.print("{e}") }

  // The clock was fast, and is set back by three samples.
  log(edit history, 6, limit, "sample 6 again")

  // Prints samples 0, 2 and 4, then "6: sample 6 again", and then "missed [1]".
  for reading in history.readings() { Console.print("{reading.position}: {reading.item}") }
  Console.print("missed {history.missed()}")
}
```

**A wrong jump that's within the limit still costs readings,** since it looks like a real one. Going
back drops the readings that it passes, and going ahead blanks the slots of the positions that it
skips. So choose the smallest limit that covers your usual outages and corrections.

After a real outage that's longer than the limit, every sample is refused until you act. First make
sure of the time some other way, such as from a time server or a person. Then call `log` once with a
limit that covers the distance from the error's `count` to its `due`, and go back to your usual
limit. The same goes for a clock that really was set back that far. Don't raise the limit just
because a call failed, or it protects nothing.

**A take-back can't bring back what was overwritten.** Above, sample 8 had overwritten sample 1. At
the lower count that slot stands for position 1 again, so it's blank, and `missed` lists it. Such
blanks are all overwritten by the time that the count is back where it was. A miss overwrites too,
so taking back a long one that was made by mistake doesn't return the readings that it blanked.

Taking items back takes about as long as missing those items would.

## Sleeping
`layout.next_kept(count)` returns the next position that will be written to a slot, which may be the
count itself, or none if there will never be one. It takes a few nanoseconds. A logger can sleep
until then and lose nothing, so long as it files its sample at that position. The positions just
after it are seldom kept, so a logger that wakes a little late and goes by the clock may keep
nothing. Give it an allowance that covers how late it can wake.

```stet
import me/thinned { Count, PatchyHistory, Position }

// Files the sample that was taken on waking, when the clock said `now`. If it's late by no more
// than the allowance, it goes at the position that was slept for, or else where the clock says.
fn log_on_waking(edit history: PatchyHistory<Text>, now: Int, allowance: Count, take sample: Text) {
  next = history.layout.next_kept(history.count) else return
  if now < next { return }  // It's too early, so the caller goes back to sleep.

  position = if now - next <= allowance { next } else { now }
  history.miss(position - history.count)
  history.push(sample)
}

// A real logger would sleep until this sample is due, and then read its clock. This one always
// wakes one sample late.
fn sleep_and_read_clock(until: Position) -> Int { until + 1 }

fn main() {
  decade = 315_360_000
  allowance = 2
  var history = PatchyHistory<Text>.new(:even, 256)
  while history.layout.next_kept(history.count) is some(next) and next < decade {
    now = sleep_and_read_clock(next)
    log_on_waking(edit history, now, allowance, "sample {now}")
  }

  // Prints "256 readings, 0 missed", after waking only 2,839 times.
  Console.print("{history.readings().size} readings, {history.missed().size} missed")
}
```

**A reading's time can then be off by the allowance,** since its sample may have been taken that
much later than its position says. A wake that's later still counts as an outage, so the position
that was slept for is missed.

This logger waits for a clock that's behind to catch up, and believes one that's ahead, however far.
So if your clock can be wrong, refuse a `now` that's more than a limit past `next`, as `log` does,
or one wrong reading can blank most of the history. Don't measure that limit from the count, since a
sleep can be of any length. To take samples back after the clock is set back, call `log`.

`:recent` writes every item to a slot, so it never lets a logger sleep.

## Items stored elsewhere
If the items live somewhere else, such as in flash or in files, or are too large to copy, use a
`Layout`. It only does the arithmetic.

```stet
import me/thinned { Layout }

fn main() {
  layout = Layout { spacing: :even, capacity: 5 }

  // Prints "write item 12 to slot 3". For an item that isn't to be kept, there's no slot.
  if layout.slot_for(12) is some(slot) { Console.print("write item 12 to slot {slot}") }

  // Prints "slot 3 has item 12", which is still so after 17 items.
  if layout.position_in(3, 17) is some(position) { Console.print("slot 3 has item {position}") }
}
```

Its `places(count)` and `nearest(position, count, how_many)` return positions with their slots.

`places_between(before, after)` takes two counts and returns the slots that are now blank, each
once, with the position that it now stands for, oldest first. If the count went up, they're the
slots that the missed items would have been written to. If it went down, they're those that a
taken-back position was written to, and that are still in use. Either way, its time is bounded as a
miss's is.

### Steps that survive a crash
A slot that's ahead of the saved count or behind it is given the wrong position. So follow these
steps for every push, outage, sleep and clock that's set back. `count` is the count that's saved,
and `due` is the item's position, which may be above it, below it or the same. If there's no item,
`due` is just the new count.

1. Mark each slot in `places_between(count, due)` as blank.
2. If there's an item, and `slot_for(due)` gives it a slot, mark that slot as blank too.
3. Save the new count, which is `due + 1` if there's an item, and otherwise `due`.
4. If the item has a slot, write it there.

After a crash, there's nothing to repair and no slot is in doubt. Read the saved count, skip the
blank slots, and carry on from step 1 with whatever comes next. A crash can cost the reading in the
slot that was about to be written, besides those that were due to be blanked.

```stet
import me/thinned { Count, Layout, Position, Reading, Slot }

// Stands in for your storage, with none for a blank slot. The power fails once there are no
// writes left.
data Flash { layout: Layout, count: Count, slots: List<Text?>, writes_left: Count }
  where slots.size == layout.capacity

data PowerCut {}

fn Flash.write(edit self, slot: Slot, take item: Text?) {
  @writes_left = Count.of(@writes_left - 1) else fail PowerCut {}
  @slots[slot] = item
}

fn Flash.save_count(edit self, count: Count) {
  @writes_left = Count.of(@writes_left - 1) else fail PowerCut {}
  @count = count
}

// Moves the count to `due`, up or down, and stores the item there if there is one.
fn store(edit flash: Flash, due: Position, take item: Text?) {
  for place in flash.layout.places_between(flash.count, due) {
    flash.write(place.slot, none)
  }

  if item is none { return flash.save_count(due) }

  // The slot stays blank while the count changes, so neither count can misplace what's in it.
  slot = flash.layout.slot_for(due) else return flash.save_count(due + 1)
  flash.write(slot, none)
  flash.save_count(due + 1)
  flash.write(slot, item)
}

fn read_slot(flash: Flash, slot: Int) -> Reading<Text>? {
  position = try flash.layout.position_in(slot, flash.count)
  Reading { position, item: try flash.slots[slot] }
}

fn main() {
  layout = Layout { spacing: :even, capacity: 5 }
  var flash = Flash { layout, count: 0, slots: List.filled(5, none), writes_left: 100 }
  for due in 0..9 { store(edit flash, due, "sample {due}") }

  // The logger sleeps until 12, and the power fails part of the way through storing that sample.
  flash.writes_left = 1
  store(edit flash, 12, "sample 12") catch _ {}

  // Prints positions 0, 2, 4 and 8, each with its sample. Sample 6 was about to be overwritten.
  for place in layout.places(flash.count) {
    if read_slot(flash, place.slot) is some(reading) {
      Console.print("{reading.position}: {reading.item}")
    }
  }
}
```

Each write has to reach your storage before the next begins. One that's cut short has to leave the
old value or the new, though a slot may read as blank instead, as it can if it has a checksum. The
steps believe `due`, so if it comes from a clock, first test it against a limit, as `log` does.

If you've been writing a slot before its count, and may have crashed between the two, blank the slot
of `next_kept(count)` once before you take up these steps.

## What's proved
These hold for every spacing, capacity and count. No call panics, given arguments in their types'
ranges and enough memory.

Which positions are kept:
- They depend only on the spacing, the capacity and the count.
- Every position is kept until the buffer is full, and never more of them than its capacity.
- `:even` and `:start` keep the first position, and `:recent` keeps the newest.
- In a full buffer, every gap keeps to its limit under Spacings. For `:recent` and `:start` with
  fewer than 64 slots, that's only while the count is below capacity × 2^(capacity - 2).
- Each position goes in the slot that slot_order.stet defines. So slots that one version saved can
  be read by the next, for as long as that file is left alone.
- `next_kept` returns the first position from the count on that has a slot, or none if there isn't
  one.
- `places_between` returns just the slots that were due to be written between its two counts and are
  in use at the second, each once, with its position at that count, oldest first.

A `History` has a reading at each kept position. **In a `PatchyHistory`, any kept position may be
blank,** even the first or the newest, so the rules above don't promise a reading there.

Pushing, reading and restoring:
- Each reading is the very item that was last pushed at its position, and never one that was taken
  back. That holds after any mix of pushes, misses, take-backs and restarts.
- A push writes at most one slot and leaves the others as they were, so no item moves.
- `readings` returns every item that's in a slot, oldest first.
- `nearest` returns as many readings as were asked for, or all that there are, and leaves out none
  that's nearer.
- `restore` accepts exactly the right number of slots, and keeps what it's given. `from_history`
  keeps the layout, the count and each item.

Missing items:
- A miss adds to the count, and blanks just the slots that its items would have been written to. It
  fails only if the count would pass 2^63 - 1, and then changes nothing.
- If nothing has been taken back, the readings are exactly those of a `History` that got every item,
  less the missed ones. `missed` lists the positions of just those lost readings.
- One long miss leaves the same history as the same miss in pieces.
- A logger that sleeps until each `next_kept` ends with the readings of one that pushed every item,
  and no blanks.

Taking items back:
- A take-back lowers the count by the number that you give. It fails only if that's more than the
  count, and then changes nothing.
- It leaves exactly the readings that you had just before it, less those at or past the new count.
  An older item that had been overwritten doesn't come back, and its position is blank.
- When the count goes down, `places_between` lists exactly the slots that a take-back blanks in a
  history with no blanks.
- Afterward, `readings`, `nearest` and `missed` give no position at or past the count.
- Taking back N items, pushed or missed, and then pushing N others leaves the same history as
  pushing those others in the first place.

The programs on this page, whose claims are in examples/:
- `log` refuses a sample that's due more than the limit from the count, or before the start, and
  then changes nothing. It files any other at its position, up to the last that can be counted.
  Whatever the clock says, it only changes the slots of positions within the limit of the count.
- `log_on_waking` files a sample that's late by no more than the allowance at the position that was
  slept for, and leaves no new blank. It files a later one where the clock says, up to the last
  position that can be counted. An early one changes nothing.
- `store` never puts an item under another's position, whichever write the power fails at, and
  however many crashes came before. Each reading is one that was there, at the same position, or is
  the new item at its own. No reading is lost but those in the item's slot and in the slots that
  were due to be blanked. If the power lasts, the count moves, and an item with a slot can be read.

Where the proofs stop:
- Saving is up to you. The proofs suppose that `restore` gets the three fields as they were, and it
  can't tell whether the slots were written with that layout and count.
- The proof of `store` is about its stand-in for your storage, whose writes are made in order, and
  either whole or not at all.
- The proofs about items are checked for histories of Text, Int, F64 and one record, and not for
  every type of item.
- The rules about a whole stream cover up to 2^48 items, which is the most that a list can hold.
  What each push, miss or take-back does is proved at every count.
- The gap limit for `:recent` and `:start` is proved with its logarithm rounded down, which only
  makes it stricter. It's in spacing/gap_limit.stet.

## What's checked at run time
A capacity, count or position that's outside its type's range, such as a capacity of 0, panics in
the calling code.

## What's only tested
- That slot_order.stet itself still gives the first version's order, at 28 capacities up to 2^48
  and 40 counts up to the largest. Above 1,000 slots, the test samples them.
- That `:recent` and `:start` favor their own end with few slots, even past the count where the gap
  limit stops. At every capacity below 64 and a selection of counts up to the largest, at least half
  of the kept items are in the favored half of the stream. They're in the favored quarter once the
  count is 16 × capacity, and in the favored sixteenth at 256 × capacity.
- That they do so with 64 to 300 slots early in the stream, where the gap limit is so loose that
  even spacing would meet it. At a selection of counts up to 17 × capacity, at least half of the
  kept items are in the favored half, and three quarters once the count is 4 × capacity.
- That under `:even` and `:start`, no gap but the last is narrower than an earlier one.
- That a history has memory for exactly its capacity, even after it's restored, and a copy for no
  more than that. A list that a call returns takes memory in proportion to its own size.
- That a huge miss returns, and that short misses and sleeps don't look at each of a million slots.
  `take_back` is tested likewise.
- That `places_between` is quick if its counts are close or the buffer is small. If they're more
  than the capacity apart, either way, it looks at every slot.
- That a long take-back leaves the same history as the same one in pieces.
- That a program which says `must not panic` and `must terminate` can make every call.
- That sensors which take turns, with a history each, all keep their share of the readings.
- That this page shows the programs in examples/ as they are, and that they print what they say.
- The examples on this page of what's kept, and of how far a small buffer reaches. The timings were
  measured once, and aren't tested.
