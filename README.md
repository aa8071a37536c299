# thinned
This package keeps a well-spread selection from an endless stream, in a buffer of a fixed size. It
stores the items and one count, and no timestamps. Each item's position in the stream is worked out
from the count, so a logger can run for an hour or a decade in the same few hundred slots.

## Which type to use
- Use a **`History`** if you get every item of the stream, and keep the items in memory.
- Use a **`PatchyHistory`** if items can be missed or taken back, as when the power fails, the
  logger sleeps or the clock is set back. A kept position that has no item is called a blank.
- Use a **`Layout`** if the items are stored elsewhere, such as in flash or in files. It only works
  out which position goes in which slot.

## Keeping a history
Add the package to your program with `stet add PATH/TO/THIS/FOLDER me/thinned`. Choose a spacing and
a capacity, and push every item. Positions start at 0, and a reading is an item with its position.

```stet
import me/thinned { History }

fn main() {
  var history = History<Text>.new(:even, 5)
  for n in 0..17 { history.push("sample {n}") }

  // Prints positions 0, 4, 8, 12 and 16, each with its sample.
  for reading in history.readings() { Console.print("{reading.position}: {reading.item}") }

  // Prints sample 8, and then sample 4.
  for reading in history.nearest(7, 2) { Console.print(reading.item) }
}
```

To survive a restart, save the history's `layout`, `count` and `slots`, and pass them to `restore`.
It can't tell whether the slots were written with that layout and count, so save them together.

[GUIDE.md](GUIDE.md) lists every call, and has programs for [outages](GUIDE.md#missing-items),
[a clock that's set back](GUIDE.md#taking-items-back), [sleeping](GUIDE.md#sleeping) and
[items stored elsewhere](GUIDE.md#items-stored-elsewhere). demo/main.stet compares the spacings.

## Spacings
| Spacing | Always keeps | What 8 slots hold after 1,000 items |
|-|-|-|
| `:even` | the first item | 0 128 256 384 512 640 768 896 |
| `:recent` | the newest item | 512 896 960 976 984 992 996 999 |
| `:start` | the first item | 0 4 8 16 32 64 128 512 |

Nothing is dropped until the buffer is full. From then on, there's a limit on each gap, which is the
distance from one kept position to the next or to an end of the stream.

- Under `:even`, a gap is less than **2 × count / capacity**.
- Under `:recent` and `:start`, it's at most
  4 × (log2(count / capacity) + 2) × max(1, distance / capacity), where the distance is from the
  dense end of the stream to the gap. With fewer than 64 slots, that only holds while the count is
  below capacity × 2^(capacity - 2).

The table and these limits are about kept positions. In a `PatchyHistory` any of those may be blank,
so the readings can be farther apart, and even the first or the newest can be missing.

## What to watch for
- **A short cycle can end up being seen at only one point.** If sensors take turns,
  [give each its own history](GUIDE.md#streams-with-a-cycle).
- **`:recent` and `:start` can keep nothing from much of the far end.** The guide has a
  [table of their reach](GUIDE.md#how-far-a-buffer-reaches), but it's for day 3,650 alone, and other
  days can be worse.
- **One wrong clock reading can wipe a history.** Don't give `miss` or `take_back` a number straight
  from a clock, but [test it against a limit](GUIDE.md#taking-items-back) first.
- **`nearest` and `missed` need about 30 bytes a slot while they run,** which can be many times the
  history's own memory.
- **A number that's outside its type's range panics in your call,** as a capacity of 0 does. That's
  checked at run time. A capacity that doesn't fit in memory ends the program.

## What's proved
These hold for every spacing, capacity and count. No call panics, given arguments in their types'
ranges and enough memory.

- **Positions.** The kept positions depend only on the spacing, the capacity and the count. Every
  position is kept until the buffer is full, and never more than its capacity. `:even` and `:start`
  keep the first, `:recent` keeps the newest, and every gap keeps to its limit. Each position goes
  in the slot that slot_order.stet defines, so saved slots stay readable while that file is left
  alone.
- **Readings.** After any mix of pushes, misses, take-backs and restarts, each reading is the item
  that was last pushed at its position, and never one that was taken back. A push writes at most one
  slot, so no item moves. `readings` returns every kept item, oldest first. `nearest` returns as
  many as were asked for, or all that there are, and leaves out none that's nearer.
- **Restarts.** `restore` accepts exactly the right number of slots, and keeps what it's given.
  `from_history` keeps the layout, the count and each item.
- **Misses.** If nothing has been taken back, the readings are those of a `History` that got every
  item, less the missed ones, whose positions `missed` lists. One long miss leaves the same history
  as the same miss in pieces. A miss fails only if the count would pass 2^63 - 1, and then changes
  nothing.
- **Sleeps.** `next_kept` returns the first position from the count on that has a slot, if there is
  one. A logger that sleeps until each of those ends with the readings of one that never slept.
- **Take-backs.** A take-back leaves exactly the readings that were below the new count, and no call
  then gives a position at or past it. An item that had been overwritten doesn't come back. Taking
  back N items and pushing N others leaves the same history as pushing only the others. A take-back
  fails only if it's of more than the count, and then changes nothing.
- **Slots to blank.** `places_between` lists just the slots that a miss or a take-back would blank
  in a history with no blanks, each once, with the position that it now stands for, oldest first.

The guide's three loggers are proved too.
- `log` refuses a sample that's due more than its limit from the count, or before the start, and
  then changes nothing. It files any other that can be counted, and only changes the slots of
  positions within the limit.
- `log_on_waking` files a sample that's late by no more than its allowance at the position that was
  slept for, and leaves no new blank. It files a later one where the clock says, if that can be
  counted. An early one changes nothing.
- `store` never puts an item under another's position, wherever and however often the power fails.
  It can only lose the readings in the item's slot and in those that were due to be blanked. If the
  power lasts, the count moves, and an item that has a slot can be read.

The proofs have these limits.
- They suppose that `restore` gets the three fields as they were, and that `store`'s writes are made
  in order, and either whole or not at all.
- Those about items are checked for Text, Int, F64 and one record, and not for every type of item.
- Those about a whole stream cover up to 2^48 items, which is the most that a list can hold. What
  each push, miss or take-back does is proved at every count.

## What's only tested
- slot_order.stet still gives the first version's order, at a selection of capacities and counts.
- `:recent` and `:start` keep at least half of their items in the favored half of the stream, even
  where the gap limit is loose or doesn't hold. That's tested at a selection of counts for every
  capacity below 64, and early in the stream for those up to 300.
- Under `:even` and `:start`, no gap but the last is narrower than an earlier one.
- A history has memory for exactly its capacity, and a copy for no more than that. A list that a
  call returns takes memory in proportion to its own size.
- A huge miss or take-back returns, and a short one or a sleep doesn't look at every slot.
  `places_between` is quick if its counts are close or the buffer is small.
- A long take-back leaves the same history as the same one in pieces.
- Sensors that take turns, with a history each, all keep their share of the readings.
- A program that says `must not panic` and `must terminate` can make every call.
- The programs here and in the guide are those in examples/, and print what they say. The examples
  of what's kept, and of how far a buffer reaches, are right.

The timings, and the 30 bytes a slot, were measured by hand and aren't tested.
