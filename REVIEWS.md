# Reviews

## 2027-01-09, at 6d8853f
**No bug found.** All of this ran in separate programs that added the package as a user would.

- 151,200 random steps (runs of pushes, misses, take-backs and restarts), under each spacing at 28
  capacities from 1 to 257, against a model in Python. After each, it compared `readings`, `missed`,
  `places_between` and `nearest`, with ties, targets at both ends of Int, and `how_many` from 0 to
  the largest.
- 1,200 take-backs and retakes at random counts, around powers of two and up to 2^63 - 1.
- Types of item that the proofs leave out: Bool, u8, an empty record, optionals, a variant and lists.
- Saving the three fields as JSON and as bytes, with a blank, NaN, -0.0 and infinity among the slots.
- Times with 256 and a million slots, up to the largest counts. They agree with README.md, and a
  take-back costs no more than about the same miss. README.md's five examples print what they say.

### For the owner to decide
None of these breaks the spec, and README.md or NOTES.md names most of them, but each could hurt a
user. The worst is first.

1. **One wrong clock reading can wipe the history, in README.md's `log` example.** Push 30 days at
   one item a second into 256 slots, log one sample with a wrong `due`, and then the next with the
   right one. No call fails, and this many of the 256 readings are left, counting that last sample:

   | The clock was wrong once | `:even` | `:recent` | `:start` |
   |-|-|-|-|
   | a day ahead | 251 | 80 | 255 |
   | a year ahead | 20 | 2 | 225 |
   | reset to 0 | 1 | 1 | 1 |

   Each call does as it says, but users will copy the example. Should it refuse a large jump?
2. **A take-back loses the older items that were overwritten** (the open question in NOTES.md). Under
   `:recent` that can be the newest remaining item: with 8 slots, push 1,000 and take back 1, and 998
   is listed as missed. With 256 slots after 30 days, that happened in half of 10,000 retakes. With 5
   even slots, push 1,000 and take back 996, and only position 0 has a reading, though all four were
   pushed and would fit.
3. **`restore` can't notice a wrong layout or a stale count.** Push 0 to 16 into 5 even slots.
   Restored with a count of 16, item 16 comes back at position 2. Restored as `:recent`, item 4 comes
   back at position 12. There's no error either time.
4. **The advice on crashes under "Items stored elsewhere" doesn't cover a logger that sleeps.** With 5
   even slots and a saved count of 9, it wakes at 12, writes slot 3, and crashes before saving the
   count. `slot_for(9)` is none, so no slot seems in doubt, yet `position_in(3, 9)` calls item 12
   position 6. It's safe if it saves the count 12 before the write, or blanks `places_between` before
   it reads.
5. **Small buffers keep almost nothing from the far end.** After a decade at one item a second, 8
   `:recent` slots have nothing older than 155 days, and 8 `:start` slots nothing after day 389.
6. **Bad numbers end the program, and can't be handled.** That's a negative `how_many`, or a capacity
   of 2^48 given to `restore`, as from a damaged file.
7. **`places_between` isn't as quick as `miss` over a sleep that's longer than the capacity.** With a
   million even slots at a count of 10^15, it takes 63 ms to return nothing. That's within its stated
   bound, but README.md said that it's tested not to look at each slot then.
8. **The slots of a `PatchyHistory<Int?>` can't be saved as they are.** Stet's JSON and bytes formats
   both refuse a `List<Int??>` when the program is compiled, so such a user has to wrap the item.

## 2027-01-09, at be9be09
**No bug found.** This review looked where the one above didn't.

- README.md's only-tested rules on favoring an end and on the order of gaps, in 5.7 million cases.
  That's every count up to 300 × capacity below 64 slots, up to 17 × capacity to 300 slots, and up to
  5 × capacity to 520, with random counts up to 2^63 - 1 for each.
- A caller built natively, as JavaScript and as Wasm. All three printed the same over 11,760 steps,
  at counts around 2^31, 2^32, 2^53 and 2^63.
- Items that can't be copied and have a cleanup. Over 31,500 pushes, misses and take-backs, each was
  dropped once, as it left its slot or was refused. Also items of 1 MB, and histories in a history.
- The tests and demos of three earlier versions, which all pass against today's code.
- Saved JSON that's cut short, has too many or too few slots, or has a spacing, capacity or count
  that's out of range. Each is refused with a clear message.
- A search for the slowest count, at 15 capacities. The worst `places` took 0.1 s for a million slots.
- `stet release` of the package, and `stet prove deps` in a user's program. Both pass.

### For the owner to decide
These are in addition to the list above, and none breaks the spec. The worst is first.

1. **A sleeping logger that wakes one item late keeps nothing.** Follow README.md's Sleeping example
   for 30 days at one item a second, but set the count by the clock, and wake at `next + 1` each time.
   Under `:even` and `:start`, every push succeeds and there are no readings. One late wake costs
   two: push 0 to 12 into 5 even slots, miss 4 and push 17. Item 17 is dropped, item 2 is blanked for
   position 16, and 0, 4, 8 and 12 are left. README.md could say to push a late sample at `next`.
2. **A stream with a short cycle can be seen at only one point of it.** Kept positions are multiples
   of ever larger powers of two, and README.md doesn't warn of what follows. Push two sensors in turn
   into 256 even slots, and after 511 items none of the second's is left. Miss every fourth item for
   a day, starting with position 0, and there are no readings, though 64,800 were pushed. Starting
   with position 1, 2 or 3 leaves all 256.
3. **README.md doesn't tell a `Layout` user what to do when the clock is set back.** With 5 even
   slots and a count that goes from 7 to 6, `places_between(7, 6)` returns nothing, as documented,
   and `position_in(3, 6)` then calls item 6 position 3. The slots to blank are those of
   `places_between(6, 7)`, with the lower count first.
4. **Asking for one reading can need many times the history's memory.** A program with a
   `PatchyHistory<u8>` of 4 million slots peaks at 13 MB, and at 131 MB if it calls `nearest` once, or
   `missed` with nothing missed. That's about 30 bytes a slot while the call runs. README.md gives
   the time of such calls and the size of their answers, but not this.
5. **Large buffers can miss much of the far end too.** README.md's table is for day 3,650 alone. On
   day 971, 64 `:recent` slots have nothing from the first 388 days, which is 40% of the stream. On
   day 1,165, 64 `:start` slots have nothing from the last third. With 256 slots it's up to 12%.
