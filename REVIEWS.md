# Reviews

## 2027-01-09, at 6d8853f
**No bug found.** All of this ran in separate programs that added the package as a user would.

- 151,200 random steps (runs of pushes, misses, take-backs and restarts), under each spacing at 28
  capacities from 1 to 257, against a model in Python. After each, it compared `readings`, `missed`,
  `places_between` and `nearest`, with ties, targets at both ends of Int, and `how_many` from 0 to
  the largest.
- 1,200 take-backs and retakes at random counts, around powers of two and up to 2^63 - 1.
- Types of item that the proofs leave out: Bool, u8, an empty record, optionals, a variant and lists.
- Saving the three fields as JSON and as bytes, with a blank, NaN, -0.0 and infinity among the slots.
- Times with 256 and a million slots, up to the largest counts. They agree with README.md, and a
  take-back costs no more than about the same miss. README.md's five examples print what they say.

### For the owner to decide
None of these breaks the spec, and README.md or NOTES.md names most of them, but each could hurt a
user. The worst is first.

1. **One wrong clock reading can wipe the history, in README.md's `log` example.** Push 30 days at
   one item a second into 256 slots, log one sample with a wrong `due`, and then the next with the
   right one. No call fails, and this many of the 256 readings are left, counting that last sample:

   | The clock was wrong once | `:even` | `:recent` | `:start` |
   |-|-|-|-|
   | a day ahead | 251 | 80 | 255 |
   | a year ahead | 20 | 2 | 225 |
   | reset to 0 | 1 | 1 | 1 |

   Each call does as it says, but users will copy the example. Should it refuse a large jump?
2. **A take-back loses the older items that were overwritten** (the open question in NOTES.md). Under
   `:recent` that can be the newest remaining item: with 8 slots, push 1,000 and take back 1, and 998
   is listed as missed. With 256 slots after 30 days, that happened in half of 10,000 retakes. With 5
   even slots, push 1,000 and take back 996, and only position 0 has a reading, though all four were
   pushed and would fit.
3. **`restore` can't notice a wrong layout or a stale count.** Push 0 to 16 into 5 even slots.
   Restored with a count of 16, item 16 comes back at position 2. Restored as `:recent`, item 4 comes
   back at position 12. There's no error either time.
4. **The advice on crashes under "Items stored elsewhere" doesn't cover a logger that sleeps.** With 5
   even slots and a saved count of 9, it wakes at 12, writes slot 3, and crashes before saving the
   count. `slot_for(9)` is none, so no slot seems in doubt, yet `position_in(3, 9)` calls item 12
   position 6. It's safe if it saves the count 12 before the write, or blanks `places_between` before
   it reads.
5. **Small buffers keep almost nothing from the far end.** After a decade at one item a second, 8
   `:recent` slots have nothing older than 155 days, and 8 `:start` slots nothing after day 389.
6. **Bad numbers end the program, and can't be handled.** That's a negative `how_many`, or a capacity
   of 2^48 given to `restore`, as from a damaged file.
7. **`places_between` isn't as quick as `miss` over a sleep that's longer than the capacity.** With a
   million even slots at a count of 10^15, it takes 63 ms to return nothing. That's within its stated
   bound, but README.md said that it's tested not to look at each slot then.
8. **The slots of a `PatchyHistory<Int?>` can't be saved as they are.** Stet's JSON and bytes formats
   both refuse a `List<Int??>` when the program is compiled, so such a user has to wrap the item.
