# Notes

## Open questions
- Should README.md's sleeping logger take a limit, as its other logger does? A sample that's later
  than the allowance is to go where the clock says, and no limit was given, so it has none. One
  clock reading that's far ahead therefore blanks readings, and it then sleeps until the clock gets
  there. README.md warns of that, and says what test to add.

## Rules that must always hold
1. Every item that I get back comes with the exact position at which I added it, even after I
   save and restore the history.
2. The same spacing, capacity and count always leave the same positions in the same slots, whatever
   the items were.
3. A kept item never moves. Adding an item writes to one slot at most.
4. The buffer never outgrows its capacity, in items or in the memory for its slots, and drops
   nothing until it's full.
5. Under even spacing, no gap is more than 2 × count / capacity once the buffer is full. Here and in
   rule 7, a blank counts as a kept position.
6. When I ask for the items nearest to a position, no nearer one is left out, and a blank never
   takes an item's place in the answer.
7. Under recent and start spacing, no gap is over README.md's limit for its distance from the dense
   end, and even a small buffer keeps at least half of its items in that half of the stream.
8. Slots that I saved with one version mean the same in the next. Which position is in which slot is
   a storage format, which slot_order.stet defines, and it mustn't change.
9. After any mix of pushes, misses and restarts, my readings are exactly those of a history that got
   every item, less the ones that I missed. An old item never comes back under a missed position.
10. One long miss leaves the same history as the same miss in pieces.
11. Sleeping until the next kept position never loses a reading. With README.md's sleeping logger,
    nor does waking late by no more than my allowance.
12. A miss takes time that's bounded by the capacity, however long it is, and a short one costs
    about as much as that many pushes. The same goes for listing the slots that an outage or a
    take-back blanks. Taking items back takes about as long as missing those items would.
13. After I take items back, no reading has a position at or past the count. I keep every earlier
    reading that I had, and an item that I took back never comes back under any position.
14. Taking back N items and then pushing N others leaves the same history as pushing those others
    in the first place.
15. When the count goes down, the slots listed as blank are exactly those that taking back would
    blank in a history with no blanks.
16. README.md's logger refuses a due position that's more than my limit from the count, either way,
    and then changes nothing.
17. If I follow README.md's steps for items stored elsewhere, no item is ever read under another's
    position, wherever a crash falls. A crash may cost the reading in the slot that was about to be
    written, besides those that were due to be blanked.

## Other rules
- Under even and start spacing, the latest items are thinned first, so a gap is never narrower than
  an earlier one. The gap after the last kept item is the exception, as it's still growing.
- Under recent spacing, the first item is overwritten like any other.
- Until the count is two or three times the capacity, recent and start spacing sometimes keep just
  what even spacing does.
- A copy of a history that isn't full sets aside the rest of its memory when it next fills a slot.
- Missing no items succeeds even at the largest count.
- A take-back isn't refused for what its items or misses overwrote. That stays gone, and its
  position is listed as missed, even at a count below the capacity.
- Taking back more items than the count fails, and changes nothing.
- A history keeps the memory for all of its slots when items are taken back.
- There's no next kept position if it would be 2^63 - 1 or more, since no item can be pushed there.
- `nearest` takes any Int as its position, even one before the start or past the end of the stream.
- `Layout.position_in` returns none for a slot that's still empty or doesn't exist.
