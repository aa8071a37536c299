# Notes

## Rules that must always hold
1. Every item that I get back comes with the exact position at which I added it, after any mix of
   pushes, misses, take-backs and restarts. An old item never comes back under a missed position,
   one that I took back never comes back at all, and no reading is at or past the count.
2. I lose no reading without cause. Misses leave the readings of a history that got every item, less
   the missed ones, and a take-back leaves every earlier reading that I had. Sleeping until the next
   kept position loses none, and with GUIDE.md's sleeping logger, nor does waking late by no more
   than my allowance.
3. The same spacing, capacity and count always leave the same positions in the same slots, whatever
   the items were and whichever version saved them. That's a storage format, which slot_order.stet
   defines, and it mustn't change.
4. A kept item never moves. Adding an item writes to one slot at most.
5. The buffer never outgrows its capacity, in items or in the memory for its slots, and drops
   nothing until it's full.
6. Once the buffer is full, no gap between kept positions, blank or not, is over README.md's limit.
   Under even spacing that's 2 × count / capacity. Under recent and start spacing it depends on the
   distance from the dense end, and even a small buffer keeps at least half of its items in that
   half of the stream.
7. When I ask for the items nearest to a position, no nearer one is left out, and a blank never
   takes an item's place in the answer.
8. One long miss leaves the same history as the same miss in pieces. Taking back N items and then
   pushing N others leaves the same history as pushing those others in the first place.
9. A miss takes time that's bounded by the capacity, however long it is, and a short one costs about
   as much as that many pushes. The same goes for listing the slots that an outage or a take-back
   blanks. Taking items back takes about as long as missing those items would.
10. When the count goes down, the slots listed as blank are exactly those that taking back would
    blank in a history with no blanks.
11. GUIDE.md's `log` refuses a due position that's more than my limit from the count, either way,
    and then changes nothing.
12. If I follow GUIDE.md's steps for items stored elsewhere, no item is ever read under another's
    position, wherever a crash falls. A crash may cost the reading in the slot that was about to be
    written, besides those that were due to be blanked.

## Other rules
- Under recent spacing, the first item is overwritten like any other.
- Until the count is two or three times the capacity, recent and start spacing sometimes keep just
  what even spacing does.
- A history keeps the memory for all of its slots when items are taken back. A copy of one that
  isn't full sets aside the rest of its memory when it next fills a slot.
- There's no next kept position if it would be 2^63 - 1 or more, since no item can be pushed there.
- `nearest` takes any Int as its position, even one before the start or past the end of the stream.
- `Layout.position_in` returns none for a slot that's still empty or doesn't exist.
