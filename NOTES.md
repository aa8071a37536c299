# Notes

## Open questions
- SPEC.md doesn't say what "those nearest to any position" are. Here the caller says how many it
  wants, and gets them nearest first.
- SPEC.md leaves the multiple for even spacing open. Here it's 2.
- SPEC.md doesn't say how much denser the recent past or the start should be. Here gaps grow in
  proportion to the distance from that end, so each doubling of the distance gets a similar share
  of the slots. The difference starts slowly: until the count is two or three times the capacity,
  recent and start spacing sometimes keep just what even spacing does.
- SPEC.md doesn't say how far a very small buffer should reach. After a decade at one item a second,
  8 slots hold only the last 155 days under recent spacing, and only the first 389 under start
  spacing. Reaching further would change the storage format. The alternative is to refuse those
  spacings below 64 slots.
- SPEC.md doesn't say what happens when a capacity doesn't fit in memory. Here `new` and `restore`
  set it all aside at once, and the program ends there, even if the capacity came from a damaged
  file. The alternative is a limit that the caller passes to `restore`, which would then fail.

## Rules that must always hold
1. Every item that I get back comes with the exact position at which I added it, even after I
   save and restore the history.
2. The same spacing, capacity and count always leave the same positions in the same slots, whatever
   the items were.
3. A kept item never moves. Adding an item writes to one slot at most.
4. The buffer never outgrows its capacity, in items or in the memory for its slots, and drops nothing
   until it's full.
5. Under even spacing, no gap is more than 2 × count / capacity once the buffer is full.
6. When I ask for the items nearest to a position, no nearer one is left out.
7. Under recent and start spacing, no gap is over README.md's limit for its distance from the dense
   end, and even a small buffer keeps at least half of its items in that half of the stream.
8. Slots that I saved with one version mean the same in the next. Which position is in which slot is
   a storage format, which slot_order.stet defines, and it mustn't change.

## Other rules
- Under even and start spacing, the latest items are thinned first, so a gap is never narrower than
  an earlier one. The gap after the last kept item is the exception, as it's still growing.
- Under recent spacing, the first item is overwritten like any other.
- A copy of a history that isn't full sets aside the rest of its memory at its next push.
- `nearest` takes any Int as its position, even one before the start or past the end of the stream.
- `Layout.position_in` returns none for a slot that's still empty or doesn't exist.
