# Notes

## Open questions
- May a release make my programs run `stet accept` once more? The plan's two caches can only be
  declared in the same way if it may. Any change to their fields stops the build of a program that
  has recorded a saved plan, until I vouch for it, though the bytes are the same. My programs have
  to build unchanged, so for now `Branches` keeps its flag, while the index is optional.

## Rules that always hold
1. **Chains.** In a plan, every item leads back to a whole copy, within the depth limit and without
   a cycle.
2. **Differences.** An item is stored as a difference only if I measured that pair, and the
   difference is smaller than the whole item. None is left on content that it wasn't made from.
3. **Totals.** The totals that I'm told are exact.
4. **Stopping.** Wherever I stop among the writes of a removal, an update or a replacement, every
   item in my store can be rebuilt within the depth limit, and that stays true as I carry on as
   README.md says. A replaced item has either its old content or its new, and has the new once I've
   carried on. Only a move to a wholly new plan may go over the limit, and then by no more than the
   limit again.
5. **Failing.** A removal, an update or a replacement that fails changes nothing. A replacement
   fails only for a name that isn't in the plan, sizes whose total would be too large, or a failed
   measurement.
6. **Measuring.** One call measures at most `candidates` likely bases for an item, and no pair
   twice. An update measures at most `candidates` times (new items + counts given + allowance), and
   with an allowance of 0, only its new items are targets.
7. **Reads.** A popular item is near a whole copy, so that its reads cost no more than its
   difference saves. That holds for every item of a new plan, for an update's new items, and for a
   replaced item. It holds for an item whose count I gave if any allowance is left over.
8. **An update's writes** are all that changes in how items are stored. A new item has one. An old
   item has one only if its base changes or it becomes whole, and no more old items have one than I
   allowed. An allowance never gives a higher sum of stored size and priced reads than an allowance
   of 0.
9. **A replacement's writes** first repair the item's dependents, as in a removal, and none of those
   moves onto the new content. The item then has one write, even if its base and size come out the
   same, and keeps its place in my order. Nothing is rewritten just to save space.
10. **Lookalikes.** Removing or replacing each item of a family of lookalikes once, in my order,
    backwards or shuffled, takes at most 10 writes an item on average, at any size of family. So
    does keeping only the last ones. An order that always picks the most-used base may cost more.
11. **Time.** An allowance that isn't spent costs no time for the rest of the family, so adding
    twice as many lookalikes takes about twice as long. A batch of thousands of versions takes
    seconds, at any depth limit.

## Other rules
- The same items in the same order, with the same options and measurements, give the same plan.
- Names are compared exactly, byte for byte.
- A measurement of an item against itself, or one that's no smaller than its target, is never used.
  So to decline a pair, return the target's size or more. If a pair is given twice, the smaller
  size counts.
- Items are shortlisted together only if their sketches overlap, which takes a shared run of about
  16 bytes or a shared start, or else chance, which is likelier for many items or large ones. An
  empty item is never shortlisted.
- With a depth limit of 0, or with `candidates` at 0, nothing is measured.
- An orphan, which is an item that was a difference from a removed or replaced one, takes its new
  base only from that item's ancestors and the other orphans.
- With more than 8 orphans, those in the middle third of my order are preferred as the new base,
  unless one has more reads than the removed item. Each is then measured against at most half of the
  orphans and ancestors, or 8 if that's more, however high `candidates` is.
- A removal may free a negative number of bytes.
- An update may also measure an item against the ancestors of its closest match, and that match's
  whole copy against the item, whatever their sketches say.
- To leave depth for later items, an update may store a new item whole. For the same reason, an old
  whole copy prefers an old base to a new one that has reads, unless that takes a quarter of its
  size more.
- An update never makes an item's chain longer if its reads would then cost more than its
  difference saves.
- An allowance with no new items and no counts does nothing.
- A replaced item's new base may be a former orphan. Its old base has no special claim, and among
  items that look the same, those nearest to it in my order are measured.
- A replacement always counts as new content, even if its size and sketch are the same as before.
