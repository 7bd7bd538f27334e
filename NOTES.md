# Notes

## Open questions
None.

## Rules that always hold
1. In a plan, every item leads back to a whole copy, within the depth limit and without a cycle.
2. An item is stored as a difference only if I measured that pair, and the difference is smaller
   than the whole item.
3. The totals that I'm told are exact.
4. Removing or replacing an item never strands another, even if I stop partway through the repairs,
   and then carry on as README.md says. No difference is left on content that it wasn't made from.
5. I'm only asked to measure a few likely pairs for each item, and no pair twice in one call.
6. A popular item is near a whole copy: in a new plan, no item's reads cost more than its
   difference saves.
7. A removal, an update or a replacement that fails changes nothing.
8. After each write of an update or a replacement, every item in my store can be rebuilt within the
   depth limit, even if I stop there, and then carry on as README.md says. Only a move to a wholly
   new plan may go over the limit, and then by no more than the limit again.
9. An update never rewrites more old items than I allowed, and its writes are all that changes in
   how items are stored. A new item has one write. An old one has one only if its base changes or
   it becomes whole.
10. An update measures at most `candidates` times (new items + counts given + allowance). With an
    allowance of 0, only new items are targets.
11. After an update, no new item's reads cost more than its difference saves. If any allowance is
    left over, nor do those of an item whose count I gave.
12. An allowance never gives a higher sum of stored size and priced reads than an allowance of 0.
13. Wherever I stop during a replacement, my store has the item, with either its old content or its
    new. Once I've carried on, it has the new.
14. A replaced item keeps its place in my order, and has one write, even if its base and size come
    out the same. Its reads cost no more than its difference saves. Nothing is rewritten just to
    save space.
15. A replacement fails only for a name that isn't in the plan, sizes whose total would be too
    large, or a failed measurement.
16. A replaced item's dependents are repaired as in a removal, before its own write, and none moves
    back onto the new content. So replacing a much-used base isn't cheap.
17. Removing or replacing each item of a family of lookalikes once, in my order, backwards or
    shuffled, takes at most 10 writes an item on average, at any size of family. So does keeping
    only the last ones. An order that always picks the most-used base may cost more.
18. An allowance that isn't spent costs no time for the rest of the family, so adding twice as many
    lookalikes takes about twice as long.
19. A batch of thousands of versions takes seconds, at any depth limit.

## Other rules
- I set the price of a shorter chain, in bytes for each difference that a read has to apply, and
  say how often each item is read.
- A removal or a replacement repairs only the items that were stored as differences from that one
  (its orphans), though a new plan might be smaller. So a popular item further down may end up so
  deep that its reads cost more than its difference saves.
- The search runs until no move helps, with no cap on its rounds, though that takes quadratic time
  on contrived measurements.
- Loading a plan only checks the rules, and doesn't detect damage, so a flipped bit can give
  another valid plan.
- The same items in the same order, with the same options and measurements, give the same plan.
  It makes the same repairs and writes, in the same order, whether or not it has been saved and
  loaded.
- `entries` lists items by depth, and then in the order that I gave them.
- Names are compared exactly, byte for byte.
- A measurement of an item against itself, or one that's no smaller than its target, is never used.
  So to decline a pair, return the target's size or more. If a pair is given twice, the smaller
  size counts.
- Items are shortlisted together only if their sketches overlap, which takes a shared run of about
  16 bytes or a shared start, or else chance, which is likelier for many items or large ones. An
  empty item is never shortlisted.
- With a depth limit of 0, nothing is measured.
- An orphan's new base is one of the removed item's ancestors or another orphan. The removed item's
  own base is always measured, unless `candidates` is 0.
- With more than 8 orphans, those in the middle third of my order are preferred as the new base,
  unless one has more reads than the removed item. Each is then measured against at most half of the
  orphans and ancestors, or 8 if that's more, however high `candidates` is.
- A removal may free a negative number of bytes, and may make the chains of an orphan and its
  descendants longer, within the depth limit.
- An update may also measure an item against the ancestors of its closest match, and that match's
  whole copy against the item, whatever their sketches say.
- An update may pass over the smallest difference, or store an item whole, to leave depth for later
  items. For the same reason, an old whole copy prefers an old base to a new one that has reads,
  unless that takes a quarter of its size more.
- An update never makes an item's chain longer if its reads would then cost more than its
  difference saves.
- An update refuses a count for one of its own new items, as an unknown name.
- An update only looks near its new items and those whose counts were given. So an allowance with no
  new items and no counts does nothing.
- A replaced item's base is chosen as for an update's new item, and may be a former orphan. Its old
  base has no special claim, and among items that look the same, those nearest to it in my order are
  measured.
- A replacement always counts as new content, even if its size and sketch are the same as before.
