# Notes

## Open questions
- SPEC.md doesn't say how much space a shorter chain is worth. Here the caller sets the price, in
  bytes for each difference that a read has to apply, and says how often each item is read.
- SPEC.md doesn't say how far repairs may reach. Here a removal rewrites only the items that were
  stored as differences from the removed one, though a new plan might be smaller. So a popular item
  further down may end up so deep that its reads cost more than its difference saves.
- Does SPEC.md's depth limit hold while a store moves to a new plan? Here it doesn't: until the move
  is finished, a chain may be up to twice the limit. Storing each changed item whole first would
  keep the limit, but would write those items twice, and need the room for them.
- SPEC.md doesn't say how long planning may take. Here the search runs until no move helps, which
  takes quadratic time on contrived measurements. A cap on its rounds would bound that, but rule 6
  would then not always hold.
- Should loading a plan detect damage? Here it only checks the rules, so a flipped bit can give
  another valid plan. A checksum would catch that, but would change the saved format.

## Rules that always hold
1. In a plan, every item leads back to a whole copy, within the depth limit and without a cycle.
2. An item is stored as a difference only if I measured that pair, and the difference is smaller
   than the whole item.
3. The totals that I'm told are exact.
4. Removing an item never strands another, even if I stop partway through the repairs, and then
   carry on as README.md says.
5. I'm only asked to measure a few likely pairs for each item, and no pair twice in one call.
6. A popular item is near a whole copy: in a new plan, no item's reads cost more than its
   difference saves.
7. A removal that fails changes nothing.

## Other rules
- The same items in the same order, with the same options and measurements, give the same plan.
  It makes the same repairs, in the same order, whether or not it has been saved and loaded.
- `entries` lists items by depth, and then in the order that I gave them.
- Names are compared exactly, byte for byte.
- A measurement of an item against itself, or one that's no smaller than its target, is never used.
  So to decline a pair, return the target's size or more. If a pair is given twice, the smaller
  size counts.
- Items are shortlisted together only if their sketches overlap, which takes a shared run of about
  16 bytes or a shared start, or else chance, which is likelier for many items or large ones. An
  empty item is never shortlisted.
- With a depth limit of 0, nothing is measured.
- An orphan's new base is one of the removed item's ancestors or another orphan. The removed item's
  own base is always measured, unless `candidates` is 0.
- A removal may free a negative number of bytes, and may make the chains of an orphan and its
  descendants longer, within the depth limit.
