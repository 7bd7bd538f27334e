# Reviews

## 2027-01-09, at 9d7cb12 (issue 17)
I found one bug, which costs time and writes. I found no lost data, wrong total or panic.

### What I tried
- 4,000 random runs of 40 mixed updates, replacements and removals, on plans of up to about 100
  items, with ties, sizes of 0 and 1, empty sketches, odd names, and depth limits from 1 to 1,000. A
  model store knew which version of its base each delta was made from. It checked every chain after
  each write, the rules on reads, the totals, repeating a replacement's writes, and that a saved
  copy gave the same answers. All of them passed.
- Replacing every item by unrelated content, forwards, backwards and at random, in histories, in
  tiles that share a template, and in identical tiles (up to 30,000 of each). Keeping only the last N
  drafts, and keeping the newest whole in a plan of 100,000.
- Changing only `candidates` or `max_depth`, and comparing sizes and times.
- A saved plan cut at every byte (always refused), README.md's example from a new project, and the
  demo.

### Bug 1: going through a family of lookalikes in order rewrites the family over and over
The options are the defaults. In each case the caller goes through the items in the order that they
were listed, which is the usual way to render tiles again or to expire old builds.

**a. No reads.** Plan 4,000 items named "0" to "3999", all of 3,200 bytes and with one sketch, where
every delta measures 8. Replace "0", "1", "2" and so on, each by an item with a second, unrelated
sketch, which they all share.
- Right: about 4,000 writes, or a few times that. The same replacements from "3999" down take 4,067
  writes and 32,380 measurements, and end at the same stored size.
- Seen: **423,056 writes and 3,384,404 measurements.** Every 19th call ("18", "37", "56" and so on)
  rewrites all of the items that haven't been replaced yet. It grows as the square: 26,821 writes
  for 1,000 items, and 106,265 for 2,000. With 100,000 items it's every 5,560th call, and 952,536
  writes.
- The items needn't be identical. I put 4,000 texts of 13 KB that differ only in a last line, "built
  000123", through the demo's `Store.replace`, and got the same 423,056 writes. That took 70 seconds
  on the in-memory drive, against 11 backwards. A real store has to make each write durable.
- `remove` does it too: 419,056 repairs in order, against 67 backwards. Keeping the last 4,000 of
  these items, by adding one and removing the oldest 5,000 times, took 1,057,000 writes.

**b. Listed by popularity.** Plan 10,000 items of 100,000 bytes with one sketch, where every delta
measures 300, and item `at` has `900 * (10_000 - at) / 10_000` reads. Replace them in order as above,
keeping their reads.
- Right: backwards, it takes 10,000 writes, 79,964 measurements and 0.15 seconds, and ends at the
  same stored size.
- Seen: **18,011,701 writes, 144,093,558 measurements and 90 seconds,** with a `measure` that only
  returns a constant. With `900 / (at + 1)` reads, it's 1,540,893 writes. Removing them is the same.

Why it's wrong: the ticket says that a replacement should be cheap, and that its time doesn't go
with the whole plan. NOTES.md warns that replacing a much-used base isn't cheap, and that would
explain rewriting the family once. Here the caller replaces each item once, and the plan's own
repairs have each one rewritten 100 to 1,800 times on average, for no saving. Histories and tiles
whose deltas differ in size took about two writes a replacement, in any order.

### For the owner to decide
README.md or NOTES.md names the first three, and I saw each of them.
1. **A replacement with two writes can take time for the whole plan.** With "0" whole, "1" as a delta
   from it, and all the rest as deltas from "1", replacing "0" took 29 ms for 10,000 items and 315 ms
   for 100,000. README.md allows time for an item's relatives, but the ticket makes no exception.
2. **A replacement can leave a popular item too deep, and doesn't say so.** Items have 1,000 bytes.
   x, y and z are each 10 from r, and p, with 4 reads, is 50 from y. Replace r, with only x→z 10 and
   z→y 10. Then p is at depth 3, where its reads cost 1,200 and its delta saves 950.
3. **A damaged plan usually loads.** Of the 13,488 one-bit flips of a saved plan of three items,
   12,593 loaded, and 19 of those had different entries. The demo's store keeps no checksum, though
   README.md advises one.
4. **With few `candidates`, a new plan is far larger than one that's grown by updates.** For
   README.md's history of 1,000 drafts at a depth limit of 10, `plan` gave 1,058,464 bytes with 1
   candidate, 450,784 with 2 and 175,264 with 3. Updates of one draft at a time gave 320,288, 97,056
   and 96,800. README.md's sizes only hold near the default of 8, and it doesn't say so.
