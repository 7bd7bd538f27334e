# Reviews

## 2027-01-09, at 9d7cb12 (issue 17)
I found one bug, which costs time and writes. I found no lost data, wrong total or panic.

### What I tried
- 4,000 random runs of 40 mixed updates, replacements and removals, on plans of up to about 100
  items, with ties, sizes of 0 and 1, empty sketches, odd names, and depth limits from 1 to 1,000. A
  model store knew which version of its base each delta was made from. It checked every chain after
  each write, the rules on reads, the totals, repeating a replacement's writes, and that a saved
  copy gave the same answers. All of them passed.
- Replacing every item by unrelated content, forwards, backwards and at random, in histories, in
  tiles that share a template, and in identical tiles (up to 30,000 of each). Keeping only the last N
  drafts, and keeping the newest whole in a plan of 100,000.
- Changing only `candidates` or `max_depth`, and comparing sizes and times.
- A saved plan cut at every byte (always refused), README.md's example from a new project, and the
  demo.

### Bug 1: going through a family of lookalikes in order rewrites the family over and over
The options are the defaults. In each case the caller goes through the items in the order that they
were listed, which is the usual way to render tiles again or to expire old builds.

**a. No reads.** Plan 4,000 items named "0" to "3999", all of 3,200 bytes and with one sketch, where
every delta measures 8. Replace "0", "1", "2" and so on, each by an item with a second, unrelated
sketch, which they all share.
- Right: about 4,000 writes, or a few times that. The same replacements from "3999" down take 4,067
  writes and 32,380 measurements, and end at the same stored size.
- Seen: **423,056 writes and 3,384,404 measurements.** Every 19th call ("18", "37", "56" and so on)
  rewrites all of the items that haven't been replaced yet. It grows as the square: 26,821 writes
  for 1,000 items, and 106,265 for 2,000. With 100,000 items it's every 5,560th call, and 952,536
  writes.
- The items needn't be identical. I put 4,000 texts of 13 KB that differ only in a last line, "built
  000123", through the demo's `Store.replace`, and got the same 423,056 writes. That took 70 seconds
  on the in-memory drive, against 11 backwards. A real store has to make each write durable.
- `remove` does it too: 419,056 repairs in order, against 67 backwards. Keeping the last 4,000 of
  these items, by adding one and removing the oldest 5,000 times, took 1,057,000 writes.

**b. Listed by popularity.** Plan 10,000 items of 100,000 bytes with one sketch, where every delta
measures 300, and item `at` has `900 * (10_000 - at) / 10_000` reads. Replace them in order as above,
keeping their reads.
- Right: backwards, it takes 10,000 writes, 79,964 measurements and 0.15 seconds, and ends at the
  same stored size.
- Seen: **18,011,701 writes, 144,093,558 measurements and 90 seconds,** with a `measure` that only
  returns a constant. With `900 / (at + 1)` reads, it's 1,540,893 writes. Removing them is the same.

Why it's wrong: the ticket says that a replacement should be cheap, and that its time doesn't go
with the whole plan. NOTES.md warns that replacing a much-used base isn't cheap, and that would
explain rewriting the family once. Here the caller replaces each item once, and the plan's own
repairs have each one rewritten 100 to 1,800 times on average, for no saving. Histories and tiles
whose deltas differ in size took about two writes a replacement, in any order.

### For the owner to decide
README.md or NOTES.md names the first three, and I saw each of them.
1. **A replacement with two writes can take time for the whole plan.** With "0" whole, "1" as a delta
   from it, and all the rest as deltas from "1", replacing "0" took 29 ms for 10,000 items and 315 ms
   for 100,000. README.md allows time for an item's relatives, but the ticket makes no exception.
2. **A replacement can leave a popular item too deep, and doesn't say so.** Items have 1,000 bytes.
   x, y and z are each 10 from r, and p, with 4 reads, is 50 from y. Replace r, with only x→z 10 and
   z→y 10. Then p is at depth 3, where its reads cost 1,200 and its delta saves 950.
3. **A damaged plan usually loads.** Of the 13,488 one-bit flips of a saved plan of three items,
   12,593 loaded, and 19 of those had different entries. The demo's store keeps no checksum, though
   README.md advises one.
4. **With few `candidates`, a new plan is far larger than one that's grown by updates.** For
   README.md's history of 1,000 drafts at a depth limit of 10, `plan` gave 1,058,464 bytes with 1
   candidate, 450,784 with 2 and 175,264 with 3. Updates of one draft at a time gave 320,288, 97,056
   and 96,800. README.md's sizes only hold near the default of 8, and it doesn't say so.

## 2027-01-09, at 91f1864 (issue 20)
I looked where the last review didn't, and mostly at updates. I found two bugs, which both cost time.
I found no lost data, wrong total or panic. The code hasn't changed since that review, so its bug is
still open.

### What I tried
- Seven kinds of family, such as growing logs, long histories, grids and tiles with a template, with
  four patterns of reads and up to 100,000 items. I took each in by `plan`, in a batch, one at a time
  and by counts alone, changed the allowance and the depth limit, and compared sizes and times.
- 5,000 random runs of 25 mixed calls, with sizes, deltas, reads, allowances and all three options
  from 0 to 2^56, totals at the limit, and a `measure` that fails partway. A call that failed left
  the saved bytes unchanged, a saved copy ended with the same plan, and the rules on reads and on
  the allowance held.
- 2,000 runs of the demo's store, with empty texts, the same text twice, one text inside another, and
  CR LF, NUL and byte order marks in names and content. Every text came back, and the totals matched.
- Saving and loading a million items (560 MB), and measuring a `shortlist` in parallel. With those
  measurements reversed and repeated, `plan_measured` gave the same plan as `plan`.

Below, **the log** is a file that starts with 3,200 random bytes and gains 40 more for each version.
The versions are named "0", "1" and so on, oldest first, with their real sizes and sketches and no
reads. A delta from version a to b measures `8 + 40 * max(0, b - a)`, as README.md's `delta_size`
would give.

### Bug 1: a batch of a few thousand versions takes minutes under a high depth limit
Make an empty plan with `max_depth: 1_000`. Give it 5,000 versions of the log in one `update`, with
no counts and no allowance.
- Right: a few seconds at most. `plan` takes 0.04 seconds for the same items and options, and 5,000
  updates of one version each take 1.1 seconds. With `max_depth: 1_000_000`, the same batch takes 4.6
  seconds and ends at the same stored size, 243,192 bytes.
- Seen: **114 seconds,** with a `measure` that only does that sum. 1,500 versions took 32 seconds,
  10,000 took 253, and I stopped 20,000 after 450.
- It grows as the square of the limit: 5,000 versions took 0.6 seconds at 50, 7 at 250 and 26 at 500.
  At 250, 20,000 versions took 42 seconds.
- Real texts do it too. 2,000 versions of a log that gains a line each time, measured by README.md's
  `delta_size`, took 21 seconds, of which 0.14 were measuring.

Why it's wrong: README.md says that a batch costs "several times what `plan` does", and here it's
over 2,000 times. It warns that a limit in the thousands is slower, but a limit of 1,000 is 25 times
slower than no real limit at all. A history with deltas of the same size both ways took 0.9 seconds.

### Bug 2: with an allowance, adding items that have reads takes quadratic time
The options are the defaults. Start with an empty plan, and add items of 100,000 bytes with one
sketch and **1 read** each, where every delta measures 8. Add them one to an `update`, with no counts
and an **allowance of 1**.
- Right: about a second for 50,000 items. With an allowance of 0 they take 1.2 seconds, and with an
  allowance of 1 and no reads they take 1.3.
- Seen: 12 seconds for 12,500 items, **72 seconds for 25,000,** and I stopped 50,000 after **450
  seconds.** In the runs that finished, no old item was rewritten, and 25,000 ended at the same
  stored size as with no allowance.
- The items needn't be identical. 25,000 tiles, each a shared 3,200 bytes and 200 of its own, with
  real sketches and deltas of 208, took 76 seconds.
- In a new plan of 99,000 of either kind, each such update takes 30 ms. With an allowance of 0, it
  takes 0.2 or 0.3 ms.

Why it's wrong: README.md says that an update in a large plan is quick, and gives half a millisecond
for 100,000 items. It does allow time for an item's relatives, and these are all relatives. But tiles
with a template, a read count and an allowance of 1 are ordinary use, and the minutes buy nothing.

### For the owner to decide
README.md says that plans are approximate, and only gives sizes for one kind of history. Logs do much
worse. Both cases have the default options.
1. **A log that's taken in by updates doesn't stay near the size of a new plan.** 5,000 versions, one
   at a time, took 1,194,824 bytes, or 852,264 with an allowance of 2. A new plan takes 262,744. With
   1 read each, it's 2,281,664 against 291,416. README.md says that planning afresh wins back "only
   about a tenth from a history that arrived in order", and none of its exceptions covers this.
2. **A new plan for a long history of a large file can be nine times the size that it needs to be.**
   Start the log at 10,000,000 bytes. For 100,000 versions, `plan` gave 136,771,552 bytes, and updates
   of one version at a time gave 51,707,672. With pairs that I chose, `plan_measured` gave 14,799,992
   at the same depth limit. For 20,000 versions, those were 31,727,392, 16,400,672 and 10,959,992. Up
   to 5,000, `plan` was within 1% of mine. So planning afresh can more than double a store, and
   README.md's advice to compare `stored_size()` first matters.
