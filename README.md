# deltabase
deltabase helps a store of similar items, such as drafts, builds or map tiles, to take less space. Such a store can keep most items as a **delta,** which is a difference from another item, called its **base.** This package decides which items to store whole, and which base each of the others should have.

A base may be a delta too, so reading an item means starting from a whole copy and applying a **chain** of deltas. The number of those deltas is the item's **depth.** A plan keeps the total size small, keeps every depth within your limit, and keeps popular items near a whole copy. It also says what to rewrite when you add, replace or remove an item.

The package never sees your stored data. You make the deltas and store them, in any format. Its rules on chains and totals are [proved](#whats-proved), while how small and quick its plans are is [only tested](#whats-only-tested).

## Making a plan
Add the package to a Stet project with `stet add DIR local/deltabase`, where DIR is this folder. Then:

1. Describe each item by its name, its size and a `Sketch`, which is a small summary of its content.
2. Call `plan` with those items and a `measure` function, which returns the size of a delta from one item to another. The sketches pick a few likely pairs, and only those are measured.
3. Store the items as `plan.entries()` says, in that order, and save the plan.

This program plans three drafts, removes one of them, and then adds a popular new one.

```stet
import local/deltabase { Item, Options, Sketch }

// Stands in for your own delta encoder. This one keeps all that follows the shared start.
fn delta_size(base: Str, target: Str) -> Size {
  var shared = 0
  while shared < min(base.size, target.size) and base[shared] == target[shared] { shared += 1 }
  8 + target.size - shared
}

fn main() {
  opening = "It was a dark and stormy night, and the rain fell in torrents. ".repeat(20)
  var drafts = Map<Text, Text>()
  for ending in ["Ann left.", "Ann left. Bo stayed.", "Ann left. Bo stayed. The end."] {
    drafts["v{drafts.size + 1}"] = opening + ending
  }

  items = drafts.map((name, text) => Item { name, size: text.size, sketch: Sketch.of(text) })
  options = Options { max_depth: 4 }
  var plan =
    deltabase.plan(items, (base, target) => delta_size(drafts[base], drafts[target]), options)
  for entry in plan.entries() { Console.print("{entry.name}: {entry.storage}") }
  Console.print("saves {plan.savings()} of {plan.whole_size()} bytes")

  removal = plan.remove("v3", (base, target) => delta_size(drafts[base], drafts[target]))
  for repair in removal.repairs { Console.print("repair {repair.name}: {repair.storage}") }

  text = opening + "Ann left. Bo stayed. Or did he?"
  drafts["v4"] = text
  newest = Item { name: "v4", size: text.size, sketch: Sketch.of(text), reads: 50 }
  update = plan.update(
    [newest],
    [],
    (base, target) => delta_size(drafts[base], drafts[target]),
    allowance: 1,
  )
  for write in update.writes { Console.print("write {write.name}: {write.storage}") }
}
```

It prints:

```text
v3: whole
v1: 8 bytes from v3
v2: 8 bytes from v3
saves 2533 of 3838 bytes
repair v2: whole
repair v1: 8 bytes from v2
write v4: whole
write v2: 8 bytes from v4
```

A **write** tells you how to store one item from now on. A **repair** is a write for an **orphan,** which is an item whose base is being removed or replaced. Before you make either in a real store, read [Changing a store safely](#changing-a-store-safely).

demo/main.stet goes further. It stores real deltas, safely removes, adds and replaces drafts, and rebuilds them all. Run it with `stet run demo/main.stet`.

## Calls
| Call | What it does |
|-|-|
| `Sketch.of(content)` | Summarizes an item in about 512 bytes. For a large one, use `Sketch.new()` and `add(piece)`. |
| `plan(items, measure, options)` | Makes a plan. If `measure(base, target)` fails, so does the call. |
| `shortlist(items, options)`, `plan_measured(items, measurements, options)` | Do the same in two halves, so that you can measure in parallel, or add pairs of your own. |
| `plan.entries()`, `plan.get(name)` | Says how items are stored, and at what depth. Bases come first. |
| `plan.chain(name)` | Lists what to read to rebuild an item, starting with a whole copy. |
| `plan.whole_size()`, `plan.stored_size()`, `plan.savings()` | Return the totals, in bytes. |
| `plan.remove(name, measure)` | Takes an item out, and returns the `repairs` and the bytes `freed`. |
| `plan.update(items, counts, measure, allowance)` | Takes in new items and new read counts, and returns the `writes` and the `change` in stored size. |
| `plan.replace(item, measure)` | Gives an item new content under its name, and returns the `writes` and the `change` in stored size. |
| `plan.items()` | Returns the items, with their latest counts. Pass them to `plan` to plan afresh. |
| `bytes.encode(plan)`, `bytes.try_decode<Plan>(data)` | Saves and loads a plan, with its sketches. Damaged bytes may load as another plan, so keep a checksum if your storage doesn't. |

| Option | Default | Meaning |
|-|-|-|
| `max_depth` | 10 | The most deltas that it may take to rebuild an item. |
| `step_cost` | 100 | The bytes that you'd give up to spare one read from applying one delta. |
| `candidates` | 8 | The most bases that are measured for one item. Below 4, a new plan can be several times as large: see [Fewer candidates](#fewer-candidates). |

Give a popular item a count of `reads`, which is 0 by default. Its reads then cost `step_cost * reads * depth` bytes, and the planner looks for the lowest **sum** of every item's stored size and the cost of its reads. If you know which items are related, list them in that order, since it breaks ties between sketches. Sketch content before you compress or encrypt it.

## Keeping a plan up to date
`plan.update` takes any number of new items, and a `ReadCount { name, reads }` for any old ones. The `allowance` is the most old items that it may rewrite, and is 0 by default.

- Each new item has one write, and follows the old ones in your order. It's whole, or a delta from an old or new item anywhere in the plan, with reads that cost no more than the delta saves. It may not get the smallest delta, since later drafts need some depth too.
- The allowance goes to lowering the sum, among items that are near the new and counted ones. An old item has a write only if it takes another base or becomes whole. The sum is never higher than with an allowance of 0.
- Counts are always recorded. If any allowance is left over, no item whose count you gave has reads that cost more than its delta saves. So if it ran out, give the same counts again later.
- It measures at most `candidates` bases for an item, no pair twice, and at most `candidates * (new items + counts + allowance)` pairs in all. With an allowance of 0, only new items are targets.
- It fails, and changes nothing, with `:duplicate_name` for a new name that's repeated or already in the plan, `:duplicate_count` or `:unknown_name` for a count that's given twice or isn't for an old item, `:too_large`, or your `measure`'s failure.

To keep the newest draft whole, give it reads, set the count of the one before back to 0, and allow a rewrite or two.

## Removing an item
`plan.remove` takes an item out, and returns a repair for each of its orphans. Nothing else is rewritten, though a new plan might be smaller. It fails, and changes nothing, with `:unknown_name` or your `measure`'s failure.

**A removal or a replacement can leave a popular item too deep.** An orphan's chain may get longer, within the depth limit, and so do those of the items that depend on it. The reads of one of those may then cost more than its delta saves. To mend that, give its count again in an update that has an allowance. For example, an item with 4 reads that ends up at depth 3 costs 1,200 bytes. If its delta only saves 950, an update with a count of 4 and an allowance of 1 can store it whole.

## Replacing an item
`plan.replace` takes an item whose name is already in the plan, with its new size, sketch and reads. In `measure`, that name means the new content. Every other item is still in your store as it was, so rebuild those from the store alone, even if their chains go through the old content.

- The item keeps its place in your order, and is found by its new sketch from then on. It has one write, which is the last, even if its base and size come out the same. It's stored as an update's new item is.
- **Each item that was a delta from it has a write too,** since that delta only fits the old content. These come first, and are the repairs that a removal would make, so none is a delta from the replaced item. Replacing a much-used base therefore costs about as much as removing it. Nothing else is rewritten, so this too [can leave a popular item too deep](#removing-an-item).
- It measures at most `candidates` bases for each item that it writes, and no pair twice.
- It fails, and changes nothing, with `:unknown_name`, `:too_large` or your `measure`'s failure.

## Changing a store safely
The old plan is wrong from the first repair on, and a store that starts again from it can strand an item. So to remove one, save first:

1. Call `plan.remove`. In one write, save the plan with a note of the removed name and the `repairs`.
2. Make the repairs in the order given.
3. Delete the item, if it's still there.
4. Save the plan without the note.

An update has the same steps, with nothing to delete:

1. Call `plan.update`. In one write, save the plan with a note of the `writes` and the content of the new items. If that's too large, first save the content somewhere apart from the items, and clear it away whenever you find no note.
2. Make the writes in the order given. Take a new item's content from the note, and read an old one's from the store.
3. Save the plan without the note.

So does a replacement:

1. Call `plan.replace`. In one write, save the plan with a note of the `writes` and the new content, or keep that content apart as for an update. Don't overwrite the item yet.
2. Make the writes in the order given. Take the replaced item's content from the note, and read any other's from the store. The last write puts the new content over the old, so there's nothing to delete.
3. Save the plan without the note.

The item has its old content until that last write, and its new content from then on.

If you stop before the note is saved, the store hasn't changed, so make the call again. Once it's saved, the note has all that you need.

**Whenever you start,** load the plan. If it has a note, do all the steps after step 1 again, from the first repair or write, before you change anything else. If a write fails, start again in the same way. Repeating those steps does no harm, and needs no measuring.

Each write has to be all or nothing, and durable before the next begins. Keep each delta's base name with the delta, and read by those names, since `plan.chain` only matches the store once the note is gone. Then every item, apart from one that's being removed, can be rebuilt within the depth limit, wherever you stop.

**To move to a wholly new plan,** first store any new items whole, and do that again if you stop before the plan is saved. Then follow a removal's steps with nothing to delete, and take the entries that changed, in the order of `entries()`, as the repairs. Every item can be rebuilt throughout, though a chain may be up to twice the depth limit until you finish. demo/store.stet does all of this.

## What's proved
`stet prove` shows that these rules hold for all inputs, within the limits at the end of this section.

These hold for every plan, whether it's new, loaded or changed:
- Each item leads back to a whole copy, within the depth limit and without a cycle, and `chain` returns that route.
- Every delta is smaller than its item.
- `entries` lists just the plan's items, each once and after its base. `items` returns just those items too, with their sketches and reads.
- The totals are the exact sums over `entries`, and the savings are never negative.
- What's saved of a plan always loads, with the same options, items and ways of storing them. Turning it into bytes and back is only tested.

These hold for making a plan:
- A new plan has exactly your items. Each delta has the size that `measure` returned for that pair, or that you gave to `plan_measured`.
- `plan` measures just the pairs that `shortlist` returns: at most `candidates` bases for an item, and no pair twice.
- Planning fails only if `measure` does, or for a repeated or unknown name, or sizes that add up to more than an Int holds.

These hold for a removal, an update and a replacement alike:
- It changes how items are stored only as its repairs or writes say, and reports the exact change in size.
- If you make those in order, then after each one, every item in your store leads back to a whole copy within the depth limit.
- If it fails, the items, their counts and how they're stored are unchanged. An update or a replacement fails only for the reasons listed in its section above.

Each of those also has rules of its own:
- A removal keeps every other item, and repairs only those that were deltas from the removed one. Their new deltas have the sizes that `measure` returned. It measures at most `candidates` bases for an item, and no pair twice.
- An update adds just the new items, and writes each once. The old ones keep their sizes and sketches, and take the counts that you gave. No more of them are written than the allowance, each once and only to take another base or become whole.
- A replacement gives the item its new size, sketch and reads, and keeps every other item. The item has one write, which is the last, and by then no delta in the store is from its old content. The other writes are only for the items that were deltas from it, and their new deltas have the sizes that `measure` returned.

The proofs have these limits:
- They're about names and sizes, since the plan never sees your content. That a store gets its content back, even after a stop, is only tested.
- They're about calls that return, and don't rule out a panic. The limits on measuring are proved for calls that succeed.
- The searches that choose the bases aren't proved. The rules above on chains, deltas, repairs and writes hold because each search's answer is checked on every call. So a bug in a search would panic, and not return a broken plan.
- They don't say that a plan is any good, or that a call is quick. A plan that stored everything whole would meet them.
- For an update, and for a replaced item itself, two rules aren't proved from end to end, but are checked on every call: the limits on measuring, and that each delta has the size that was measured.
- They treat `measure` as a table of pairs, which may give any size or fail. For one that does more, such as reading files, it's only tested that it gets the right pairs and that its answers are used unchanged. It's also only tested that `measure` gets no calls beyond those that the proofs count.

## What's only tested
`stet test --scripts` checks these on examples and on generated inputs.

**Stopping and saving**
- A store that follows the steps above carries on from every point where it could stop, even while it's carrying on, and ends just as if it hadn't stopped. The test's writes are all or nothing, as yours have to be.
- A saved plan survives being turned into bytes and back. It's refused if it has been cut short or has a byte added.
- Updates, replacements and removals, in any order, give the same answers, with their writes in the same order, whether or not the plan is saved and loaded in between. A plan that was saved before there were updates can be updated.

**What's measured, and in what order items come**
- Sketches find related items, your order breaks ties, and a popular item is offered as a base to those that are like it.
- An orphan may move to any of the removed item's ancestors, and the removed item's own base is measured, unless `candidates` is 0.
- With an allowance of 0, only new items are measured as targets. A replacement measures within its limits, and the item is then found by its new sketch alone.
- `items` keeps your order, even through replacements, and `entries` goes by depth and then by your order.

**How good the choices are**
- In a new plan, no item's reads cost more than its delta saves, and no change of one base to another measured one would lower the sum. After a removal, no such change to an orphan would.
- After an update, no new item's reads cost more than its delta saves, and nor do a counted item's if any allowance is left. The sum is no higher than with an allowance of 0.
- A replacement makes the repairs that a removal would, and the item's reads cost no more than its delta saves. If it's last in your order, it's stored just as if it had been removed and added again.
- A history of edits in place that's taken in by updates stays near the size of a new plan. A file that only grows doesn't.
- The tables below for fewer candidates, and for a file that only grows, are what the benchmark measures.

**Time and writes in a large plan**
- A family of 100,000 lookalikes, which are items whose sketches are all alike, is planned, saved and repaired without taking quadratic time. Nor does it take that long to plan from measurements that pair one item with 150,000 others.
- An update or a replacement in a large plan is quick. An allowance that isn't spent costs no time for the rest of a large family, and a batch of thousands of versions takes seconds under a high depth limit.
- Going through a family of lookalikes once, in your order, backwards or shuffled, takes at most 10 writes an item on average.

## Size and speed
**The sizes here assume the default of 8 `candidates`,** unless they say otherwise, and made-up histories in which each draft replaces one block of the one before.

### New plans
The best plan is NP-hard to find, so this one is an approximation. The search goes on until no move helps, however long that takes. On such histories of 50 to 1,000 drafts, plans were from 1.0 to about 1.5 times the best possible size at depth limits of 10 and 50, and up to about 2.5 times at a limit of 2.

On one core, sketching runs at about 1 GB a second. Planning a million items took 20 seconds, apart from measuring, and the benchmark needed 3 GB. Time also grows with the length of the chains, so a depth limit in the thousands is slower, and with no real limit it can be quadratic. So can measurements that are contrived to make each improvement wait for the one before. A removal takes time for the item's own ancestors and descendants, and not for the rest of the plan. To repeat that run:

    stet build bench/main.stet -o tmp/bench && tmp/bench 1000 1000 100 10

**A new plan for a very long history of a large file can be far from the best.** For 100,000 versions of a 10 MB log, it took about 137 MB, where updates took 52 MB, and pairs that were chosen by hand took 15 MB. If you know which pairs are good, give them to `plan_measured`. Always compare `stored_size()` before you move a store to a new plan.

### Fewer candidates
A new plan needs some of each item's candidates for its neighbors, and some for the farther bases that keep chains short. With too few, it stores many more whole copies. These are the bytes for a history of 1,000 drafts of 100 blocks, at a depth limit of 10.

| `candidates` | 1 | 2 | 3 | 4 | 6 | 8 |
|-|-|-|-|-|-|-|
| A new plan | 1,058,464 | 450,784 | 175,264 | 103,808 | 89,312 | 87,520 |
| One draft at a time | 320,288 | 97,056 | 96,800 | 99,264 | 95,968 | 96,544 |

    stet build bench/sizes.stet -o tmp/sizes && tmp/sizes

**For a new plan, don't go below 4.** That takes a fifth more here, and took up to 2.3 times the size with drafts of 500 to 2,000 blocks, where 6 took at most about a fifth more. If measuring is slow, you can instead take a history in by updates, in order, which did well with as few as 2. Planning afresh with so few would then make it larger.

### Updates
Updates stay near the size of a new plan for **a history of edits in place,** where the drafts are all about one size, and a delta is about as large forwards as backwards. These are the sizes of such a history, of 1,000 drafts of 100 blocks, as a multiple of the size of a new plan. At a depth limit of 10, a new plan takes 87,520 bytes, and one draft at a time takes 96,544.

| How it was taken in | Allowance | Depth limit 2 | 10 | 50 |
|-|-|-|-|-|
| One draft at a time | 0 | 0.95 | 1.10 | 1.03 |
| | 2 | 0.80 | 1.08 | 1.03 |
| 50 at a time | 0 | 0.79 | 1.08 | 1.03 |
| One at a time, in random order | 0 | 0.94 | 1.15 | 1.60 |
| | 2 | 0.74 | 1.02 | 1.10 |
| One at a time, with 100 reads until the next arrives | 0 | 12.66 | 36.02 | 51.07 |
| | 1 | 1.07 | 1.32 | 1.08 |
| | 2 | 1.47 | 1.51 | 1.07 |

    stet build bench/growth.stet -o tmp/growth && tmp/growth 1000 100 10

**A file that only grows,** such as a log, does much worse. Its cheapest deltas run from later versions to earlier ones, and an update can't know what comes later. These are the bytes for a log that starts with 3,200 and gains 40 in each version, with the default options. A delta takes 8 bytes, and whatever its target has gained since its base.

| How it was taken in | 200 versions | 1,000 | 5,000 |
|-|-|-|-|
| A new plan | 15,032 | 60,504 | 253,464 |
| One version at a time | 27,792 | 178,152 | 1,194,744 |
| The same, with an allowance of 2 | 19,392 | 117,072 | 852,144 |
| All in one update | 15,952 | 103,952 | 783,344 |

    stet build bench/sizes.stet -o tmp/sizes && tmp/sizes

**Planning afresh** measures and may rewrite every item, and wins back only about a tenth from a history of edits in place that arrived in order. It can pay for a file that only grows: for those 5,000 versions, it won back nearly four fifths, though it [loses on a very long history of a large one](#new-plans). It pays when many items were popular as they arrived and there was no allowance to rewrite them later, or when they arrived out of order under a high depth limit. It also pays if the newest draft is always popular and the edits are tiny: with drafts of 2,000 blocks, that took 3.5 times the size of a new plan with an allowance of 1, and 2.3 times with 2. To find out, plan `plan.items()` again and compare `stored_size()` before you move anything.

The first update after planning or loading builds an index of the sketches, which took 0.6 seconds for 100,000 items and stays in memory, at over 1 KB an item. The first one with an allowance also sums up what hangs from each base. After that, an update takes time for the items involved and their ancestors, and for the descendants of any that it rewrites. Adding one draft to those 100,000 took about half a millisecond. A batch costs several times what `plan` does: 300,000 items took 53 seconds, against 10. Its time also grows with the length of the chains: 5,000 versions of a growing file took 1 second at a depth limit of 1,000, and 2 with no real limit.

    stet build test/batches.stet -o tmp/batches && tmp/batches

### Replacements
A replacement uses the same index, and builds it if no update has since the plan was made or loaded. After that, it takes time for the item's relatives and the items that are like it. In a plan of 100,000 drafts, one took under half a millisecond and had two writes, on average. Replacing a whole copy with 100,000 dependents took 0.8 seconds, and rewrote them all.

    stet build test/replacements.stet -o tmp/replacements && tmp/replacements

### Going through lookalikes
Items that look the same, such as identical tiles, mostly share one base, and all are rewritten when you remove or replace it. So in a large family the new base comes from the middle of your order, and needn't be the most popular item. Going through such a family once, in your order, backwards or shuffled, takes at most 10 writes an item on average, and usually 4 or fewer. So does keeping only the last ones. Replacing 4,000 identical tiles took 10,591 writes in order, 4,054 backwards and 6,779 shuffled.

**The plan can't know what you'll take out next.** An order that always picks the most-used base, such as taking the first of `entries()` again after each call, rewrites the rest of the family each time. That's about n² / 2 writes for n items.

    stet build test/turnover.stet -o tmp/turnover && tmp/turnover
