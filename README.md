# deltabase
Plans which items to store whole, and which as a delta (a difference) from a similar item, for a store of drafts, builds or map tiles. It shortlists likely bases from sketches of the content, asks you for the true delta sizes of only those pairs, and picks bases that keep the total small and popular items near a whole copy. You do the diffing and the storing, in any format.

Add it to a Stet project with `stet add DIR local/deltabase`, where DIR is this folder.

```stet
import local/deltabase { Item, Options, Sketch }

// Stands in for your own delta encoder. This one keeps all that follows the shared start.
fn delta_size(base: Str, target: Str) -> Size {
  var shared = 0
  while shared < min(base.size, target.size) and base[shared] == target[shared] { shared += 1 }
  8 + target.size - shared
}

fn main() {
  opening = "It was a dark and stormy night, and the rain fell in torrents. ".repeat(20)
  var drafts = Map<Text, Text>()
  for ending in ["Ann left.", "Ann left. Bo stayed.", "Ann left. Bo stayed. The end."] {
    drafts["v{drafts.size + 1}"] = opening + ending
  }

  items = drafts.map((name, text) => Item { name, size: text.size, sketch: Sketch.of(text) })
  options = Options { max_depth: 4 }
  var plan = deltabase.plan(items, (base, target) => delta_size(drafts[base], drafts[target]), options)
  for entry in plan.entries() { Console.print("{entry.name}: {entry.storage}") }
  Console.print("saves {plan.savings()} of {plan.whole_size()} bytes")

  removal = plan.remove("v3", (base, target) => delta_size(drafts[base], drafts[target]))
  for repair in removal.repairs { Console.print("repair {repair.name}: {repair.storage}") }
}
```

demo/main.stet goes further: it stores real deltas, removes a draft safely and rebuilds the rest. Run it with `stet run demo/main.stet`.

## Calls
| Call | What it does |
|-|-|
| `Sketch.of(content)` | Summarizes an item in about 512 bytes. For a large one, use `Sketch.new()` and `add(piece)`. |
| `plan(items, measure, options)` | Makes a plan. If `measure(base, target)` fails, so does the call. |
| `shortlist(items, options)`, `plan_measured(items, measurements, options)` | The same in two halves, so that you can measure in parallel, or add pairs of your own. |
| `plan.entries()`, `plan.get(name)` | Says how items are stored, and at what depth. Bases come first. |
| `plan.chain(name)` | Lists what to read to rebuild an item, starting with a whole copy. |
| `plan.whole_size()`, `plan.stored_size()`, `plan.savings()` | The totals, in bytes. |
| `plan.remove(name, measure)` | Takes an item out, and returns the `repairs` and the bytes `freed`. |
| `plan.items()` | Returns the items. To take in new ones, add them to these and plan again. |
| `bytes.encode(plan)`, `bytes.try_decode<Plan>(data)` | Saves and loads a plan, with its sketches. Damaged bytes may load as another plan, so keep a checksum if your storage doesn't. |

| Option | Default | Meaning |
|-|-|-|
| `max_depth` | 10 | The most deltas that it may take to rebuild an item. |
| `step_cost` | 100 | The bytes that you'd give up to spare one read from applying one delta. |
| `candidates` | 8 | The most bases that are measured for one item. |

Give a popular item a count of `reads`, which is 0 by default. The planner looks for the lowest sum of `stored size + step_cost * reads * depth` over all items. If you know which items are related, list them in that order, since it breaks ties between sketches. Sketch content before you compress or encrypt it.

## Changing a store safely
The old plan is wrong from the first repair on, and a store that starts again from it can strand an item. So to remove one, save first:

1. Call `plan.remove`. In one write, save the plan with a note of the removed name and the `repairs`.
2. Make the repairs in the order given.
3. Delete the item, if it's still there.
4. Save the plan without the note.

**Whenever you start,** load the plan. If it has a note, do steps 2 to 4 again, from the first repair, before you change anything else. If a write fails, start again in the same way. Repeating those steps does no harm, and needs no measuring.

Each write has to be all or nothing, and durable before the next begins. Keep each delta's base name with the delta, and read by those names, since `plan.chain` only matches the store once the repairs are made. Then every other item can be rebuilt within the depth limit, wherever you stop.

**To move to a new plan,** first store any new items whole, and do that again if you stop before the plan is saved. Then follow the same steps with nothing to delete, and take the entries that changed, in the order of `entries()`, as the repairs. Every item can be rebuilt throughout, though a chain may be up to twice the depth limit until you finish. demo/store.stet does all of this.

## What's proved
- In every plan, whether it's new, loaded or has had items removed, each item leads back to a whole copy within the depth limit and without a cycle, and `chain` returns that route.
- Every delta is smaller than its item. One that `plan` or `remove` chooses has the size that `measure` returned for that pair, and one from `plan_measured` is among the measurements that you gave.
- A new plan has exactly your items. Planning fails only if `measure` does, or for a repeated or unknown name, or sizes that add up to more than an Int holds.
- `entries` lists just the plan's items, each once and after its base. `items` returns just those items too, with their sketches and reads.
- The totals are the exact sums over `entries`, and the savings are never negative.
- A call of `plan` or `remove` that succeeds has measured no more than `candidates` bases for an item, and no pair twice. `plan` measures just the pairs that `shortlist` returns.
- A removal repairs only the removed item's direct dependents. It keeps every other item, changes how they're stored only as its repairs say, and reports exactly what it freed. If it fails, the plan is unchanged.
- After each repair, if they're made in order, every item can be rebuilt within the depth limit.
- The rows that a plan is saved as always load, and give the same options, items and ways of storing them.

Where the proofs stop:
- They're about calls that return, and don't rule out a panic.
- The search isn't proved. Its answer is checked on every call, one link and one repair at a time, and the rules above on chains, deltas and repairs rest on those checks. So a bug in it would panic and not return a broken plan.
- They don't say that a plan is any good. One that stored everything whole would meet them.
- `plan` and `remove` are proved for a `measure` that looks each pair up in a table, which may give any size or fail.
- `measure` is called through a one-line helper. That it passes the pair and the answer on unchanged is proved for a `measure` with no effects, and only tested for others. So is the fact that no call goes around it.

## What's only tested
- A store that follows the steps above carries on from every point where it could stop, even while it's carrying on, and ends just as if it hadn't stopped. The test's writes are all or nothing, as yours have to be.
- A saved plan's rows survive being turned into bytes and back.
- `items` keeps your order, and `entries` goes by depth and then by your order.
- In a new plan, no item's reads cost more than its delta saves, and no change of one base to another measured one would lower the sum. After a removal, no such change to an orphan would.
- An orphan may move to any of the removed item's ancestors, and the removed item's own base is measured.
- Sketches find related items, your order breaks ties, and a popular item is offered as a base to those that are like it.
- A family of 100,000 lookalikes is planned, saved and repaired without taking quadratic time. Nor does it take that long to plan from measurements that pair one item with 150,000 others.

## Size and speed
The best plan is NP-hard to find, so this one is an approximation. On made-up histories of 50 to 1,000 drafts, plans were from 1.0 to about 1.5 times the best possible size at depth limits of 10 and 50, and up to about 2.5 times at a limit of 2.

On one core, sketching runs at about 1 GB a second. Planning a million items took 20 seconds, apart from measuring, and the benchmark needed 3 GB. Time also grows with the length of the chains, so a depth limit in the thousands is slower, and with no real limit it can be quadratic. So can measurements that are contrived to make each improvement wait for the one before. A removal takes time for the item's own ancestors and descendants, and not for the rest of the plan. To repeat that run:

    stet build bench/main.stet -o tmp/bench && tmp/bench 1000 1000 100 10
