// However a family of lookalikes is made and read, going through it once takes few writes.
import deltabase { Item, Options, Plan, Sketch }
import random
import ./fixtures { Order }

// `halving` gives each of the first items more reads than all the later ones together.
type Popularity = unread | even | falling | steep | halving | sparse | scattered
type Action = replace_by_stranger | replace_by_lookalike | remove

data Family {
  seed: Int,
  count: Int where 1 <= it <= 64,
  popularity: Popularity,
  // The least popular items are listed first.
  is_rising: Bool,
  // Each item adds something of its own to a template, so the sketches differ a little.
  has_own_content: Bool,
  is_grown_by_updates: Bool,
  max_depth: Int where 1 <= it <= 12,
  candidates: Int where 1 <= it <= 64,
}

fn reads_for(popularity: Popularity, at: Size, count: Size, edit rng: random.Rng) -> Int {
  match popularity {
    :unread => 0
    :even => 1
    :falling => 900 * (count - at) / count
    :steep => 900 / (at + 1)
    :halving => if at < 10 { 900 >> at } else { 0 }
    :sparse => if at % 3 == 0 { 900 * (count - at) / count } else { 0 }
    :scattered => rng.below(900)
  }
}

// Items from different streams are unrelated.
fn Family.items(self, count: Size, stream: Int) -> List<Item> {
  var rng = random.stream(@seed, stream)
  template = Sketch.of(rng.bytes(3_000))
  List.filled_by(count, at => {
    var sketch = copy template
    sketch.add(rng.bytes(if @has_own_content { 200 } else { 0 }))
    reads = reads_for(@popularity, if @is_rising { count - 1 - at } else { at }, count, edit rng)
    Item { name: "{at}", size: 100_000, sketch, reads: Size(reads) }
  })
}

fn Family.plan(self, items: [Item]) -> Plan {
  options = Options { max_depth: @max_depth, candidates: @candidates }
  planned = if @is_grown_by_updates { 0 } else { items.size }
  var plan = deltabase.plan(items[..planned], (_, _) => 300, options)
  for item in items[planned..] { _ = plan.update([item], [], (_, _) => 300) }
  plan
}

test "going through a family of lookalikes takes at most 10 writes an item" (
  family: Family,
  order: Order,
  action: Action,
) {
  (items, strangers) = (family.items(family.count, 0), family.items(family.count, 1))
  var plan = family.plan(items)
  var queue: List<Size> = List.filled_by(items.size, at => at)
  order.arrange(edit queue, family.seed)

  writes = queue.sum(at => match action {
    :replace_by_stranger => plan.replace(strangers[at], (_, _) => 300).writes.size
    :replace_by_lookalike => plan.replace(items[at], (_, _) => 300).writes.size
    :remove => plan.remove(items[at].name, (_, _) => 300).repairs.size
  })

  expect writes <= 10 * items.size
}

test "so does keeping only the last of them" (family: Family) {
  items = family.items(2 * family.count, 0)
  var plan = family.plan(items[..family.count]), writes = 0
  for at, item in items[family.count..] {
    writes += plan.update([item], [], (_, _) => 300).writes.size
    writes += plan.remove(items[at].name, (_, _) => 300).repairs.size
  }

  expect writes <= 10 * family.count
}
