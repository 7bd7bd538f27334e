// Replaces items in large plans. A step that went through the whole plan each time would take
// minutes.
import deltabase { Item, Options }
import random
import tasks
import /bench/histories { Corpus, number }
import /tests/fixtures { ensure, numbered_lookalikes, star_of }

// In each of 100 histories, 50 drafts are each replaced by a copy of the draft after it.
fn replace_in_many_histories() {
  var rng = random.new(1), corpus = Corpus {}
  for _ in 0..100 { corpus.add_history(1_000, 100, edit rng) }
  var plan = deltabase.plan(corpus.items, (base, target) => corpus.delta_size(base, target))

  var change = 0, writes = 0
  start = Clock.monotonic()
  for at in 0..100_000 by 20 {
    corpus.blocks[at] = corpus.blocks[at + 1]
    item = Item { ..corpus.items[at + 1], name: "{at}" }
    update = plan.replace(item, (base, target) => corpus.delta_size(base, target))
    change += update.change
    writes += update.writes.size
  }

  // This counts building the index and measuring too.
  took = Clock.monotonic() - start
  Console.print("5,000 replacements: {took}, {writes} writes, {change} bytes")
  ensure(took < 20s, "the replacements to take under 20 seconds")
  ensure(change < 5_000 * 3_200 / 10, "the drafts to find their histories")
  ensure(plan.items().map(item => number(item.name)).is_sorted(), "the order to be kept")
}

// The items all look alike, so they're all in every bucket, and they all depend on one whole copy.
fn replace_in_one_family(max_depth: Size) {
  items = numbered_lookalikes(100_000)
  var plan = star_of(items, 3, Options { max_depth })
  start = Clock.monotonic()
  for at in reverse 1..items.size by 20 {
    ensure(plan.replace(items[at], (_, _) => 3).writes.size == 1, "a leaf to have one write")
  }

  leaves = Clock.monotonic()
  ensure(plan.savings() == (items.size - 1) * 997, "one whole copy")
  update = plan.replace(items[0], (_, _) => 3)
  ensure(update.writes.size == items.size, "every item to move off the whole copy")
  Console.print("lookalikes: leaves {leaves - start}, their base {Clock.monotonic() - leaves}")
}

fn main() {
  // Each takes a few seconds, so this leaves room for a slow machine.
  limits = tasks.Limits { cpu: :total(1m) }
  tasks.isolated(limits: limits, () => replace_in_many_histories())
  for max_depth in [1, 10] {
    tasks.isolated(limits: limits, () => replace_in_one_family(max_depth))
  }
}
