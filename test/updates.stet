// Updates large plans. A step that went through the whole plan for each item would take minutes.
import deltabase { Item, Options, ReadCount }
import random
import tasks
import /bench/histories { Corpus }
import /tests/fixtures { ensure, numbered_lookalikes }

// Each of 100 histories gains 10 drafts, one at a time, and now and then loses an old one.
fn add_to_many_histories(allowance: Size) {
  var rng = random.new(1), corpus = Corpus {}, first = List<Item>()
  for history in 0..100 {
    corpus.add_history(1_010, 100, edit rng)
    first.extend(corpus.items[history * 1_010..history * 1_010 + 1_000])
  }

  var plan = deltabase.plan(first, (base, target) => corpus.delta_size(base, target))
  var change = 0
  start = Clock.monotonic()
  for number in 0..1_000 {
    draft = corpus.items[(number % 100) * 1_010 + 1_000 + number / 100]
    change += plan.update([draft], [], (a, b) => corpus.delta_size(a, b), allowance).change
    if number % 10 == 0 {
      _ = plan.remove(first[number * 100].name, (a, b) => corpus.delta_size(a, b))
    }
  }

  // This counts preparing, measuring and the removals too.
  took = Clock.monotonic() - start
  Console.print("1,000 drafts with an allowance of {allowance}: {took}, {change} bytes")
  ensure(took < 10s, "the drafts to take under 10 seconds")
  ensure(change < 1_000 * 3_200 / 10, "the drafts to find their histories")
}

// The items all look alike, so they're all in every bucket, and they all depend on one whole copy.
fn update_one_family(max_depth: Size) {
  count = 50_000
  items = numbered_lookalikes(count + 1_000)
  var plan = deltabase.plan_measured([], [], Options { max_depth })
  start = Clock.monotonic()
  _ = plan.update(items[..count], [], (_, _) => 3, count)
  batched = Clock.monotonic()
  for item in items[count..] { _ = plan.update([item], [], (_, _) => 3, 2) }
  ensure(plan.stored_size() == 1_000 + (items.size - 1) * 3, "one whole copy")

  added = Clock.monotonic()
  counts = items.map(item => ReadCount { name: item.name, reads: 100 })
  update = plan.update([], counts, (_, _) => 3, items.size)
  ensure(update.writes.size == items.size - 1 and plan.savings() == 0, "every item to be whole")
  Console.print(
    "lookalikes: batch {batched - start}, singly {added - batched}, counts {Clock.monotonic() - added}"
  )
}

fn main() {
  // Each takes a few seconds, so this leaves room for a slow machine.
  limits = tasks.Limits { cpu: :total(1m) }
  for allowance in [0, 2] {
    tasks.isolated(limits: limits, () => add_to_many_histories(allowance))
  }

  for max_depth in [1, 10] {
    tasks.isolated(limits: limits, () => update_one_family(max_depth))
  }
}
