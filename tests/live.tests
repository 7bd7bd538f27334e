// Runs a store through updates and removals, and holds each to the ticket's rules.
import bytes
import deltabase { Item, Measurement, Options, Plan, ReadCount, Storage, Update }
import random
import ./helpers { Corpus, cost_of, expect_sound, reloaded, store_of, walk }

type Sizes = Map<(Text, Text), Size>
data Call { items: List<Item>, counts: List<ReadCount>, allowance: Size }

fn is_worth_its_reads(plan: Plan, item: Item) -> Bool {
  entry = plan.get(item.name) else panic("{item.name} is missing")
  :delta(delta) = entry.storage else return true
  plan.options.step_cost * item.reads * entry.depth <= item.size - delta.size
}

fn base_of(storage: Storage) -> Text? {
  if storage is :delta(delta) { delta.base } else { none }
}

fn checked_update(edit plan: Plan, call: Call, sizes: Sizes) -> Update {
  options = copy plan.options
  before = copy plan
  var asked = Set<(Text, Text)>()
  update = plan.update(call.items, call.counts, (base, target) => {
    expect asked.add((base, target)) and base != target
    expect call.allowance > 0 or before.get(target) is none
    sizes[(base, target)]
  }, call.allowance)

  expect asked.size <= options.candidates * (call.items.size + call.counts.size + call.allowance)
  expect asked.all(pair => asked.count(other => other.1 == pair.1) <= options.candidates)

  var store = store_of(before), written = Set<Text>(), rewrites = 0
  for write in update.writes {
    expect written.add(write.name)
    if store.get(write.name) is some(was) {
      expect base_of(was) != base_of(write.storage)
      rewrites += 1
    }

    if write.storage is :delta(delta) { expect asked.has((delta.base, write.name)) }
    store[write.name] = write.storage
    expect store.all((name, _) => walk(store, name, options.max_depth) is not none)
  }

  expect rewrites <= call.allowance and store == store_of(plan)
  expect update.change == plan.stored_size() - before.stored_size()

  items = before.items().map(item => {
    Item {
      ..item,
      reads: call.counts.first_where(count => count.name == item.name)?.reads else item.reads,
    }
  }) + call.items

  measurements = store.filter_map((target, storage) => {
    base = try base_of(storage)
    (base, target, sizes[(base, target)])
  })

  expect_sound(plan, items, measurements.map(((base, target, size)) => Measurement {
    base,
    target,
    size,
  }))

  for item in items {
    is_counted = call.counts.any(count => count.name == item.name)
    was = before.get(item.name)
    is_deeper = was is none or (was?.depth else 0) < (plan.get(item.name)?.depth else 0)
    if is_deeper or (is_counted and rewrites < call.allowance) {
      expect is_worth_its_reads(plan, item)
    }
  }

  var frugal = copy before
  _ = frugal.update(call.items, call.counts, (base, target) => sizes[(base, target)])
  lowest = cost_of(store_of(frugal), items, options) else panic("an item is stranded")
  expect cost_of(store, items, options) is some(cost) and cost <= lowest
  update
}

fn some_reads(edit rng: random.Rng) -> Size {
  Size(if rng.chance(0.6) { 0 } else { rng.below(1 << rng.below(10)) })
}

test "updates and removals keep every rule, whether or not the plan is saved between them" (
  seed: Int,
  max_depth: u8,
  candidates: u8,
  is_erratic: Bool,
) {
  var corpus = Corpus {}, rng = random.new(seed)
  corpus.add_history("a", 12, 8, seed)
  corpus.add_history("b", 4, 8, seed)
  var sizes = Sizes()
  for base in corpus.blocks.keys() {
    for target in corpus.blocks.keys() {
      sizes[(base, target)] = if is_erratic {
        rng.below(300)
      } else {
        corpus.delta_size(base, target)
      }
    }
  }

  var waiting = copy corpus.items
  rng.shuffle(edit waiting)
  options = Options { max_depth: max_depth % 5, candidates: candidates % 9, step_cost: 2 }
  first = waiting.split_off(waiting.size - rng.below(10))
  var plan = deltabase.plan(first, (base, target) => sizes[(base, target)], options)
  for _ in 0..8 {
    var saved = reloaded(plan)
    if rng.chance(0.3) and rng.choice(plan.items()) is some(doomed) {
      removal = plan.remove(doomed.name, (base, target) => sizes[(base, target)])
      expect saved.remove(doomed.name, (base, target) => sizes[(base, target)]) == removal

      // The name comes back later.
      waiting.push(doomed)
    } else {
      taken = waiting.split_off(max(0, waiting.size - rng.below(5)))
      call = Call {
        items: taken.map(item => Item { ..item, reads: some_reads(edit rng) }),
        counts: plan.items()
          .filter(_ => rng.chance(0.3))
          .map(item => ReadCount { name: item.name, reads: some_reads(edit rng) }),
        allowance: rng.below(1 << rng.below(5)),
      }

      expect checked_update(edit plan, call, sizes)
        == saved.update(call.items, call.counts, (a, b) => sizes[(a, b)], call.allowance)
    }

    expect bytes.encode(saved) == bytes.encode(plan)
  }
}

test "an update takes any options, sizes, counts and allowance" (
  options: Options,
  numbers: [(Size, Size, Size); 6],
  allowance: Size,
) {
  items = List.filled_by(6, at => helpers.lookalike("{at}", numbers[at].0, numbers[at].1))
  var plan = deltabase.plan_measured([], [], options)
  for at in 0..3 {
    counts = items[..2 * at].map(item => ReadCount { name: item.name, reads: numbers[at].1 })
    update = plan.update(items[2 * at..2 * at + 2], counts, (base, target) => {
      numbers[(base[0] + target[0]) % 6].2
    }, allowance)

    expect update.writes.size <= 2 + allowance
  }

  expect reloaded(plan).entries() == plan.entries()
}
