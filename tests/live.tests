// Runs a store through updates, replacements and removals, and holds each to the rules.
import bytes
import deltabase { Item, Measurement, Options, Plan, ReadCount, Storage, Update }
import random
import ./fixtures { lookalike }
import ./helpers { Corpus, cost_of, expect_sound, reloaded, store_of, walk }

type Sizes = Map<(Text, Text), Size>
data Call { items: List<Item>, counts: List<ReadCount>, allowance: Size }

fn is_worth_its_reads(plan: Plan, item: Item) -> Bool {
  entry = plan.get(item.name) else panic("{item.name} is missing")
  :delta(delta) = entry.storage else return true
  plan.options.step_cost * item.reads * entry.depth <= item.size - delta.size
}

fn base_of(storage: Storage) -> Text? {
  if storage is :delta(delta) { delta.base } else { none }
}

fn measurements_for(store: Map<Text, Storage>, sizes: Sizes) -> List<Measurement> {
  store.filter_map((target, storage) => {
    :delta(delta) = storage else return none
    Measurement { base: delta.base, target, size: sizes[(delta.base, target)] }
  })
}

fn checked_update(edit plan: Plan, call: Call, sizes: Sizes) -> Update {
  options = copy plan.options
  before = copy plan
  var asked = Set<(Text, Text)>()
  update = plan.update(call.items, call.counts, (base, target) => {
    expect asked.add((base, target)) and base != target
    expect call.allowance > 0 or before.get(target) is none
    sizes[(base, target)]
  }, call.allowance)

  expect asked.size <= options.candidates * (call.items.size + call.counts.size + call.allowance)
  expect asked.all(pair => asked.count(other => other.1 == pair.1) <= options.candidates)

  var store = store_of(before), written = Set<Text>(), rewrites = 0
  for write in update.writes {
    expect written.add(write.name)
    if store.get(write.name) is some(was) {
      expect base_of(was) != base_of(write.storage)
      rewrites += 1
    }

    if write.storage is :delta(delta) { expect asked.has((delta.base, write.name)) }
    store[write.name] = write.storage
    expect store.all((name, _) => walk(store, name, options.max_depth) is not none)
  }

  expect rewrites <= call.allowance and store == store_of(plan)
  expect update.change == plan.stored_size() - before.stored_size()

  items = before.items().map(item => {
    Item {
      ..item,
      reads: call.counts.first_where(count => count.name == item.name)?.reads else item.reads,
    }
  }) + call.items

  expect_sound(plan, items, measurements_for(store, sizes))
  for item in items {
    is_counted = call.counts.any(count => count.name == item.name)
    was = before.get(item.name)
    is_deeper = was is none or (was?.depth else 0) < (plan.get(item.name)?.depth else 0)
    if is_deeper or (is_counted and rewrites < call.allowance) {
      expect is_worth_its_reads(plan, item)
    }
  }

  var frugal = copy before
  _ = frugal.update(call.items, call.counts, (base, target) => sizes[(base, target)])
  lowest = cost_of(store_of(frugal), items, options) else panic("an item is stranded")
  expect cost_of(store, items, options) is some(cost) and cost <= lowest
  update
}

// `sizes` is for the new content.
fn checked_replace(edit plan: Plan, item: Item, sizes: Sizes) -> Update {
  options = copy plan.options
  before = copy plan
  var asked = Set<(Text, Text)>()
  update = plan.replace(item, (base, target) => {
    expect asked.add((base, target)) and base != target
    sizes[(base, target)]
  })

  expect asked.all(pair => asked.count(other => other.1 == pair.1) <= options.candidates)

  // Only the item and those that can't stay as they are have a write, or are measured.
  var store = store_of(before)
  needed = store.keys().filter(name => name == item.name or base_of(store[name]) == item.name)
  expect update.writes.map(write => write.name).sorted() == needed.sorted()
  expect asked.all(pair => needed.has(pair.1))
  for write in update.writes {
    if write.storage is :delta(delta) { expect asked.has((delta.base, write.name)) }

    // The old content is only overwritten once nothing needs it, and nothing is made from it.
    expect base_of(write.storage) != item.name
    if write.name == item.name {
      expect store.all((_, storage) => base_of(storage) != item.name)
    }

    store[write.name] = write.storage
    expect store.all((name, _) => walk(store, name, options.max_depth) is not none)
  }

  expect store == store_of(plan) and update.change == plan.stored_size() - before.stored_size()
  items = before.items().map(each => if each.name == item.name { item } else { each })
  expect_sound(plan, items, measurements_for(store, sizes))
  for each in items {
    if needed.has(each.name) { expect is_worth_its_reads(plan, each) }
  }

  // It does what a removal and an update would, except that the order breaks ties differently.
  var two_calls = copy before
  removal = two_calls.remove(item.name, (base, target) => sizes[(base, target)])
  expect update.writes[..update.writes.size - 1] == removal.repairs
  if items.last() == item {
    added = two_calls.update([item], [], (base, target) => sizes[(base, target)])
    expect update.writes == removal.repairs + added.writes
  }

  update
}

fn some_reads(edit rng: random.Rng) -> Size {
  Size(if rng.chance(0.6) { 0 } else { rng.below(1 << rng.below(10)) })
}

test "updates and removals keep every rule, whether or not the plan is saved between them" (
  seed: Int,
  max_depth: u8,
  candidates: u8,
  is_erratic: Bool,
) {
  var corpus = Corpus {}, rng = random.new(seed)
  corpus.add_history("a", 12, 8, seed)
  corpus.add_history("b", 4, 8, seed)
  var sizes = Sizes()
  for base in corpus.blocks.keys() {
    for target in corpus.blocks.keys() {
      sizes[(base, target)] = if is_erratic {
        rng.below(300)
      } else {
        corpus.delta_size(base, target)
      }
    }
  }

  var waiting = copy corpus.items
  rng.shuffle(edit waiting)
  options = Options { max_depth: max_depth % 5, candidates: candidates % 9, step_cost: 2 }
  first = waiting.split_off(waiting.size - rng.below(10))
  var plan = deltabase.plan(first, (base, target) => sizes[(base, target)], options)
  for _ in 0..8 {
    var saved = reloaded(plan)
    if rng.chance(0.3) and rng.choice(plan.items()) is some(doomed) {
      removal = plan.remove(doomed.name, (base, target) => sizes[(base, target)])
      expect saved.remove(doomed.name, (base, target) => sizes[(base, target)]) == removal

      // The name comes back later.
      waiting.push(doomed)
    } else {
      taken = waiting.split_off(max(0, waiting.size - rng.below(5)))
      call = Call {
        items: taken.map(item => Item { ..item, reads: some_reads(edit rng) }),
        counts: plan.items()
          .filter(_ => rng.chance(0.3))
          .map(item => ReadCount { name: item.name, reads: some_reads(edit rng) }),
        allowance: rng.below(1 << rng.below(5)),
      }

      expect checked_update(edit plan, call, sizes)
        == saved.update(call.items, call.counts, (a, b) => sizes[(a, b)], call.allowance)
    }

    expect bytes.encode(saved) == bytes.encode(plan)
  }
}

test "replacements mix with updates and removals, whether or not the plan is saved between them" (
  seed: Int,
  max_depth: u8,
  candidates: u8,
  is_erratic: Bool,
) {
  var corpus = Corpus {}, rng = random.new(seed), sizes = Sizes()
  corpus.add_history("a", 18, 8, seed)
  corpus.add_history("b", 6, 8, seed)
  options = Options { max_depth: max_depth % 5, candidates: candidates % 9, step_cost: 2 }
  var plan = deltabase.plan_measured([], [], options), drafts = Map<Text, Text>()
  for _ in 0..24 {
    var saved = reloaded(plan)
    name = "{rng.below(9)}"
    if drafts.has(name) and rng.chance(0.2) {
      drafts.swap_remove(name)
      removal = plan.remove(name, (base, target) => sizes[(base, target)])
      expect saved.remove(name, (base, target) => sizes[(base, target)]) == removal
    } else {
      // The name now stands for another draft, so every size to or from it changes.
      draft = corpus.items[rng.below(corpus.items.size)]
      is_new = drafts.put(name, draft.name) is none
      for other in drafts.keys() {
        for (base, target) in [(name, other), (other, name)] {
          true_size = corpus.delta_size(drafts[base], drafts[target])
          sizes[(base, target)] = if is_erratic { rng.below(300) } else { true_size }
        }
      }

      item = Item { ..draft, name, size: 200 + rng.below(100), reads: some_reads(edit rng) }
      if is_new {
        call = Call { items: [item], counts: [], allowance: rng.below(3) }
        expect checked_update(edit plan, call, sizes)
          == saved.update([item], [], (a, b) => sizes[(a, b)], call.allowance)
      } else {
        expect checked_replace(edit plan, item, sizes)
          == saved.replace(item, (a, b) => sizes[(a, b)])
      }
    }

    expect bytes.encode(saved) == bytes.encode(plan)
  }
}

test "a replacement takes any options, sizes and reads" (
  options: Options,
  numbers: [(Size, Size, Size); 6],
) {
  items = List.filled_by(6, at => lookalike("{at}", numbers[at].0, numbers[at].1))
  var plan = deltabase.plan(items, (base, target) => numbers[(base[0] + target[0]) % 6].2, options)
  for at, item in items {
    (size, reads, _) = numbers[5 - at]
    before = plan.stored_size()
    update = plan.replace(Item { ..item, size, reads }, (base, _) => numbers[base[0] % 6].2)
    expect update.writes.last()?.name == item.name and update.change == plan.stored_size() - before
  }

  expect reloaded(plan).entries() == plan.entries()
}

test "an update takes any options, sizes, counts and allowance" (
  options: Options,
  numbers: [(Size, Size, Size); 6],
  allowance: Size,
) {
  items = List.filled_by(6, at => lookalike("{at}", numbers[at].0, numbers[at].1))
  var plan = deltabase.plan_measured([], [], options)
  for at in 0..3 {
    counts = items[..2 * at].map(item => ReadCount { name: item.name, reads: numbers[at].1 })
    update = plan.update(items[2 * at..2 * at + 2], counts, (base, target) => {
      numbers[(base[0] + target[0]) % 6].2
    }, allowance)

    expect update.writes.size <= 2 + allowance
  }

  expect reloaded(plan).entries() == plan.entries()
}
