import bytes
import deltabase { Delta, Item, Measurement, Options, Plan, Sketch, Storage, Write }
import random

// A failure of the caller's own, for `measure` to fail with.
pub data Offline {}

// An item with no content, for tests that supply their own measurements.
pub fn blank(name: Str, size: Size = 100, reads: Size = 0) -> Item {
  Item { name, size, sketch: Sketch.new(), reads }
}

// Takes names such as "a b c".
pub fn blanks(names: Str) -> List<Item> { names.words().map(name => blank(name)) }

pub fn delta_from(base: Str, size: Size) -> Storage { :delta(Delta { base, size }) }

pub fn whole(name: Str) -> Write { Write { name, storage: :whole } }

pub fn delta(name: Str, size: Size, base: Str) -> Write {
  Write { name, storage: delta_from(base, size) }
}

// Looks a pair up in a list such as "ab50 ba60". One that isn't listed measures 1,000.
pub fn listed(sizes: Str, base: Str, target: Str) -> Size {
  found = sizes.words().filter_map(word => word.strip_prefix("{base}{target}")?.to_int())
  Size(found.first() else 1_000)
}

// Follows the links back to a whole copy, as a store would. Returns none if an item is missing, or
// if that takes more than max_depth steps, as a cycle does.
pub fn walk(store: Map<Text, Storage>, name: Str, max_depth: Size) -> List<Text>? {
  var chain: List<Text> = [name]
  while (try store.get(chain[0])) is :delta(delta) {
    if chain.size > min(max_depth, store.size) { return none }
    chain.insert(0, delta.base)
  }

  chain
}

pub fn store_of(plan: Plan) -> Map<Text, Storage> {
  Map.of(plan.entries(), entry => (entry.name, entry.storage))
}

pub fn reloaded(plan: Plan) -> Plan {
  bytes.try_decode<Plan>(bytes.encode(plan)) else panic("unreadable")
}

// The sum that README.md says the planner lowers, or none if an item can't be rebuilt.
pub fn cost_of(store: Map<Text, Storage>, items: [Item], options: Options) -> Int? {
  var cost = 0
  for item in items {
    depth = (try walk(store, item.name, options.max_depth)).size - 1
    size = if store[item.name] is :delta(delta) { delta.size } else { item.size }
    cost += size + options.step_cost * item.reads * depth
  }

  cost
}

// Checks that storing any one item in another of the given ways wouldn't lower that sum.
pub fn expect_no_better_way(plan: Plan, items: [Item], ways: [(Text, Storage)]) {
  var store = store_of(plan)
  cost = cost_of(store, items, plan.options) else panic("an item is stranded")
  for (name, way) in ways {
    chosen = replace(edit store[name], way)
    if cost_of(store, items, plan.options) is some(other) { expect cost <= other }
    store[name] = chosen
  }
}

// Checks all that a plan reports against the rules, and against totals that are added up afresh.
pub fn expect_sound(plan: Plan, items: [Item], measurements: [Measurement]) {
  store = store_of(plan)
  expect plan.items() == items
  expect plan.entries().size == items.size and plan.entries().map(entry => entry.depth).is_sorted()

  sizes = Set.of(measurements)
  var stored_size = 0
  for item in items {
    chain = walk(store, item.name, plan.options.max_depth) else panic("{item.name} is stranded")
    entry = plan.get(item.name) else panic("{item.name} is missing")
    expect plan.chain(item.name) == chain
    expect entry.depth == chain.size - 1 and entry.storage == store[item.name]

    match entry.storage {
      :whole => stored_size += item.size
      :delta(delta) => {
        expect delta.size < item.size
        expect sizes.has(Measurement { base: delta.base, target: item.name, size: delta.size })
        stored_size += delta.size
      }
    }
  }

  expect plan.whole_size() == items.sum(item => item.size)
  expect plan.stored_size() == stored_size
  expect plan.savings() == plan.whole_size() - stored_size
}

// Items whose content is made of blocks. A delta holds the blocks that its base doesn't have.
pub data Corpus { items: List<Item> = [], blocks: Map<Text, Set<List<u8>>> = Map() }

pub const block_size = 32

// Adds drafts named "a0", "a1" and so on, each of which replaces one block of the one before.
pub fn Corpus.add_history(edit self, prefix: Str, drafts: Size, block_count: Size, seed: Int) {
  var rng = random.stream(seed, @items.size)
  var blocks = List.filled_by(block_count, _ => rng.bytes(block_size))
  for number in 0..drafts {
    at = rng.below(block_count)
    blocks[at] = rng.bytes(block_size)
    content = blocks.flat_map(block => block)
    @items.push(Item { name: "{prefix}{number}", size: content.size, sketch: Sketch.of(content) })
    @blocks["{prefix}{number}"] = Set.of(blocks)
  }
}

// Gives about one item in five some reads.
pub fn Corpus.add_reads(edit self, edit rng: random.Rng) {
  for edit item in @items {
    item.reads = if rng.chance(0.2) { rng.below(50) } else { 0 }
  }
}

pub fn Corpus.delta_size(self, base: Str, target: Str) -> Size {
  @blocks[target].count(block => not @blocks[base].has(block)) * block_size
}
