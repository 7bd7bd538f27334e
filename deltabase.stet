// Plans which items to store whole, and which as differences from a similar item.

pub module

part src/caches

import bytes { Bytes }
import ./src/branches { Branches }
import ./src/forest { Forest, Node }
import ./src/index { Index }
import ./src/options as settings
import ./src/planning
import ./src/removal
import ./src/replacing
import ./src/sketch
import ./src/updating

pub type Delta = forest.Delta
pub type Item = forest.Item
pub type Measurement = planning.Measurement
pub type Options = settings.Options
pub type Pair = planning.Pair
pub type Problem = planning.Problem
pub type ReadCount = forest.ReadCount
pub type Sketch = sketch.Sketch
pub type Storage = forest.Storage
pub type Write = forest.Write

// A write that moves an item off a base that's being removed or replaced.
pub type Repair = forest.Write

// How one item is stored. The depth is the number of deltas that it takes to rebuild it.
pub data Entry { name: Text, storage: Storage, depth: Size }

// What a store has to do to remove an item: save the plan along with the name and the repairs, make
// the repairs in order, and delete the item last. README.md says how to carry on after a stop.
// `freed` is the fall in the stored size. It's negative if the repairs take more than the item did.
pub data Removal { repairs: List<Repair>, freed: Int }

// What a store has to do to follow an update or a replacement: save the plan along with the writes
// and the new content, and make the writes in order. README.md says how to carry on after a stop.
// `change` is the rise in the stored size, and is negative if that fell.
pub data Update { writes: List<Write>, change: Int }

// `index` and `branches` are caches, which src/caches.stet looks after.
//
// They aren't saved, but a caller's `stet accept` records their fields too. So after any change to
// those, that caller's program doesn't build until it has been accepted again. That's why
// `branches` has a flag for being built, and isn't optional like `index`.
pub type Plan {
  forest: Forest,
  pub readonly options: Options,
  index: Index? = none,
  branches: Branches = Branches.new(),
}
  claim @forest.max_depth == @options.max_depth

// Makes a plan. `measure(base, target)` is given two items' names, and returns the size of a delta
// that turns the first into the second. It's only called for the pairs that `shortlist` returns.
//
// If you know which items are related, as with a history, list them in that order.
pub fn plan<E>(
  items: [Item],
  measure: fn(Str, Str) -> Size fails E,
  options: Options = Options {},
) -> Plan fails E | Problem {
  claim if succeeds {
    result.options == options and planning.holds_exactly(result.forest, items)
  }

  // It asks about each pair on the shortlist, once, and about nothing else.
  claim if succeeds {
    planning.ask.calls.size == shortlist(items, options).size
      and every pair in shortlist(items, options) { planning.ask(pair.base, pair.target) called }
  }

  // Each delta has the size that `measure` returned for that pair.
  claim if succeeds {
    every name, node in result.forest.nodes {
      if node.storage is :delta(delta) { planning.was_answered(delta.base, name, delta.size) }
    }
  }

  measurements = shortlist(items, options).map(pair => Measurement {
    base: pair.base,
    target: pair.target,
    size: planning.ask(pair.base, pair.target, measure),
  })

  plan_measured(items, measurements, options)
}

// Returns the pairs that are worth measuring, grouped by target. Use it with `plan_measured` to
// measure them in parallel or in batches.
pub fn shortlist(items: [Item], options: Options = Options {}) -> List<Pair> fails Problem {
  claim succeeds == planning.can_be_planned(items, [])
  claim if succeeds { planning.is_within_budget(result, items, options) }

  planning.likely_pairs(items, options)
}

// Makes a plan from deltas that you've already measured. They may be of any pairs, in any order.
// If a pair is there twice, the smaller size counts.
pub fn plan_measured(
  items: [Item],
  measurements: [Measurement],
  options: Options = Options {},
) -> Plan fails Problem {
  claim succeeds == planning.can_be_planned(items, measurements)
  claim if succeeds {
    result.options == options and planning.holds_exactly(result.forest, items)
  }

  claim if succeeds {
    every name, node in result.forest.nodes {
      planning.is_measured(node.storage, name, measurements)
    }
  }

  Plan { forest: planning.grow_forest(items, measurements, options), options }
}

// Takes an item out of the plan, and finds another way to store each item that was a delta from it.
// `measure` is as for `plan`. If the call fails, the plan is as it was.
pub fn Plan.remove<E>(edit self, name: Str, measure: fn(Str, Str) -> Size fails E) -> Removal
    fails E | Problem {
  claim if fails { identical(self, old self) }
  claim @options == old @options
  claim if succeeds {
    @get(name) is none and result.freed == (old self).stored_size() - @stored_size()
  }

  // Every other item stays, and the repairs are all that changes in how they're stored.
  claim every other: Text {
    other == name or @forest.item(other) == (old @forest).item(other)
  }

  claim if succeeds {
    every other: Text {
      other == name
        or @get(other)?.storage
          == forest.storage_after(result.repairs, other, (old self).get(other)?.storage)
    }
  }

  // A store may stop after any of the repairs, and still rebuild every item within the depth limit.
  claim if succeeds {
    every stop in 0..=result.repairs.size {
      (old @forest).is_readable_after(result.repairs[..stop])
    }
  }

  // Only the removed item's direct dependents are repaired, and with deltas that were measured.
  claim if succeeds {
    every repair in result.repairs { (old @forest).is_based_on(repair.name, name) }
  }

  claim if succeeds {
    every repair in result.repairs {
      if repair.storage is :delta(delta) {
        planning.was_answered(delta.base, repair.name, delta.size)
      }
    }
  }

  // It measures no more than `candidates` bases for an item, and no pair twice.
  claim if succeeds { planning.kept_to_budget(@options) }

  if not @forest.nodes.has(name) { fail Problem.unknown_name(name) }
  repairs = removal.find_repairs(@forest, name, @options, measure)

  size_before = @forest.stored_size
  dropped = @forest.nodes[name].item
  @forest.remove(name, repairs)
  @refresh_caches(Change { dropped, writes: repairs })
  Removal { repairs, freed: size_before - @forest.stored_size }
}

// Takes in new items, and records new read counts for old ones. `measure` is as for `plan`. It may
// rewrite as many old items as the allowance, near the new and counted ones, if that lowers the sum
// of stored size and priced reads. If the call fails, the plan is as it was.
pub fn Plan.update<E>(
  edit self,
  items: [Item],
  counts: [ReadCount],
  measure: fn(Str, Str) -> Size fails E,
  allowance: Size = 0,
) -> Update fails E | Problem {
  claim if fails { identical(@forest, old @forest) }
  claim @options == old @options
  claim if succeeds { result.change == @stored_size() - (old self).stored_size() }

  // The plan gains the new items, and the old ones keep all but the counts that were given.
  claim if succeeds {
    every item in items { @forest.item(item.name) == item }
  }

  claim if succeeds {
    every name: Text {
      items.any(item => item.name == name)
        or @forest.item(name) == forest.recounted((old @forest).item(name), counts)
    }
  }

  // The writes are all that changes in how items are stored.
  claim if succeeds {
    every name: Text {
      @get(name)?.storage
        == forest.storage_after(result.writes, name, (old self).get(name)?.storage)
    }
  }

  // A store may stop after any of the writes, and still rebuild every item within the depth limit.
  claim if succeeds {
    every stop in 0..=result.writes.size { (old @forest).is_readable_after(result.writes[..stop]) }
  }

  claim if succeeds {
    updating.keeps_to_allowance(old @forest, result.writes, allowance)
  }

  updating.check(@forest, items, counts)
  @build_index()
  if allowance > 0 { @build_branches() }
  lookup = @built_index()
  first_position = if lookup.last() is some(last) { @forest.nodes[last].position + 1 } else { 0 }
  request = updating.Request { items, first_position, counts, allowance }
  writes = updating.find_writes(@forest, lookup, @branches, @options, request, measure)

  size_before = @forest.stored_size
  @forest.update(items, first_position, writes)
  @forest.set_reads(counts)
  @refresh_caches(Change { added: items, writes, counts })
  Update { writes, change: @forest.stored_size - size_before }
}

// Gives an item new content, under the same name and in the same place in the order. `measure` is
// as for `plan`, and there the item's name means its new content. The last write is the item's own.
// Those before it are for the items that were deltas from its old content, as in a removal. If the
// call fails, the plan is as it was.
pub fn Plan.replace<E>(edit self, item: Item, measure: fn(Str, Str) -> Size fails E) -> Update
    fails E | Problem {
  claim if fails { identical(@forest, old @forest) }
  claim @options == old @options
  claim if succeeds { result.change == @stored_size() - (old self).stored_size() }

  // The item has its new size, sketch and reads, and every other item is as it was.
  claim if succeeds { @forest.item(item.name) == item }
  claim every other: Text {
    other == item.name or @forest.item(other) == (old @forest).item(other)
  }

  // The writes are all that changes in how items are stored.
  claim if succeeds {
    every name: Text {
      @get(name)?.storage
        == forest.storage_after(result.writes, name, (old self).get(name)?.storage)
    }
  }

  // The item has one write, which is the last. The rest repair its direct dependents, with deltas
  // that were measured.
  claim if succeeds { result.writes.last()?.name == item.name }
  claim if succeeds {
    every repair in result.repairs() {
      repair.name != item.name and (old @forest).is_based_on(repair.name, item.name)
    }
  }

  claim if succeeds {
    every repair in result.repairs() {
      if repair.storage is :delta(delta) {
        planning.was_answered(delta.base, repair.name, delta.size)
      }
    }
  }

  // By the time that the old content is overwritten, no delta in the store needs it.
  claim if succeeds {
    every name: Text {
      stored = forest.storage_after(result.repairs(), name, (old self).get(name)?.storage)
      if stored is some(:delta(delta)) { delta.base != item.name }
    }
  }

  // A store may stop after any of the writes, and still rebuild every item within the depth limit.
  claim if succeeds {
    every stop in 0..=result.writes.size { (old @forest).is_readable_after(result.writes[..stop]) }
  }

  replacing.check(@forest, item)
  @build_index()
  writes = replacing.find_writes(@forest, @built_index(), @options, item, measure)

  size_before = @forest.stored_size
  dropped = @forest.nodes[item.name].item
  @forest.replace(item, writes)
  @refresh_caches(Change { dropped, writes })
  Update { writes, change: @forest.stored_size - size_before }
}

pub fn Plan.get(self, name: Str) -> Entry? {
  claim result?.storage == @forest.storage(name)
  claim if result is some(entry) { entry.name == name and entry.depth <= @options.max_depth }

  entry_of(try @forest.nodes.get(name))
}

// Lists every item, with each base before the items that depend on it.
pub fn Plan.entries(self) -> List<Entry> {
  // It lists just the plan's items, each once.
  claim every entry in result { @get(entry.name) == entry }
  claim every name, _ in @forest.nodes { result.any(entry => entry.name == name) }
  claim result.all_distinct(entry => entry.name)

  // A store that writes them in this order always has the base that it needs.
  claim every at, entry in result {
    if entry.storage is :delta(delta) {
      any earlier in 0..at { result[earlier].name == delta.base }
    }
  }

  // What it writes adds up to the totals.
  claim @whole_size() == result.sum(entry => @size_of(entry.name))
  claim @stored_size() == result.sum(entry => {
    if entry.storage is :delta(delta) { delta.size } else { @size_of(entry.name) }
  })

  @forest.names_by_depth().map(name => entry_of(@forest.nodes[name]))
}

// Returns the items that are still in the plan, in the order you gave them. To plan afresh, pass
// this list to `plan`.
pub fn Plan.items(self) -> List<Item> {
  claim is_permutation(result, @forest.nodes.values().map(node => node.item))

  @forest.nodes.values().sorted_by(node => node.position).map(node => node.item)
}

// Returns what to read to rebuild an item: a whole copy, and then each delta up to the item's own.
pub fn Plan.chain(self, name: Str) -> List<Text>? {
  claim (result is none) == (@get(name) is none)
  claim if result is some(names) { @forest.is_chain(names) and names.last() == name }
  claim if result is some(names) {
    @get(name)?.depth == names.size - 1 and names.size - 1 <= @options.max_depth
  }

  @forest.chain(name)
}

// The bytes that the items would take if all were whole.
pub fn Plan.whole_size(self) -> Int {
  claim result == @forest.nodes.values().sum(node => node.item.size)

  @forest.whole_size
}

// The bytes that they take under this plan.
pub fn Plan.stored_size(self) -> Int {
  claim result == @forest.nodes.values().sum(node => node.stored_size())

  @forest.stored_size
}

pub fn Plan.savings(self) -> Int {
  claim result == @whole_size() - @stored_size()

  // A plan never takes more space than storing everything whole.
  claim result >= 0

  @forest.whole_size - @forest.stored_size
}

// A replacement's writes, apart from the item's own.
spec fn Update.repairs(self) -> [Write] { @writes[..max(0, @writes.size - 1)] }

spec fn Plan.size_of(self, name: Text) -> Int { @forest.item(name)?.size else 0 }

fn entry_of(node: Node) -> Entry {
  Entry { name: node.item.name, storage: node.storage, depth: node.depth }
}

// Depths and totals aren't saved. Reading a plan builds it again, under the same rules as a new
// one.
data SavedPlan { options: Options, rows: List<SavedRow> }
data SavedRow { item: Item, position: Size, storage: Storage }

// The rows have each of the plan's items once, and after its base.
spec fn SavedPlan.describes(self, original: Plan) -> Bool {
  nodes = original.forest.nodes
  @options == original.options
    and @rows.all_distinct(row => row.item.name)
    and @rows.sum(row => row.item.size) == original.forest.whole_size
    and (every name, _ in nodes { @rows.any(row => row.item.name == name) })
    and every at, row in @rows {
      nodes.get(row.item.name) is some(node)
        and node.item == row.item
        and node.position == row.position
        and node.storage == row.storage
        and if row.storage is :delta(delta) {
          any earlier in 0..at { @rows[earlier].item.name == delta.base }
        }
    }
}

pub Plan is Bytes

pub Plan is StandIn {
  fn stand_in(self) -> SavedPlan {
    claim result.describes(self)

    rows = @forest.names_by_depth().map(name => {
      node = @forest.nodes[name]
      SavedRow { item: node.item, position: node.position, storage: node.storage }
    })

    prove rows.sum(row => row.item.size) == @forest.names_by_depth().sum(name => @size_of(name))
    prove @forest.nodes.keys().sum(name => @size_of(name)) == @forest.whole_size
    SavedPlan { options: @options, rows }
  }

  rejection = "must give each item one valid way back to a whole copy"

  fn from_stand_in(take saved: SavedPlan) -> Plan? {
    // What was saved from a plan is never rejected, and gives that plan back.
    claim every original: Plan {
      if saved.describes(original) {
        result is some(loaded) and loaded.options == original.options and every name: Text {
          loaded.forest.nodes.get(name) == original.forest.nodes.get(name)
        }
      }
    }

    var restored = Forest.new(saved.options.max_depth)
    for at, row in saved.rows {
      invariant restored.max_depth == saved.options.max_depth
      invariant restored.whole_size == saved.rows[..at].sum(done => done.item.size)
      invariant every done in 0..at { restored.nodes.has(saved.rows[done].item.name) }
      invariant every name, _ in restored.nodes {
        any done in 0..at { saved.rows[done].item.name == name }
      }

      invariant every original: Plan {
        if saved.describes(original) {
          every name, node in restored.nodes { original.forest.nodes.get(name) == node }
        }
      }

      if not restored.can_add(row.item, row.storage) { return none }
      restored.add_leaf(row.item, row.position, row.storage)
    }

    Plan { forest: restored, options: saved.options }
  }
}
