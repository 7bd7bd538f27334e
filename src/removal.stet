// Finds new bases for the orphans of a removal, which are the items that were deltas from the
// removed one. It plans that item's family again, with all but the orphans pinned.
import ./forest { Forest, Item, Node, Repair }
import ./options { Options }
import ./planning { Measurement }
import ./shortlist

// Returns a repair for each orphan, in an order that keeps every item readable throughout.
pub fn find_repairs<E>(
  forest: Forest,
  removed: Str,
  options: Options,
  measure: fn(Str, Str) -> Size fails E,
) -> List<Repair> fails E {
  claim if succeeds {
    every repair in result { forest.is_based_on(repair.name, removed) }
  }

  claim if succeeds {
    every repair in result {
      if repair.storage is :delta(delta) {
        planning.was_answered(delta.base, repair.name, delta.size)
      }
    }
  }

  claim if succeeds { planning.kept_to_budget(options) }

  // A subtree's own order depends on how the forest was built, which a saved plan doesn't keep.
  descendants =
    forest.subtree(removed)[1..].map(name => forest.nodes[name]).sorted_by(node => node.position)
  if descendants.is_empty() { return [] }
  chain = forest.chain(removed) else panic("the removed item is in the forest")
  ancestors = chain[..chain.size - 1].map(name => forest.nodes[name])

  // Only the ancestors and the orphans are offered as bases. They're enough to keep every chain
  // as short as it was, and a deeper item could only make one longer.
  near = (ancestors + descendants.filter(node => node.base() == removed)).sorted_by(
    node => node.position
  )
  family = near + descendants.filter(node => node.base() != removed)
  items = family.map(node => node.item)
  bases = bases_to_measure(items[..near.size], forest.nodes[removed], options)

  prove every node in descendants { forest.nodes.get(node.item.name) == node }
  prove every node in near { forest.nodes.get(node.item.name) == node }
  prove every node in family { forest.nodes.get(node.item.name) == node }

  var measurements = List<Measurement>(), pinned = Set<Size>()
  for index, node in family {
    invariant every at in 0..index {
      pinned.has(at) or forest.is_based_on(items[at].name, removed)
    }

    invariant every known in measurements {
      if forest.is_based_on(known.target, removed) {
        planning.was_answered(known.base, known.target, known.size)
      }
    }

    invariant is_on_budget(items, index, options)

    target = items[index].name[..]
    if node.base() == removed {
      for done, at in bases[index] {
        invariant is_on_budget(items, index + 1, options)
        invariant is_partly_measured(items, target, bases[index], done)

        base = items[at].name[..]
        measurements.push(Measurement { base, target, size: planning.ask(base, target, measure) })
      }
    } else {
      pinned.add(index)
      if node.storage is :delta(delta) {
        measurements.push(Measurement { base: delta.base, target, size: delta.size })
      }
    }
  }

  chosen = planning.choose_storage(items, measurements, pinned, options) catch problem {
    panic("a part of a plan can always be planned: {problem}")
  }

  chosen
    .filter(((index, _)) => not pinned.has(index))
    .map(((index, storage)) => Repair { name: items[index].name, storage })
}

// The removed item's own base gets a place on every shortlist, whatever the sketches say, since it
// leaves room for any orphan's descendants.
fn bases_to_measure(items: [Item], removed: Node, options: Options) -> List<List<Size>> {
  claim every bases in result {
    bases.size <= options.candidates and bases.all_distinct(base => base)
  }

  weights = items.map(item => options.weight(item.reads, item.size))
  old_base = items.find_where(item => removed.base() == item.name)
  if old_base is some(at) and options.candidates > 0 {
    var bases = shortlist.likely_bases(items, weights, options.candidates - 1)
    for edit list in bases { _ = list.push_unique(at) }
    return bases
  }

  shortlist.likely_bases(items, weights, options.candidates)
}

// The budget has been kept so far, and nothing has been measured for the items from `next` on. The
// names can't repeat, but that's only known once `choose_storage` has taken them.
spec fn is_on_budget(items: [Item], next: Int, options: Options) -> Bool {
  if items.all_distinct(item => item.name) {
    planning.kept_to_budget(options) and every later, item in items {
      if later >= next { planning.ask(_, item.name) never called }
    }
  }
}

// The target has been measured `done` times, and not yet against the rest of its bases.
spec fn is_partly_measured(items: [Item], target: Str, bases: [Size], done: Int) -> Bool {
  if items.all_distinct(item => item.name) {
    planning.ask(_, target).calls.size == done and every later, at in bases {
      if later >= done and at < items.size { planning.ask(items[at].name, target) never called }
    }
  }
}
