// Finds new bases for the orphans of a removal, which are the items that were deltas from the
// removed one. It plans that item's family again, with all but the orphans pinned.
import ./forest { Forest, Item, Node, Write }
import ./options { Options }
import ./planning { Measurement }
import ./shortlist

// Up to this many orphans are cheap to repair, even if their new base is always the next to go.
const few_orphans = 8

// Returns a repair for each orphan, in an order that keeps every item readable throughout.
pub fn find_repairs<E>(
  forest: Forest,
  removed: Str,
  options: Options,
  measure: fn(Str, Str) -> Size fails E,
) -> List<Write> fails E {
  claim if succeeds {
    every repair in result { forest.is_based_on(repair.name, removed) }
  }

  claim if succeeds {
    every repair in result {
      if repair.storage is :delta(delta) {
        planning.was_answered(delta.base, repair.name, delta.size)
      }
    }
  }

  claim if succeeds { planning.kept_to_budget(options) }

  // A subtree's own order depends on how the forest was built, which a saved plan doesn't keep.
  descendants =
    forest.subtree(removed)[1..].map(name => forest.nodes[name]).sorted_by(node => node.position)
  if descendants.is_empty() { return [] }
  chain = forest.chain(removed) else panic("the removed item is in the forest")
  ancestors = chain[..chain.size - 1].map(name => forest.nodes[name])

  // Only the ancestors and the orphans are offered as bases. They're enough to keep every chain
  // as short as it was, and a deeper item could only make one longer.
  near = (ancestors + descendants.filter(node => node.base() == removed)).sorted_by(
    node => node.position
  )
  family = near + descendants.filter(node => node.base() != removed)
  items = family.map(node => node.item)
  favors = favor_middle(near, forest.nodes[removed], options)
  bases = bases_to_measure(items[..near.size], favors, forest.nodes[removed], options)

  prove every node in descendants { forest.nodes.get(node.item.name) == node }
  prove every node in near { forest.nodes.get(node.item.name) == node }
  prove every node in family { forest.nodes.get(node.item.name) == node }

  var measurements = List<Measurement>(), pinned = Set<Size>()
  for index, node in family {
    invariant every at in 0..index {
      pinned.has(at) or forest.is_based_on(items[at].name, removed)
    }

    invariant every known in measurements {
      if forest.is_based_on(known.target, removed) {
        planning.was_answered(known.base, known.target, known.size)
      }
    }

    invariant is_on_budget(items, index, options)

    target = items[index].name[..]
    if node.base() == removed {
      for done, at in bases[index] {
        invariant is_on_budget(items, index + 1, options)
        invariant is_partly_measured(items, target, bases[index], done)

        base = items[at].name[..]
        measurements.push(Measurement { base, target, size: planning.ask(base, target, measure) })
      }
    } else {
      pinned.add(index)
      if node.storage is :delta(delta) {
        measurements.push(Measurement { base: delta.base, target, size: delta.size })
      }
    }
  }

  var vertices = planning.vertices_for(items, measurements, options) catch problem {
    panic("a part of a plan can always be planned: {problem}")
  }

  for index in pinned { vertices[index].is_pinned = true }
  for index, favor in favors { vertices[index].favor = favor }
  planning.choose_storage(items, vertices, options.max_depth)
    .filter(((index, _)) => not pinned.has(index))
    .map(((index, storage)) => Write { name: items[index].name, storage })
}

// Lookalikes all move to one base, and are repaired again when that goes. Callers often go through
// them from one end, so the middle third are favored, and the base outlasts a third of the rest.
//
// Returns the weight to add to each of those, so that it just outweighs the removed item. A more
// popular orphan still comes first, but not twice running, which would hand a family that's listed
// by popularity from each item to the next.
fn favor_middle(near: [Node], removed: Node, options: Options) -> Map<Size, Int> {
  var favors = Map<Size, Int>()
  if near.count(node => node.base() == removed.item.name) <= few_orphans { return favors }

  removed_weight = options.weight(removed.item.reads, removed.item.size)
  for at in near.size / 3..near.size - near.size / 3 {
    favors[at] =
      max(0, removed_weight + 1 - options.weight(near[at].item.reads, near[at].item.size))
  }

  favors
}

// The removed item's own base gets a place on every shortlist, whatever the sketches say, since it
// leaves room for any orphan's descendants.
fn bases_to_measure(
  items: [Item],
  favors: Map<Size, Int>,
  removed: Node,
  options: Options,
) -> List<List<Size>> {
  claim every bases in result {
    bases.size <= options.candidates and bases.all_distinct(base => base)
  }

  var weights = items.map(item => options.weight(item.reads, item.size))
  for at, favor in favors { weights[at] += favor }

  // An item with most of the reads would take the favored base's place, if all were offered it.
  var places = options.candidates
  if not favors.is_empty() { places = min(places, max(few_orphans, items.size / 2)) }

  old_base = items.find_where(item => removed.base() == item.name)
  if old_base is some(at) and places > 0 {
    var bases = shortlist.likely_bases(items, weights, places - 1)
    for edit list in bases { _ = list.push_unique(at) }
    return bases
  }

  shortlist.likely_bases(items, weights, places)
}

// The budget has been kept so far, and nothing has been measured for the items from `next` on. The
// names can't repeat, but that's only known once `vertices_for` has taken them.
spec fn is_on_budget(items: [Item], next: Int, options: Options) -> Bool {
  if items.all_distinct(item => item.name) {
    planning.kept_to_budget(options) and every later, item in items {
      if later >= next { planning.ask(_, item.name) never called }
    }
  }
}

// The target has been measured `done` times, and not yet against the rest of its bases.
spec fn is_partly_measured(items: [Item], target: Str, bases: [Size], done: Int) -> Bool {
  if items.all_distinct(item => item.name) {
    planning.ask(_, target).calls.size == done and every later, at in bases {
      if later >= done and at < items.size { planning.ask(items[at].name, target) never called }
    }
  }
}
