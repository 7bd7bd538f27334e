// Finds new bases for the orphans of a removal, which are the items that were deltas from the
// removed one. It plans that item's family again, with all but the orphans pinned.
import ./family { Family }
import ./forest { Forest, Item, Write }
import ./options { Options }
import ./planning { Measurement }
import ./shortlist

// A large family's limit on measuring never leaves an orphan fewer places than this.
const fewest_places = 8

// Returns a repair for each orphan, in an order that keeps every item readable throughout.
pub fn find_repairs<E>(
  forest: Forest,
  removed: Str,
  options: Options,
  measure: fn(Str, Str) -> Size fails E,
) -> List<Write> fails E {
  claim if succeeds {
    every repair in result { forest.is_based_on(repair.name, removed) }
  }

  claim if succeeds {
    every repair in result {
      if repair.storage is :delta(delta) {
        planning.was_answered(delta.base, repair.name, delta.size)
      }
    }
  }

  claim if succeeds { planning.kept_to_budget(options) }

  family = Family.gather(forest, removed) else return []
  plan_again(family, measure_family(family, options, measure), options)
}

// Measures each orphan against a few bases. The others get the one delta that they have, if any.
fn measure_family<E>(
  family: Family,
  options: Options,
  measure: fn(Str, Str) -> Size fails E,
) -> List<Measurement> fails E {
  claim if succeeds { is_on_budget(family.items, family.items.size, options) }
  claim if succeeds {
    every known in result {
      planning.was_answered(known.base, known.target, known.size) or is_pinned(family, known.target)
    }
  }

  items = family.items
  bases = bases_to_measure(family, options)
  var measurements = List<Measurement>()
  for index, node in family.nodes {
    invariant every known in measurements {
      planning.was_answered(known.base, known.target, known.size) or is_pinned(family, known.target)
    }

    invariant is_on_budget(items, index, options)

    target = items[index].name[..]
    if family.is_orphan(index) {
      for done, at in bases[index] {
        invariant is_on_budget(items, index + 1, options)
        invariant is_partly_measured(items, target, bases[index], done)

        base = items[at].name[..]
        measurements.push(Measurement { base, target, size: planning.ask(base, target, measure) })
      }
    } else if node.storage is :delta(delta) {
      measurements.push(Measurement { base: delta.base, target, size: delta.size })
    }
  }

  measurements
}

// The removed item's own base gets a place on every shortlist, whatever the sketches say, since it
// leaves room for any orphan's descendants.
fn bases_to_measure(family: Family, options: Options) -> List<List<Size>> {
  claim every bases in result {
    bases.size <= options.candidates and bases.all_distinct(base => base)
  }

  items = family.items[..family.near_count]
  weights = List.filled_by(items.size, at => family.shortlist_weight(at, options))

  // An item with most of the reads would take the favored base's place, if all were offered it.
  var places = options.candidates
  if family.is_large { places = min(places, max(fewest_places, items.size / 2)) }

  old_base = items.find_where(item => family.removed.base() == item.name)
  if old_base is some(at) and places > 0 {
    var bases = shortlist.likely_bases(items, weights, places - 1)
    for edit list in bases { _ = list.push_unique(at) }
    return bases
  }

  shortlist.likely_bases(items, weights, places)
}

// Plans the family with all but the orphans pinned, and returns how to store those.
fn plan_again(family: Family, measurements: [Measurement], options: Options) -> List<Write> {
  claim family.items.all_distinct(item => item.name)
  claim every repair in result {
    planning.is_measured(repair.storage, repair.name, measurements)
      and any at, item in family.items { item.name == repair.name and family.is_orphan(at) }
  }

  var vertices = planning.vertices_for(family.items, measurements, options) catch problem {
    panic("a part of a plan can always be planned: {problem}")
  }

  for at, edit vertex in vertices {
    vertex.is_pinned = not family.is_orphan(at)
    vertex.head_start = family.head_start(at, options)
  }

  planning.choose_storage(family.items, vertices, options.max_depth)
    .filter(((at, _)) => family.is_orphan(at))
    .map(((at, storage)) => Write { name: family.items[at].name, storage })
}

// The family has an item of this name that isn't an orphan.
spec fn is_pinned(family: Family, name: Str) -> Bool {
  any at, item in family.items { item.name == name and not family.is_orphan(at) }
}

// The budget has been kept so far, and nothing has been measured for the items from `next` on. The
// names can't repeat, but that's only known once `plan_again` has taken them.
spec fn is_on_budget(items: [Item], next: Int, options: Options) -> Bool {
  if items.all_distinct(item => item.name) {
    planning.kept_to_budget(options) and every later, item in items {
      if later >= next { planning.ask(_, item.name) never called }
    }
  }
}

// The target has been measured `done` times, and not yet against the rest of its bases.
spec fn is_partly_measured(items: [Item], target: Str, bases: [Size], done: Int) -> Bool {
  if items.all_distinct(item => item.name) {
    planning.ask(_, target).calls.size == done and every later, at in bases {
      if later >= done and at < items.size { planning.ask(items[at].name, target) never called }
    }
  }
}
