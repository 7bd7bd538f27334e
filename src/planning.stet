// Turns items and measurements into a forest.
import ./forest { Delta, Forest, Item, Storage }
import ./options { Options }
import ./search { Choice, Vertex }
import ./shortlist

// A delta that's worth measuring: the one that turns `base` into `target`.
pub data Pair { base: Str, target: Str }

// The size in bytes of a delta that turns `base` into `target`.
pub data Measurement { base: Str, target: Str, size: Size }

pub type Problem = duplicate_name(Text) | duplicate_count(Text) | unknown_name(Text) | too_large

pub Problem is Shown {
  fn text(self) -> Text {
    match self {
      :duplicate_name(name) => "more than one item is named {name}"
      :duplicate_count(name) => "more than one read count is given for {name}"
      :unknown_name(name) => "no item is named {name}"
      :too_large => "the items' sizes add up to more than {Int.max_value()} bytes"
    }
  }
}

// Returns each name's place in the list, or fails if the list can't be planned.
fn index_items(items: [Item]) -> Map<Str, Size> fails Problem {
  claim if succeeds {
    every name, at in result { at < items.size and items[at].name == name }
  }

  claim succeeds == can_be_listed(items)
  claim if succeeds {
    every item in items { result.has(item.name) }
  }

  var positions = Map<Str, Size>(), total = 0
  for position, item in items {
    invariant can_be_listed(items[..position]) and total == items[..position].sum(each => each.size)
    invariant every at in 0..position { positions.get(items[at].name) == at }
    invariant every _, at in positions { at < position }
    invariant every name, at in positions { at < items.size and items[at].name == name }

    if positions.put(item.name, position) is not none { fail :duplicate_name(item.name) }
    total = total.checked_add(item.size) else fail :too_large
  }

  positions
}

pub fn likely_pairs(items: [Item], options: Options) -> List<Pair> fails Problem {
  claim succeeds == can_be_planned(items, [])
  claim if succeeds { is_within_budget(result, items, options) }

  // A list that can't be planned is refused before the caller spends time on measuring it.
  _ = index_items(items)

  var pairs = List<Pair>()
  if options.max_depth == 0 { return pairs }
  weights = items.map(item => options.weight(item.reads, item.size))
  for target, bases in shortlist.likely_bases(items, weights, options.candidates) {
    invariant pairs.all_distinct(pair => pair) and are_among(pairs, items)

    for done, base in bases {
      invariant pairs.all_distinct(pair => pair) and are_among(pairs, items)
      invariant every at in 0..items.size {
        count_for(pairs, items[at].name)
          <= if at < target { options.candidates } else if at == target { done } else { 0 }
      }

      invariant every pair in pairs {
        if pair.target == items[target].name {
          any at in 0..done {
            bases[at] < items.size and items[bases[at]].name == pair.base
          }
        }
      }

      pairs.push(Pair { base: items[base].name, target: items[target].name })
    }
  }

  pairs
}

// Every call of the caller's `measure` goes through here, so that claims can speak of its answers.
pub fn ask<E>(base: Str, target: Str, measure: fn(Str, Str) -> Size fails E) -> Size fails E {
  claim if succeeds { measure(base, target) returns size and size == result }

  measure(base, target)
}

pub fn grow_forest(items: [Item], measurements: [Measurement], options: Options) -> Forest
    fails Problem {
  claim succeeds == can_be_planned(items, measurements)
  claim if succeeds {
    result.max_depth == options.max_depth and holds_exactly(result, items)
  }

  claim if succeeds {
    every name, node in result.nodes { is_measured(node.storage, name, measurements) }
  }

  var forest = Forest.new(options.max_depth), is_placed = List.filled(items.size, false)
  chosen = choose_storage(items, vertices_for(items, measurements, options), options.max_depth)
  for at, (index, storage) in chosen {
    invariant forest.max_depth == options.max_depth and forest.nodes.size == at
    invariant every i in 0..items.size {
      if is_placed[i] { forest.item(items[i].name) == items[i] }
    }

    forest.add_leaf(items[index], index, storage)
    is_placed[index] = true
  }

  if chosen.size != items.size or is_placed.has(false) {
    panic("the search decides each item once")
  }

  forest
}

// Returns each item's index and how to store it, with every base before the items that use it.
pub fn choose_storage(items: [Item], vertices: [Vertex], max_depth: Size) -> List<(Size, Storage)> {
  claim every (index, storage) in result {
    index < vertices.size and is_offered(storage, vertices[index], items)
  }

  var chosen = List<(Size, Storage)>()
  for decision in search.choose_bases(vertices, max_depth) {
    offered = vertices[decision.vertex].choices
    if decision.choice is some(choice) and not offered.has(choice) {
      panic("the search only picks from a vertex's choices")
    }

    storage: Storage = match decision.choice {
      none => :whole
      some(choice) => :delta(Delta { base: items[choice.base].name, size: choice.size })
    }

    chosen.push((decision.vertex, storage))
  }

  chosen
}

// Returns a vertex for each item, whose choices are the measured deltas that are of any use.
pub fn vertices_for(items: [Item], measurements: [Measurement], options: Options) -> List<Vertex>
    fails Problem {
  claim succeeds == can_be_planned(items, measurements)
  claim if succeeds { are_measured(result, items, measurements) }

  positions = index_items(items)
  var vertices =
    items.map(item => Vertex { size: item.size, weight: options.weight(item.reads, item.size) })

  for measured in measurements {
    base = positions.get(measured.base) else fail :unknown_name(measured.base)
    target = positions.get(measured.target) else fail :unknown_name(measured.target)
    if base != target and measured.size < items[target].size {
      vertices[target].choices.push(Choice { base, size: measured.size })
    }
  }

  for edit vertex in vertices {
    invariant are_measured(vertices, items, measurements)

    vertex.choices.sort_by(choice => (choice.base, choice.size))
    vertex.choices.dedup_by(choice => choice.base)
  }

  vertices
}

spec fn can_be_listed(items: [Item]) -> Bool {
  items.sum(item => item.size) <= Int.max_value() and every j in 0..items.size {
    every i in 0..j { items[i].name != items[j].name }
  }
}

pub spec fn can_be_planned(items: [Item], measurements: [Measurement]) -> Bool {
  can_be_listed(items) and every measured in measurements {
    items.any(item => item.name == measured.base)
      and items.any(item => item.name == measured.target)
  }
}

// The forest has every one of these items, and no more.
pub spec fn holds_exactly(forest: Forest, items: [Item]) -> Bool {
  forest.nodes.size == items.size and every item in items { forest.item(item.name) == item }
}

// If the target is a delta, the caller measured that size from that base.
pub spec fn is_measured(storage: Storage, target: Str, measurements: [Measurement]) -> Bool {
  :delta(delta) = storage else return true
  has_measurement(measurements, delta.base, target, delta.size)
}

pub spec fn has_measurement(
  measurements: [Measurement],
  base: Str,
  target: Str,
  size: Int,
) -> Bool {
  any measured in measurements {
    measured.base == base and measured.target == target and measured.size == size
  }
}

// If the vertex is stored as a delta, that's one of its choices.
pub spec fn is_offered(storage: Storage, vertex: Vertex, items: [Item]) -> Bool {
  :delta(delta) = storage else return true
  any choice in vertex.choices {
    choice.base < items.size and items[choice.base].name == delta.base and choice.size == delta.size
  }
}

pub spec fn are_measured(vertices: [Vertex], items: [Item], measurements: [Measurement]) -> Bool {
  vertices.size == items.size and every at, vertex in vertices {
    every choice in vertex.choices {
      choice.base < items.size
        and has_measurement(measurements, items[choice.base].name, items[at].name, choice.size)
    }
  }
}

// During this call, `measure` was asked about that pair, and answered with that size.
pub spec fn was_answered(base: Str, target: Str, size: Int) -> Bool {
  any ask(from, to, _) returned answer { from == base and to == target and answer == size }
}

// The pairs are of these items, none comes twice, and no item has more than `candidates` bases.
pub spec fn is_within_budget(pairs: [Pair], items: [Item], options: Options) -> Bool {
  pairs.all_distinct(pair => pair)
    and (every item in items { count_for(pairs, item.name) <= options.candidates })
    and are_among(pairs, items)
}

spec fn are_among(pairs: [Pair], items: [Item]) -> Bool {
  every pair in pairs {
    items.any(item => item.name == pair.base) and items.any(item => item.name == pair.target)
  }
}

spec fn count_for(pairs: [Pair], target: Str) -> Int { pairs.count(pair => pair.target == target) }

// During this call, `measure` was asked about no pair twice, and no more than `candidates` bases
// for any item.
pub spec fn kept_to_budget(options: Options) -> Bool {
  (every target: Text { ask(_, target).calls.size <= options.candidates }) and every base: Text {
    every target: Text { ask(base, target).calls.size <= 1 }
  }
}
