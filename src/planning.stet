// Turns items and measurements into a forest.
import ./forest { Delta, Forest, Item, Storage }
import ./options { Options }
import ./search { Choice, Member }
import ./shortlist

// A delta that's worth measuring: the one that turns `base` into `target`.
pub data Pair { base: Str, target: Str }

// The size in bytes of a delta that turns `base` into `target`.
pub data Measurement { base: Str, target: Str, size: Size }

pub type Problem = duplicate_name(Text) | unknown_name(Text) | too_large

pub Problem is Shown {
  fn text(self) -> Text {
    match self {
      :duplicate_name(name) => "more than one item is named {name}"
      :unknown_name(name) => "no item is named {name}"
      :too_large => "the items' sizes add up to more than {Int.max_value()} bytes"
    }
  }
}

// Returns each name's place in the list, or fails if the list can't be planned.
fn index_items(items: [Item]) -> Map<Str, Size> fails Problem {
  var positions = Map<Str, Size>(), total = 0
  for position, item in items {
    if positions.put(item.name, position) is not none { fail :duplicate_name(item.name) }
    total = total.checked_add(item.size) else fail :too_large
  }

  positions
}

pub fn likely_pairs(items: [Item], options: Options) -> List<Pair> fails Problem {
  // A list that can't be planned is refused before the caller spends time on measuring it.
  _ = index_items(items)

  var pairs = List<Pair>()
  if options.max_depth == 0 { return pairs }
  weights = items.map(item => options.weight(item.reads, item.size))
  for target, bases in shortlist.likely_bases(items, weights, options.candidates) {
    for base in bases {
      pairs.push(Pair { base: items[base].name, target: items[target].name })
    }
  }

  pairs
}

pub fn grow_forest(items: [Item], measurements: [Measurement], options: Options) -> Forest
    fails Problem {
  var forest = Forest.new(options.max_depth)
  for (index, storage) in choose_storage(items, measurements, Set(), options) {
    forest.add_leaf(items[index], index, storage)
  }

  forest
}

// Returns each item's index and how to store it, with every base before the items that use it. A
// pinned item keeps its only measured delta, or stays whole if it has none.
pub fn choose_storage(
  items: [Item],
  measurements: [Measurement],
  pinned: Set<Size>,
  options: Options,
) -> List<(Size, Storage)> fails Problem {
  var members = members_for(items, measurements, options)
  for index in pinned { members[index].is_pinned = true }

  var chosen = List<(Size, Storage)>()
  for decision in search.choose_bases(members, options.max_depth) {
    storage: Storage = match decision.choice {
      none => :whole
      some(choice) => :delta(Delta { base: items[choice.base].name, size: choice.size })
    }

    chosen.push((decision.member, storage))
  }

  chosen
}

fn members_for(items: [Item], measurements: [Measurement], options: Options) -> List<Member>
    fails Problem {
  positions = index_items(items)
  var members =
    items.map(item => Member { size: item.size, weight: options.weight(item.reads, item.size) })

  for measured in measurements {
    base = positions.get(measured.base) else fail :unknown_name(measured.base)
    target = positions.get(measured.target) else fail :unknown_name(measured.target)
    if base != target and measured.size < items[target].size {
      members[target].choices.push(Choice { base, size: measured.size })
    }
  }

  for edit member in members {
    member.choices.sort_by(choice => (choice.base, choice.size))
    member.choices.dedup_by(choice => choice.base)
  }

  members
}
