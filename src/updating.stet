// Works out the writes that bring a live plan up to date.
import ./forest { Forest, Item, ReadCount, Repair }
import ./index { Index }
import ./options { Options }
import ./planning { Problem }
import ./revision { Revision }
import ./search { Choice }

// An update that has passed `check`. The new items take the positions from `first_position` on.
pub data Request { items: [Item], first_position: Size }

// A member that might be a good base for another, which was placed before it.
type Offer { base: Size, target: Size }

// Refuses an update that can't be made, before the caller spends time on measuring it.
pub fn check(forest: Forest, items: [Item], counts: [ReadCount]) fails Problem {
  var added = Set<Str>(), total = forest.whole_size
  for item in items {
    if forest.nodes.has(item.name) or not added.add(item.name) { fail :duplicate_name(item.name) }
    total = total.checked_add(item.size) else fail :too_large
  }

  var counted = Set<Str>()
  for count in counts {
    if not forest.nodes.has(count.name) { fail :unknown_name(count.name) }
    if not counted.add(count.name) { fail :duplicate_count(count.name) }
  }
}

pub fn find_writes<E>(
  forest: Forest,
  index: Index,
  options: Options,
  request: Request,
  measure: fn(Str, Str) -> Size fails E,
) -> List<Repair> fails E {
  var revision = Revision.new(forest, request.items, request.first_position, options)
  if options.max_depth == 0 { return revision.writes() }

  // Each item is placed much as it would be in a call of its own, after the ones before it.
  var placed = Index.new(), offers = List<Offer>()
  for at, item in request.items {
    related = index.related(item, options.candidates) + placed.related(item, options.candidates)
    matches = closest(edit revision, at, related)
    for target in matches { offers.push(Offer { base: at, target }) }

    // A few places are kept for the items that follow.
    kept = if at < request.items.size - 1 { options.candidates / 4 } else { 0 }
    measure_bases(edit revision, at, matches, options.candidates - kept, measure)
    revision.place(at)
    placed.add(item)
  }

  for offer in best_first(revision, offers.filter(offer => revision.is_new(offer.target))) {
    measure_pair(edit revision, offer.base, offer.target, options.candidates, measure)
  }

  revision.improve(List.filled_by(request.items.size, at => at))
  revision.writes()
}

// Sorts offers by a guess at how much each would lower the sum, and drops those that are too deep.
fn best_first(revision: Revision, offers: [Offer]) -> List<Offer> {
  var ranked = offers.filter_map(offer => {
    (base, target) = (revision.members[offer.base], revision.members[offer.target])
    similarity = base.item.sketch.similarity(target.item.sketch)
    var change = F64(target.item.size) * (1.0 - similarity) / (1.0 + similarity)
    var depth = revision.depth(offer.base)

    // The base would have to become whole first.
    if revision.is_within(offer.base, offer.target) {
      change += F64(base.item.size - base.stored_size()) - F64(base.weight) * F64(depth)
      depth = 0
    }

    if depth >= revision.options.max_depth { return none }
    shift = depth + 1 - revision.depth(offer.target)
    (change - F64(target.stored_size()) + F64(target.weight) * F64(shift), offer)
  })

  ranked.sort_by(((change, _)) => change)
  ranked.map(((_, offer)) => offer)
}

// Returns the members for the named items that are most like the target, closest first.
fn closest(edit revision: Revision, target: Size, names: [Str]) -> List<Size> {
  found = names.map(name => revision.load(name))
  own = revision.members[target]
  var ranked = found.map(at => {
    other = revision.members[at]

    // Sketches can't tell very close items apart, so the caller's order breaks ties.
    (-own.item.sketch.similarity(other.item.sketch), (other.position - own.position).abs(), at)
  })

  ranked.sort_by(((unlikeness, distance, _)) => (unlikeness, distance))

  // Some will be too deep to use, so there are more of them than can be measured.
  ranked.first_items(2 * revision.options.candidates).map(((_, _, at)) => at)
}

// Spends a target's places on its closest matches, and on the ancestors of the best of those, which
// leave more room to grow.
fn measure_bases<E>(
  edit revision: Revision,
  target: Size,
  matches: [Size],
  places: Int,
  measure: fn(Str, Str) -> Size fails E,
) fails E {
  options = revision.options

  // These are measured however deep they are, since they show how large one step of a history is.
  for base in matches.first_items(options.candidates.ceil_div(4)) {
    measure_pair(edit revision, base, target, places, measure)
  }

  for base in likely_ancestors(revision, target) + matches {
    if revision.depth(base) < options.max_depth {
      measure_pair(edit revision, base, target, places, measure)
    }
  }
}

// Returns the most promising ancestors of the target's closest base, and then its whole copy. A
// delta from one is guessed to be the sum of those in between.
fn likely_ancestors(revision: Revision, target: Size) -> List<Size> {
  smallest = revision.members[target].choices.min_by(choice => choice.size) else return []
  way = revision.way_up(smallest.base)
  var guess = smallest.size, costs = List<(F64, Size)>()
  for steps in 1..way.size {
    guess += revision.members[way[steps - 1]].stored_size()
    costs.push((revision.shared_cost(target, guess, way.size - steps), way[steps]))
  }

  costs.sort_by(((cost, _)) => cost)
  best = costs.first_items(revision.options.candidates.ceil_div(3)).map(((_, base)) => base)
  best + [way[way.size - 1]]
}

// Does nothing if the pair's size is known, or the target has no places left.
fn measure_pair<E>(
  edit revision: Revision,
  base: Size,
  target: Size,
  places: Int,
  measure: fn(Str, Str) -> Size fails E,
) fails E {
  known = revision.members[target].choices
  if known.size >= places or known.any(choice => choice.base == base) { return }

  size = planning.ask(revision.members[base].item.name, revision.members[target].item.name, measure)
  revision.add_choice(target, Choice { base, size })
}
