// Chooses which pairs to measure, and proposes writes. It has two jobs. An update or a replacement
// places its new items, and an update that has an allowance then spends it.
import ./branches { Branches }
import ./forest { ReadCount, Write }
import ./index { Index }
import ./revision { Revision }
import ./search { Choice }

// A target has `candidates` places, each for one base that's measured. A share of 4 is a quarter of
// them. These go to its closest matches, and to the ancestors of the best of those.
const closest_share = 4
const ancestor_share = 3

// In a batch, an item keeps this share of its places for the items that follow it.
const later_share = 4

// An old item gives only this share to offers, so that they're spread over more targets.
const offer_share = 2

// A member that might be a good base for another.
type Offer { base: Size, target: Size }

pub type Proposal {
  revision: Revision,
  // The old items, and the new ones that have been placed.
  index: read Index,
  placed: Index = Index.new(),
  // Those with old targets wait for an allowance.
  offers: List<Offer> = [],
}

pub fn Proposal.new(take revision: Revision, index: Index) -> Proposal {
  Proposal { revision, index }
}

// Chooses how to store each new item. It measures no old item as a target, and moves none.
pub fn Proposal.place_new_items<E>(edit self, measure: fn(Str, Str) -> Size fails E) fails E {
  if @revision.options.max_depth == 0 { return }
  (candidates, count) = (@revision.options.candidates, @revision.new_count)

  // Each item is placed much as it would be in a call of its own, after the ones before it.
  for at in 0..count {
    matches = @find_matches(at)
    kept = if at < count - 1 { candidates / later_share } else { 0 }
    measure_bases(edit @revision, at, matches, candidates - kept, measure)
    @revision.place(at)
    @placed.add(@revision.members[at].item)
  }

  for offer in best_first(@revision, @offers.filter(offer => @revision.is_new(offer.target))) {
    measure_pair(edit @revision, offer.base, offer.target, candidates, measure)
  }

  @revision.improve(@revision.new_members())
}

// Rewrites old items that are near the new and counted ones. It starts from where the new items
// were placed, and only lowers the sum, so an allowance never does worse than none.
pub fn Proposal.spend_allowance<E>(
  edit self,
  allowance: Size,
  counts: [ReadCount],
  branches: Branches,
  measure: fn(Str, Str) -> Size fails E,
) fails E {
  from branches

  if @revision.options.max_depth == 0 { return }
  candidates = @revision.options.candidates
  @revision.allow_rewrites(allowance, branches)

  var counted = Map<Size, List<Size>>()
  for count in counts {
    at = @revision.fetch(count.name)
    @revision.set_reads(at, count.reads)
    counted[at] = @find_matches(at)
  }

  offer_places = candidates.ceil_div(offer_share)
  var budget = i128(candidates) * allowance, targets = Set.of(counted.keys())
  for offer in best_first(@revision, @offers.filter(offer => not @revision.is_new(offer.target))) {
    if budget == 0 { break }
    if measure_pair(edit @revision, offer.base, offer.target, offer_places, measure) {
      budget -= 1
      targets.add(offer.target)
    }
  }

  for at, matches in counted {
    measure_bases(edit @revision, at, matches, candidates, measure)
  }

  // Becoming whole lowers the sum for any item whose reads cost more than its delta saves. So if
  // there's some allowance left after this, no counted item is like that.
  @revision.improve(@revision.new_members() + targets.keys())
}

// Returns the writes, in order.
pub fn Proposal.finish(edit self) -> List<Write> { @revision.finish() }

// Returns the old and new members that are most like this one, closest first. It's offered as a
// base to each of them, and to the whole copy that the closest depends on.
fn Proposal.find_matches(edit self, at: Size) -> List<Size> {
  (item, reach) = (@revision.members[at].item, @revision.options.candidates)
  names = @index.related(item, reach) + @placed.related(item, reach)
  found = names.map(name => @revision.fetch(name))
  var ranked = found.map(each => {
    other = @revision.members[each]

    // Sketches can't tell very close items apart, so the caller's order breaks ties.
    distance = (other.position - @revision.members[at].position).abs()
    (-item.sketch.similarity(other.item.sketch), distance, each)
  })

  ranked.sort_by(((unlikeness, distance, _)) => (unlikeness, distance))

  // Some will be too deep to use, so there are more of them than can be measured.
  matches = ranked.first_items(2 * reach).map(((_, _, each)) => each)
  if matches.first() is some(closest) {
    for target in matches + @revision.way_up(closest).last_items(1) {
      @offers.push(Offer { base: at, target })
    }
  }

  matches
}

// Sorts offers by a guess at how much each would lower the sum, and drops those that are too deep.
fn best_first(revision: Revision, offers: [Offer]) -> List<Offer> {
  var ranked = offers.filter_map(offer => {
    (base, target) = (revision.members[offer.base], revision.members[offer.target])
    similarity = base.item.sketch.similarity(target.item.sketch)
    var change = F64(target.item.size) * (1.0 - similarity) / (1.0 + similarity)
    var depth = revision.depth(offer.base)

    // The base would have to become whole first.
    if revision.is_within(offer.base, offer.target) {
      change += F64(base.item.size - base.stored_size()) - F64(base.weight) * F64(depth)
      depth = 0
    }

    if depth >= revision.options.max_depth { return none }
    shift = depth + 1 - revision.depth(offer.target)
    (change - F64(target.stored_size()) + F64(target.weight) * F64(shift), offer)
  })

  ranked.sort_by(((change, _)) => change)
  ranked.map(((_, offer)) => offer)
}

// Spends a target's places on its closest matches, and on the ancestors of the best of those, which
// leave more room to grow.
fn measure_bases<E>(
  edit revision: Revision,
  target: Size,
  matches: [Size],
  places: Int,
  measure: fn(Str, Str) -> Size fails E,
) fails E {
  options = revision.options

  // These are measured however deep they are, since they show how large one step of a history is.
  bases = matches.filter(base => not revision.is_within(base, target))
  for base in bases.first_items(options.candidates.ceil_div(closest_share)) {
    measure_pair(edit revision, base, target, places, measure)
  }

  for base in likely_ancestors(revision, target) + bases {
    if revision.depth(base) >= options.max_depth { continue }
    measure_pair(edit revision, base, target, places, measure)
  }
}

// Takes the target's closest base that has ancestors, and returns the most promising of them, and
// then its whole copy. A delta from one is guessed to be the sum of those in between.
fn likely_ancestors(revision: Revision, target: Size) -> List<Size> {
  choices = revision.members[target].choices.filter(choice => {
    revision.depth(choice.base) > 0 and not revision.is_within(choice.base, target)
  })

  smallest = choices.min_by(choice => choice.size) else return []
  way = revision.way_up(smallest.base)
  var guess = i128(smallest.size), costs = List<(F64, Size)>()
  for steps in 1..way.size {
    guess += revision.members[way[steps - 1]].stored_size()
    costs.push((revision.shared_cost(target, guess, way.size - steps), way[steps]))
  }

  costs.sort_by(((cost, _)) => cost)
  places = revision.options.candidates.ceil_div(ancestor_share)
  costs.first_items(places).map(((_, base)) => base) + [way[way.size - 1]]
}

// Returns false, and does nothing, if the pair's size is known or the target has no places left.
fn measure_pair<E>(
  edit revision: Revision,
  base: Size,
  target: Size,
  places: Int,
  measure: fn(Str, Str) -> Size fails E,
) -> ignorable Bool fails E {
  member = revision.members[target]
  if base == target or member.measured >= places { return false }
  if member.choices.any(choice => choice.base == base) { return false }
  size = measure(revision.members[base].item.name, member.item.name)
  revision.add_choice(target, Choice { base, size })
  true
}
