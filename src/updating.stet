// Works out the writes that bring a live plan up to date. The search isn't proved, so all that it
// asks and answers is checked here.
import ./branches { Branches }
import ./forest { Forest, Item, ReadCount, Write }
import ./index { Index }
import ./ledger { Ledger }
import ./options { Options }
import ./planning { Problem }
import ./proposal { Proposal }
import ./revision { Revision }

// An update that has passed `check`. The new items take the positions from `first_position` on.
pub data Request { items: [Item], first_position: Size, counts: [ReadCount], allowance: Size }

// Refuses an update that can't be made, before the caller spends time on measuring it.
pub fn check(forest: Forest, items: [Item], counts: [ReadCount]) fails Problem {
  claim succeeds == is_valid(forest, items, counts)

  var added = Set<Str>(), total = forest.whole_size
  for at, item in items {
    invariant total == forest.whole_size + items[..at].sum(each => each.size)
    invariant every name: Text {
      added.has(name) == any done in 0..at { items[done].name == name }
    }

    invariant items[..at].all_distinct(each => each.name)
    invariant every done in 0..at { not forest.nodes.has(items[done].name) }

    if forest.nodes.has(item.name) or not added.add(item.name) { fail :duplicate_name(item.name) }
    total = total.checked_add(item.size) else fail :too_large
  }

  var counted = Set<Str>()
  for at, count in counts {
    invariant every name: Text {
      counted.has(name) == any done in 0..at { counts[done].name == name }
    }

    invariant counts[..at].all_distinct(each => each.name)
    invariant every done in 0..at { forest.nodes.has(counts[done].name) }

    if not forest.nodes.has(count.name) { fail :unknown_name(count.name) }
    if not counted.add(count.name) { fail :duplicate_count(count.name) }
  }
}

pub spec fn is_valid(forest: Forest, items: [Item], counts: [ReadCount]) -> Bool {
  items.all_distinct(item => item.name)
    and items.all(item => not forest.nodes.has(item.name))
    and forest.whole_size + items.sum(item => item.size) <= Int.max_value()
    and counts.all_distinct(count => count.name)
    and counts.all(count => forest.nodes.has(count.name))
}

pub fn find_writes<E>(
  forest: Forest,
  index: Index,
  branches: Branches,
  options: Options,
  request: Request,
  measure: fn(Str, Str) -> Size fails E,
) -> List<Write> fails E {
  claim if succeeds { keeps_to_allowance(forest, result, request.allowance) }

  revision = Revision.new(forest, request.items, request.first_position, options)
  var proposal = Proposal.new(revision, index)
  var measured = Ledger.new(options.candidates, request.items)
  proposal.place_new_items((base, target) => measured.ask(base, target, measure))
  if request.allowance > 0 {
    measured.allow_rewrites(request.allowance, request.counts.size)
    proposal.spend_allowance(request.allowance, request.counts, branches, (base, target) => {
      measured.ask(base, target, measure)
    })
  }

  writes = proposal.finish()
  measured.check_deltas(writes)
  check_allowance(forest, writes, request.allowance)
  writes
}

fn check_allowance(forest: Forest, writes: [Write], allowance: Size) {
  claim keeps_to_allowance(forest, writes, allowance)

  if writes.count(write => forest.nodes.has(write.name)) > allowance {
    panic("the search keeps to the allowance")
  }

  var written = Set<Str>()
  for at, write in writes {
    invariant every done in 0..at { written.has(writes[done].name) }
    invariant writes[..at].all_distinct(each => each.name)

    if not written.add(write.name) { panic("an item is written once") }
    if forest.nodes.get(write.name) is some(node) and node.base() == write.storage.base() {
      panic("an old item is only written to change its base")
    }
  }
}

// No item is written twice, and no more old ones than the allowance. Each of those gets another
// base, or becomes whole.
pub spec fn keeps_to_allowance(forest: Forest, writes: [Write], allowance: Size) -> Bool {
  writes.all_distinct(write => write.name)
    and writes.count(write => forest.nodes.has(write.name)) <= allowance
    and every write in writes {
      match write.storage {
        :whole => forest.storage(write.name) != :whole
        :delta(delta) => not forest.is_based_on(write.name, delta.base)
      }
    }
}
