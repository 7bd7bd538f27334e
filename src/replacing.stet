// Works out the writes that give an item new content. Its dependents' deltas only fit the old
// content, so they're repaired first, just as for a removal. The item is then placed as an update's
// new item is.
import ./forest { Forest, Item, Write }
import ./index { Index }
import ./ledger { Ledger }
import ./options { Options }
import ./planning { Problem }
import ./proposal { Proposal }
import ./removal
import ./revision { Revision }

// Refuses a replacement that can't be made, before the caller spends time on measuring it.
pub fn check(forest: Forest, item: Item) fails Problem {
  claim succeeds
    == (forest.item(item.name) is some(was)
      and forest.whole_size - was.size + item.size <= Int.max_value())

  node = forest.nodes.get(item.name) else fail :unknown_name(item.name)
  if (forest.whole_size - node.item.size).checked_add(item.size) is none { fail :too_large }
}

// Returns a repair for each of the item's dependents, and then the item's own write.
pub fn find_writes<E>(
  forest: Forest,
  index: Index,
  options: Options,
  item: Item,
  measure: fn(Str, Str) -> Size fails E,
) -> List<Write> fails E {
  claim if succeeds { result.last()?.name == item.name }
  claim if succeeds {
    every repair in result[..result.size - 1] { forest.is_based_on(repair.name, item.name) }
  }

  claim if succeeds {
    every repair in result[..result.size - 1] {
      if repair.storage is :delta(delta) {
        planning.was_answered(delta.base, repair.name, delta.size)
      }
    }
  }

  repairs = removal.find_repairs(forest, item.name, options, measure)
  repairs + [place(forest, index, options, item, repairs, measure)]
}

// The search isn't proved, so all that it asks and answers is checked here.
fn place<E>(
  forest: Forest,
  index: Index,
  options: Options,
  item: Item,
  repairs: [Write],
  measure: fn(Str, Str) -> Size fails E,
) -> Write fails E {
  claim if succeeds { result.name == item.name }

  var proposal = Proposal.new(Revision.after_repairs(forest, repairs, item, options), index)
  var measured = Ledger.new(options.candidates, [item])
  proposal.place_new_items((base, target) => measured.ask(base, target, measure))

  [write] = proposal.finish() else panic("there's one write")
  if write.name != item.name { panic("only the replaced item is written") }
  measured.check_deltas([write])
  write
}
