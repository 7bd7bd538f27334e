// Works out the writes that bring a live plan up to date.
import ./forest { Forest, Item, ReadCount }
import ./planning { Problem }

// Refuses an update that can't be made, before the caller spends time on measuring it.
pub fn check(forest: Forest, items: [Item], counts: [ReadCount]) fails Problem {
  var added = Set<Str>(), total = forest.whole_size
  for item in items {
    if forest.nodes.has(item.name) or not added.add(item.name) { fail :duplicate_name(item.name) }
    total = total.checked_add(item.size) else fail :too_large
  }

  var counted = Set<Str>()
  for count in counts {
    if not forest.nodes.has(count.name) { fail :unknown_name(count.name) }
    if not counted.add(count.name) { fail :duplicate_count(count.name) }
  }
}
