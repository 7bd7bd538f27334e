// The relatives of an item that's being removed, and which of them are favored as the new base.
//
// Lookalikes all move to one base, and are repaired again when that goes. Callers often go through
// them from one end, so a large family favors its middle third, and the base outlasts a third of
// the rest.
import ./forest { Forest, Item, Node }
import ./options { Options }

// Up to this many orphans are cheap to repair, even if their new base is always the next to go.
const small_family = 8

pub type Family {
  pub readonly removed: read Node,
  // Its ancestors and orphans in the caller's order, and then its deeper descendants.
  pub readonly nodes: List<Node>,
  pub readonly items: List<Item>,
  // Only the ancestors and the orphans are offered as bases, and this is how many they are. They're
  // enough to keep every chain as short as it was, and a deeper item could only make one longer.
  pub readonly near_count: Size,
  pub readonly is_large: Bool,
}
  claim @items == @nodes.map(node => node.item)

// Returns none if the item has no orphans.
pub fn Family.gather(forest: Forest, removed: Str) -> Family? {
  claim if result is some(family) {
    family.removed.item.name == removed
      and every node in family.nodes { forest.nodes.get(node.item.name) == node }
  }

  // A subtree's own order depends on how the forest was built, which a saved plan doesn't keep.
  descendants =
    forest.subtree(removed)[1..].map(name => forest.nodes[name]).sorted_by(node => node.position)
  if descendants.is_empty() { return none }
  chain = forest.chain(removed) else panic("the removed item is in the forest")
  ancestors = chain[..chain.size - 1].map(name => forest.nodes[name])

  orphans = descendants.filter(node => node.base() == removed)
  (near_count, is_large) = (ancestors.size + orphans.size, orphans.size > small_family)
  near = (ancestors + orphans).sorted_by(node => node.position)
  prove every node in descendants { forest.nodes.get(node.item.name) == node }
  prove every node in near { forest.nodes.get(node.item.name) == node }

  nodes = near + descendants.filter(node => node.base() != removed)
  items = nodes.map(node => node.item)
  Family { removed: forest.nodes[removed], nodes, items, near_count, is_large }
}

pub fn Family.is_orphan(self, at: Size) -> Bool { @nodes[at].base() == @removed.item.name }

fn Family.is_favored(self, at: Size) -> Bool {
  @is_large and @near_count / 3 <= at < @near_count - @near_count / 3
}

// The weight that ranks an item on the shortlists. A favored one just outweighs the removed item. A
// more popular orphan still comes first, but not twice running, which would hand a family that's
// listed by popularity from each item to the next.
pub fn Family.shortlist_weight(self, at: Size, options: Options) -> Int {
  own = weight_of(@items[at], options)
  if @is_favored(at) { max(own, weight_of(@removed.item, options) + 1) } else { own }
}

// The bytes by which the search prefers an item as a whole copy. A weight is the bytes that one
// step costs, so this is what it would gain by being spared a step, if that weight were its own.
pub fn Family.head_start(self, at: Size, options: Options) -> Int {
  @shortlist_weight(at, options) - weight_of(@items[at], options)
}

fn weight_of(item: Item, options: Options) -> Int { options.weight(item.reads, item.size) }
