// Sums up what hangs from each item of a live plan, so that an update can weigh moving a base
// without going through its descendants. A branch is an item together with all of those.
//
// It isn't saved. Its answers depend only on the forest, and not on how that came about.
import sorted { SortedSet }
import ./forest { Forest, Node }
import ./options { Options }

// `load` is the sum of the branch's weights. `deepest` is how deep its item may be, before any of
// the branch is deeper than `Options.deepest` allows.
type Branch { base: Text?, load: i128, deepest: Int }

// The branches of one base's dependents, with the one that has the least room first.
type Fork { load: i128 = 0, by_deepest: SortedSet<(Int, Text)> = SortedSet.new() }

pub type Branches {
  is_started: Bool = false,
  branches: Map<Text, Branch> = Map(),
  forks: Map<Text, Fork> = Map(),
}

// Stands in for branches that haven't been built.
pub fn Branches.new() -> Branches { Branches {} }

pub fn Branches.of(forest: Forest, options: Options) -> Branches {
  var built = Branches { is_started: true }
  built.refresh(forest, options, forest.nodes.keys())
  built
}

pub fn Branches.is_built(self) -> Bool { @is_started }

// The sum of the weights of an item's descendants.
pub fn Branches.load_below(self, name: Str) -> i128 { @forks.get(name)?.load else 0 }

// Whether an item's descendants would have room if it were at this depth. It leaves out the
// branches of the dependents that `is_left_out` picks.
pub fn Branches.descendants_fit(self, name: Str, depth: Int, is_left_out: fn(Str) -> Bool) -> Bool {
  fork = @forks.get(name) else return true
  for (deepest, dependent) in fork.by_deepest.iter() {
    if deepest > depth { break }
    if not is_left_out(dependent) { return false }
  }

  true
}

// Catches up with a forest in which these items have been added, removed, written or counted.
pub fn Branches.refresh(edit self, forest: Forest, options: Options, changed: [Text]) {
  require @is_built()

  var stale = Set.of(changed)
  for name in changed {
    @forget(name, edit stale)
    if forest.nodes.get(name)?.base() is some(base) { @forget(base, edit stale) }
  }

  var nodes =
    stale.keys().filter_map(name => forest.nodes.get(name).map(node => (node.depth, name)))
  nodes.sort_by_int(((depth, _)) => -depth)
  for (_, name) in nodes { @record(forest.nodes[name], options) }
}

// Drops the branches of an item and its ancestors, and adds their names to `stale`.
fn Branches.forget(edit self, from: Str, edit stale: Set<Text>) {
  var name: Text = from
  while @branches.swap_remove(name) is some(branch) {
    stale.add(name)
    base = branch.base else return
    edit fork = @forks[base]
    fork.load -= branch.load
    _ = fork.by_deepest.remove((branch.deepest, name))
    if fork.by_deepest.is_empty() { @forks.swap_remove(base) }
    name = base
  }
}

// The branches of the item's dependents have to be recorded first.
fn Branches.record(edit self, node: Node, options: Options) {
  (item, name) = (node.item, node.item.name)
  weight = options.live_weight(item.reads)
  var deepest = options.deepest(item.size - node.stored_size(), weight)
  if @forks.get(name)?.by_deepest.first() is some((lowest, _)) {
    deepest = min(deepest, lowest - 1)
  }

  load = weight + @load_below(name)
  if node.base() is some(base) {
    edit fork = @forks.get_or_insert(base, Fork {})
    fork.load += load
    _ = fork.by_deepest.add((deepest, name))
  }

  @branches[name] = Branch { base: node.base(), load, deepest }
}
