import random
import ./forest { Delta, Item, ReadCount, Storage, Write }
import ./sketch { Sketch }

const limits = Options { max_depth: 6, step_cost: 2 }

fn depth_below(forest: Forest, top: Str, name: Str) -> Int {
  forest.nodes[name].depth - forest.nodes[top].depth
}

// Goes through each of the item's descendants, apart from the branch of `left_out`.
fn plain_room(forest: Forest, top: Str, depth: Int, left_out: Text?) -> Bool {
  skipped = if left_out is some(name) { forest.subtree(name) } else { [] }
  forest.subtree(top)[1..].all(name => {
    (node, new_depth) = (forest.nodes[name], depth + depth_below(forest, top, name))
    reads_cost = limits.step_cost * node.item.reads * new_depth
    skipped.has(name)
      or (new_depth <= limits.max_depth and reads_cost <= node.item.size - node.stored_size())
  })
}

// Picks a base outside the item's branch that leaves room for all of it, or else stores it whole.
fn some_storage(forest: Forest, name: Str, edit rng: random.Rng) -> Storage {
  branch = if forest.nodes.has(name) { forest.subtree(name) } else { [] }
  height = branch.map(each => depth_below(forest, name, each)).max() else 0
  bases = forest.nodes.keys().filter(base => {
    not branch.has(base) and forest.nodes[base].depth + height < limits.max_depth
  })

  base = rng.choice(bases) else return :whole
  if rng.chance(0.1) { :whole } else { :delta(Delta { base, size: rng.below(100) }) }
}

// Adds, moves, counts or removes an item, and returns the names of those that changed.
fn change(edit forest: Forest, name: Str, edit rng: random.Rng) -> List<Text> {
  reads = rng.below(1 << rng.below(5))
  write = Write { name, storage: some_storage(forest, name, edit rng) }
  if not forest.nodes.has(name) {
    forest.update([Item { name, size: 100, sketch: Sketch.new(), reads }], 0, [write])
  } else if rng.chance(0.5) {
    forest.update([], 0, [write])
  } else if rng.chance(0.5) {
    forest.set_reads([ReadCount { name, reads }])
  } else {
    orphans = forest.nodes.keys().filter(each => forest.nodes[each].base() == name)
    forest.remove(name, orphans.map(each => Write { name: each, storage: :whole }))
    return orphans + [name]
  }

  [name]
}

test "branches that are kept up to date agree with a walk through the descendants" (seed: Int) {
  var rng = random.new(seed), forest = Forest.new(limits.max_depth), branches = Branches.new()
  first_round = rng.below(6)
  for round in 0..15 {
    var changed = List<Text>()
    for _ in 0..rng.below(6) { changed += change(edit forest, "{rng.below(10)}", edit rng) }
    if round < first_round { continue }
    if round == first_round {
      branches = Branches.of(forest, limits)
    } else {
      branches.refresh(forest, limits, changed)
    }

    for top, _ in forest.nodes {
      below = forest.subtree(top)[1..]
      expect branches.load_below(top)
        == below.sum(name => limits.step_cost * forest.nodes[name].item.reads)

      left_out: Text? = if rng.chance(0.5) { copy below.first() } else { none }
      for depth in 0..=limits.max_depth {
        expect branches.descendants_fit(top, depth, name => name == left_out)
          == plain_room(forest, top, depth, left_out)
      }
    }
  }
}
