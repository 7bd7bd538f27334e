// Looks after a plan's two caches, the index and the branches. Each is built from the forest by the
// first call that needs it, so a plan that never does doesn't pay for it. From then on, a call that
// changes the forest has to end with `refresh_caches`. Nothing else changes either cache.
part of deltabase

// What a call has done to the forest.
type Change {
  // An item that was removed or replaced, as it was. The index finds it by its old sketch.
  dropped: Item? = none,
  added: [Item] = [],
  writes: [Write],
  counts: [ReadCount] = [],
}

// An update or a replacement needs the index.
fn Plan.build_index(edit self) {
  if @index is none { @index = Index.of(@forest) }
}

fn Plan.built_index(self) -> read Index { @index else panic("`build_index` comes first") }

// Only an update with an allowance needs the branches.
fn Plan.build_branches(edit self) {
  if not @branches.is_built() { @branches = Branches.of(@forest, @options) }
}

// Brings each cache that has been built up to date, once the forest has changed.
fn Plan.refresh_caches(edit self, change: Change) {
  if edit @index is some(lookup) {
    if change.dropped is some(was) {
      match @forest.nodes.get(was.name) {
        some(node) => lookup.replace(was, node.item.sketch)
        none => lookup.remove(was)
      }
    }

    for item in change.added { lookup.add(item) }
  }

  if @branches.is_built() { @branches.refresh(@forest, @options, change.names()) }
}

// An added item is among these, since it has a write.
fn Change.names(self) -> List<Text> {
  var names = @writes.map(write => write.name) + @counts.map(count => count.name)
  if @dropped is some(was) { names.push(was.name) }
  names
}
