// Says how each item is stored, and keeps the rules that make that safe.
//
// The only changes to its shape are adding a leaf and removing one, and anything larger is made of
// those. So the code that searches for a good plan can't produce a broken one.
part proofs/forest

import bytes { Bytes }
import ./sketch { Sketch }

pub data Item {
  name: Text,
  // The bytes that it takes to store the item whole.
  size: Size,
  sketch: Sketch,
  // How often the item is read, over any period that's the same for all of them.
  reads: Size = 0,
}

pub data Delta { base: Text, size: Size }
pub type Storage = whole | delta(Delta)

pub Storage is Bytes

pub Storage is Shown {
  fn text(self) -> Text {
    match self {
      :whole => "whole"
      :delta(delta) => "{delta.size.with_noun("byte", "bytes")} from {delta.base}"
    }
  }
}

internal fn Storage.base(self) -> Str? {
  if self is :delta(delta) { delta.base } else { none }
}

pub data ReadCount { name: Text, reads: Size }

// How to store a new item, or a new way to store an old one. It's only called a repair if it moves
// an item off a base that's being removed or replaced.
pub data Write { name: Text, storage: Storage }

pub data Node {
  item: Item,
  // Where the item was in the caller's list.
  position: Size,
  storage: Storage,
  // How many deltas have to be applied to a whole copy to rebuild the item.
  depth: Size,
}

pub fn Node.base(self) -> Str? { @storage.base() }

pub fn Node.stored_size(self) -> Size {
  claim result == if @storage is :delta(delta) { delta.size } else { @item.size }

  match @storage {
    :whole => @item.size
    :delta(delta) => delta.size
  }
}

pub type Forest {
  pub readonly max_depth: Size,
  pub readonly nodes: Map<Text, Node> = Map(),
  pub readonly whole_size: Int = 0,
  pub readonly stored_size: Int = 0,
  // For each base, the items that are stored as deltas from it.
  dependents: Map<Text, Set<Text>> = Map(),
}
  claim every name, node in @nodes { node.item.name == name and node.depth <= @max_depth }

  // A delta's base is there, and is one step nearer to a whole copy, so there can't be a cycle.
  claim every _, node in @nodes {
    match node.storage {
      :whole => node.depth == 0
      :delta(delta) => @nodes.get(delta.base) is some(base) and node.depth == base.depth + 1
    }
  }

  claim every _, node in @nodes {
    if node.storage is :delta(delta) { delta.size < node.item.size }
  }

  claim every name, node in @nodes {
    if node.storage is :delta(delta) {
      @dependents.get(delta.base) is some(names) and names.has(name)
    }
  }

  claim @whole_size == @nodes.values().sum(node => node.item.size)
  claim @stored_size == @nodes.values().sum(node => node.stored_size())

pub fn Forest.new(max_depth: Size) -> Forest { Forest { max_depth } }

// Whether the rules allow the item to be added, stored this way.
pub fn Forest.can_add(self, item: Item, storage: Storage) -> Bool {
  if @nodes.has(item.name) or @whole_size.checked_add(item.size) is none { return false }
  :delta(delta) = storage else return true
  delta.size < item.size and @nodes.get(delta.base) is some(base) and base.depth < @max_depth
}

pub fn Forest.add_leaf(edit self, take item: Item, position: Size, take storage: Storage) {
  require @can_add(item, storage)
  claim @max_depth == old @max_depth and @nodes.size == old @nodes.size + 1
  claim @whole_size == old @whole_size + (old item).size
  claim @nodes.get((old item).name) is some(node)
    and node.item == old item
    and node.position == position
    and node.storage == old storage
  claim every other: Text {
    other == (old item).name or @nodes.get(other) == (old @nodes).get(other)
  }

  var depth = 0
  if storage is :delta(delta) {
    depth = @nodes[delta.base].depth + 1
    @dependents.get_or_insert(delta.base, Set()).add(item.name)
  }

  name = item.name
  node = Node { item, position, storage, depth }
  @whole_size += node.item.size
  @stored_size += node.stored_size()
  @nodes[name] = node
}

fn Forest.remove_leaf(edit self, name: Str) -> Node {
  require @nodes.has(name) and not @has_dependents(name)
  claim @max_depth == old @max_depth and not @nodes.has(name) and (old @nodes).get(name) == result
  claim every other: Text {
    other == name or @nodes.get(other) == (old @nodes).get(other)
  }

  node = @nodes.swap_remove(name) else panic("it was just found")
  @dependents.swap_remove(name)
  if node.storage is :delta(delta) and edit @dependents.get(delta.base) is some(names) {
    _ = names.swap_remove(name)
  }

  @whole_size -= node.item.size
  @stored_size -= node.stored_size()
  node
}

// Changes how one item is stored. Its descendants are taken off and put back, which renews their
// depths. It panics if the change would break a rule.
fn Forest.rewrite(edit self, write: Write) {
  claim @max_depth == old @max_depth
  claim every name: Text { @item(name) == (old self).item(name) }
  claim every name: Text {
    @storage(name)
      == if name == write.name { some(write.storage) } else { (old self).storage(name) }
  }

  spec before = self
  names = @subtree(write.name)
  var lifted = Map<Text, Node>()
  for name in reverse names {
    invariant @max_depth == before.max_depth
    invariant every key: Text {
      if lifted.has(key) {
        not @nodes.has(key) and lifted.get(key) == before.nodes.get(key)
      } else {
        @nodes.get(key) == before.nodes.get(key)
      }
    }

    lifted[name] = @remove_leaf(name)
  }

  lifted[write.name].storage = write.storage
  for name in names {
    invariant @max_depth == before.max_depth
    invariant every key, node in lifted { node.item.name == key and not @nodes.has(key) }
    invariant every key: Text {
      before.item(key) == if lifted.get(key) is some(node) { some(node.item) } else { @item(key) }
    }

    invariant every key: Text {
      (if key == write.name { some(write.storage) } else { before.storage(key) })
        == if lifted.get(key) is some(node) { some(node.storage) } else { @storage(key) }
    }

    Node { item, position, storage, .. } = lifted.swap_remove(name) else panic("it was lifted")
    @add_leaf(item, position, storage)
  }

  if not lifted.is_empty() { panic("every lifted item is put back") }
}

// Makes the repairs in order and then removes the item, just as a store will. So the rules hold
// after each step. It panics if the repairs leave the item with a dependent.
pub fn Forest.remove(edit self, name: Str, repairs: [Write]) {
  claim @max_depth == old @max_depth and not @nodes.has(name)
  claim every other: Text { other == name or @item(other) == (old self).item(other) }
  claim every other: Text {
    other == name or @storage(other) == storage_after(repairs, other, (old self).storage(other))
  }

  claim every stop in 0..=repairs.size { (old self).is_readable_after(repairs[..stop]) }

  spec before = self
  proof stays_readable(before, self, repairs[..0])
  for at, repair in repairs {
    // The forest is just what a store holds if it stops here.
    invariant every key: Text {
      @storage(key) == storage_after(repairs[..at], key, before.storage(key))
    }

    @rewrite(repair)
    proof stays_readable(before, self, repairs[..at + 1])
  }

  _ = @remove_leaf(name)
}

// Makes the writes in order, just as a store will. The last is the item's own, and gives it its new
// content. It panics if the item still has a dependent by then, whose delta would no longer fit.
pub fn Forest.replace(edit self, item: Item, writes: [Write]) {
  require writes.last() is some(own) and own.name == item.name
  claim @max_depth == old @max_depth and @item(item.name) == item
  claim every other: Text { other == item.name or @item(other) == (old self).item(other) }
  claim every name: Text {
    @storage(name) == storage_after(writes, name, (old self).storage(name))
  }

  claim every name: Text { not @is_based_on(name, item.name) }
  claim every stop in 0..=writes.size { (old self).is_readable_after(writes[..stop]) }

  spec before = self
  position = @nodes[item.name].position
  @remove(item.name, writes[..writes.size - 1])
  @add_leaf(item, position, writes[writes.size - 1].storage)
  proof stays_readable(before, self, writes)
}

pub fn Forest.set_reads(edit self, counts: [ReadCount]) {
  claim @max_depth == old @max_depth and @stored_size == old @stored_size
  claim every name: Text { @storage(name) == (old self).storage(name) }
  claim every name: Text { @item(name) == recounted((old self).item(name), counts) }

  spec before = self
  for at, count in counts {
    invariant every name: Text { @storage(name) == before.storage(name) }
    invariant every name: Text { @item(name) == recounted(before.item(name), counts[..at]) }

    @nodes[count.name].item.reads = count.reads
  }
}

// Makes the writes in order, just as a store will. So the rules hold after each one. The new items
// take the positions from `first_position` on. It panics unless each of them has a write.
pub fn Forest.update(edit self, items: [Item], first_position: Size, writes: [Write]) {
  claim @max_depth == old @max_depth
  claim every item in items { @item(item.name) == item }
  claim every name: Text {
    items.any(item => item.name == name) or @item(name) == (old self).item(name)
  }

  claim every name: Text {
    @storage(name) == storage_after(writes, name, (old self).storage(name))
  }

  claim every stop in 0..=writes.size { (old self).is_readable_after(writes[..stop]) }

  var waiting = Map<Str, Size>()
  for at, item in items {
    invariant every done in 0..at { waiting.get(items[done].name) == done }
    invariant every name, index in waiting { index < at and items[index].name == name }

    if waiting.put(item.name, at) is not none { panic("the new items have different names") }
  }

  spec before = self
  proof stays_readable(before, self, writes[..0])
  for made, write in writes {
    invariant @max_depth == before.max_depth
    invariant every name, at in waiting { at < items.size and items[at].name == name }
    invariant every at, item in items {
      waiting.get(item.name) == at or (not waiting.has(item.name) and @item(item.name) == item)
    }

    invariant every key: Text {
      items.any(item => item.name == key) or @item(key) == before.item(key)
    }

    invariant every key: Text {
      @storage(key) == storage_after(writes[..made], key, before.storage(key))
    }

    if waiting.swap_remove(write.name) is some(at) {
      @add_leaf(items[at], first_position + at, write.storage)
    } else {
      @rewrite(write)
    }

    proof stays_readable(before, self, writes[..made + 1])
  }

  if not waiting.is_empty() { panic("every new item has a write") }
}

fn Forest.has_dependents(self, name: Str) -> Bool {
  @dependents.get(name) is some(names) and not names.is_empty()
}

// Lists an item and all that need it, with each base before its dependents.
pub fn Forest.subtree(self, name: Str) -> List<Text> {
  var names: List<Text> = [name], at = 0
  while at < names.size {
    if @dependents.get(names[at]) is some(dependents) { names.append(dependents.keys()) }
    at += 1
  }

  names
}

// Lists the items by depth, so that each base comes before its dependents, and then by position.
pub fn Forest.names_by_depth(self) -> List<Text> {
  claim is_permutation(result, @nodes.keys())
  claim every name in result { @nodes.has(name) }
  claim every j in 0..result.size {
    every i in 0..j {
      result[i] != result[j] and @nodes[result[i]].depth <= @nodes[result[j]].depth
    }
  }

  keys = @nodes.map((name, node) => (node.depth, node.position, copy name))
  prove keys.map(key => key.2) == @nodes.keys()
  proof permutation_map(keys.sorted(), keys, key => key.2)
  keys.sorted().map(key => key.2)
}

// Returns what to read to rebuild an item: a whole copy, and then each delta up to the item's own.
pub fn Forest.chain(self, name: Str) -> List<Text>? {
  claim terminates
  claim (result is none) == (not @nodes.has(name))
  claim if result is some(names) { @is_chain(names) and names[names.size - 1] == name }
  claim if result is some(names) { names.size - 1 == @nodes[name].depth <= @max_depth }

  depth = (try @nodes.get(name)).depth
  var names = List<Text>.filled(depth + 1, name)
  for at in reverse 0..depth {
    invariant names.size == depth + 1 and names[depth] == name
    invariant every i in at..=depth { @nodes.get(names[i]) is some(node) and node.depth == i }
    invariant every i in at..depth { @is_based_on(names[i + 1], names[i]) }

    :delta(delta) = @nodes[names[at + 1]].storage else panic("only a whole copy has depth 0")
    names[at] = delta.base
  }

  names
}

pub spec fn Forest.is_based_on(self, name: Text, base: Text) -> Bool {
  @nodes.get(name) is some(node) and node.storage is :delta(delta) and delta.base == base
}

// The first item is whole, each of the others is a delta from the one before, and none comes twice.
pub spec fn Forest.is_chain(self, names: [Text]) -> Bool {
  names.size > 0
    and @nodes.get(names[0]) is some(first)
    and first.storage is :whole
    and (every i in 1..names.size { @is_based_on(names[i], names[i - 1]) })
    and every j in 0..names.size {
      every i in 0..j { names[i] != names[j] }
    }
}

pub spec fn Forest.item(self, name: Text) -> Item? { @nodes.get(name)?.item }

pub spec fn Forest.storage(self, name: Text) -> Storage? { @nodes.get(name)?.storage }

// An item, with the last of these counts that's for it.
pub spec fn recounted(item: Item?, counts: [ReadCount]) -> Item? {
  last = counts.last() else return item
  earlier = try recounted(item, counts[..counts.size - 1])
  if earlier.name == last.name { Item { ..earlier, reads: last.reads } } else { earlier }
}

// How a store holds an item once it has made these writes, if it held it as `before`.
pub spec fn storage_after(writes: [Write], name: Text, before: Storage?) -> Storage? {
  claim (result is none) == (before is none and not writes.any(write => write.name == name))

  last = writes.last() else return before
  if last.name == name {
    last.storage
  } else {
    storage_after(writes[..writes.size - 1], name, before)
  }
}

// A store that matched this forest, and has made just these writes, can rebuild every item within
// the depth limit. That includes any new ones among the writes.
pub spec fn Forest.is_readable_after(self, made: [Write]) -> Bool {
  every name: Text {
    if @nodes.has(name) or made.any(write => write.name == name) {
      @can_rebuild(made, name, @max_depth)
    }
  }
}

pub spec fn Forest.can_rebuild(self, made: [Write], name: Text, steps: Int) -> Bool {
  storage = storage_after(made, name, @storage(name)) else return false
  :delta(delta) = storage else return true
  steps > 0 and @can_rebuild(made, delta.base, steps - 1)
}
