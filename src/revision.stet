// A working copy of the part of a forest that an update or a replacement looks at. The forest
// itself isn't changed until all the measuring is done, so a failure leaves it as it was.
part moves

import ./branches { Branches }
import ./forest { Delta, Forest, Item, Node, Storage, Write }
import ./options { Options }
import ./search { Choice }

pub data Member {
  item: read Item,
  position: Size,
  // What each step of this member's chain costs, in bytes.
  weight: Int,
  // The sum of its weight and those of its descendants. An old member's is only worked out once
  // rewrites are allowed, since it can't move until then.
  load: i128,
  // It's none for a whole copy.
  choice: Choice? = none,
  depth: Int = 0,
  // Every delta whose size is known, even if it's too large to use.
  choices: List<Choice> = [],
  measured: Size = 0,
  // Those that are members. `branches` knows about the rest.
  dependents: Set<Size> = Set(),
  // A member has one write at most, so once it has that it can't move.
  is_written: Bool = false,
}

pub fn Member.stored_size(self) -> Size { @choice?.size else @item.size }

// The new items come first, in order, and start out whole. Old ones are added as they're needed.
pub type Revision {
  forest: read Forest,
  pub readonly options: Options,
  pub readonly members: List<Member> = [],
  pub readonly new_count: Size = 0,
  by_name: Map<Text, Size> = Map(),
  written: List<Size> = [],
  // How many more old members may be rewritten.
  allowance: Int = 0,
  // It's none until rewrites are allowed, since only an old member's move needs it.
  branches: read Branches? = none,
}

// The new items take the positions from `first_position` on.
pub fn Revision.new(
  forest: Forest,
  items: [Item],
  first_position: Size,
  options: Options,
) -> Revision {
  var revision = Revision { forest, options }
  for at, item in items { revision.add_new(item, first_position + at) }
  revision
}

// Starts from the forest as it will be once the repairs are made, with the item's new content as
// the one new member. The repairs aren't among this revision's writes.
pub fn Revision.after_repairs(
  forest: Forest,
  repairs: [Write],
  item: Item,
  options: Options,
) -> Revision {
  var revision = Revision { forest, options }
  revision.add_new(item, forest.nodes[item.name].position)

  // Each orphan comes after any that's its base, so none is taken from the forest as it was.
  for repair in repairs {
    if repair.storage.base() is some(base) { _ = revision.fetch(base) }
    revision.add_old(forest.nodes[repair.name], repair.storage)
  }

  revision
}

// No old member may have been added yet.
fn Revision.add_new(edit self, item: Item, position: Size) {
  from item

  weight = @options.live_weight(item.reads)
  @by_name[item.name] = @members.size
  @members.push(Member { item, position, weight, load: weight })
  @new_count += 1
}

// Returns an item's place among the members. An old one is added if need be, with its ancestors.
pub fn Revision.fetch(edit self, name: Str) -> Size {
  var missing = List<Text>(), next: Str? = name
  while next is some(each) and not @by_name.has(each) {
    missing.push(each)
    next = @forest.nodes[each].base()
  }

  for each in reverse missing {
    node = @forest.nodes[each]
    @add_old(node, node.storage)
  }

  @by_name[name]
}

// Adds an old item that's stored in this way. Its base has to be a member already.
fn Revision.add_old(edit self, node: Node, storage: Storage) {
  from node

  (name, weight) = (node.item.name, @options.live_weight(node.item.reads))
  load = weight + (@branches?.load_below(name) else 0)
  var member = Member { item: node.item, position: node.position, weight, load }
  if storage is :delta(delta) {
    choice = Choice { base: @by_name[delta.base], size: delta.size }
    member.choice = choice
    member.depth = @depth_with(choice)
    member.choices.push(choice)
    @members[choice.base].dependents.add(@members.size)
  }

  @by_name[name] = @members.size
  @members.push(member)
}

// Lets this many old members move. Their loads then take in what hangs from them in the forest.
pub fn Revision.allow_rewrites(edit self, allowance: Size, branches: Branches) {
  from branches

  @allowance = allowance
  @branches = branches
  for edit member in @members[@new_count..] { member.load += branches.load_below(member.item.name) }
}

pub fn Revision.set_reads(edit self, at: Size, reads: Size) {
  weight = @options.live_weight(reads)
  @add_load(at, weight - replace(edit @members[at].weight, weight))
}

// Adds to the loads of a member and its ancestors.
fn Revision.add_load(edit self, from: Size, load: i128) {
  if load == 0 { return }
  for at in @way_up(from) { @members[at].load += load }
}

pub fn Revision.is_new(self, at: Size) -> Bool { at < @new_count }

pub fn Revision.new_members(self) -> List<Size> { List.filled_by(@new_count, at => at) }

pub fn Revision.add_choice(edit self, target: Size, choice: Choice) {
  @members[target].choices.push(choice)
  @members[target].measured += 1
}

// Lists a member and then its ancestors, ending with a whole copy.
pub fn Revision.way_up(self, from: Size) -> List<Size> {
  var way: List<Size> = [from]
  while @members[way[way.size - 1]].choice is some(choice) { way.push(choice.base) }
  way
}

pub fn Revision.depth(self, of: Size) -> Int { @members[of].depth }

fn Revision.depth_with(self, choice: Choice?) -> Int {
  if choice is some(link) { @depth(link.base) + 1 } else { 0 }
}

// Whether a member is `top`, or one of its descendants.
pub fn Revision.is_within(self, member: Size, top: Size) -> Bool {
  var at = member
  while @depth(at) > @depth(top) and @members[at].choice is some(choice) { at = choice.base }
  at == top
}

// The deepest that a member may be as a delta of this size.
fn Revision.deepest(self, at: Size, delta_size: Size) -> Int {
  @options.deepest(@members[at].item.size - delta_size, @members[at].weight)
}

// What it costs to store a member in this many bytes at this depth, once that's shared among the
// later drafts that could grow from it.
//
// A whole copy is worth making again once the drafts since the last have cost as much as it does,
// so it's shared among size / step of them, where a step is the member's cheapest delta. A deeper
// member has room for fewer, by a power of the depth that's left. So a history climbs back toward
// its whole copy a little at a time, and not only when it has run out of depth.
pub fn Revision.shared_cost(self, at: Size, stored_size: i128, depth: Int) -> F64 {
  member = @members[at]
  smallest = member.choices.map(choice => choice.size).min() else member.item.size
  step = F64(smallest) + F64(member.weight) + 1.0
  power = max(0.0, (F64(member.item.size) / step).ln()) / F64(@options.max_depth + 2).ln()
  cost = F64(stored_size) + F64(member.weight) * F64(depth) + 1.0
  cost / F64(@options.max_depth + 2 - depth).pow(power)
}

// Stores a new member in the way that has the lowest shared cost.
pub fn Revision.place(edit self, at: Size) {
  var best: Choice? = none, lowest = @shared_cost(at, @members[at].item.size, 0)
  for choice in @members[at].choices {
    depth = @depth_with(choice)
    if depth > @deepest(at, choice.size) { continue }
    cost = @shared_cost(at, choice.size, depth)
    if cost < lowest { (best, lowest) = (choice, cost) }
  }

  @link(Step { member: at, choice: best })
}

// Gives a member the next write, after any new ancestors that don't have theirs yet. Until then a
// new member isn't in the store, and is free to move. So the store is always a part of this forest,
// as it was after some step.
fn Revision.write(edit self, member: Size) {
  for at in reverse @way_up(member) {
    if (at == member or @is_new(at)) and not replace(edit @members[at].is_written, true) {
      @written.push(at)
    }
  }
}

// Returns the writes, in order.
pub fn Revision.finish(edit self) -> List<Write> {
  for at in 0..@new_count { @write(at) }
  @written.map(at => {
    storage: Storage = match @members[at].choice {
      none => :whole
      some(choice) => :delta(Delta { base: @members[choice.base].item.name, size: choice.size })
    }

    Write { name: @members[at].item.name, storage }
  })
}
