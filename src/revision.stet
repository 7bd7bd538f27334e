// A working copy of the part of a forest that an update looks at. The forest itself isn't changed
// until all the measuring is done, so a failure leaves it as it was.
import ./forest { Delta, Forest, Item, Repair, Storage }
import ./options { Options }
import ./search { Choice }

pub data Member {
  name: Text,
  size: Size,
  // What each step of this member's chain costs, in bytes.
  weight: Int,
  // It's none for a whole copy.
  choice: Choice? = none,
  // Every delta whose size is known, even if it's too large to use.
  choices: List<Choice> = [],
}

pub fn Member.stored_size(self) -> Size { @choice?.size else @size }

// The new items come first, in order, and start out whole. Old ones are added as they're needed.
pub type Revision {
  forest: read Forest,
  pub readonly options: Options,
  pub readonly members: List<Member> = [],
  new_count: Size,
  old_members: Map<Text, Size> = Map(),
}

pub fn Revision.new(forest: Forest, items: [Item], options: Options) -> Revision {
  members = items.map(item => member_for(item, options))
  Revision { forest, options, members, new_count: items.size }
}

fn member_for(item: Item, options: Options) -> Member {
  Member { name: item.name, size: item.size, weight: options.weight(item.reads, item.size) }
}

// Returns an old item's place among the members. It's added if need be, along with its ancestors.
pub fn Revision.load(edit self, name: Str) -> Size {
  var missing = List<Text>(), next: Str? = name
  while next is some(each) and not @old_members.has(each) {
    missing.push(each)
    next = @forest.nodes[each].base()
  }

  for each in reverse missing {
    node = @forest.nodes[each]
    var member = member_for(node.item, @options)
    if node.storage is :delta(delta) {
      choice = Choice { base: @old_members[delta.base], size: delta.size }
      member.choice = choice
      member.choices.push(choice)
    }

    @old_members[each] = @members.size
    @members.push(member)
  }

  @old_members[name]
}

pub fn Revision.is_new(self, at: Size) -> Bool { at < @new_count }

pub fn Revision.add_choice(edit self, target: Size, choice: Choice) {
  @members[target].choices.push(choice)
}

// Lists a member and then its ancestors, ending with a whole copy.
pub fn Revision.way_up(self, from: Size) -> List<Size> {
  var way: List<Size> = [from]
  while @members[way[way.size - 1]].choice is some(choice) { way.push(choice.base) }
  way
}

pub fn Revision.depth(self, of: Size) -> Int {
  var depth = 0, at = of
  while @members[at].choice is some(choice) {
    at = choice.base
    depth += 1
  }

  depth
}

// The deepest that a member may be as a delta of this size: within the limit, and with reads that
// cost no more than the delta saves. It's 0 if the delta is no use.
fn Revision.deepest(self, at: Size, delta_size: Size) -> Int {
  member = @members[at]
  saving = member.size - delta_size
  if saving <= 0 { return 0 }
  if member.weight == 0 {
    @options.max_depth
  } else {
    min(@options.max_depth, saving / member.weight)
  }
}

// What it costs to store a member in this many bytes at this depth, once that's shared among the
// later drafts that could grow from it.
//
// A whole copy is worth making again once the drafts since the last have cost as much as it does,
// so it's shared among size / step of them, where a step is the member's cheapest delta. A deeper
// member has room for fewer, by a power of the depth that's left. So a history climbs back toward
// its whole copy a little at a time, and not only when it has run out of depth.
pub fn Revision.shared_cost(self, at: Size, stored_size: Int, depth: Int) -> F64 {
  member = @members[at]
  smallest = member.choices.map(choice => choice.size).min() else member.size
  step = F64(smallest) + F64(member.weight) + 1.0
  power = max(0.0, (F64(member.size) / step).ln()) / F64(@options.max_depth + 2).ln()
  cost = F64(stored_size) + F64(member.weight) * F64(depth) + 1.0
  cost / F64(@options.max_depth + 2 - depth).pow(power)
}

// Whether a base's depth is known by the time that a target is first placed.
pub fn Revision.comes_before(self, base: Size, target: Size) -> Bool {
  base < target or not @is_new(base)
}

// Stores a new member in the way that has the lowest shared cost.
pub fn Revision.place(edit self, at: Size) {
  var best: Choice? = none, lowest = @shared_cost(at, @members[at].size, 0)
  for choice in @members[at].choices {
    depth = @depth(choice.base) + 1
    if not @comes_before(choice.base, at) or depth > @deepest(at, choice.size) { continue }
    cost = @shared_cost(at, choice.size, depth)
    if cost < lowest { (best, lowest) = (choice, cost) }
  }

  @members[at].choice = best
}

// Returns a write for each new member, with every base before the members that use it.
pub fn Revision.writes(self) -> List<Repair> {
  List.filled_by(@new_count, at => at).map(at => {
    storage: Storage = match @members[at].choice {
      none => :whole
      some(choice) => :delta(Delta { base: @members[choice.base].name, size: choice.size })
    }

    Repair { name: @members[at].name, storage }
  })
}
