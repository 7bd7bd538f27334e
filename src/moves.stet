// Lowers the sum of stored size + weight * depth, one move at a time. The rules hold after each
// step.
part of revision

type Step { member: Size, choice: Choice? }
type Move { steps: List<Step>, change: i128 }

// Makes the best moves first, until none of these members has one that lowers the sum. It rewrites
// no more old members than the allowance.
pub fn Revision.improve(edit self, movers: [Size], allowance: Size) {
  @allowance = allowance

  // This ends, since each move lowers the sum by a whole number.
  loop {
    var hopeful = movers.filter_map(at => @best_move(at).map(move => (move.change, at)))
    if hopeful.is_empty() { return }
    hopeful.sort_by(((change, _)) => change)

    // One move can clear the way for a better one, so half of the allowance waits for the next
    // round.
    reserve = @allowance / 2
    for (expected, at) in hopeful {
      // If an earlier move took most of the gain, this one is compared with the rest again.
      move = @best_move(at) else continue
      if move.change > expected / 2 { continue }
      for step in move.steps { @take_step(step) }
      if @rewrites(move.steps) > 0 and @allowance <= reserve { break }
    }
  }
}

fn Revision.take_step(edit self, step: Step) {
  _ = @link(step)
  if not @is_new(step.member) {
    @allowance -= 1
    @write(step.member)
  }
}

fn Revision.rewrites(self, steps: [Step]) -> Int { steps.count(step => not @is_new(step.member)) }

fn Revision.may_take(self, steps: [Step]) -> Bool {
  @rewrites(steps) <= @allowance and not steps.any(step => @members[step.member].is_written)
}

// Returns none if no move of this member lowers the sum.
fn Revision.best_move(edit self, at: Size) -> Move? {
  as_whole = Step { member: at, choice: none }
  if not @may_take([as_whole]) { return none }

  var moves = List<Move>()
  @try_steps([], as_whole, edit moves)
  for choice in copy @members[at].choices {
    step = Step { member: at, choice }
    if @is_within(choice.base, at) {
      // A descendant can be the base if it becomes whole first.
      @try_steps([Step { member: choice.base, choice: none }], step, edit moves)
    } else {
      @try_steps(@steps_to_make_way(at, choice) else continue, step, edit moves)
    }
  }

  copy moves.min_by(move => move.change + @toll(move.steps[move.steps.size - 1]))
}

// A dependent that would be pushed too deep can move to the same base first. Returns none if one of
// them wasn't measured against it.
fn Revision.steps_to_make_way(self, at: Size, choice: Choice) -> List<Step>? {
  shift = @depth_with(choice) - @depth(at)
  var steps = List<Step>()
  if shift <= 0 or choice.size >= @members[at].stored_size() { return steps }

  depth = @depth_with(choice)
  for below in @members[at].dependents {
    fits = depth + 1 <= @deepest(below, @members[below].stored_size())
    if fits and @has_room_below(below, depth + 1) { continue }
    other = try @members[below].choices.first_where(each => each.base == choice.base)
    steps.push(Step { member: below, choice: other })
  }

  // The order of dependents depends on how the forest was built, which a saved plan doesn't keep.
  steps.sorted_by(step => @members[step.member].position)
}

// If the newest draft is always whole, and the one before always takes it as a base, the older ones
// sink until they reach the depth limit, and the draft above them has to stay whole. So an old
// whole copy prefers any other base, unless that takes this many more bytes.
fn Revision.toll(self, step: Step) -> Int {
  base = (step.choice else return 0).base
  member = @members[step.member]
  is_old_whole = not @is_new(step.member) and member.choice is none
  if is_old_whole and @is_new(base) and @members[base].weight > 0 {
    member.item.size / 4
  } else {
    0
  }
}

// Takes some first steps, tries a last one, and undoes them. If all of them are allowed, and
// together they lower the sum, they're added as a move.
fn Revision.try_steps(edit self, first: [Step], last: Step, edit moves: List<Move>) {
  steps = first + [last]
  if not @may_take(steps) { return }

  var change: i128 = 0, undo = List<Step>()
  for step in first {
    change += @change_of(step) else break
    undo.push(@link(step))
  }

  if undo.size == first.size and @is_promising(last, change) and @change_of(last) is some(more) {
    if change + more < 0 { moves.push(Move { steps, change: change + more }) }
  }

  for step in reverse undo { _ = @link(step) }
}

// Judges a step by its own member, which spares a walk through all of the descendants.
fn Revision.is_promising(self, step: Step, change_so_far: i128) -> Bool {
  member = @members[step.member]
  (depth, new_depth) = (@depth(step.member), @depth_with(step.choice))
  size = step.choice?.size else member.item.size
  if new_depth < depth { return true }

  // A small saving isn't worth the depth that later drafts will need.
  change_so_far + size < member.stored_size()
    and (new_depth == depth
      or @shared_cost(step.member, size, new_depth)
        <= @shared_cost(step.member, member.stored_size(), depth))
}

// Returns how a step would change the sum, or none if it isn't allowed. Its base mustn't be one of
// the member's descendants.
fn Revision.change_of(self, step: Step) -> i128? {
  (member, depth) = (@members[step.member], @depth_with(step.choice))
  shift = depth - @depth(step.member)
  if step.choice is some(choice) and depth > @deepest(step.member, choice.size) { return none }
  if shift > 0 and not @has_room_below(step.member, depth) { return none }
  member.load * shift + (step.choice?.size else member.item.size) - member.stored_size()
}

// Whether a member could be at this depth, without any of its descendants being too deep.
fn Revision.has_room_below(self, top: Size, top_depth: Int) -> Bool {
  var waiting: List<(Size, Int)> = [(top, top_depth)]
  while waiting.pop() is some((at, depth)) {
    member = @members[at]
    if not @branches.have_room(member.item.name, depth, name => @by_name.has(name)) { return false }
    for below in member.dependents {
      if depth >= @deepest(below, @members[below].stored_size()) { return false }
      waiting.push((below, depth + 1))
    }
  }

  true
}

// Takes a step, and returns the one that undoes it.
fn Revision.link(edit self, step: Step) -> Step {
  before = replace(edit @members[step.member].choice, step.choice)
  load = @members[step.member].load
  if before is some(choice) {
    @members[choice.base].dependents.swap_remove(step.member)
    @add_load(choice.base, -load)
  }

  if step.choice is some(choice) {
    @members[choice.base].dependents.add(step.member)
    @add_load(choice.base, load)
  }

  Step { member: step.member, choice: before }
}
