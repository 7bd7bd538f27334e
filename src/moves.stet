// Lowers the sum of stored size + weight * depth, one move at a time. The rules hold after each
// step.
part of revision

type Step { member: Size, choice: Choice? }
type Move { steps: List<Step>, change: i128 }

// Makes the best moves first, until none of these members has one that lowers the sum. It rewrites
// no more old members than the allowance.
pub fn Revision.improve(edit self, movers: [Size], allowance: Size) {
  @allowance = allowance

  // This ends, since each move lowers the sum by a whole number.
  loop {
    var hopeful = movers.filter_map(at => @best_move(at).map(move => (move.change, at)))
    if hopeful.is_empty() { return }
    hopeful.sort_by(((change, _)) => change)

    // One move can clear the way for a better one, so half of the allowance waits for the next
    // round.
    reserve = @allowance / 2
    for (expected, at) in hopeful {
      // If an earlier move took most of the gain, this one is compared with the rest again.
      move = @best_move(at) else continue
      if move.change > expected / 2 { continue }
      for step in move.steps { @take_step(step) }
      if @rewrites(move.steps) > 0 and @allowance <= reserve { break }
    }
  }
}

fn Revision.take_step(edit self, step: Step) {
  _ = @link(step)
  if not @is_new(step.member) {
    @allowance -= 1
    @write(step.member)
  }
}

fn Revision.rewrites(self, steps: [Step]) -> Int { steps.count(step => not @is_new(step.member)) }

fn Revision.may_take(self, steps: [Step]) -> Bool {
  @rewrites(steps) <= @allowance and not steps.any(step => @members[step.member].is_written)
}

// Returns none if no move of this member lowers the sum.
fn Revision.best_move(edit self, at: Size) -> Move? {
  as_whole = Step { member: at, choice: none }
  if not @may_take([as_whole]) { return none }

  var moves = List<Move>()
  @try_step([], 0, as_whole, edit moves)
  for choice in copy @members[at].choices {
    step = Step { member: at, choice }
    if not @is_within(choice.base, at) {
      @try_step([], 0, step, edit moves)
      continue
    }

    // A descendant can be the base if it becomes whole first.
    first = Step { member: choice.base, choice: none }
    if not @may_take([first, step]) { continue }
    change = @change_of(first) else continue
    undo = @link(first)
    @try_step([first], change, step, edit moves)
    _ = @link(undo)
  }

  copy moves.min_by(move => move.change + @toll(move.steps[move.steps.size - 1]))
}

// If the newest draft is always whole, and the one before always takes it as a base, the older ones
// sink until they reach the depth limit, and the draft above them has to stay whole. So an old
// whole copy prefers any other base, unless that takes this many more bytes.
fn Revision.toll(self, step: Step) -> Int {
  base = (step.choice else return 0).base
  member = @members[step.member]
  is_old_whole = not @is_new(step.member) and member.choice is none
  if is_old_whole and @is_new(base) and @members[base].weight > 0 {
    member.item.size / 4
  } else {
    0
  }
}

// Adds a move if one more step, after those that have been taken, would leave the sum lower.
fn Revision.try_step(edit self, taken: [Step], so_far: i128, step: Step, edit moves: List<Move>) {
  member = @members[step.member]
  depth = @depth(step.member)
  size = step.choice?.size else member.item.size
  new_depth = @depth_with(step.choice)

  // This spares a walk through all of the member's descendants.
  if new_depth >= depth and so_far + size - member.stored_size() >= 0 { return }

  // A small saving isn't worth the depth that later drafts will need.
  if new_depth > depth
      and @shared_cost(step.member, size, new_depth)
        > @shared_cost(step.member, member.stored_size(), depth) {
    return
  }

  change = so_far + (@change_of(step) else return)
  if change < 0 { moves.push(Move { steps: taken + [step], change }) }
}

// Returns how a step would change the sum, or none if it isn't allowed. Its base mustn't be one of
// the member's descendants.
fn Revision.change_of(edit self, step: Step) -> i128? {
  member = @members[step.member]
  depth = @depth_with(step.choice)
  if step.choice is some(choice) and depth > @deepest(step.member, choice.size) { return none }
  shift = depth - @depth(step.member)
  var change = i128((step.choice?.size else member.item.size) - member.stored_size())
  if shift == 0 { return change }

  var moved: List<(Size, Int)> = [(step.member, depth)]
  while moved.pop() is some((at, new_depth)) {
    change += i128(@members[at].weight) * shift
    @load_dependents(at)
    for below in @members[at].dependents {
      if shift > 0 and new_depth >= @deepest(below, @members[below].stored_size()) { return none }
      moved.push((below, new_depth + 1))
    }
  }

  change
}

// Takes a step, and returns the one that undoes it.
fn Revision.link(edit self, step: Step) -> Step {
  before = replace(edit @members[step.member].choice, step.choice)
  if before is some(choice) { @members[choice.base].dependents.swap_remove(step.member) }
  if step.choice is some(choice) { @members[choice.base].dependents.add(step.member) }
  Step { member: step.member, choice: before }
}
