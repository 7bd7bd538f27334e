// Lowers the sum of stored size + weight * depth, one move at a time. The rules hold after each
// step.
part of revision

type Step { member: Size, choice: Choice? }
type Move { steps: List<Step>, change: i128 }

// A round looks at every mover, unless fewer than one in this many are likely to have a move. Those
// are the ones that had a move in the round before, and the neighbors of any that moved.
const narrow_share = 16

// Makes the best moves first, until none of these members has one that lowers the sum. It rewrites
// no more old members than the allowance.
pub fn Revision.improve(edit self, movers: [Size]) {
  neighbors = @neighbors_among(movers)
  var watched = copy movers

  // This ends, since each move lowers the sum by a whole number.
  loop {
    var hopeful = watched.filter_map(at => @best_move(at).map(move => (move.change, at)))
    if hopeful.is_empty() and watched.size == movers.size { return }
    hopeful.sort_by(((change, _)) => change)
    var likely = Set.of(hopeful.map(((_, at)) => at))

    // One move can clear the way for a better one, so half of the allowance waits for the next
    // round.
    reserve = @allowance / 2
    for (expected, at) in hopeful {
      // If an earlier move took most of the gain, this one is compared with the rest again.
      move = @best_move(at) else continue
      if move.change > expected / 2 { continue }
      for step in move.steps {
        @take_step(step)
        likely.extend(neighbors[step.member])
      }

      if @rewrites(move.steps) > 0 and @allowance <= reserve { break }
    }

    // Turning a long chain around takes a round for each link, so those rounds have to be cheap.
    // Only one that looks at every mover can end the search.
    is_narrow = 0 < likely.size < movers.size / narrow_share
    watched = if is_narrow { likely.keys() } else { movers }
  }
}

// Lists, for each member, the movers that it has been measured against, in either direction.
fn Revision.neighbors_among(self, movers: [Size]) -> List<List<Size>> {
  is_mover = Set.of(movers)
  var neighbors = List.filled(@members.size, List<Size>())
  for at in movers {
    for choice in @members[at].choices {
      neighbors[choice.base].push(at)
      if is_mover.has(choice.base) { neighbors[at].push(choice.base) }
    }
  }

  neighbors
}

fn Revision.take_step(edit self, step: Step) {
  @link(step)
  if not @is_new(step.member) {
    @allowance -= 1
    @write(step.member)
  }
}

fn Revision.rewrites(self, steps: [Step]) -> Int { steps.count(step => not @is_new(step.member)) }

fn Revision.may_take(self, steps: [Step]) -> Bool {
  @rewrites(steps) <= @allowance and not steps.any(step => @members[step.member].is_written)
}

// Returns none if no move of this member lowers the sum.
fn Revision.best_move(self, at: Size) -> Move? {
  as_whole = Step { member: at, choice: none }
  if not @may_take([as_whole]) { return none }

  var moves = List<Move>()
  @try_steps([], as_whole, 0, edit moves)
  for choice in @members[at].choices {
    step = Step { member: at, choice }
    if @is_within(choice.base, at) {
      // A descendant can be the base if it becomes whole first.
      @try_steps([Step { member: choice.base, choice: none }], step, 1, edit moves)
    } else {
      first = @steps_to_make_way(at, choice) else continue
      @try_steps(first, step, @depth_with(choice), edit moves)
    }
  }

  copy moves.min_by(move => move.change + @sinking_penalty(move.steps[move.steps.size - 1]))
}

// A dependent that would be pushed too deep can move to the same base first. Returns none if one of
// them wasn't measured against it.
fn Revision.steps_to_make_way(self, at: Size, choice: Choice) -> List<Step>? {
  depth = @depth_with(choice)
  var steps = List<Step>()
  if depth <= @depth(at) or choice.size >= @members[at].stored_size() { return steps }

  for below in @members[at].dependents {
    stay = Step { member: below, choice: @members[below].choice }
    if @has_room(stay, depth + 1, []) { continue }
    other = try @members[below].choices.first_where(each => each.base == choice.base)
    steps.push(Step { member: below, choice: other })
  }

  // Dependents are in the order that they were fetched or moved in, which may be that of the
  // counts. The writes should follow the caller's order of items instead.
  steps.sorted_by(step => @members[step.member].position)
}

// If the newest draft is always whole, and the one before always takes it as a base, the older ones
// sink until they reach the depth limit, and the draft above them has to stay whole. So an old
// whole copy prefers any other base, unless that takes this many more bytes.
fn Revision.sinking_penalty(self, step: Step) -> Int {
  base = (step.choice else return 0).base
  member = @members[step.member]
  is_old_whole = not @is_new(step.member) and member.choice is none
  if is_old_whole and @is_new(base) and @members[base].weight > 0 {
    member.item.size / 4
  } else {
    0
  }
}

// Each first step takes a branch out from under the last step's member, which then goes to `depth`.
// If together they lower the sum, and all are allowed, they're added as a move.
fn Revision.try_steps(self, first: [Step], last: Step, depth: Int, edit moves: List<Move>) {
  var first_change: i128 = 0, load = @members[last.member].load
  for step in first {
    first_change += @change_of(step, @depth_with(step.choice), @members[step.member].load)
    load -= @members[step.member].load
  }

  // Most moves end here, before any walk through the descendants.
  change = first_change + @change_of(last, depth, load)
  if change >= 0 or not @is_promising(last, depth, first_change) { return }

  steps = first + [last]
  if @may_take(steps)
      and first.all(step => @has_room(step, @depth_with(step.choice), []))
      and @has_room(last, depth, first) {
    moves.push(Move { steps, change })
  }
}

// Returns how the sum would change if a step took its member to this depth, with this load.
fn Revision.change_of(self, step: Step, depth: Int, load: i128) -> i128 {
  load * (depth - @depth(step.member)) + @size_after(step) - @members[step.member].stored_size()
}

fn Revision.size_after(self, step: Step) -> Size {
  step.choice?.size else @members[step.member].item.size
}

// Judges a step by its own member.
fn Revision.is_promising(self, step: Step, new_depth: Int, change_so_far: i128) -> Bool {
  (member, size) = (@members[step.member], @size_after(step))
  if new_depth < member.depth { return true }

  // A small saving isn't worth the depth that later drafts will need.
  change_so_far + size < member.stored_size()
    and (new_depth == member.depth
      or @shared_cost(step.member, size, new_depth)
        <= @shared_cost(step.member, member.stored_size(), member.depth))
}

// Whether a step could take its member to this depth, and neither leave it too deep nor push a
// descendant too deep. The `earlier` steps will have taken their branches away.
fn Revision.has_room(self, step: Step, depth: Int, earlier: [Step]) -> Bool {
  if depth > @deepest(step.member, @size_after(step)) { return false }
  if depth <= @depth(step.member) { return true }

  gone = Set.of(earlier.map(each => each.member))
  var waiting: List<(Size, Int)> = [(step.member, depth)]
  while waiting.pop() is some((at, new_depth)) {
    name = @members[at].item.name
    if @branches is some(branches)
        and not branches.descendants_fit(name, new_depth, below => @by_name.has(below)) {
      return false
    }

    for below in @members[at].dependents {
      if gone.has(below) { continue }
      if new_depth >= @deepest(below, @members[below].stored_size()) { return false }
      waiting.push((below, new_depth + 1))
    }
  }

  true
}

// Takes a step, and brings the loads above its member and the depths below it up to date.
fn Revision.link(edit self, step: Step) {
  load = @members[step.member].load
  if replace(edit @members[step.member].choice, step.choice) is some(before) {
    @members[before.base].dependents.swap_remove(step.member)
    @add_load(before.base, -load)
  }

  if step.choice is some(choice) {
    @members[choice.base].dependents.add(step.member)
    @add_load(choice.base, load)
  }

  shift = @depth_with(step.choice) - @depth(step.member)
  var waiting: List<Size> = [step.member]
  while shift != 0 and waiting.pop() is some(at) {
    @members[at].depth += shift
    for below in @members[at].dependents { waiting.push(below) }
  }
}
