// Chooses a base for each vertex, so that the sum of stored size + weight * depth is small and no
// depth is over the limit.
//
// Finding the smallest sum is NP-hard, so this is a local search. It starts with a few whole copies
// that serve many vertices each, and then grafts one subtree at a time. Depth is scarce, and a
// search that spends it on the first small saving has none left for a large one. So at first it
// charges a high toll for each step of each chain, and then it lowers the toll to nothing.

// A way to store a vertex: as a delta of this size from the vertex at this index.
pub data Choice { base: Size, size: Size }

// An item, as the search sees it.
pub data Vertex {
  size: Size,
  // What each step of this vertex's chain costs, in bytes.
  weight: Int,
  // Each is smaller than the vertex. They're in order of base, and no two have the same one.
  choices: List<Choice> = [],
  // A pinned vertex keeps its only choice, or stays whole if it has none.
  is_pinned: Bool = false,
  // A star around this vertex is formed ahead of one that saves up to this many bytes more.
  head_start: Int = 0,
}

// A hub may have a choice for every other vertex, so this doesn't look at them all.
fn Vertex.choice_from(self, base: Size) -> Choice? {
  choice = try @choices.get(@choices.partition_point(each => each.base < base))
  if choice.base == base { choice } else { none }
}

// The choice is none for a whole copy.
pub data Decision { vertex: Size, choice: Choice? }

// The longest chains below two different children, counted from their parent. During a sweep these
// may be too high, but they are never too low.
type Heights { first: Int = 0, second: Int = 0 }

// A vertex's place in the forest. The load is the weight of its subtree, with a toll for each
// vertex.
type Place { choice: Choice?, load: i128 = 0, heights: Heights = Heights {} }

type Search { vertices: [Vertex], max_depth: Size, places: List<Place>, toll: Int = 0 }

// A graft picks a vertex up, together with some of its ancestors and all that hangs from them. The
// links between those ancestors are reversed, so that the vertex is on top. A Lift describes taking
// one more ancestor than the Lift before it.
type Lift {
  top: Size,
  // How `top` would be stored after the reversal. In the first Lift it's none.
  reversed: Choice?,
  // The load and the height of all that's picked up.
  load: i128,
  height: Int,
  // How the cost would change, if the vertex then took no space and was at depth 0.
  change: i128,
}

type Graft { lift: Size, choice: Choice?, change: i128 }

// Returns a decision for each vertex, with every base before the vertices that use it.
pub fn choose_bases(vertices: [Vertex], max_depth: Size) -> List<Decision> {
  require vertices.all(vertex => vertex.choices.map(choice => choice.base).is_sorted())

  places = vertices.map(vertex => Place {
    choice: if vertex.is_pinned { vertex.choices.first() } else { none },
  })

  var search = Search { vertices, max_depth, places }
  search.form_stars()

  search.toll = vertices.map(vertex => vertex.size).max() else 0
  while search.toll > 0 {
    for _ in 0..3 {
      if not search.sweep() { break }
    }

    search.toll /= 2
  }

  // This ends, since each graft lowers the cost by a whole number.
  while search.sweep() {}

  search.leaves_first()
    .reversed()
    .map(vertex => Decision { vertex, choice: search.places[vertex].choice })
}

// A star is a whole copy with deltas directly from it. This forms the one that saves about the
// most, and repeats. With a low depth limit, grafting one subtree at a time would only make small
// ones.
fn Search.form_stars(edit self) {
  @recount()
  var offers = List.filled(@vertices.size, List<(Size, Size)>())
  for index, vertex in @vertices {
    if vertex.is_pinned or @places[index].heights.first >= @max_depth { continue }
    for choice in vertex.choices {
      if not @vertices[choice.base].is_pinned { offers[choice.base].push((index, choice.size)) }
    }
  }

  var is_center = List.filled(@vertices.size, false)
  merits = List.filled_by(@vertices.size, index => {
    (@star_gain(index, offers[index], is_center) + @vertices[index].head_start, index)
  })

  var queue = Heap.of(merits, (a, b) => a > b)
  while queue.pop((a, b) => a > b) is some((old_merit, center)) {
    if @vertices[center].is_pinned { continue }
    gain = @star_gain(center, offers[center], is_center)
    if gain <= 0 { continue }

    // A star that's nearly the best will do, or a hub could be weighed again after each other star.
    merit = gain + @vertices[center].head_start
    if merit < old_merit - old_merit / 64 {
      queue.push((merit, center), (a, b) => a > b)
      continue
    }

    is_center[center] = true
    @places[center].choice = none
    for (index, size) in offers[center] {
      if not is_center[index] and size + @places[index].load < @star_cost(index) {
        @places[index].choice = Choice { base: center, size }
      }
    }
  }
}

fn Search.star_cost(self, index: Size) -> i128 {
  @stored_cost(index) + if @places[index].choice is none { 0 } else { @places[index].load }
}

fn Search.star_gain(self, center: Size, offers: [(Size, Size)], is_center: [Bool]) -> i128 {
  var gain = @star_cost(center) - @vertices[center].size
  for (index, size) in offers {
    if not is_center[index] {
      gain += max(0, @star_cost(index) - size - @places[index].load)
    }
  }

  gain
}

// Gives each vertex the chance to make its best graft, and returns whether any did.
fn Search.sweep(edit self) -> Bool {
  @recount()
  var lifts = List<Lift>(), has_moved = false
  for index, vertex in @vertices {
    if vertex.is_pinned { continue }
    @list_lifts(index, edit lifts)
    if @best_graft(lifts) is some(graft) {
      @apply(graft, lifts)
      has_moved = true
    }
  }

  has_moved
}

fn Search.list_lifts(self, vertex: Size, edit lifts: List<Lift>) {
  depth = @depth(vertex)
  place = @places[vertex]
  lifts.clear()
  lifts.push(Lift {
    top: vertex,
    reversed: none,
    load: place.load,
    height: place.heights.first,
    change: -place.load * depth - @stored_cost(vertex),
  })

  loop {
    steps = lifts.size
    below = lifts[steps - 1]
    top = (@places[below.top].choice else return).base
    if @vertices[top].is_pinned { return }
    reversed = @vertices[top].choice_from(below.top) else return
    height = max(below.height, steps + @height_without(top, below.top))
    if height > @max_depth { return }

    // What hangs from `top` by its other children goes from depth - steps to steps.
    load = @places[top].load
    change =
      below.change + reversed.size - @stored_cost(top) + (load - below.load) * (2 * steps - depth)
    lifts.push(Lift { top, reversed, load, height, change })
  }
}

// Returns the graft that lowers the cost most, or none if none does.
fn Search.best_graft(self, lifts: [Lift]) -> Graft? {
  vertex = @vertices[lifts[0].top]
  var best = Graft { lift: 0, choice: none, change: 0 }
  for at, lift in lifts {
    change = lift.change + @whole_cost(lifts[0].top)
    if change < best.change { best = Graft { lift: at, choice: none, change } }
  }

  for choice in vertex.choices {
    depth = @depth(choice.base) + 1
    for at, lift in lifts {
      if depth + lift.height > @max_depth { break }
      change = lift.change + choice.size + lift.load * depth
      if change >= best.change { continue }

      // A base that's picked up too would make a cycle, and each later lift picks up more.
      if @is_within(choice.base, lift.top) { break }
      best = Graft { lift: at, choice, change }
    }
  }

  if best.change < 0 { best } else { none }
}

fn Search.apply(edit self, graft: Graft, lifts: [Lift]) {
  path = lifts[..=graft.lift]
  moved = path[graft.lift]
  var above = @places[moved.top].choice
  while above is some(choice) {
    @places[choice.base].load -= moved.load
    above = @places[choice.base].choice
  }

  for at in reverse 1..path.size {
    (top, below) = (path[at].top, path[at - 1])
    height = @height_without(top, below.top)
    @places[top] = Place {
      choice: path[at].reversed,
      load: moved.load - below.load,
      heights: Heights { first: height, second: min(height, @places[top].heights.second) },
    }
  }

  for at in reverse 1..path.size {
    @places[path[at - 1].top].heights.include(@places[path[at].top].heights.first + 1)
  }

  var child = path[0].top
  @places[child].choice = graft.choice
  @places[child].load = moved.load
  while @places[child].choice is some(choice) {
    @places[choice.base].load += moved.load
    @places[choice.base].heights.include(@places[child].heights.first + 1)
    child = choice.base
  }
}

// Works out every load and height exactly.
fn Search.recount(edit self) {
  for index, vertex in @vertices {
    // A toll on pinned vertices would push the subtrees that hold them out of their stars.
    @places[index].load = vertex.weight + if vertex.is_pinned { 0 } else { @toll }
    @places[index].heights = Heights {}
  }

  for index in @leaves_first() {
    place = @places[index]
    choice = place.choice else continue
    @places[choice.base].load += place.load
    @places[choice.base].heights.include(place.heights.first + 1)
  }
}

// Lists the vertices so that each comes before its base.
fn Search.leaves_first(self) -> List<Size> {
  var waiting_for = List.filled(@places.size, 0), order = List<Size>()
  for place in @places {
    if place.choice is some(choice) { waiting_for[choice.base] += 1 }
  }

  for index in reverse 0..@places.size {
    if waiting_for[index] == 0 { order.push(index) }
  }

  for at in 0..@places.size {
    choice = @places[order[at]].choice else continue
    waiting_for[choice.base] -= 1
    if waiting_for[choice.base] == 0 { order.push(choice.base) }
  }

  order
}

fn Search.stored_cost(self, index: Size) -> Int {
  @places[index].choice?.size else @whole_cost(index)
}

// A whole copy pays the same toll as a chain of one step, or a high toll would break up the stars.
fn Search.whole_cost(self, index: Size) -> Int { @vertices[index].size + @toll }

fn Search.depth(self, index: Size) -> Int {
  var depth = 0, at = index
  while @places[at].choice is some(choice) {
    at = choice.base
    depth += 1
  }

  depth
}

fn Search.is_within(self, index: Size, top: Size) -> Bool {
  var at = index
  while at != top { at = (@places[at].choice else return false).base }
  true
}

fn Search.height_without(self, parent: Size, child: Size) -> Int {
  heights = @places[parent].heights
  if @places[child].heights.first + 1 == heights.first { heights.second } else { heights.first }
}

fn Heights.include(edit self, height: Int) {
  @second = max(@second, min(@first, height))
  @first = max(@first, height)
}
