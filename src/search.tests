import random

// A history of drafts, where a delta costs 10 bytes for each edit that it spans.
fn history(count: Size, reach: Size) -> List<Vertex> {
  List.filled_by(count, index => {
    var choices = List<Choice>()
    for base in max(0, index - reach)..min(count, index + reach + 1) {
      if base != index {
        choices.push(Choice { base, size: 10 * (base - index).abs() })
      }
    }

    Vertex { size: 10_000, weight: 0, choices }
  })
}

fn random_vertices(seed: Int, count: Size) -> List<Vertex> {
  var rng = random.new(seed)
  List.filled_by(count, index => {
    size = rng.between(50, 150)
    var choices = List<Choice>()
    for base in 0..count {
      if base != index and rng.below(count) < 4 {
        choices.push(Choice { base, size: rng.below(50) })
      }
    }

    Vertex { size, weight: if rng.chance(0.3) { rng.below(40) } else { 0 }, choices }
  })
}

// Returns none if a chain is too long, as a cycle is.
fn plain_cost(vertices: [Vertex], chosen: [Choice?], max_depth: Size) -> Int? {
  var cost = 0
  for index, vertex in vertices {
    var depth = 0, at = index
    while chosen[at] is some(choice) {
      (at, depth) = (choice.base, depth + 1)
      if depth > max_depth { return none }
    }

    cost += (chosen[index]?.size else vertex.size) + vertex.weight * depth
  }

  cost
}

// Tries every way to store the vertices after those that are already chosen.
fn lowest_cost(vertices: [Vertex], chosen: List<Choice?>, max_depth: Size) -> Int? {
  vertex = vertices.get(chosen.size) else return plain_cost(vertices, chosen, max_depth)
  ways(vertex).filter_map(way => lowest_cost(vertices, chosen + [way], max_depth)).min()
}

fn ways(vertex: Vertex) -> List<Choice?> { vertex.choices.map(choice => some(choice)) + [none] }

// Runs the search, and checks that its answer is complete and in order.
fn chosen_for(vertices: [Vertex], max_depth: Size) -> List<Choice?> {
  var chosen = List<Choice?>.filled(vertices.size, none), done = Set<Size>()
  for decision in choose_bases(vertices, max_depth) {
    if decision.choice is some(choice) {
      expect done.has(choice.base) and vertices[decision.vertex].choices.has(choice)
    }

    expect done.add(decision.vertex)
    chosen[decision.vertex] = decision.choice
  }

  expect done.size == vertices.size
  chosen
}

fn cost_found(vertices: [Vertex], max_depth: Size) -> Int {
  plain_cost(vertices, chosen_for(vertices, max_depth), max_depth) else panic("a chain is too long")
}

test "no change of one base would lower the cost" (seed: Int, count: u8, limit: u8) {
  vertices = random_vertices(seed, count % 40)
  max_depth = limit % 8
  chosen = chosen_for(vertices, max_depth)
  cost = plain_cost(vertices, chosen, max_depth) else panic("a chain is too long")
  for index, vertex in vertices {
    for way in ways(vertex) {
      var changed = copy chosen
      changed[index] = way
      if plain_cost(vertices, changed, max_depth) is some(other) { expect cost <= other }
    }
  }
}

test "small cases come within 3% of the best possible, in all" {
  var found = 0, best = 0
  for seed in 0..60 {
    vertices = random_vertices(seed, 6)
    max_depth = 1 + seed % 4
    found += cost_found(vertices, max_depth)
    best += lowest_cost(vertices, [], max_depth) else panic("all may be whole")
  }

  expect found * 100 <= best * 103
}

test "if the limit allows it, each draft is a delta from its neighbor" {
  expect cost_found(history(60, each(1, 4, 60)), 60) == 10_000 + 59 * 10
}

test "a tight limit is met with longer deltas, and not with more whole copies" {
  chosen = chosen_for(history(60, 60), each(1, 2, 3))
  expect chosen.count(choice => choice is none) == 1
}

test "the whole copy goes where the weight is" {
  var vertices = history(9, 1)
  heavy = each(0..9)
  vertices[heavy].weight = 5
  expect chosen_for(vertices, 20)[heavy] is none
}

test "a pinned vertex isn't moved, and its chain counts toward the limit" {
  vertices = [
    Vertex { size: 100, weight: 0, is_pinned: true },
    Vertex { size: 100, weight: 0, choices: [Choice { base: 0, size: 1 }] },
    Vertex { size: 100, weight: 0, choices: [Choice { base: 1, size: 99 }], is_pinned: true },
  ]

  expect chosen_for(vertices, 1) == [none, none, Choice { base: 1, size: 99 }]
  expect chosen_for(vertices, 2)
    == [none, Choice { base: 0, size: 1 }, Choice { base: 1, size: 99 }]
}
