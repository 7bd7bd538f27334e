import deltabase { Item, Measurement, Options, Pair, Sketch }
import random
import ./helpers { Corpus, blank, block_size, expect_sound }

data Offline {}

fn copies(count: Size) -> List<Item> {
  sketch = Sketch.of("the same tile of open sea, over and over")
  List.filled_by(count, index => Item { name: "{index}", size: 1_000, sketch })
}

test "plan measures the shortlist and nothing else, within the limit for each item" (
  seed: Int,
  limit: u8,
  max_depth: u8,
) {
  var corpus = Corpus {}
  for prefix in ["a", "b"] { corpus.add_history(prefix, 12, 6, seed) }
  options = Options { candidates: limit % 12, max_depth: max_depth % 5 }

  var asked = List<(Text, Text)>()
  plan = deltabase.plan(corpus.items, (base, target) => {
    asked.push((base, target))
    corpus.delta_size(base, target)
  }, options)

  pairs = deltabase.shortlist(corpus.items, options)
  expect asked.map(((base, target)) => Pair { base, target }) == pairs
  expect Set.of(pairs).size == pairs.size and pairs.all(pair => pair.base != pair.target)
  for item in corpus.items {
    expect pairs.count(pair => pair.target == item.name) <= options.candidates
  }

  expect_sound(plan, corpus.items, pairs.map(pair => Measurement {
    base: pair.base,
    target: pair.target,
    size: corpus.delta_size(pair.base, pair.target),
  }))
}

test "related items are found in any order, and unrelated ones aren't measured" {
  var corpus = Corpus {}, rng = random.new(3)
  for prefix in ["a", "b", "c", "d", "e"] { corpus.add_history(prefix, 20, 60, 3) }
  rng.shuffle(edit corpus.items)
  expect deltabase.shortlist(corpus.items).all(pair => pair.base[0] == pair.target[0])

  // No plan beats one whole copy for each history and one block for each other draft.
  plan = deltabase.plan(corpus.items, (a, b) => corpus.delta_size(a, b))
  expect plan.entries().count(entry => entry.depth == 0) == 5
  expect plan.stored_size() * 100 <= 5 * (60 + 19) * block_size * 110
}

test "a history far longer than the depth limit still needs only one whole copy" {
  var corpus = Corpus {}
  corpus.add_history("a", 150, 400, 1)
  plan = deltabase.plan(corpus.items, (a, b) => corpus.delta_size(a, b), Options { max_depth: 4 })
  expect plan.entries().count(entry => entry.depth == 0) == 1
}

test "a popular draft is at most one step from a whole copy" {
  var corpus = Corpus {}
  corpus.add_history("a", 60, 200, 2)
  popular = each(0, 17, 59)
  corpus.items[popular].reads = 20
  expect deltabase.plan(corpus.items, (a, b) => corpus.delta_size(a, b)).get("a{popular}")?.depth
    is some(0..=1)
}

test "many copies of one item share a single whole copy" {
  plan = deltabase.plan(copies(500), (_, _) => 3, Options { max_depth: each(1, 10) })
  expect plan.stored_size() == 1_000 + 499 * 3
}

test "nothing is measured if no delta could be used" {
  expect deltabase.shortlist(copies(3), Options { max_depth: 0 }).is_empty()
  expect deltabase.shortlist([blank("a", 0), blank("b", 0)]).is_empty()
}

test "with no real limit on candidates, every similar pair is measured" {
  expect deltabase.shortlist(copies(20), Options { candidates: 1 << 56 }).size == 20 * 19
}

test "a bad list is refused before anything is measured" {
  expect deltabase.plan(copies(2) + copies(1), (_, _) => panic("measured")) fails :duplicate_name(
    "0"
  )
}

test "the caller's own failure passes through" {
  expect deltabase.plan(copies(2), (_, _) => fail Offline {}) fails Offline {}
}
