import deltabase { Item, Measurement, Options, Pair, Sketch, Storage }
import random
import ./fixtures { lookalikes, numbered_lookalikes }
import ./helpers {
  Corpus, Offline, blank, block_size, delta_from, expect_no_better_way, expect_sound,
}

fn item_of(name: Str, content: [u8], reads: Size = 0) -> Item {
  Item { name, size: content.size, sketch: Sketch.of(content), reads }
}

fn bases_for(pairs: [Pair], target: Str) -> List<Text> {
  pairs.filter(pair => pair.target == target).map(pair => copy pair.base)
}

test "plan measures the shortlist and nothing else, within the limit for each item" (
  seed: Int,
  limit: u8,
  max_depth: u8,
  step_cost: u8,
) {
  var corpus = Corpus {}, rng = random.new(seed)
  for prefix in ["a", "b"] { corpus.add_history(prefix, 12, 6, seed) }
  corpus.add_reads(edit rng)
  options = Options { candidates: limit % 12, max_depth: max_depth % 5, step_cost: step_cost % 4 }

  var asked = List<(Text, Text)>()
  plan = deltabase.plan(corpus.items, (base, target) => {
    asked.push((base, target))
    corpus.delta_size(base, target)
  }, options)

  pairs = deltabase.shortlist(corpus.items, options)
  expect asked.map(((base, target)) => Pair { base, target }) == pairs
  expect Set.of(pairs).size == pairs.size and pairs.all(pair => pair.base != pair.target)
  for item in corpus.items {
    expect pairs.count(pair => pair.target == item.name) <= options.candidates
  }

  expect_sound(plan, corpus.items, pairs.map(pair => Measurement {
    base: pair.base,
    target: pair.target,
    size: corpus.delta_size(pair.base, pair.target),
  }))

  as_deltas =
    asked.map(((base, target)) => (target, delta_from(base, corpus.delta_size(base, target))))
  as_whole = corpus.items.map(item => (item.name, Storage.whole))
  expect_no_better_way(plan, corpus.items, as_deltas + as_whole)
}

test "among items that look the same, the nearest in the caller's list come first" {
  items = numbered_lookalikes(100)
  single = deltabase.shortlist(items, Options { candidates: 1 })
  several = deltabase.shortlist(items, Options { candidates: 8 })
  for at in 2..98 {
    expect bases_for(single, "{at}") == ["{at - 1}"]
    expect bases_for(several, "{at}")[..4] == ["{at - 1}", "{at + 1}", "{at - 2}", "{at + 2}"]
  }
}

test "a closer match comes before a nearer one" {
  var rng = random.new(1)
  content = rng.bytes(2_000)
  items = [
    item_of("far", content),
    item_of("near", content[..1_000] + rng.bytes(1_000)),
    item_of("target", content),
  ]

  expect bases_for(deltabase.shortlist(items), "target") == ["far", "near"]
}

test "items that share rare content find each other in a crowd that shares a template" {
  var rng = random.new(1)
  template = rng.bytes(1_000)
  bodies = List.filled_by(50, _ => rng.bytes(300))
  items = List.filled_by(100, at => item_of("{at}", template + bodies[at % 50]))
  pairs = deltabase.shortlist(items, Options { candidates: 1 })
  for at in 0..100 { expect bases_for(pairs, "{at}") == ["{(at + 50) % 100}"] }
}

test "the most popular item is on the shortlist of each one that's like it, however far away" {
  var items = numbered_lookalikes(100)
  popular = each(0, 37, 99)
  items[popular].reads = 2
  items[60].reads = 1
  pairs = deltabase.shortlist(items, Options { candidates: each(2, 8) })
  expect pairs.count(pair => pair.base == "{popular}") == 99
}

test "a popular item takes no place on the shortlist of one that's barely like it" {
  var rng = random.new(1)
  content = rng.bytes(2_000)
  stranger = item_of("stranger", content[..150] + rng.bytes(1_850), reads: 5)
  items = List.filled_by(10, at => item_of("{at}", content)) + [stranger]
  expect stranger.sketch.similarity(items[0].sketch) > 0.0
  expect not deltabase.shortlist(items).any(pair => pair.base == "stranger")
}

test "if steps cost nothing, reads make no difference to the shortlist" {
  plain = numbered_lookalikes(30)
  var items = copy plain
  items[7].reads = 1_000
  options = Options { step_cost: 0 }
  expect deltabase.shortlist(items, options) == deltabase.shortlist(plain, options)
}

test "related items are found in any order, and unrelated ones aren't measured" {
  var corpus = Corpus {}, rng = random.new(3)
  for prefix in ["a", "b", "c", "d", "e"] { corpus.add_history(prefix, 20, 60, 3) }
  rng.shuffle(edit corpus.items)
  expect deltabase.shortlist(corpus.items).all(pair => pair.base[0] == pair.target[0])

  // No plan beats one whole copy for each history and one block for each other draft.
  plan = deltabase.plan(corpus.items, (a, b) => corpus.delta_size(a, b))
  expect plan.entries().count(entry => entry.depth == 0) == 5
  expect plan.stored_size() * 100 <= 5 * (60 + 19) * block_size * 110
}

test "a history far longer than the depth limit still needs only one whole copy" {
  var corpus = Corpus {}
  corpus.add_history("a", 150, 400, 1)
  plan = deltabase.plan(corpus.items, (a, b) => corpus.delta_size(a, b), Options { max_depth: 4 })
  expect plan.entries().count(entry => entry.depth == 0) == 1
}

test "a popular draft is at most one step from a whole copy" {
  var corpus = Corpus {}
  corpus.add_history("a", 60, 200, 2)
  popular = each(0, 17, 59)
  corpus.items[popular].reads = 20
  expect deltabase.plan(corpus.items, (a, b) => corpus.delta_size(a, b)).get("a{popular}")?.depth
    is some(0..=1)
}

test "many copies of one item share a single whole copy" {
  plan = deltabase.plan(numbered_lookalikes(500), (_, _) => 3, Options { max_depth: each(1, 10) })
  expect plan.stored_size() == 1_000 + 499 * 3
}

test "nothing is measured if no delta could be used" {
  expect deltabase.shortlist(numbered_lookalikes(3), Options { max_depth: 0 }).is_empty()
  expect deltabase.shortlist([blank("a", 0), blank("b", 0)]).is_empty()
}

test "with no real limit on candidates, every similar pair is measured" {
  expect deltabase.shortlist(numbered_lookalikes(20), Options { candidates: 1 << 56 }).size
    == 20 * 19
}

test "a bad list is refused before anything is measured" {
  items = lookalikes("0 1 0")
  expect deltabase.plan(items, (_, _) => panic("measured")) fails :duplicate_name("0")
}

test "the caller's own failure passes through" {
  expect deltabase.plan(numbered_lookalikes(2), (_, _) => fail Offline {}) fails Offline {}
}
