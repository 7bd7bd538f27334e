import bytes
import deltabase { Measurement, Options, Plan, Sketch }
import random
import xxh
import ./fixtures { line_of, lookalike, lookalikes, tree_of }
import ./helpers { Corpus, blanks, reloaded }

fn planned(corpus: Corpus, options: Options) -> Plan {
  deltabase.plan(corpus.items, (a, b) => corpus.delta_size(a, b), options)
}

test "a plan that's saved between removals makes the same repairs" {
  seed = each(1, 2, 3)
  (options, has_reads) = each(
    (Options { max_depth: 3 }, false),
    (Options { max_depth: 5, step_cost: 2, candidates: 3 }, true),
  )

  var corpus = Corpus {}, rng = random.new(seed)
  corpus.add_history("a", 20, 30, seed)
  if has_reads { corpus.add_reads(edit rng) }
  var kept = planned(corpus, options), saved = planned(corpus, options)
  expect kept.items() == corpus.items
  while kept.entries().first() is some(top) {
    saved = reloaded(saved)
    expect saved.entries() == kept.entries() and saved.items() == kept.items()
    expect saved.options == kept.options and saved.savings() == kept.savings()

    name = copy top.name
    removal = kept.remove(name, (a, b) => corpus.delta_size(a, b))
    expect saved.remove(name, (a, b) => corpus.delta_size(a, b)) == removal
  }
}

// Whatever a plan keeps in memory but doesn't save, such as the order of a Set, mustn't show.
test "any plan answers just as its saved copy does, through any removals" (
  seed: Int,
  max_depth: u8,
  candidates: u8,
) {
  var rng = random.new(seed)
  items = List.filled_by(24, at => lookalike("{at}", reads: if rng.chance(0.2) { 1 } else { 0 }))

  // A bushy tree, whose shape has nothing to do with the order of the list.
  var names = items.map(item => item.name)
  rng.shuffle(edit names)
  links = List.filled_by(names.size - 1, at => {
    Measurement { base: names[rng.below(at / 2 + 1)], target: names[at + 1], size: rng.below(100) }
  })

  options = Options { max_depth: 1 + max_depth % 5, candidates: candidates % 6 }
  var kept = deltabase.plan_measured(items, links, options)
  while kept.entries().get(rng.below(3)) is some(top) {
    name = copy top.name
    var saved = reloaded(kept), kept_rng = copy rng
    from_saved = saved.remove(name, (_, _) => rng.below(1_500))
    expect kept.remove(name, (_, _) => kept_rng.below(1_500)) == from_saved
    expect saved.entries() == kept.entries() and bytes.encode(saved) == bytes.encode(kept)
  }
}

test "saving a plan doesn't change the order of its repairs" {
  var kept = tree_of(blanks("r x y q p"), "rx ry xp yq", 10)
  var saved = reloaded(kept)
  expect saved.remove("r", (_, _) => 10) == kept.remove("r", (_, _) => 10)
}

test "a saved plan keeps any options and reads" (options: Options, reads: [Size; 3]) {
  items = List.filled_by(3, at => lookalike("{3 - at}", reads: reads[at]))
  plan = deltabase.plan(items, (_, _) => 10, options)
  saved = reloaded(plan)
  expect saved.options == options and saved.items() == items and saved.entries() == plan.entries()
}

test "planning again from a saved plan's items still favors the popular one" {
  popular = each("a", "b", "c")
  items = ["a", "b", "c"].map(name => lookalike(name, reads: if name == popular { 1 } else { 0 }))
  saved = reloaded(deltabase.plan(items, (_, _) => 10))
  again = deltabase.plan(saved.items() + [lookalike("d")], (_, _) => 10, saved.options)
  expect again.entries().filter(entry => entry.depth == 0).map(entry => entry.name) == [popular]
}

test "a saved plan that's cut short, or has a byte added, is refused" {
  saved = bytes.encode(line_of(lookalikes("a b c"), 50))
  expect bytes.try_decode<Plan>(saved) is not none
  for size in 0..saved.size { expect bytes.try_decode<Plan>(saved[..size]) is none }
  expect bytes.try_decode<Plan>(saved + [0]) is none
}

// The release before updates wrote this. It had z, c, b and a, with c a delta from b and b one from
// a, at a depth limit of 2, and then z was removed.
const old_plan: [u8] = embed "before-updates.plan"

test "a plan that was saved before there were updates loads, and can be updated" {
  var plan = bytes.try_decode<Plan>(old_plan) else panic("unreadable")
  expect plan.chain("c") == ["a", "b", "c"] and bytes.encode(plan) == old_plan
  _ = plan.update([lookalike("z")], [], (base, _) => if base == "b" { 10 } else { 1_000 })
  expect plan.chain("z") == ["a", "b", "z"]
  expect plan.items().map(item => item.name) == ["c", "b", "a", "z"]
}

test "a sketch can be saved partway through its content" (first: List<u8>, second: List<u8>) {
  var sketch = bytes.try_decode<Sketch>(bytes.encode(Sketch.of(first))) else panic("unreadable")
  sketch.add(second)
  expect sketch == Sketch.of(first + second)
}

test "the hashing is the same as when earlier sketches were saved" {
  expect xxh.xxh64(bytes.encode(Sketch.of("It was the best of times, it was the worst of times")))
    == 15_633_621_839_685_062_001
}
