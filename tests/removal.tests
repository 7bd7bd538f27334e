import deltabase { Item, Measurement, Options, Plan, ReadCount, Removal, Repair, Storage, Update }
import random
import ./fixtures { line_of, lookalike, lookalikes, numbered_lookalikes, star_of }
import ./helpers {
  Corpus, Offline, blanks, delta, delta_from, expect_no_better_way, expect_sound, listed, store_of,
  walk, whole,
}

fn line_of_four() -> Plan { line_of(blanks("a b c d"), 10) }

test "a leaf needs no repairs and no measuring" {
  var plan = line_of_four()
  expect plan.remove("d", (_, _) => panic("measured")) == Removal { repairs: [], freed: 10 }
  expect plan.get("d") is none and plan.whole_size() == 300
}

test "an orphan moves to the removed item's base, and its descendants move up with it" {
  var plan = line_of_four()
  removal = plan.remove("b", (_, _) => 15)
  expect removal
    == Removal { repairs: [Repair { name: "c", storage: delta_from("a", 15) }], freed: 5 }
  expect plan.chain("d") == ["a", "c", "d"]
}

test "an orphan becomes whole if no delta is smaller, even though the store grows" {
  var plan = line_of_four()
  removal = plan.remove("b", (_, _) => 100)
  expect removal == Removal { repairs: [Repair { name: "c", storage: :whole }], freed: -80 }
}

test "when a whole copy goes, one orphan takes its place and the others use it" {
  var corpus = Corpus {}
  corpus.add_history("a", 30, 300, 1)
  var plan =
    deltabase.plan(corpus.items, (a, b) => corpus.delta_size(a, b), Options { max_depth: 2 })
  removal = plan.remove(plan.entries()[0].name, (a, b) => corpus.delta_size(a, b))
  expect removal.repairs.size > 1 and removal.repairs[0].storage is :whole
  expect plan.entries().count(entry => entry.depth == 0) == 1
}

test "an orphan moves nearer to a whole copy as it, or its dependent, gets more reads" {
  popular = each("d", "e")
  (reads, chain) = each((0, "a b d"), (24, "a b d"), (26, "a d"), (74, "a d"), (76, "d"))
  items = ["a", "b", "c", "d", "e"].map(name => {
    lookalike(name, 10_000, if name == popular { reads } else { 0 })
  })

  // One step up takes 50 more bytes, and the next takes 150.
  var plan = line_of(items, 10, Options { step_cost: 2 })
  _ = plan.remove("c", (base, _) => if base == "b" { 9_800 } else { 9_850 })
  expect plan.chain("d")?.join(" ") == chain
}

test "an orphan may move to any of the removed item's ancestors" {
  best = each("a", "b", "c", "d")
  var plan = line_of(lookalikes("a b c d e f"), 10)
  removal = plan.remove("e", (base, _) => if base == best { 5 } else { 50 })
  expect removal.repairs == [Repair { name: "f", storage: delta_from(best, 5) }]
}

test "a popular orphan is offered to all the others, and takes the whole copy's place" {
  popular = each(1, 20, 39)
  items = List.filled_by(40, at => lookalike("{at}", reads: if at == popular { 1 } else { 0 }))
  var plan = star_of(items, 10, Options { max_depth: 1, candidates: 2 })
  _ = plan.remove("0", (_, _) => 10)
  expect plan.entries().filter(entry => entry.depth == 0).map(entry => entry.name) == ["{popular}"]
}

test "in a small family, the most popular orphan becomes the new base" {
  items = ["a", "b", "c", "d"].map(name => lookalike(name, reads: if name == "c" { 5 } else { 0 }))
  var plan = star_of(items, 50)
  expect plan.remove("a", (_, _) => 50)
    == Removal { repairs: [whole("c"), delta("b", 50, "c"), delta("d", 50, "c")], freed: 50 }
}

test "with more than 8 orphans, the new base comes from the middle third" {
  (orphans, base) = each((8, "8"), (9, "6"))
  items = numbered_lookalikes(1 + orphans)
  var plan = star_of(items, 50)
  others = items[1..].filter(item => item.name != base).map(item => delta(item.name, 50, base))
  expect plan.remove("0", (_, _) => 50) == Removal { repairs: [whole(base)] + others, freed: 50 }
}

test "each of many orphans is measured against half of them, or 8 if that's more" {
  (orphans, bases) = each((40, 20), (9, 8))
  items = numbered_lookalikes(1 + orphans)
  var plan = star_of(items, 50, Options { candidates: 100 }), targets = List<Text>()
  _ = plan.remove("0", (_, target) => {
    targets.push(target)
    50
  })

  expect targets.size == orphans * bases
  for orphan in items[1..] { expect targets.count(name => name == orphan.name) == bases }
}

test "a removal can leave a popular item too deep, and giving its count again mends that" {
  links = [("r", "x", 10), ("r", "y", 10), ("r", "z", 10), ("y", "p", 50)]
  var plan = deltabase.plan_measured(
    lookalikes("r x y z") + [lookalike("p", reads: 4)],
    links.map(((base, target, size)) => Measurement { base, target, size }),
  )

  sizes = "xz10 zy10"
  expect plan.remove("r", (a, b) => listed(sizes, a, b))
    == Removal { repairs: [whole("x"), delta("z", 10, "x"), delta("y", 10, "z")], freed: 10 }

  // Its reads now cost 1,200, and its delta saves 950.
  expect plan.get("p")?.depth == 3
  expect plan.update([], [ReadCount { name: "p", reads: 4 }], (a, b) => listed(sizes, a, b), 1)
    == Update { writes: [whole("p")], change: 950 }
}

test "among orphans that look the same, the caller's order decides which are measured" {
  var plan = star_of(lookalikes("center e a d b c"), 10, Options { candidates: 1 })

  // This reorders the plan's own records of the items that remain.
  _ = plan.remove("a", (_, _) => 10)

  var asked = List<Text>()
  _ = plan.remove("center", (base, target) => {
    asked.push("{base} to {target}")
    10
  })

  expect asked == ["d to e", "e to d", "d to b", "b to c"]
}

test "the removed item's own base is measured, however unlike it looks, unless candidates is 0" {
  candidates = each(0, 1, 2, 8)
  var plan = line_of(blanks("a b c d"), 10, Options { candidates })
  var asked = List<Text>()
  _ = plan.remove("c", (base, target) => {
    asked.push("{base} to {target}")
    15
  })

  expect asked.join(", ") == if candidates == 0 { "" } else { "b to d" }
}

test "a removal changes nothing if measuring fails partway" {
  fails_at = each(0..6)
  items = lookalikes("a b c d")
  var plan = star_of(items, 10), calls = 0
  expect plan.remove("a", (_, _) => {
    if calls == fails_at { fail Offline {} }
    calls += 1
    10
  }) fails Offline {}

  expect plan.entries() == star_of(items, 10).entries() and plan.items() == items
}

test "a removal that fails changes nothing" {
  var plan = line_of_four()
  expect plan.remove("x", (_, _) => 1) fails :unknown_name("x")
  expect plan.remove("b", (_, _) => fail Offline {}) fails Offline {}
  expect plan.entries() == line_of_four().entries() and plan.stored_size() == 130
}

// A size that has nothing to do with the sketches, and is often too large to use.
fn erratic_size(base: Str, target: Str) -> Size {
  var rng = random.new(Int(base.bytes.sum()) * 1_000 + target.bytes.sum())
  rng.below(300)
}

test "a store that follows the repairs can rebuild every item at every step" (
  seed: Int,
  max_depth: u8,
  candidates: u8,
  is_erratic: Bool,
) {
  var corpus = Corpus {}, rng = random.new(seed)
  corpus.add_history("a", 16, 8, seed)
  corpus.add_reads(edit rng)
  options = Options { max_depth: max_depth % 6, candidates: candidates % 9, step_cost: 1 }

  var sizes = Map<(Text, Text), Size>()
  for base in corpus.blocks.keys() {
    for target in corpus.blocks.keys() {
      sizes[(base, target)] = if is_erratic {
        erratic_size(base, target)
      } else {
        corpus.delta_size(base, target)
      }
    }
  }

  measurements = sizes.keys()
  all_sizes =
    measurements.map(pair => Measurement { base: pair.0, target: pair.1, size: sizes[pair] })
  var plan = deltabase.plan(corpus.items, (base, target) => sizes[(base, target)], options)
  var store = store_of(plan), items = copy corpus.items
  while not items.is_empty() {
    removed = items.remove(rng.below(items.size))
    size_before = plan.stored_size()
    var asked = Set<(Text, Text)>()
    removal = plan.remove(removed.name, (base, target) => {
      expect asked.add((base, target)) and base != target
      expect base != removed.name and store.has(base)
      sizes[(base, target)]
    })

    orphans = store.filter((_, storage) => storage is :delta(delta) and delta.base == removed.name)
    expect removal.repairs.map(repair => repair.name).sorted() == orphans.keys().sorted()
    expect asked.all(pair => orphans.has(pair.1))
    if store[removed.name] is :delta(own) and options.candidates > 0 {
      expect orphans.keys().all(name => asked.has((own.base, name)))
    }

    for repair in removal.repairs {
      expect asked.count(pair => pair.1 == repair.name) <= options.candidates
      if repair.storage is :delta(delta) { expect asked.has((delta.base, repair.name)) }
      store[repair.name] = repair.storage
      expect store.all((name, _) => walk(store, name, options.max_depth) is not none)
    }

    store.swap_remove(removed.name)
    expect store == store_of(plan) and removal.freed == size_before - plan.stored_size()
    expect_sound(plan, items, all_sizes)

    // No orphan would be better off whole, or on another base that was measured.
    as_deltas = asked.map(pair => (pair.1, delta_from(pair.0, sizes[pair])))
    expect_no_better_way(plan, items, as_deltas + orphans.keys().map(name => (name, Storage.whole)))
  }
}
