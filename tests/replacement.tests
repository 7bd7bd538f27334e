import bytes
import deltabase { Item, Options, Plan, Sketch, Update }
import ./fixtures { line_of, lookalike, lookalikes, tree_of }
import ./helpers { Corpus, Offline, blank, delta, delta_from, listed, reloaded, whole }

fn replaced(edit plan: Plan, item: Item, sizes: Str) -> Update {
  plan.replace(item, (base, target) => listed(sizes, base, target))
}

test "a replaced item has one write, even if its base and size come out the same" {
  var plan = line_of(lookalikes("a b"), 50)
  for change in [30, 0] {
    var asked = List<Text>()
    update = plan.replace(lookalike("b"), (base, target) => {
      asked.push("{base} to {target}")
      listed("ab80", base, target)
    })

    expect update == Update { writes: [delta("b", 80, "a")], change } and asked == ["a to b"]
  }
}

test "a replaced item is whole if its delta is no smaller than its new size" {
  var plan = line_of(lookalikes("a b"), 50)
  expect replaced(edit plan, lookalike("b", 40), "ab40")
    == Update { writes: [whole("b")], change: -10 }
  expect plan.whole_size() == 1_040 and plan.stored_size() == 1_040
}

test "a replaced item may take a later one as its base, and keeps its place" {
  var plan = tree_of(lookalikes("a b c"), "ab", 50)
  expect replaced(edit plan, lookalike("b"), "cb20")
    == Update { writes: [delta("b", 20, "c")], change: -30 }
  for each in [plan, reloaded(plan)] {
    expect each.items().map(item => item.name) == ["a", "b", "c"]
  }
}

test "a replaced item is whole if its reads would cost more, and nothing else is rewritten" {
  var plan = line_of(lookalikes("a b"), 50)
  expect replaced(edit plan, lookalike("b", reads: 100), "ab50 ba10")
    == Update { writes: [whole("b")], change: 950 }
  expect plan.items() == [lookalike("a"), lookalike("b", reads: 100)]
}

test "a replaced item is found by its new sketch, and not by its old one" {
  var plan = line_of(lookalikes("a"), 50)
  unrelated = Item { name: "a", size: 1_000, sketch: Sketch.of("Mountains rise in the far north.") }
  expect plan.replace(unrelated, (_, _) => panic("measured"))
    == Update { writes: [whole("a")], change: 0 }

  if each(false, true) { plan = reloaded(plan) }
  expect plan.update([Item { ..unrelated, name: "n" }], [], (a, b) => listed("an30", a, b)).writes
    == [delta("n", 30, "a")]
  expect plan.update([lookalike("o")], [], (_, _) => panic("measured")).writes == [whole("o")]
}

test "a replacement that fails changes nothing" {
  var plan = line_of(lookalikes("a b"), 50)
  expect plan.replace(lookalike("z"), (_, _) => panic("measured")) fails :unknown_name("z")
  expect bytes.encode(plan) == bytes.encode(line_of(lookalikes("a b"), 50))

  expect plan.replace(lookalike("b", 900), (_, _) => fail Offline {}) fails Offline {}
  expect bytes.encode(plan) == bytes.encode(line_of(lookalikes("a b"), 50))
  expect plan.items()[1].size == 1_000 and plan.get("b")?.storage == delta_from("a", 50)
  expect plan.stored_size() == 1_050
}

test "the old size doesn't count toward what an Int holds" {
  items = List.filled_by(127, at => blank("{at}", 1 << 56)) + [blank("last", (1 << 56) - 1)]
  var plan = deltabase.plan_measured(items, [])
  expect plan.replace(blank("last", 1 << 56), (_, _) => panic("measured")) fails :too_large
  expect plan.items() == items
  expect plan.replace(blank("0", 1 << 56), (_, _) => panic("measured")).change == 0
  expect plan.whole_size() == Int.max_value()
}

test "a dependent moves off the old content first, and never onto the new" {
  var plan = line_of(lookalikes("a b c d"), 50)
  expect replaced(edit plan, lookalike("b"), "ab80 ac70 bc1")
    == Update { writes: [delta("c", 70, "a"), delta("b", 80, "a")], change: 50 }
  expect plan.chain("d") == ["a", "c", "d"]
}

test "a whole copy may become a delta from one of its former descendants" {
  (sizes, write) = each(("ba10", delta("a", 10, "b")), ("ca10", delta("a", 10, "c")))
  var plan = line_of(lookalikes("a b c"), 50, Options { max_depth: 2 })
  expect replaced(edit plan, lookalike("a"), sizes)
    == Update { writes: [whole("b"), write], change: -40 }
}

test "a base's depth is judged as it will be after the repairs" {
  // The repairs push c down to the depth limit.
  var plan = tree_of(lookalikes("a b c"), "ab ac", 50, Options { max_depth: 1 })
  expect replaced(edit plan, lookalike("a"), "bc20 ca1 ba60").writes
    == [whole("b"), delta("c", 20, "b"), delta("a", 60, "b")]
}

test "a failure at any measurement changes nothing, not even what the item is found by" {
  fails_at = each(0..3)
  hills = Sketch.of("Mountains rise in the far north.")
  items = [
    Item { ..lookalike("a"), sketch: hills },
    lookalike("b"),
    Item { ..lookalike("c"), sketch: hills },
  ]
  var plan = line_of(items, 50), calls = 0
  before = bytes.encode(plan)
  expect plan.replace(Item { ..lookalike("b"), sketch: hills }, (_, _) => {
    if calls == fails_at { fail Offline {} }
    calls += 1
    10
  }) fails Offline {}

  expect bytes.encode(plan) == before
  expect plan.update([lookalike("n")], [], (a, b) => listed("bn5", a, b)).writes
    == [delta("n", 5, "b")]
}

test "a replaced item finds its base anywhere in the plan" {
  twin = each(0, 57, 199)
  var corpus = Corpus {}
  for prefix in ["a", "b"] { corpus.add_history(prefix, 100, 20, 1) }
  var plan = deltabase.plan(corpus.items, (_, _) => 1_000_000)
  old_item = corpus.items[twin]
  update = plan.replace(Item { ..old_item, name: "b20" }, (base, _) => {
    corpus.delta_size(base, old_item.name)
  })

  expect update.writes == [delta("b20", 0, old_item.name)]
}

test "a replacement measures nothing if the depth limit or candidates is 0" {
  var plan =
    tree_of(lookalikes("a b"), "", 50, each(Options { max_depth: 0 }, Options { candidates: 0 }))
  expect plan.replace(lookalike("a"), (_, _) => panic("measured")).writes == [whole("a")]
}
