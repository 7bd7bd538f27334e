import bytes
import deltabase { Item, Options, Problem, ReadCount, Update, Write }
import ./fixtures { line_of, lookalike, lookalikes, star_of, tree_of }
import ./helpers { Corpus, Offline, blank, delta, listed, reloaded, whole }

fn count(name: Str, reads: Size) -> ReadCount { ReadCount { name, reads } }

test "a new item is a delta from an old one, and an empty update does nothing" {
  var plan = line_of(lookalikes("a"), 50), asked = List<Text>()
  update = plan.update([lookalike("b")], [], (base, target) => {
    asked.push("{base} to {target}")
    listed("ab50", base, target)
  })

  expect update == Update { writes: [delta("b", 50, "a")], change: 50 } and asked == ["a to b"]
  expect plan.update([], [], (_, _) => panic("measured")) == Update { writes: [], change: 0 }
}

test "a new item is whole if its reads would cost more than its delta saves" {
  (reads, write, change) =
    each((9, delta("b", 50, "a"), 50), (10, whole("b"), 1_000), (100, whole("b"), 1_000))
  var plan = line_of(lookalikes("a"), 50)
  expect plan.update([lookalike("b", reads: reads)], [], (a, b) => listed("ab50 ba60", a, b))
    == Update { writes: [write], change }
}

test "a new item passes over a base that's at the depth limit" {
  var plan = line_of(lookalikes("a b c"), 50, Options { max_depth: 2 })
  expect plan.update([lookalike("d")], [], (a, b) => listed("cd10 bd60", a, b))
    == Update { writes: [delta("d", 60, "b")], change: 60 }
}

test "a new item may be a delta from one that's listed after it" {
  var plan = deltabase.plan_measured([], [], Options { candidates: each(1, 8) })
  sizes = each("xy50", "xy50 yx60")
  expect plan.update([lookalike("y"), lookalike("x")], [], (a, b) => listed(sizes, a, b))
    == Update { writes: [whole("x"), delta("y", 50, "x")], change: 1_050 }
  expect plan.items().map(item => item.name) == ["y", "x"]
}

test "a batch of growing drafts hangs from the newest" {
  var plan = deltabase.plan_measured([], [])
  items = lookalikes("a b c d")
  _ = plan.update(items, [], (a, b) => listed("ab90 bc90 cd90 dc10 cb10 ba10", a, b))
  expect plan.chain("a") == ["d", "c", "b", "a"]
}

test "the newest draft can be whole, with the one before a delta from it" {
  // With few reads or none, b only becomes whole because a can then be a delta.
  (reads, ab) = each((100, 50), (5, 50), (0, 70))
  var plan = line_of(lookalikes("a"), 50)
  items = [lookalike("b", reads: reads)]
  expect plan.update(items, [], (a, b) => listed("ab{ab} ba60", a, b), allowance: 1)
    == Update { writes: [whole("b"), delta("a", 60, "b")], change: 60 }
}

test "a dependent moves first, so that its base can follow within the depth limit" {
  var plan = line_of(lookalikes("a b"), 50, Options { max_depth: 1 })
  writes: List<Write> = [whole("n"), delta("b", 20, "n"), delta("a", 10, "n")]
  (allowance, change) = each((1, 970), (2, -20))
  items = [lookalike("n", reads: 100)]
  expect plan.update(items, [], (a, b) => listed("na10 nb20", a, b), allowance)
    == Update { writes: writes[..allowance + 1], change }
}

test "a dependent takes a larger delta, if that lets its base save more" {
  var plan = line_of(lookalikes("a b"), 50, Options { max_depth: 1 })
  (allowance, writes) = each((1, 1), (2, 3))
  items = [lookalike("n", reads: 100)]
  expect plan.update(items, [], (a, b) => listed("na10 nb60", a, b), allowance).writes
    == [whole("n"), delta("b", 60, "n"), delta("a", 10, "n")][..writes]
}

test "an old whole copy prefers an old base to a popular new one, by a quarter of its size" {
  (oa, update) = each(
    (259, Update { writes: [delta("a", 259, "o"), whole("n")], change: 259 }),
    (261, Update { writes: [whole("n"), delta("a", 10, "n")], change: 10 }),
  )

  var plan = deltabase.plan_measured(lookalikes("o a"), [])
  items = [lookalike("n", reads: 100)]
  expect plan.update(items, [count("a", 0)], (a, b) => listed("na10 oa{oa}", a, b), 1) == update
}

test "dependents make way in the order of the items, and not of the counts" {
  var plan = tree_of(lookalikes("o a b c"), "ab ac", 50, Options { max_depth: 1 })
  if each(false, true) { plan = reloaded(plan) }
  counts = ["c", "b", "a"].map(name => count(name, 0))
  writes: List<Write> = [delta("b", 60, "o"), delta("c", 60, "o"), delta("a", 10, "o")]
  expect plan.update([], counts, (a, b) => listed("oa10 ob60 oc60", a, b), 3)
    == Update { writes, change: -970 }
}

test "the allowance goes to the item whose reads cost most" {
  (first, second) = each(("b", "c"), ("c", "b"))
  var plan = star_of(lookalikes("a b c"), 50)
  counts = ["b", "c"].map(name => count(name, if name == first { 5_000 } else { 100 }))
  expect plan.update([], counts, (_, _) => 1_000, 1).writes == [whole(first)]
  expect plan.update([], counts, (_, _) => 1_000, 1).writes == [whole(second)]
}

test "an item that becomes popular moves up, and one that no longer is becomes a delta" {
  sizes = "ad60 cd50"
  var plan = line_of(lookalikes("a b c d"), 50)
  for (reads, write) in [(1, delta("d", 60, "a")), (100, whole("d")), (0, delta("d", 50, "c"))] {
    expect plan.update([], [count("d", reads)], (a, b) => listed(sizes, a, b), 1).writes == [write]
  }
}

test "a new item can use an old one that the same update makes whole" {
  var plan = line_of(lookalikes("a b"), 50, Options { max_depth: 1 })
  update = plan.update([lookalike("c")], [count("b", 100)], (a, b) => listed("bc10", a, b), 1)
  expect update == Update { writes: [whole("b"), delta("c", 10, "b")], change: 960 }
}

test "an allowance alone does nothing" {
  var plan = line_of(lookalikes("a b"), 50)
  expect plan.update([], [], (_, _) => panic("measured"), 9) == Update { writes: [], change: 0 }
}

test "a new item finds its base anywhere in the plan" {
  twin = each(0, 57, 199)
  var corpus = Corpus {}
  for prefix in ["a", "b"] { corpus.add_history(prefix, 100, 20, 1) }
  var plan = deltabase.plan(corpus.items, (_, _) => 1_000_000)
  old_item = corpus.items[twin]
  update = plan.update([Item { ..old_item, name: "new" }], [], (base, _) => {
    corpus.delta_size(base, old_item.name)
  })

  expect update.writes == [delta("new", 0, old_item.name)]
}

test "a pair may be declined with the largest size" {
  var plan = line_of(lookalikes("a b c"), 50)
  expect plan.update([lookalike("d")], [], (_, _) => 1 << 56).writes == [whole("d")]
}

test "nothing is measured if the depth limit or candidates is 0" {
  var plan = line_of(lookalikes("a"), 50, each(Options { max_depth: 0 }, Options { candidates: 0 }))
  expect plan.update([lookalike("b"), lookalike("c")], [], (_, _) => panic("measured")).writes
    == [whole("b"), whole("c")]
}

test "an update changes nothing if measuring fails partway" {
  fails_at = each(0..6)
  var plan = line_of(lookalikes("a b"), 50), calls = 0
  expect plan.update(lookalikes("c d e"), [count("a", 7)], (_, _) => {
    if calls == fails_at { fail Offline {} }
    calls += 1
    10
  }) fails Offline {}

  expect bytes.encode(plan) == bytes.encode(line_of(lookalikes("a b"), 50))

  // A removed item's name may be used again.
  _ = plan.remove("b", (_, _) => panic("measured"))
  expect plan.update([lookalike("b")], [], (a, b) => listed("ab30", a, b))
    == Update { writes: [delta("b", 30, "a")], change: 30 }
}

test "an update with an allowance can be made again, whichever measurement failed" {
  fails_at = each(0..4)
  var plan = line_of(lookalikes("a b"), 50, Options { max_depth: 1 }), calls = 0
  items = [lookalike("n", reads: 100)]
  expect plan.update(items, [], (a, b) => {
    if calls == fails_at { fail Offline {} }
    calls += 1
    listed("na10 nb20", a, b)
  }, 2) fails Offline {}

  expect plan.stored_size() == 1_050

  calls = 0
  update = plan.update(items, [], (a, b) => {
    calls += 1
    listed("na10 nb20", a, b)
  }, 2)

  expect calls == 4
  expect update
    == Update { writes: [whole("n"), delta("b", 20, "n"), delta("a", 10, "n")], change: -20 }
}

test "new items follow the old ones, whatever has been removed or saved" {
  var plan = line_of(lookalikes("c b z"), 50)
  _ = plan.update([blank("y")], [], (_, _) => panic("measured"))
  for name in ["c", "y"] { _ = plan.remove(name, (_, _) => 50) }

  var saved = reloaded(plan)
  items = [blank("y"), blank("a")]
  expect plan.update(items, [], (_, _) => panic("measured"))
    == Update { writes: [whole("y"), whole("a")], change: 200 }
  expect plan.items().map(item => item.name) == ["b", "z", "y", "a"]
  _ = saved.update(items, [], (_, _) => panic("measured"))
  expect bytes.encode(saved) == bytes.encode(plan)
}

test "a count is always recorded, and the same count is acted on once there's an allowance" {
  var plan = line_of(lookalikes("a b c"), 50, Options { max_depth: 2 })
  expect plan.update([], [count("c", 100)], (_, _) => panic("measured"))
    == Update { writes: [], change: 0 }
  expect plan.items().map(item => item.reads) == [0, 0, 100]

  plan = reloaded(plan)
  expect plan.update([], [count("c", 100)], (_, _) => 1_000, allowance: 1)
    == Update { writes: [whole("c")], change: 950 }
}

test "a removal leaves room for a descendant whose reads have outgrown its delta" {
  var plan = tree_of(lookalikes("r x y z p"), "rx ry rz xp", 50, Options { max_depth: 2 })
  _ = plan.update([], [count("p", 100)], (_, _) => panic("measured"))
  _ = plan.remove("r", (a, b) => listed("zy10 yx10", a, b))
  expect plan.chain("p") == ["x", "p"] and plan.chain("y") == ["z", "y"]
}

test "an update that's refused changes nothing" {
  (names, counted, problem) = each(
    ("b", "a", Problem.duplicate_name("b")),
    ("c c", "a", Problem.duplicate_name("c")),
    ("c", "a z", Problem.unknown_name("z")),
    ("c", "a c", Problem.unknown_name("c")),
    ("c", "a b a", Problem.duplicate_count("a")),
  )

  var plan = line_of(lookalikes("a b"), 50)
  items = lookalikes(names)
  counts = counted.words().map(name => count(name, 7))
  var found: Problem? = none
  _ = plan.update(items, counts, (_, _) => panic("measured")) catch e { found = e }
  expect found == problem and bytes.encode(plan) == bytes.encode(line_of(lookalikes("a b"), 50))
}

test "old and new sizes may add up to what an Int holds, and no more" {
  var plan = deltabase.plan_measured(List.filled_by(127, at => blank("{at}", 1 << 56)), [])
  expect plan.update([blank("last", 1 << 56)], [], (_, _) => panic("measured")) fails :too_large
  expect plan.update([blank("last", (1 << 56) - 1)], [], (_, _) => panic("measured")).change
    == (1 << 56) - 1
  expect plan.whole_size() == Int.max_value()
}

expect "{Problem.duplicate_count("a")}" == "more than one read count is given for a"
