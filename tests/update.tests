import bytes
import deltabase { Item, Measurement, Options, Plan, Problem, ReadCount, Update, Write }
import ./helpers { blank, lookalike, reloaded }

// Each of the named items is a delta of 50 bytes from the one before it.
fn line_of(names: [Str], options: Options = Options {}) -> Plan {
  links = List.filled_by(names.size - 1, at => {
    Measurement { base: names[at], target: names[at + 1], size: 50 }
  })

  plan = deltabase.plan_measured(names.map(name => lookalike(name)), links, options)
  expect plan.get(names[names.size - 1])?.depth == names.size - 1
  plan
}

fn whole(name: Str) -> Write { Write { name, storage: :whole } }

fn count(name: Str, reads: Size) -> ReadCount { ReadCount { name, reads } }

test "new items follow the old ones, whatever has been removed or saved" {
  var plan = line_of(["c", "b", "z"])
  _ = plan.update([blank("y")], [])
  for name in ["c", "y"] { _ = plan.remove(name, (_, _) => 50) }

  var saved = reloaded(plan)
  items = [blank("y"), blank("a")]
  expect plan.update(items, []) == Update { writes: [whole("y"), whole("a")], change: 200 }
  expect plan.items().map(item => item.name) == ["b", "z", "y", "a"]
  _ = saved.update(items, [])
  expect bytes.encode(saved) == bytes.encode(plan)
}

test "a count is recorded, though nothing may be rewritten" {
  var plan = line_of(["a", "b", "c"], Options { max_depth: 2 })
  expect plan.update([], [count("c", 100)]) == Update { writes: [], change: 0 }
  expect plan.items().map(item => item.reads) == [0, 0, 100]
}

test "an update that's refused changes nothing" {
  (names, counted, problem) = each(
    ("b", "a", Problem.duplicate_name("b")),
    ("c c", "a", Problem.duplicate_name("c")),
    ("c", "a z", Problem.unknown_name("z")),
    ("c", "a c", Problem.unknown_name("c")),
    ("c", "a b a", Problem.duplicate_count("a")),
  )

  var plan = line_of(["a", "b"])
  items = names.words().map(name => lookalike(name))
  counts = counted.words().map(name => count(name, 7))
  var found: Problem? = none
  _ = plan.update(items, counts) catch e { found = e }
  expect found == problem and bytes.encode(plan) == bytes.encode(line_of(["a", "b"]))
}

test "old and new sizes may add up to what an Int holds, and no more" {
  var plan = deltabase.plan_measured(List.filled_by(127, at => blank("{at}", 1 << 56)), [])
  expect plan.update([blank("last", 1 << 56)], []) fails :too_large
  expect plan.update([blank("last", (1 << 56) - 1)], []).change == (1 << 56) - 1
  expect plan.whole_size() == Int.max_value()
}

expect "{Problem.duplicate_count("a")}" == "more than one read count is given for a"
