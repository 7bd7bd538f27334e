import deltabase { Entry, Measurement, Options, Problem, Storage, plan_measured }
import ./helpers { blank, delta_from, expect_sound }

fn measured(base: Str, target: Str, size: Size) -> Measurement {
  Measurement { base, target, size }
}

test "a plan says how to store each item, and what that saves" {
  items = [blank("c"), blank("b"), blank("a")]
  plan = plan_measured(items, [measured("a", "b", 10), measured("b", "c", 5)])
  expect plan.entries() == [
    Entry { name: "a", storage: :whole, depth: 0 },
    Entry { name: "b", storage: delta_from("a", 10), depth: 1 },
    Entry { name: "c", storage: delta_from("b", 5), depth: 2 },
  ]

  expect (plan.whole_size(), plan.stored_size(), plan.savings()) == (300, 115, 185)
  expect plan.get("d") is none and plan.chain("d") is none
}

test "no items make an empty plan" {
  plan = plan_measured([], [])
  expect plan.entries().is_empty() and plan.whole_size() == 0 and plan.savings() == 0
}

test "a delta has to be smaller than the whole item, and a tie isn't enough" {
  (size, savings) = each((0, 100), (99, 1), (100, 0), (101, 0))
  plan = plan_measured([blank("a"), blank("b")], [measured("a", "b", size)])
  expect plan.savings() == savings and (plan.get("b")?.depth == 1) == (savings > 0)
}

test "two copies don't depend on each other, or on themselves" {
  pairs = [measured("a", "b", 0), measured("b", "a", 0), measured("a", "a", 0)]
  expect plan_measured([blank("a"), blank("b")], pairs).stored_size() == 100
}

test "the smaller of two measurements counts" {
  pairs = [measured("a", "b", 30), measured("a", "b", 20), measured("a", "b", 40)]
  expect plan_measured([blank("a"), blank("b")], pairs).stored_size() == 120
}

test "an item moves nearer to a whole copy as it gets more reads" {
  (reads, depth) = each((0, 2), (9, 2), (11, 1), (69, 1), (71, 0))
  items = [blank("a"), blank("b"), blank("c", 100, reads)]
  pairs = [measured("a", "b", 10), measured("b", "c", 20), measured("a", "c", 30)]
  expect plan_measured(items, pairs, Options { step_cost: 1 }).get("c")?.depth == depth
}

test "bad names are refused" {
  expect plan_measured([blank("a"), blank("a")], []) fails :duplicate_name("a")
  expect plan_measured([blank("a")], [measured("x", "a", 1)]) fails :unknown_name("x")
  expect plan_measured([blank("a")], [measured("a", "x", 1)]) fails :unknown_name("x")
}

test "totals are exact up to the largest Int, and refused past it" {
  huge = 1 << 56
  var items = List.filled_by(128, index => blank("{index}", huge, huge))
  options = Options { max_depth: huge, step_cost: huge }
  expect plan_measured(items, [], options) fails :too_large

  items[127] = blank("127", huge - 1)
  plan = plan_measured(items, [measured("0", "127", 2), measured("0", "1", 0)], options)
  expect plan.whole_size() == Int.max_value() and plan.savings() == huge - 3
}

type Pick = u8 where it < 8

test "any measurements give a sound plan, in which no item's reads cost more than it saves" (
  shapes: [(u8, Pick); 8],
  pairs: List<(Pick, Pick, u8)>,
  max_depth: Pick,
  step_cost: Pick,
) {
  items = List.filled_by(8, index => blank("{index}", shapes[index].0, shapes[index].1))
  measurements = pairs.map(((a, b, size)) => measured(items[a].name, items[b].name, size))
  plan = plan_measured(items, measurements, Options { max_depth, step_cost })
  expect_sound(plan, items, measurements)
  expect plan_measured(items, measurements.reversed(), plan.options).entries() == plan.entries()
  for item in items {
    if plan.get(item.name) is some(entry) and entry.storage is :delta(delta) {
      expect item.reads * step_cost * entry.depth <= item.size - delta.size
    }
  }
}

test "the defaults are those that README.md gives" {
  expect plan_measured([], []).options == Options { max_depth: 10, step_cost: 100, candidates: 8 }
}

test "problems and ways of storing are put in words" {
  expect "{Problem.duplicate_name("a")}" == "more than one item is named a"
  expect "{Problem.unknown_name("a")}" == "no item is named a"
  expect "{Problem.too_large}" == "the items' sizes add up to more than 9223372036854775807 bytes"
  expect "{Storage.whole}" == "whole" and "{delta_from("a", 2)}" == "2 bytes from a"
}

test "names that differ in any byte are different items" {
  items = ["a", "A", "a ", "", "\u{e9}", "e\u{301}"].map(name => blank(name))
  pairs = [measured("", "A", 1), measured("\u{e9}", "e\u{301}", 2)]
  plan = plan_measured(items, pairs)
  expect_sound(plan, items, pairs)
  expect plan.savings() == 99 + 98
}

test "entries at the same depth are in the caller's order" {
  plan = plan_measured([blank("c"), blank("a"), blank("b")], [])
  expect plan.entries().map(entry => entry.name) == ["c", "a", "b"]
}
