import random

fn item(name: Str, content: [u8]) -> Item { Item { name, size: 100, sketch: Sketch.of(content) } }

// The forest's own order is the reverse of the caller's.
fn index_of(items: [Item]) -> Index {
  var whole = Forest.new(0)
  for at, each in reverse items { whole.add_leaf(each, at, :whole) }
  Index.of(whole)
}

test "an item is found by any overlap, and an empty one never is" {
  index = index_of([item("a", "x"), item("empty", ""), item("b", "y")])
  expect index.related(item("new", "x, and then some more"), 8) == ["a"]
  expect index.related(item("new", ""), 8).is_empty()
}

test "among items that look the same, the nearest in order are found" {
  items = List.filled_by(9, at => item("{at}", "open sea"))
  index = index_of(items)
  expect index.related(items[4], 2) == ["2", "3", "5", "6"]
  expect index.related(item("new", "open sea"), 3) == ["6", "7", "8"]
  expect index.last() == "8"
}

test "a replaced item is found by its new sketch alone, and keeps its place" {
  items = [item("a", "x"), item("b", "y"), item("c", "x")]
  var index = index_of(items)
  index.replace(items[1], Sketch.of("x"))
  expect index.related(item("new", "x"), 8) == ["a", "b", "c"]
  expect index.related(item("new", "y"), 8).is_empty()
}

test "an index that's kept up to date answers as a new one does" (seed: Int) {
  var rng = random.new(seed), index = index_of([]), items = List<Item>()
  for number in 0..20 {
    items.push(item("{number}", "{rng.below(3)} fish, {rng.below(3)} fish"))
    index.add(items[items.size - 1])
    if rng.chance(0.4) {
      edit replaced = items[rng.below(items.size)]
      sketch = Sketch.of("{rng.below(3)} fish".repeat(rng.below(3)))
      index.replace(replaced, sketch)
      replaced.sketch = sketch
    }

    if rng.chance(0.4) { index.remove(items.remove(rng.below(items.size))) }
  }

  afresh = index_of(items)
  expect index.last() == afresh.last()
  for each in items + [item("new", "1 fish")] {
    expect index.related(each, 2) == afresh.related(each, 2)
  }
}
