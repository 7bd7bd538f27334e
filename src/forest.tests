fn item(name: Str, size: Size = 100) -> Item { Item { name, size, sketch: Sketch.new() } }

fn delta_from(base: Str, size: Size = 10) -> Storage { :delta(Delta { base, size }) }

// c is a delta from b, which is a delta from a.
fn line_of_three(max_depth: Size) -> Forest {
  var forest = Forest.new(max_depth)
  forest.add_leaf(item("a"), 0, :whole)
  forest.add_leaf(item("b"), 1, delta_from("a", 10))
  forest.add_leaf(item("c"), 2, delta_from("b", 7))
  forest
}

test "a chain runs from a whole copy to the item" {
  forest = line_of_three(2)
  expect forest.chain("a") == ["a"]
  expect forest.chain("c") == ["a", "b", "c"]
  expect forest.chain("d") is none
}

test "the totals count each item once" {
  forest = line_of_three(2)
  expect forest.whole_size == 300 and forest.stored_size == 117
}

test "a leaf is allowed up to each limit, and no further" {
  forest = line_of_three(2)
  expect forest.can_add(item("d"), delta_from("b", 99))
  expect not forest.can_add(item("d"), delta_from("b", 100))
  expect not forest.can_add(item("d"), delta_from("c"))
  expect not forest.can_add(item("d"), delta_from("d"))
  expect not forest.can_add(item("d"), delta_from("missing"))
  expect not forest.can_add(item("b"), :whole)
}

test "a replaced item keeps its position, and may be a delta from a former dependent" {
  var forest = line_of_three(2)
  forest.replace(item("b", 60), [
    Write { name: "c", storage: delta_from("a", 20) },
    Write { name: "b", storage: delta_from("c", 5) },
  ])

  expect forest.chain("b") == ["a", "c", "b"] and forest.nodes["b"].position == 1
  expect forest.whole_size == 260 and forest.stored_size == 125
}
