fn row(name: Str, base: Str? = none, delta_size: Size = 10) -> SavedRow {
  storage: Storage = if base is some(text) {
    :delta(Delta { base: text, size: delta_size })
  } else {
    :whole
  }

  SavedRow { item: Item { name, size: 100, sketch: Sketch.new() }, position: 0, storage }
}

fn read_back(rows: List<SavedRow>) -> Plan? {
  Plan.from_stand_in(SavedPlan { options: Options { max_depth: 1 }, rows })
}

test "a saved plan that breaks a rule isn't read" {
  expect read_back([row("a"), row("b", "a")])?.stored_size() == 110
  expect read_back([row("a"), row("a")]) is none
  expect read_back([row("b", "a")]) is none
  expect read_back([row("a", "b"), row("b", "a")]) is none
  expect read_back([row("a"), row("b", "a", 100)]) is none
  expect read_back([row("a"), row("b", "a"), row("c", "b")]) is none
}
