fn row(name: Str, base: Str? = none, delta_size: Size = 10) -> SavedRow {
  storage: Storage = if base is some(text) {
    :delta(Delta { base: text, size: delta_size })
  } else {
    :whole
  }

  SavedRow { item: Item { name, size: 100, sketch: Sketch.new() }, position: 0, storage }
}

fn read_back(rows: List<SavedRow>) -> Plan? {
  Plan.from_stand_in(SavedPlan { options: Options { max_depth: 1 }, rows })
}

test "a saved plan that breaks a rule isn't read" {
  expect read_back([row("a"), row("b", "a")])?.stored_size() == 110
  expect read_back([row("a"), row("a")]) is none
  expect read_back([row("b", "a")]) is none
  expect read_back([row("a", "b"), row("b", "a")]) is none
  expect read_back([row("a"), row("b", "a", 100)]) is none
  expect read_back([row("a"), row("b", "a"), row("c", "b")]) is none
}

test "a saved plan isn't read if its sizes add up to more than an Int holds" {
  var rows = List.filled_by(128, index => row("{index}"))
  for edit huge in rows { huge.item.size = 1 << 56 }
  expect read_back(rows) is none

  rows[127].item.size -= 1
  expect read_back(rows)?.whole_size() == Int.max_value()
}
