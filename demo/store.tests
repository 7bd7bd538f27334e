import deltabase { Item, Measurement, Options, Sketch }
import random

// Keeps the drive as it was after each change. Those are all the points where a store could stop.
type RecordingDrive { now: MemoryDrive, stops: List<MemoryDrive> }

RecordingDrive is Drive {
  fn get(self, name: Str) -> File? { copy @now.files.get(name) }
  fn get_catalog(self) -> List<u8> { copy @now.catalog }

  fn put(edit self, name: Str, file: File) {
    @now.files[name] = file
    @stops.push(@now)
  }

  fn delete(edit self, name: Str) {
    @now.files.swap_remove(name)
    @stops.push(@now)
  }

  fn put_catalog(edit self, encoded: [u8]) {
    @now.catalog = copy encoded
    @stops.push(@now)
  }
}

fn recording(drive: MemoryDrive) -> RecordingDrive { RecordingDrive { now: drive, stops: [drive] } }

fn stops_while_opening(drive: MemoryDrive) -> List<MemoryDrive> {
  var recorder = recording(drive)
  with Drive = edit recorder { _ = Store.open() }
  recorder.stops
}

fn stops_while_removing(drive: MemoryDrive, name: Str) -> List<MemoryDrive> {
  var recorder = recording(drive)
  with Drive = edit recorder {
    var store = Store.open()
    _ = store.remove(name)
  }

  recorder.stops
}

fn stops_while_adding(drive: MemoryDrive, name: Str, text: Str) -> List<MemoryDrive> {
  var recorder = recording(drive)
  with Drive = edit recorder {
    var store = Store.open()
    store.plan_afresh(name, text)
  }

  recorder.stops
}

fn created(plan: Plan, texts: Map<Text, Text>) -> MemoryDrive {
  var drive = MemoryDrive {}
  with Drive = edit drive { _ = Store.create(plan, texts) }
  drive
}

// Rebuilds a text from the files alone. Returns none if that takes a missing file or too many
// deltas.
fn rebuilt(drive: MemoryDrive, name: Str, max_depth: Int) -> Text? {
  if max_depth < 0 { return none }
  file = try drive.files.get(name)
  base = file.base else return file.data.utf8_lossy()
  lines.apply_delta(try rebuilt(drive, base, max_depth - 1), file.data)
}

fn expect_readable(drive: MemoryDrive, texts: Map<Text, Text>, max_depth: Size) {
  for name, text in texts { expect rebuilt(drive, name, max_depth) == text }
}

// The files are just what the saved plan says, and no work is left.
fn expect_settled(drive: MemoryDrive) {
  catalog = bytes.try_decode<Catalog>(drive.catalog) else panic("unreadable")
  expect catalog.repairs.is_empty() and catalog.doomed is none and catalog.incoming.is_empty()
  expect drive.files.size == catalog.plan.entries().size
  for entry in catalog.plan.entries() {
    base: Text? = if entry.storage is :delta(delta) { delta.base } else { none }
    expect drive.files[entry.name].base == base
  }

  expect drive.files.values().sum(file => file.data.size) == catalog.plan.stored_size()
}

// Starts again from each stop after a change's plan was saved, and from each point where that could
// stop too. The change is finished, and leaves the drive just as if the store hadn't stopped.
fn expect_carries_on(stops: [MemoryDrive], kept: Map<Text, Text>, max_depth: Size) {
  after = stops[stops.size - 1]
  expect_settled(after)
  for stop in stops {
    again = stops_while_opening(stop)
    expect again.last() == after
    for drive in again {
      expect_readable(drive, kept, max_depth)

      // A second stop only ever leaves the drive as a first one could have.
      expect stops.has(drive)
    }
  }
}

// Each text replaces one line of an earlier one.
fn family(count: Size, edit rng: random.Rng) -> Map<Text, Text> {
  var all: List<List<Text>> = [List.filled_by(8, at => "line {at} of the first text, as it was")]
  for number in 1..count {
    var edited = copy all[rng.below(number)]
    edited[rng.below(8)] = "a line that is new in text {number}"
    all.push(edited)
  }

  Map.of_pairs(List.filled_by(count, number => ("{number}", all[number].join("\n"))))
}

fn item_of(name: Str, text: Str) -> Item { Item { name, size: text.size, sketch: Sketch.of(text) } }

test "an orphan that became a base isn't taken for a leaf after a stop" {
  opening = "It was a dark and stormy night.\nThe rain fell in torrents.\n"
  texts: Map<Text, Text> =
    Map.of_pairs([("a", opening), ("b", opening + "Ann left."), ("c", opening + "Ann left.\nEnd.")])
  from_a = ["b", "c"].map(target => {
    Measurement { base: "a", target, size: delta_size(texts, "a", target) }
  })

  plan = deltabase.plan_measured(texts.map((name, text) => item_of(name, text)), from_a)
  stops = stops_while_removing(created(plan, texts), "a")

  // The repairs are "c whole, b from c". By the old plan, c could then be deleted with no repairs.
  expect stops.size == 6 and stops[5].files["b"].base == "c"
  for stop in stops {
    for drive in stops_while_removing(stop, "c") { expect rebuilt(drive, "b", 1) == texts["b"] }
  }
}

test "a store carries on from every point where a removal could stop" (
  seed: Int,
  depth: u8,
  candidates: u8,
) {
  var rng = random.new(seed)
  var texts = family(8, edit rng)
  options = Options { max_depth: depth % 4, candidates: candidates % 6, step_cost: 10 }
  items = texts.map((name, text) => Item { ..item_of(name, text), reads: rng.below(3) })
  plan = deltabase.plan(items, (base, target) => delta_size(texts, base, target), options)

  var drive = created(plan, texts)
  while not texts.is_empty() {
    name = copy texts.keys()[rng.below(texts.size)]
    texts.swap_remove(name)
    stops = stops_while_removing(drive, name)
    expect_settled(drive)
    expect stops_while_opening(drive) == [drive]
    expect_carries_on(stops[1..], texts, options.max_depth)
    drive = stops[stops.size - 1]
    expect drive.files.size == texts.size
  }
}

test "a store carries on from every point where a move to a new plan could stop" (
  seed: Int,
  depth: u8,
) {
  var rng = random.new(seed), texts = Map<Text, Text>()
  var drive = created(deltabase.plan_measured([], [], Options { max_depth: depth % 4 }), texts)
  for name, text in family(8, edit rng) {
    stops = stops_while_adding(drive, name, text)

    // The first write is a whole copy that no plan knows of yet, so the caller has to add it again.
    expect stops[1].catalog == drive.catalog
    expect stops_while_adding(stops[1], name, text).last() == stops.last()

    // Until the move is finished, a chain may be part of an old one and then a new one.
    texts[name] = text
    expect_carries_on(stops[2..], texts, 2 * (depth % 4))
    drive = stops[stops.size - 1]
    expect_readable(drive, texts, depth % 4)
  }
}

test "a store carries on from every point where an update could stop, within the depth limit" (
  seed: Int,
  depth: u8,
) {
  var rng = random.new(seed), texts = Map<Text, Text>()
  options = Options { max_depth: depth % 4, step_cost: 10 }
  var drive = created(deltabase.plan_measured([], [], options), texts)
  for batch in family(9, edit rng).entry_list().chunks(1 + rng.below(3)) {
    counts = texts.keys().map(name => ReadCount { name, reads: rng.below(2) * rng.below(30) })
    arrivals =
      batch.map(entry => NewText { name: entry.key, text: entry.value, reads: rng.below(30) })
    var recorder = recording(drive)
    with Drive = edit recorder {
      var store = Store.open()
      _ = store.update(arrivals, counts, rng.below(4))
    }

    // The caller's texts are gone after a stop, so this has only the drive to go on.
    stops = recorder.stops
    expect_carries_on(stops[1..], texts, options.max_depth)
    for new in arrivals { texts[new.name] = new.text }
    for stop in stops {
      expect_readable(stop, texts.filter((name, _) => stop.files.has(name)), options.max_depth)
    }

    drive = stops[stops.size - 1]
    expect_readable(drive, texts, options.max_depth)
  }
}

test "a store has an item's old text or its new wherever a replacement stops, and carries on" (
  seed: Int,
  depth: u8,
  candidates: u8,
) {
  var rng = random.new(seed)
  all = family(14, edit rng).entry_list()
  var texts = Map.of(all[..7], entry => (entry.key, entry.value))
  options = Options { max_depth: depth % 4, candidates: candidates % 6, step_cost: 10 }
  items = texts.map((name, text) => item_of(name, text))
  plan = deltabase.plan(items, (base, target) => delta_size(texts, base, target), options)

  var drive = created(plan, texts)
  for entry in all[7..] {
    new = NewText { name: "{rng.below(7)}", text: entry.value, reads: rng.below(2) * rng.below(30) }
    var recorder = recording(drive)
    with Drive = edit recorder {
      var store = Store.open()
      _ = store.replace(new)
    }

    stops = recorder.stops
    expect_carries_on(stops[1..], texts.filter((name, _) => name != new.name), options.max_depth)
    for stop in stops {
      found = rebuilt(stop, new.name, options.max_depth)
      expect found == texts[new.name] or found == new.text
    }

    texts[new.name] = new.text
    drive = stops[stops.size - 1]
    expect_readable(drive, texts, options.max_depth)
  }
}
