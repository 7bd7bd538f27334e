// Stores twelve drafts of a novel under a plan, removes one, and rebuilds the rest.
import deltabase { Item, Options, Sketch, Storage }
import ./lines

// Each delta is kept with its base's name, so the store can be read even partway through repairs.
type File { base: Text?, data: List<u8> }
type Store { files: Map<Text, File> = Map() }

fn Store.write(edit self, name: Str, text: Str, storage: Storage) {
  @files[name] = match storage {
    :whole => File { base: none, data: copy text.bytes }
    :delta(delta) => File { base: delta.base, data: lines.make_delta(@read(delta.base), text) }
  }
}

// allow(may-not-terminate): a plan has no cycles, and no chain is longer than its max_depth.
fn Store.read(self, name: Str) -> Text {
  file = @files[name]
  base = file.base else return file.data.utf8_lossy()
  lines.apply_delta(@read(base), file.data)
}

// Each draft rewrites three of the sixty paragraphs.
fn write_drafts() -> Map<Text, Text> {
  var paragraphs = List.filled_by(60, at => "On day {at} of the voyage, the sea was calm again.")
  var drafts = Map<Text, Text>()
  for number in 1..=12 {
    for at in number * 3..number * 3 + 3 {
      paragraphs[at] = "On day {at}, the lookout saw {number * at} whales and told nobody."
    }

    drafts["draft-{number}"] = paragraphs.join("\n")
  }

  drafts
}

fn main() {
  drafts = write_drafts()
  items = drafts.map((name, text) => Item {
    name,
    size: text.size,
    sketch: Sketch.of(text),
    reads: if name == "draft-12" { 50 } else { 0 },  // People mostly open the latest.
  })

  var plan = deltabase.plan(
    items,
    (base, target) => lines.make_delta(drafts[base], drafts[target]).size,
    Options { max_depth: 3 },
  )

  var store = Store {}
  for entry in plan.entries() {
    store.write(entry.name, drafts[entry.name], entry.storage)
    Console.print("{entry.name.pad_end(8)}  depth {entry.depth}  {entry.storage}")
  }

  Console.print(
    "Stored {plan.whole_size()} bytes in {plan.stored_size()}, saving {plan.savings()}."
  )

  removal = plan.remove("draft-12", (base, target) => {
    lines.make_delta(store.read(base), store.read(target)).size
  })

  Console.print("\nRemoving draft-12 frees {removal.freed} bytes, after these repairs:")
  for repair in removal.repairs {
    store.write(repair.name, store.read(repair.name), repair.storage)
    Console.print("{repair.name.pad_end(8)}  {repair.storage}")
  }

  // The removed item goes last, since the others need it until they've been repaired.
  store.files.swap_remove("draft-12")

  intact = store.files.count((name, _) => store.read(name) == drafts[name])
  used = store.files.values().sum(file => file.data.size)
  Console.print(
    "\nRebuilt {intact} of {store.files.size} drafts from {used} bytes. The plan said {plan.stored_size()}."
  )
}
