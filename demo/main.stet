// Stores twelve drafts of a novel under a plan, removes one, adds one and replaces one, and
// rebuilds them all after each change.
import deltabase { Item, Options, Sketch }
import ./lines
import ./store { Drive, MemoryDrive, NewText, Store }

// Each draft rewrites three of the sixty paragraphs.
fn write_drafts() -> Map<Text, Text> {
  var paragraphs = List.filled_by(60, at => "On day {at} of the voyage, the sea was calm again.")
  var drafts = Map<Text, Text>()
  for number in 1..=12 {
    for at in number * 3..number * 3 + 3 {
      paragraphs[at] = "On day {at}, the lookout saw {number * at} whales and told nobody."
    }

    drafts["draft-{number}"] = paragraphs.join("\n")
  }

  drafts
}

fn main() {
  var drafts = write_drafts()
  items = drafts.map((name, text) => Item {
    name,
    size: text.size,
    sketch: Sketch.of(text),
    reads: if name == "draft-12" { 50 } else { 0 },  // People mostly open the latest.
  })

  plan = deltabase.plan(
    items,
    (base, target) => lines.make_delta(drafts[base], drafts[target]).size,
    Options { max_depth: 3 },
  )

  for entry in plan.entries() {
    Console.print("{entry.name.pad_end(8)}  depth {entry.depth}  {entry.storage}")
  }

  Console.print(
    "Stored {plan.whole_size()} bytes in {plan.stored_size()}, saving {plan.savings()}."
  )

  var drive = MemoryDrive {}
  with Drive = edit drive {
    var novel = Store.create(plan, drafts)
    removal = novel.remove("draft-12")
    Console.print("\nRemoving draft-12 frees {removal.freed} bytes, after these repairs:")
    for repair in removal.repairs { Console.print("{repair.name.pad_end(8)}  {repair.storage}") }
  }

  rebuild_all(edit drive, drafts)

  drafts["draft-13"] = drafts["draft-11"] + "\nAt last they sighted land."
  with Drive = edit drive {
    var novel = Store.open()
    update = novel.update(
      [NewText { name: "draft-13", text: drafts["draft-13"], reads: 50 }],
      allowance: 2,
    )
    Console.print(
      "\nTaking in draft-13 changes the size by {update.change} bytes, in these writes:"
    )
    for write in update.writes { Console.print("{write.name.pad_end(8)}  {write.storage}") }
  }

  rebuild_all(edit drive, drafts)

  drafts["draft-6"] = drafts["draft-6"].replace("told nobody", "told the cook")
  with Drive = edit drive {
    var novel = Store.open()
    update = novel.replace(NewText { name: "draft-6", text: drafts["draft-6"] })
    Console.print("\nReplacing draft-6 changes the size by {update.change} bytes, in these writes:")
    for write in update.writes { Console.print("{write.name.pad_end(8)}  {write.storage}") }
  }

  rebuild_all(edit drive, drafts)
}

fn rebuild_all(edit drive: MemoryDrive, drafts: Map<Text, Text>) {
  names = drive.files.keys()
  used = drive.files.values().sum(file => file.data.size)
  with Drive = edit drive {
    planned = Store.open().plan.stored_size()
    intact = names.count(name => store.read(name) == drafts[name])
    Console.print(
      "\nRebuilt {intact} of {names.size} drafts from {used} bytes. The plan said {planned}."
    )
  }
}
