// A store of texts that follows a plan. It may stop between any two writes, and carry on later, in
// the way that README.md describes.
import bytes { Bytes }
import deltabase { Item, Plan, ReadCount, Repair, Sketch, Storage }
import ./lines

// Each delta is kept with its base's name, so the store can be read even partway through repairs.
pub data File { base: Text?, data: List<u8> }

// All that outlives a stop. A change is made completely or not at all, and is safe once it returns.
pub port Drive {
  get(name: Str) -> File?
  put(name: Str, file: File)

  // Does nothing if the file has already gone.
  delete(name: Str)
  get_catalog() -> List<u8>
  put_catalog(encoded: [u8])
}

// The plan, and what may still have to be done to make the files match it.
data Catalog {
  plan: Plan,
  repairs: List<Repair> = [],
  doomed: Text? = none,
  // The new texts of an update or a replacement. Until they've been written, they can't be read
  // from the files.
  incoming: Map<Text, Text> = Map(),
}

Catalog is Bytes

pub data NewText { name: Text, text: Text, reads: Size = 0 }

fn NewText.item(self) -> Item {
  Item { name: @name, size: @text.size, sketch: Sketch.of(@text), reads: @reads }
}

pub type Store { pub readonly plan: Plan }

pub fn Store.create(take plan: Plan, texts: Map<Text, Text>) -> Store {
  for entry in plan.entries() { write(entry.name, texts[entry.name], entry.storage) }
  Drive.put_catalog(bytes.encode(Catalog { plan }))
  Store { plan }
}

// Loads the plan, and finishes whatever a stop cut short.
pub fn Store.open() -> Store {
  catalog = bytes.try_decode<Catalog>(Drive.get_catalog()) else panic("the catalog is damaged")
  if catalog.doomed is not none or not catalog.repairs.is_empty() { finish(catalog) }
  Store { plan: catalog.plan }
}

pub fn Store.remove(edit self, name: Str) -> deltabase.Removal {
  removal = @plan.remove(name, (base, target) => lines.make_delta(read(base), read(target)).size)
  carry_out(Catalog { plan: @plan, repairs: removal.repairs, doomed: name })
  removal
}

// Takes in new texts and read counts, and rewrites no more old texts than the allowance.
pub fn Store.update(
  edit self,
  texts: [NewText],
  counts: [ReadCount] = [],
  allowance: Size = 0,
) -> deltabase.Update {
  items = texts.map(new => new.item())
  incoming = Map.of(texts, new => (new.name, new.text))
  update =
    @plan.update(items, counts, (base, target) => delta_size(incoming, base, target), allowance)
  carry_out(Catalog { plan: @plan, repairs: update.writes, incoming })
  update
}

// Gives a name that's already in the store a new text. Only that name stands for the new one, so
// its dependents are still read through the old file.
pub fn Store.replace(edit self, new: NewText) -> deltabase.Update {
  incoming: Map<Text, Text> = Map.of_pairs([(new.name, new.text)])
  update = @plan.replace(new.item(), (base, target) => delta_size(incoming, base, target))
  carry_out(Catalog { plan: @plan, repairs: update.writes, incoming })
  update
}

// Moves to a wholly new plan that has one more text. That may change how any of the others is
// stored.
pub fn Store.plan_afresh(edit self, name: Str, text: Str) {
  items = @plan.items() + [Item { name, size: text.size, sketch: Sketch.of(text) }]
  incoming: Map<Text, Text> = Map.of_pairs([(name, text)])
  plan = deltabase.plan(items, (base, target) => delta_size(incoming, base, target), @plan.options)

  write(name, text, :whole)
  repairs = plan.entries()
    .filter(entry => entry.storage != (@plan.get(entry.name)?.storage else :whole))
    .map(entry => Repair { name: entry.name, storage: entry.storage })

  carry_out(Catalog { plan, repairs })
  @plan = plan
}

fn delta_size(incoming: Map<Text, Text>, base: Str, target: Str) -> Size {
  lines.make_delta(text_of(incoming, base), text_of(incoming, target)).size
}

fn text_of(incoming: Map<Text, Text>, name: Str) -> Text { copy incoming.get(name) else read(name) }

fn carry_out(catalog: Catalog) {
  // This is saved before any repair, since the old plan is wrong from the first one on.
  Drive.put_catalog(bytes.encode(catalog))
  finish(catalog)
}

// It does no harm to repeat any of these steps.
fn finish(catalog: Catalog) {
  for repair in catalog.repairs {
    write(repair.name, text_of(catalog.incoming, repair.name), repair.storage)
  }

  // The removed item goes last, since the others need it until they've been repaired.
  if catalog.doomed is some(name) { Drive.delete(name) }
  Drive.put_catalog(bytes.encode(Catalog { plan: catalog.plan }))
}

// allow(may-not-terminate): a plan has no cycles, and repairs that are made in order add none.
pub fn read(name: Str) -> Text {
  file = Drive.get(name) else panic("{name} is missing")
  base = file.base else return file.data.utf8_lossy()
  lines.apply_delta(read(base), file.data) else panic("{name} is damaged")
}

fn write(name: Str, text: Str, storage: Storage) {
  Drive.put(name, match storage {
    :whole => File { base: none, data: copy text.bytes }
    :delta(delta) => File { base: delta.base, data: lines.make_delta(read(delta.base), text) }
  })
}

// Stands in for a folder or a bucket.
pub data MemoryDrive { files: Map<Text, File> = Map(), catalog: List<u8> = [] }

pub MemoryDrive is Drive {
  fn get(self, name: Str) -> File? { copy @files.get(name) }
  fn put(edit self, name: Str, file: File) { @files[name] = file }
  fn delete(edit self, name: Str) { @files.swap_remove(name) }
  fn get_catalog(self) -> List<u8> { copy @catalog }
  fn put_catalog(edit self, encoded: [u8]) { @catalog = copy encoded }
}
