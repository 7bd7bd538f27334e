// Finds the items of a live plan that are like a given one, without looking at the rest.
//
// It isn't saved. Its answers depend only on which items it has, and not on how it came by them.
import sorted { SortedMap, SortedSet }
import ./forest { Forest, Item }
import ./sketch { Sketch, bin_count, empty_bin }

// Each item has a number, and the numbers rise in the caller's order.
pub type Index {
  numbers: Map<Text, u32> = Map(),
  names: SortedMap<u32, Text> = SortedMap.new(),
  // For each bin, a key for each item. Those with the same value there are adjacent, and in order.
  bins: List<SortedSet<u64>>,
}

fn key(value: u32, number: u32) -> u64 { (u64(value) << 32) | number }

pub fn Index.new() -> Index {
  Index { bins: List.filled_by(bin_count, _ => SortedSet.new()) }
}

pub fn Index.of(forest: Forest) -> Index {
  var index = Index.new(), keys = List.filled(bin_count, List<u64>())
  for (_, name) in forest.nodes.map((name, node) => (node.position, copy name)).sorted() {
    number = index.add_name(name)
    sketch = forest.nodes[name].item.sketch
    for bin, edit list in keys {
      if sketch.bin(bin) != empty_bin { list.push(key(sketch.bin(bin), number)) }
    }
  }

  // Filling one bin at a time is several times faster than adding one item at a time.
  for bin in 0..bin_count {
    index.bins[bin] = SortedSet.of(replace(edit keys[bin], []).sorted())
  }

  index
}

fn Index.add_name(edit self, name: Str) -> u32 {
  number = @next_number()
  @numbers[name] = number
  _ = @names.put(number, name)
  number
}

// Adds an item that follows all the others.
pub fn Index.add(edit self, item: Item) { @add_keys(item.sketch, @add_name(item.name)) }

pub fn Index.remove(edit self, item: Item) {
  number = @numbers.swap_remove(item.name) else panic("{item.name} was added")
  _ = @names.remove(number)
  @remove_keys(item.sketch, number)
}

// Files an item under a new sketch. It keeps its place in the order.
pub fn Index.replace(edit self, item: Item, new_sketch: Sketch) {
  number = @numbers.get(item.name) else panic("{item.name} was added")
  @remove_keys(item.sketch, number)
  @add_keys(new_sketch, number)
}

fn Index.add_keys(edit self, sketch: Sketch, number: u32) {
  for bin, edit keys in @bins {
    value = sketch.bin(bin)
    if value != empty_bin { _ = keys.add(key(value, number)) }
  }
}

fn Index.remove_keys(edit self, sketch: Sketch, number: u32) {
  for bin, edit keys in @bins { _ = keys.remove(key(sketch.bin(bin), number)) }
}

// The name of the item that's last in the caller's order.
pub fn Index.last(self) -> Str? { @names.last()?.value }

fn Index.next_number(self) -> u32 {
  if @names.last() is some(last) { last.key + 1 } else { 0 }
}

// Returns, in order, the names of other items whose sketches agree with this one's in some bin.
// Where many do, it takes the `reach` nearest on each side. An item that hasn't been added counts
// as the last.
pub fn Index.related(self, item: Item, reach: Size) -> List<Str> {
  own = @numbers.get(item.name) else @next_number()
  var found = Set<u32>()
  for bin, keys in @bins {
    value = item.sketch.bin(bin)
    bucket = keys.iter().at_least(key(value, 0)).at_most(key(value, u32.max_value()))
    add_first(bucket.less_than(key(value, own)).descending(), reach, edit found)
    if own < @next_number() {
      add_first(bucket.greater_than(key(value, own)), reach, edit found)
    }
  }

  found.keys().sorted().map(number => (@names.get(number) else panic("it has a name"))[..])
}

fn add_first(take keys: sorted.Members<u64>, count: Size, edit numbers: Set<u32>) {
  for _ in 0..count { numbers.add(u32.wrap(keys.next() else return)) }
}
