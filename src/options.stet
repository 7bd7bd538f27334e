pub data Options {
  // The most deltas that may have to be applied to rebuild an item. With 0, every item is whole.
  max_depth: Size = 10,
  // The bytes of storage that you'd give up to spare one read from applying one delta. With 0, a
  // plan is only made small.
  step_cost: Size = 100,
  // The most bases that you'll be asked to measure for one item.
  candidates: Size = 8,
}

// Returns what each step of an item's chain costs, in bytes. Past the item's size, one step costs
// more than any delta could save, so a higher weight would mean the same.
internal fn Options.weight(self, reads: Size, size: Size) -> Int {
  claim result == min(reads * @step_cost, size + 1)

  Int(min(i128(reads) * @step_cost, size + 1))
}
