pub data Options {
  // The most deltas that may have to be applied to rebuild an item. With 0, every item is whole.
  max_depth: Size = 10,
  // The bytes of storage that you'd give up to spare one read from applying one delta. With 0, a
  // plan is only made small.
  step_cost: Size = 100,
  // The most bases that you'll be asked to measure for one item.
  candidates: Size = 8,
}

// Returns what each step of an item's chain costs, in bytes. Past the item's size, one step costs
// more than any delta could save, so a higher weight would mean the same.
internal fn Options.weight(self, reads: Size, size: Size) -> Int {
  claim result == min(reads * @step_cost, size + 1)

  Int(min(i128(reads) * @step_cost, size + 1))
}

// The same for an update, which has to choose between items that are all too deep. So this doesn't
// stop at the item's size, but only where sums could overflow. That's more than any delta saves, so
// such an item never moves down, and a move that lowers the sum here lowers the true one too.
internal fn Options.live_weight(self, reads: Size) -> Int {
  Int(min(i128(reads) * @step_cost, 1 << 60))
}

// The deepest that an item may be as a delta that saves this much: within the limit, and with reads
// that cost no more than the delta saves. It's 0 if the delta is no use.
internal fn Options.deepest(self, saving: Int, weight: Int) -> Int {
  if saving <= 0 { return 0 }
  if weight == 0 { @max_depth } else { min(@max_depth, saving / weight) }
}
