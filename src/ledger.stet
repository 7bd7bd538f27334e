// Records what a proposal has measured, for an update or for a replaced item, and stops it from
// measuring more than it may. A claim can't count the calls that a closure makes, so the rules on
// measuring are claimed of this instead.
import ./forest { Item, Write }
import ./planning

pub type Ledger {
  pub readonly candidates: Size,
  pub readonly budget: i128,
  pub readonly answers: Map<(Text, Text), Size> = Map(),
  counts: Map<Text, Int> = Map(),
  // The only items that may be targets, or none once any may.
  only_targets: Set<Text>?,
}
  claim @answers.size <= @budget
  claim every target: Text {
    @answers.keys().count(pair => pair.1 == target) == (@counts.get(target) else 0) <= @candidates
  }

// Each new item has a share of the budget, and only those may be targets.
pub fn Ledger.new(candidates: Size, new_items: [Item]) -> Ledger {
  claim result.answers.is_empty()
  claim result.candidates == candidates and result.budget == candidates * new_items.size

  only_targets = Set.of(new_items.map(item => item.name))
  Ledger { candidates, budget: i128(candidates) * new_items.size, only_targets }
}

// Lets old items be targets too, and adds a share for each count and each rewrite that's allowed.
pub fn Ledger.allow_rewrites(edit self, allowance: Size, counts_given: Size) {
  claim @candidates == old @candidates and @answers == old @answers
  claim @budget == old @budget + @candidates * (allowance + counts_given)

  @only_targets = none
  @budget += i128(@candidates) * (allowance + counts_given)
}

pub fn Ledger.ask<E>(
  edit self,
  base: Str,
  target: Str,
  measure: fn(Str, Str) -> Size fails E,
) -> Size fails E {
  claim @candidates == old @candidates and @budget == old @budget

  // It asks once, about a pair that's new, and records just that answer.
  claim planning.ask.calls.size == 1 and not (old @answers).has((base, target))
  claim if succeeds {
    planning.was_answered(base, target, result) and @answers.get((base, target)) == result
  }

  claim every other: (Text, Text) {
    other == (base, target) or @answers.get(other) == (old @answers).get(other)
  }

  if @only_targets is some(names) and not names.has(target) { panic("only new items are targets") }
  count = @counts.get(target) else 0
  if @answers.has((base, target)) or count >= @candidates or @answers.size >= @budget {
    panic("the search keeps to its budget")
  }

  size = planning.ask(base, target, measure)
  @answers[(base, target)] = size
  @counts[target] = count + 1
  size
}

// Panics unless each delta among the writes has the size that was measured.
pub fn Ledger.check_deltas(self, writes: [Write]) {
  claim every write in writes {
    if write.storage is :delta(delta) { @answers.get((delta.base, write.name)) == delta.size }
  }

  for write in writes {
    if write.storage is :delta(delta) and @answers.get((delta.base, write.name)) != delta.size {
      panic("every delta was measured")
    }
  }
}
