// Records what one update has measured, and stops it from measuring more than it may. A claim can't
// count the calls that a closure makes, so the rules on measuring are claimed of this instead.
import ./planning

pub type Ledger {
  pub readonly candidates: Size,
  pub readonly budget: i128,
  pub readonly answers: Map<(Text, Text), Size> = Map(),
  counts: Map<Text, Int> = Map(),
}
  claim @answers.size <= @budget
  claim every target: Text {
    @answers.keys().count(pair => pair.1 == target) == (@counts.get(target) else 0) <= @candidates
  }

// There's a share of the budget for each new item, each count and each rewrite that's allowed.
pub fn Ledger.new(candidates: Size, shares: Int) -> Ledger {
  require shares >= 0
  claim result.answers.is_empty()
  claim result.candidates == candidates and result.budget == candidates * shares

  Ledger { candidates, budget: i128(candidates) * shares }
}

pub fn Ledger.ask<E>(
  edit self,
  base: Str,
  target: Str,
  measure: fn(Str, Str) -> Size fails E,
) -> Size fails E {
  claim @candidates == old @candidates and @budget == old @budget

  // It asks once, about a pair that's new, and records just that answer.
  claim planning.ask.calls.size == 1 and not (old @answers).has((base, target))
  claim if succeeds {
    planning.was_answered(base, target, result) and @answers.get((base, target)) == result
  }

  claim every other: (Text, Text) {
    other == (base, target) or @answers.get(other) == (old @answers).get(other)
  }

  count = @counts.get(target) else 0
  if @answers.has((base, target)) or count >= @candidates or @answers.size >= @budget {
    panic("the search keeps to its budget")
  }

  size = planning.ask(base, target, measure)
  @answers[(base, target)] = size
  @counts[target] = count + 1
  size
}
