// Adds lookalikes one at a time, with an allowance. A step that went through the whole family for
// each of them would take minutes.
import deltabase { Item, Sketch }
import tasks

fn ensure(is_true: Bool, what: Str) {
  if not is_true { panic("expected {what}") }
}

fn tile(at: Size, reads: Size) -> Item {
  sketch = Sketch.of("the same tile of open sea, over and over")
  Item { name: "{at}", size: 100_000, sketch, reads }
}

fn grow_from_nothing(count: Size, final_size: Int) {
  var plan = deltabase.plan_measured([], [])
  start = Clock.monotonic()
  for at in 0..count {
    _ = plan.update([tile(at, 1)], [], (_, _) => 8, allowance: 1)
  }

  Console.print("{count} lookalikes with 1 read each: {Clock.monotonic() - start}")
  ensure(plan.stored_size() == final_size, "one whole copy")
}

fn main() {
  // Each takes a few seconds, so this leaves room for a slow machine.
  limits = tasks.Limits { cpu: :total(1m) }
  tasks.isolated(limits: limits, () => grow_from_nothing(25_000, 299_992))
  tasks.isolated(limits: limits, () => grow_from_nothing(50_000, 499_992))
}
