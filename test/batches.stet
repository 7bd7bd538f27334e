// Takes in thousands of versions in one update, under depth limits that allow very long chains.
import deltabase { Options }
import tasks
import /bench/logs

const count = 5_000

fn ensure(is_true: Bool, what: Str) {
  if not is_true { panic("expected {what}") }
}

fn take_in_log(max_depth: Size) {
  items = logs.versions(count)
  var plan = deltabase.plan_measured([], [], Options { max_depth })
  start = Clock.monotonic()
  update = plan.update(items, [], (base, target) => logs.delta_size(base, target))
  Console.print("limit {max_depth}: {Clock.monotonic() - start}, {plan.stored_size()} bytes")
  ensure(update.writes.size == count, "a write for each version")

  // No plan takes less than 243,152 bytes.
  ensure(plan.stored_size() <= 250_000, "nearly the smallest size")
}

fn main() {
  // Each takes a few seconds at most, so this leaves room for a slow machine.
  limits = tasks.Limits { cpu: :total(30s) }
  for max_depth in [1_000, 250, 1_000_000] {
    tasks.isolated(limits: limits, () => take_in_log(max_depth))
  }
}
