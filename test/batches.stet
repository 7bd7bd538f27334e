// Takes in thousands of versions in one update, under depth limits that allow very long chains.
import deltabase { Options }
import tasks
import /bench/histories { number }
import /bench/logs
import /tests/fixtures { Order, ensure }

const count = 5_000

// What a delta measures: what the target has gained, all that differs, or always the same.
type Deltas = growing | symmetric | even

data Shape { deltas: Deltas, order: Order, is_newest_read: Bool, max_depth: Size }

fn take_in_log(max_depth: Size) {
  items = logs.versions(count)
  var plan = deltabase.plan_measured([], [], Options { max_depth })
  start = Clock.monotonic()
  update = plan.update(items, [], (base, target) => logs.delta_size(base, target))
  Console.print("limit {max_depth}: {Clock.monotonic() - start}, {plan.stored_size()} bytes")
  ensure(update.writes.size == count, "a write for each version")

  // No plan takes less than 243,152 bytes.
  ensure(plan.stored_size() <= 250_000, "nearly the smallest size")
}

fn take_in_shape(shape: Shape) {
  var items = logs.versions(2_000)
  if shape.is_newest_read { items[items.size - 1].reads = 1 }
  shape.order.arrange(edit items, seed: 1)

  // A step costs so little that reads don't keep a chain short.
  var plan = deltabase.plan_measured([], [], Options { max_depth: shape.max_depth, step_cost: 1 })
  _ = plan.update(items, [], (base, target) => match shape.deltas {
    :growing => logs.delta_size(base, target)
    :symmetric => 8 + 40 * (number(target) - number(base)).abs()
    :even => 8
  })

  ensure(plan.stored_size() < plan.whole_size() / 100, "the versions to be deltas")
}

fn main() -> u8 {
  // Each takes a few seconds at most, so this leaves room for a slow machine.
  limits = tasks.Limits { cpu: :total(30s) }
  for max_depth in [1_000, 250, 1_000_000] {
    tasks.isolated(limits: limits, () => take_in_log(max_depth))
  }

  // Each of these takes about a second.
  shape_limits = tasks.Limits { cpu: :total(10s) }
  var code: u8 = 0
  for deltas in Deltas.all {
    for order in Order.all {
      for (is_newest_read, max_depth) in [(false, 700), (true, 700), (true, 1_000_000)] {
        shape = Shape { deltas, order, is_newest_read, max_depth }
        _ = tasks.isolated(
          limits: shape_limits,
          () => take_in_shape(shape),
        ) catch tasks.StopReport(report) {
          Log.line("{shape}: {report}")
          code = 1
        }
      }
    }
  }

  code
}
