// Adds lookalikes one at a time, with an allowance. A step that went through the whole family for
// each of them would take minutes.
import deltabase { Options, Plan, ReadCount }
import tasks
import /tests/fixtures { ensure, lookalike, numbered_lookalikes }

const family_size = 20_000
const additions = 300
const item_size = 100_000

// The reads of the items that are added. With `newest`, the count of the one before goes back to 0.
type Reads = one | rising | rare | newest | huge

fn grow_from_nothing(count: Size, final_size: Int) {
  var plan = deltabase.plan_measured([], [])
  start = Clock.monotonic()
  for at in 0..count {
    _ = plan.update([lookalike("{at}", item_size, 1)], [], (_, _) => 8, allowance: 1)
  }

  Console.print("{count} lookalikes with 1 read each: {Clock.monotonic() - start}")
  ensure(plan.stored_size() == final_size, "one whole copy")
}

// Returns the time of the updates that rewrote nothing. Moving a base may take time for its family.
fn idle_time(take plan: Plan, pattern: Reads, allowance: Size) -> Duration {
  var total = 0s
  for number in 0..additions {
    at = family_size + number
    item = lookalike("{at}", item_size, match pattern {
      :one | :newest => 1
      :rising => 1 + number
      :rare => if number % 3 == 0 { 5 } else { 0 }
      :huge => 1_000_000
    })

    counts: List<ReadCount> = if pattern is :newest {
      [ReadCount { name: "{at - 1}", reads: 0 }]
    } else {
      []
    }

    start = Clock.monotonic()
    writes = plan.update([item], counts, (_, _) => 8, allowance).writes
    if writes.size == 1 { total += Clock.monotonic() - start }
  }

  total
}

// Whatever the reads, an allowance that isn't spent doesn't cost time for the family.
fn add_to_family(old_reads: Size, max_depth: Size) {
  items = numbered_lookalikes(family_size, item_size, old_reads)
  var plan = deltabase.plan(items, (_, _) => 8, Options { max_depth })

  // The first update prepares the plan for the rest.
  _ = plan.update([], [], (_, _) => 8, allowance: 1)
  for pattern in Reads.all {
    without = idle_time(copy plan, pattern, 0)
    for allowance in [1, 2] {
      took = idle_time(copy plan, pattern, allowance)
      shape = "reads of {old_reads} and then {pattern}, limit {max_depth}, allowance {allowance}"
      Console.print("{shape}: {took}, against {without}")
      ensure(took <= without * 5 + 1s, "about the time with no allowance, for {shape}")
    }
  }
}

fn main() {
  // Each takes a few seconds, so this leaves room for a slow machine.
  limits = tasks.Limits { cpu: :total(1m) }
  tasks.isolated(limits: limits, () => grow_from_nothing(25_000, 299_992))
  tasks.isolated(limits: limits, () => grow_from_nothing(50_000, 499_992))
  for old_reads in [0, 1] {
    for max_depth in [1, 10] {
      tasks.isolated(limits: limits, () => add_to_family(old_reads, max_depth))
    }
  }
}
