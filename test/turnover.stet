// Replaces or removes each item of a large family of lookalikes, and counts the writes.
import deltabase { Item, Sketch }
import tasks
import /tests/fixtures { Order, ensure, lookalike, numbered_lookalikes }

fn replace_each(items: [Item], delta_size: Size, order: Order, final_size: Int) {
  var plan = deltabase.plan(items, (_, _) => delta_size), queue = copy items
  order.arrange(edit queue, seed: 1)

  sketch = Sketch.of("Mountains rise in the far north.")
  writes =
    queue.sum(item => plan.replace(Item { ..item, sketch }, (_, _) => delta_size).writes.size)
  ensure_few(writes, items.size, "replaced {order}")
  ensure(plan.stored_size() == final_size, "one whole copy")
}

fn remove_each(items: [Item], delta_size: Size) {
  var plan = deltabase.plan(items, (_, _) => delta_size)
  repairs = items.sum(item => plan.remove(item.name, (_, _) => delta_size).repairs.size)
  ensure_few(repairs, items.size, "removed")
}

fn keep_the_last(items: [Item]) {
  var plan = deltabase.plan(items, (_, _) => 8), writes = 0
  for at, oldest in items {
    newest = lookalike("{items.size + at}", oldest.size)
    writes += plan.update([newest], [], (_, _) => 8).writes.size
    writes += plan.remove(oldest.name, (_, _) => 8).repairs.size
  }

  ensure_few(writes, items.size, "added and removed")
  ensure(plan.stored_size() == 35_192, "one whole copy")
}

fn ensure_few(writes: Int, count: Size, what: Str) {
  Console.print("{count} {what}: {writes} writes")
  ensure(writes <= 10 * count, "at most 10 writes an item, and not {writes} for {count}")
}

fn main() {
  // Each takes a second or two, so this leaves room for a slow machine.
  limits = tasks.Limits { cpu: :total(30s) }
  unread = numbered_lookalikes(4_000, 3_200)
  for order in Order.all {
    tasks.isolated(limits: limits, () => replace_each(unread, 8, order, 35_192))
  }

  tasks.isolated(limits: limits, () => remove_each(unread, 8))
  tasks.isolated(limits: limits, () => keep_the_last(unread))

  falling = List.filled_by(10_000, at => lookalike("{at}", 100_000, 900 * (10_000 - at) / 10_000))
  steep = List.filled_by(10_000, at => lookalike("{at}", 100_000, 900 / (at + 1)))
  for items in [falling, steep] {
    tasks.isolated(limits: limits, () => replace_each(items, 300, :forwards, 3_099_700))
    tasks.isolated(limits: limits, () => remove_each(items, 300))
  }
}
