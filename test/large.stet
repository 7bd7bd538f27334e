// Plans, saves and removes from one very large family. Its items all look alike, so they share
// every bucket of the shortlist, and a step that compared each with all the others would take
// hours.
import bytes
import deltabase { Options, Plan }
import tasks
import /tests/fixtures { ensure, numbered_lookalikes }

const count = 100_000

// A family takes a second or two, so this leaves room for a slow machine.
const time_limit = 1m

fn run_family(max_depth: Size) {
  items = numbered_lookalikes(count)
  planned = deltabase.plan(items, (_, _) => 3, Options { max_depth })
  ensure(planned.stored_size() == 1_000 + (count - 1) * 3, "one whole copy")

  var plan = bytes.try_decode<Plan>(bytes.encode(planned)) else panic("expected it to load")
  entries = plan.entries()
  ensure(entries == planned.entries() and plan.items() == items, "the same plan to be loaded")

  removal = plan.remove(entries[0].name, (_, _) => 3)
  ensure(
    removal.repairs.size == entries.count(entry => entry.depth == 1),
    "a repair for each orphan",
  )
  ensure(removal.freed == 3, "one orphan to take the whole copy's place")
}

fn main() {
  for max_depth in [1, 10] {
    tasks.isolated(limits: tasks.Limits { cpu: :total(time_limit) }, () => run_family(max_depth))
  }
}
