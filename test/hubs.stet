// Plans from measurements in which one item, the hub, is paired with a great many others. A step
// that went through all of the hub's pairs once for each of the others would take minutes.
import deltabase { Item, Measurement, Sketch }
import tasks

const spokes = 150_000
const size = 1_000_000

// A plan takes less than a second, so this leaves room for a slow machine.
const time_limit = 15s

// The caller has measured each item against one template, both ways.
fn plan_around_template() {
  items = List.filled_by(spokes + 1, at => Item { name: "{at}", size, sketch: Sketch.new() })
  var measurements = List<Measurement>()
  for item in items[1..] {
    measurements.push(Measurement { base: items[0].name, target: item.name, size: 10 })
    measurements.push(Measurement { base: item.name, target: items[0].name, size: 10 })
  }

  plan = deltabase.plan_measured(items, measurements)
  if plan.stored_size() != size + spokes * 10 { panic("expected one whole copy") }
}

fn main() {
  tasks.isolated(limits: tasks.Limits { cpu: :total(time_limit) }, () => plan_around_template())
}
