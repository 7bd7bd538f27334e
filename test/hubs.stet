// Plans from measurements in which one item, the hub, is paired with a great many others. A step
// that went through all of the hub's pairs once for each of the others would take minutes.
import deltabase { Item, Measurement, Sketch }
import tasks

const spokes = 150_000
const size = 1_000_000

// A plan takes less than a second, so this leaves room for a slow machine.
const time_limit = 15s

// The caller has measured each item against one template, both ways.
fn plan_around_template() {
  items = List.filled_by(spokes + 1, at => Item { name: "{at}", size, sketch: Sketch.new() })
  var measurements = List<Measurement>()
  for item in items[1..] {
    measurements.push(Measurement { base: items[0].name, target: item.name, size: 10 })
    measurements.push(Measurement { base: item.name, target: items[0].name, size: 10 })
  }

  plan = deltabase.plan_measured(items, measurements)
  if plan.stored_size() != size + spokes * 10 { panic("expected one whole copy") }
}

type Direction = from_hub | to_hub | both

// What each spoke would save as a delta from a partner of its own. Falling savings stay just above
// all that the hub has left to offer at 2 bytes a spoke, so the two are always close rivals.
type Partners = absent | even | falling

data Shape { direction: Direction, hub_saving: Size, partners: Partners }

fn plan_shape(shape: Shape) {
  items = List.filled_by(2 * spokes + 1, at => Item { name: "{at}", size, sketch: Sketch.new() })
  hub = items[2 * spokes].name[..]
  var measurements = List<Measurement>()
  for at in 0..spokes {
    (spoke, partner) = (items[2 * at].name[..], items[2 * at + 1].name[..])
    if shape.direction is not :to_hub {
      measurements.push(Measurement { base: hub, target: spoke, size: size - shape.hub_saving })
    }

    if shape.direction is not :from_hub {
      measurements.push(Measurement { base: spoke, target: hub, size: size - shape.hub_saving })
    }

    saving = match shape.partners {
      :absent => continue
      :even => size / 2
      :falling => 2 * (spokes - at) + 1
    }

    measurements.push(Measurement { base: partner, target: spoke, size: size - saving })
  }

  plan = deltabase.plan_measured(items, measurements)
  if plan.savings() < shape.hub_saving { panic("expected a saving") }
}

fn main() -> u8 {
  limits = tasks.Limits { cpu: :total(time_limit) }
  var code: u8 = 0
  for direction in Direction.all {
    for hub_saving in [2, size - 10] {
      for partners in Partners.all {
        shape = Shape { direction, hub_saving, partners }
        _ = tasks.isolated(limits: limits, () => plan_shape(shape)) catch tasks.StopReport(report) {
          Log.line("{direction.name}, {hub_saving}, {partners.name}: {report}")
          code = 1
        }
      }
    }
  }

  tasks.isolated(limits: limits, () => plan_around_template())
  code
}
