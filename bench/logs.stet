// A made-up file that only grows. It starts with 3,200 random bytes, and gains 40 for each version.
import deltabase { Item, Sketch }
import random
import ./histories { number }

const first_size = 3_200
const growth = 40

pub fn versions(count: Size) -> List<Item> {
  var rng = random.new(1), sketch = Sketch.new()
  List.filled_by(count, at => {
    sketch.add(rng.bytes(if at == 0 { first_size } else { growth }))
    Item { name: "{at}", size: first_size + at * growth, sketch }
  })
}

// A delta holds a length, and whatever the target has gained since the base.
pub fn delta_size(base: Str, target: Str) -> Size {
  8 + growth * max(0, number(target) - number(base))
}
