// Plans which items to store whole, and which as differences from a similar item.

pub module

import ./src/sketch

pub type Sketch = sketch.Sketch
