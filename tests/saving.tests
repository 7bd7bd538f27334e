import bytes
import deltabase { Options, Plan, Sketch }
import xxh
import ./helpers { Corpus }

fn planned(corpus: Corpus) -> Plan {
  deltabase.plan(corpus.items, (a, b) => corpus.delta_size(a, b), Options { max_depth: 3 })
}

fn reloaded(plan: Plan) -> Plan {
  bytes.try_decode<Plan>(bytes.encode(plan)) else panic("unreadable")
}

test "a plan that's saved between removals makes the same repairs" {
  var corpus = Corpus {}
  corpus.add_history("a", 20, 30, each(1, 2, 3))
  var kept = planned(corpus), saved = planned(corpus)
  expect kept.items() == corpus.items
  while kept.entries().first() is some(top) {
    saved = reloaded(saved)
    expect saved.entries() == kept.entries() and saved.items() == kept.items()
    expect saved.options == kept.options and saved.savings() == kept.savings()

    name = copy top.name
    removal = kept.remove(name, (a, b) => corpus.delta_size(a, b))
    expect saved.remove(name, (a, b) => corpus.delta_size(a, b)) == removal
  }
}

test "a sketch can be saved partway through its content" (first: List<u8>, second: List<u8>) {
  var sketch = bytes.try_decode<Sketch>(bytes.encode(Sketch.of(first))) else panic("unreadable")
  sketch.add(second)
  expect sketch == Sketch.of(first + second)
}

test "the hashing is the same as when earlier sketches were saved" {
  expect xxh.xxh64(bytes.encode(Sketch.of("It was the best of times, it was the worst of times")))
    == 15_633_621_839_685_062_001
}
