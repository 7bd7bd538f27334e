// Helpers that are shared by the tests in this folder and the scripts in test/. A script
// can't import helpers.tests, which has what only the tests need.
import deltabase { Delta, Item, Measurement, Options, Plan, Sketch }
import random

// Stands in for `expect`, which only a test may use.
pub fn ensure(is_true: Bool, what: Str) {
  if not is_true { panic("expected {what}") }
}

const open_sea = Sketch.of("the same tile of open sea, over and over")

// An item that looks just like every other one that's made here, so sketches can't choose among
// them.
pub fn lookalike(name: Str, size: Size = 1_000, reads: Size = 0) -> Item {
  Item { name, size, sketch: open_sea, reads }
}

// Takes names such as "a b c".
pub fn lookalikes(names: Str) -> List<Item> { names.words().map(name => lookalike(name)) }

// Names them "0", "1" and so on.
pub fn numbered_lookalikes(count: Size, size: Size = 1_000, reads: Size = 0) -> List<Item> {
  List.filled_by(count, at => lookalike("{at}", size, reads))
}

pub type Order = forwards | backwards | shuffled

// Only a shuffle uses the seed.
pub fn Order.arrange<T>(self, edit list: List<T>, seed: Int) {
  var rng = random.new(seed)
  match self {
    :forwards => {}
    :backwards => list.reverse()
    :shuffled => rng.shuffle(edit list)
  }
}

// Each item is a delta from the one before it.
pub fn line_of(items: [Item], delta_size: Size, options: Options = Options {}) -> Plan {
  links = List.filled_by(items.size - 1, at => (items[at].name[..], items[at + 1].name[..]))
  linked(items, links, delta_size, options)
}

// Each item is a delta from the first one.
pub fn star_of(items: [Item], delta_size: Size, options: Options = Options {}) -> Plan {
  linked(items, items[1..].map(item => (items[0].name[..], item.name[..])), delta_size, options)
}

// Each link in a list such as "ab ac" makes its second item a delta from its first.
pub fn tree_of(items: [Item], links: Str, delta_size: Size, options: Options = Options {}) -> Plan {
  require links.words().all(link => link.size == 2 and link.is_ascii())

  linked(items, links.words().map(link => (link[..1], link[1..])), delta_size, options)
}

fn linked(items: [Item], links: [(Str, Str)], size: Size, options: Options) -> Plan {
  measurements = links.map(((base, target)) => Measurement { base, target, size })
  plan = deltabase.plan_measured(items, measurements, options)
  for (base, target) in links {
    ensure(plan.get(target)?.storage == :delta(Delta { base, size }), "the plan to use every link")
  }

  plan
}
