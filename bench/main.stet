// Times a plan for made-up histories, and shows how small it is. In a history, each draft replaces
// one of the blocks of the draft before it, and a delta holds the blocks that differ.
//
// Its arguments are: histories, drafts in each, blocks in a draft, depth limit, and "shuffled" to
// hide the order of the drafts.
import deltabase { Item, Measurement, Options, Sketch }
import random

const block_size = 32
const removals = 100

type Corpus { items: List<Item> = [], blocks: List<List<u32>> = [], sketching: Duration = 0s }

fn Corpus.add_history(edit self, drafts: Size, block_count: Size, edit rng: random.Rng) {
  var content = rng.bytes(block_count * block_size)
  var blocks = List.filled_by(block_count, _ => u32.wrap(rng.next()))
  for _ in 0..drafts {
    at = rng.below(block_count)
    blocks[at] = u32.wrap(rng.next())
    content[at * block_size..(at + 1) * block_size].copy_from(rng.bytes(block_size))

    start = Clock.monotonic()
    sketch = Sketch.of(content)
    @sketching += Clock.monotonic() - start
    @items.push(Item { name: "{@items.size}", size: content.size, sketch })
    @blocks.push(blocks)
  }
}

fn Corpus.delta_size(self, base: Str, target: Str) -> Size {
  (from, to) = (@blocks[number(base)], @blocks[number(target)])
  var changed = 0
  for at in 0..to.size { changed += Int(from[at] != to[at]) }
  changed * block_size
}

fn number(text: [u8]) -> Size {
  Size.of(text.to_int() else -1) else panic("expected a number")
}

fn main() -> u8 {
  args = Env.args()
  [histories, drafts, block_count, max_depth, ..] = args.first_items(4)
      .map(arg => number(arg)) else {
    Log.line("usage: bench HISTORIES DRAFTS BLOCKS MAX_DEPTH [shuffled]")
    return 2
  }

  var rng = random.new(1), corpus = Corpus {}
  for _ in 0..histories { corpus.add_history(drafts, block_count, edit rng) }
  if args.size > 4 { rng.shuffle(edit corpus.items) }

  options = Options { max_depth }
  start = Clock.monotonic()
  pairs = deltabase.shortlist(corpus.items, options)
  shortlisted = Clock.monotonic()
  measurements = pairs.map(pair => Measurement {
    base: pair.base,
    target: pair.target,
    size: corpus.delta_size(pair.base, pair.target),
  })

  measured = Clock.monotonic()
  var plan = deltabase.plan_measured(corpus.items, measurements, options)
  planned = Clock.monotonic()

  // No plan beats one whole copy for each history and one block for each other draft.
  floor = histories * (block_count + drafts - 1) * block_size
  wholes = plan.entries().count(entry => entry.depth == 0)
  ratio = (F64(plan.stored_size()) / F64(floor)).to_fixed(2)
  Console.print(
    "{plan.whole_size()} bytes stored in {plan.stored_size()}, {wholes} whole, {ratio} x the floor"
  )
  Console.print(
    "  sketch {corpus.sketching}, shortlist {shortlisted - start}, search {planned - measured}"
  )

  // The whole copies go first, since they have the largest families.
  doomed = plan.entries().first_items(removals).map(entry => entry.name)
  removing = Clock.monotonic()
  for name in doomed {
    _ = plan.remove(name, (base, target) => corpus.delta_size(base, target))
  }

  Console.print(
    "  {doomed.size} removals {Clock.monotonic() - removing}, leaving {plan.stored_size()} bytes"
  )
  0
}
