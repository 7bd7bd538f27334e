// Times a plan for made-up histories, and shows how small it is.
//
// Its arguments are: histories, drafts in each, blocks in a draft, depth limit, and "shuffled" to
// hide the order of the drafts.
import deltabase { Measurement, Options }
import random
import ./histories { Corpus, block_size, number }

const removals = 100

fn main() -> u8 {
  args = Env.args()
  [history_count, drafts, block_count, max_depth, ..] = args.first_items(4)
      .map(arg => number(arg)) else {
    Log.line("usage: bench HISTORIES DRAFTS BLOCKS MAX_DEPTH [shuffled]")
    return 2
  }

  var rng = random.new(1), corpus = Corpus {}
  for _ in 0..history_count { corpus.add_history(drafts, block_count, edit rng) }
  if args.size > 4 { rng.shuffle(edit corpus.items) }

  options = Options { max_depth }
  start = Clock.monotonic()
  pairs = deltabase.shortlist(corpus.items, options)
  shortlisted = Clock.monotonic()
  measurements = pairs.map(pair => Measurement {
    base: pair.base,
    target: pair.target,
    size: corpus.delta_size(pair.base, pair.target),
  })

  measured = Clock.monotonic()
  var plan = deltabase.plan_measured(corpus.items, measurements, options)
  planned = Clock.monotonic()

  // No plan beats one whole copy for each history and one block for each other draft.
  floor = history_count * (block_count + drafts - 1) * block_size
  wholes = plan.entries().count(entry => entry.depth == 0)
  ratio = (F64(plan.stored_size()) / F64(floor)).to_fixed(2)
  Console.print(
    "{plan.whole_size()} bytes stored in {plan.stored_size()}, {wholes} whole, {ratio} x the floor"
  )
  Console.print(
    "  sketch {corpus.sketching}, shortlist {shortlisted - start}, search {planned - measured}"
  )

  // The whole copies go first, since they have the largest families.
  doomed = plan.entries().first_items(removals).map(entry => entry.name)
  removing = Clock.monotonic()
  for name in doomed {
    _ = plan.remove(name, (base, target) => corpus.delta_size(base, target))
  }

  Console.print(
    "  {doomed.size} removals {Clock.monotonic() - removing}, leaving {plan.stored_size()} bytes"
  )
  0
}
