// Shows how a history that's taken in by updates compares in size with a new plan.
//
// Its arguments are: drafts, blocks in a draft, and depth limit.
import deltabase { Options, Plan }
import random
import ./histories { Corpus, number }

data Way { batch: Size, is_shuffled: Bool = false }

fn history(drafts: Size, block_count: Size, way: Way) -> Corpus {
  var rng = random.new(1), corpus = Corpus {}
  corpus.add_history(drafts, block_count, edit rng)
  if way.is_shuffled { rng.shuffle(edit corpus.items) }
  corpus
}

fn planned(corpus: Corpus, options: Options) -> Plan {
  deltabase.plan(corpus.items, (base, target) => corpus.delta_size(base, target), options)
}

fn grown(corpus: Corpus, options: Options, way: Way) -> Plan {
  var plan = deltabase.plan_measured([], [], options)
  for items in corpus.items.chunks(way.batch) {
    _ = plan.update(items, [], (base, target) => corpus.delta_size(base, target))
  }

  plan
}

fn main() -> u8 {
  [drafts, block_count, max_depth] = Env.args().map(arg => number(arg)) else {
    Log.line("usage: growth DRAFTS BLOCKS MAX_DEPTH")
    return 2
  }

  options = Options { max_depth }
  for way in [
    Way { batch: 1 },
    Way { batch: 5 },
    Way { batch: 50 },
    Way { batch: drafts },
    Way { batch: 1, is_shuffled: true },
    Way { batch: drafts, is_shuffled: true },
  ] {
    corpus = history(drafts, block_count, way)
    afresh = planned(corpus, options).stored_size()
    size = grown(corpus, options, way).stored_size()
    Console.print("{way}: {size} bytes, {(F64(size) / F64(afresh)).to_fixed(2)} x {afresh}")
  }

  0
}
