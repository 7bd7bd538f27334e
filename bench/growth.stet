// Shows how a history that's taken in by updates compares in size with a new plan.
//
// Its arguments are: drafts, blocks in a draft, and depth limit.
import deltabase { Options, Plan }
import random
import ./histories { Corpus, number }
import ./ways { Way }

fn history(drafts: Size, block_count: Size, way: Way) -> Corpus {
  var rng = random.new(1), corpus = Corpus {}
  corpus.add_history(drafts, block_count, edit rng)
  if way.is_shuffled { rng.shuffle(edit corpus.items) }
  corpus.items[drafts - 1].reads = way.newest_reads
  corpus
}

fn planned(corpus: Corpus, options: Options) -> Plan {
  deltabase.plan(corpus.items, (base, target) => corpus.delta_size(base, target), options)
}

fn grown(corpus: Corpus, options: Options, way: Way) -> Plan {
  way.grow(corpus.items, options, (base, target) => corpus.delta_size(base, target))
}

fn main() -> u8 {
  [drafts, block_count, max_depth] = Env.args().map(arg => number(arg)) else {
    Log.line("usage: growth DRAFTS BLOCKS MAX_DEPTH")
    return 2
  }

  options = Options { max_depth }
  for way in [
    Way { batch: 1 },
    Way { batch: 1, allowance: 2 },
    Way { batch: 50 },
    Way { batch: drafts },
    Way { batch: 1, is_shuffled: true },
    Way { batch: 1, allowance: 2, is_shuffled: true },
    Way { batch: 1, newest_reads: 100 },
    Way { batch: 1, allowance: 1, newest_reads: 100 },
    Way { batch: 1, allowance: 2, newest_reads: 100 },
    Way { batch: 1, allowance: 8, newest_reads: 100 },
  ] {
    corpus = history(drafts, block_count, way)
    afresh = planned(corpus, options).stored_size()
    size = grown(corpus, options, way).stored_size()
    Console.print("{way}: {size} bytes, {(F64(size) / F64(afresh)).to_fixed(2)} x {afresh}")
  }

  0
}
