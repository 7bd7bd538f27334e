// Shows how a history that's taken in by updates compares in size with a new plan.
//
// Its arguments are: drafts, blocks in a draft, and depth limit.
import deltabase { Options, Plan, ReadCount }
import random
import ./histories { Corpus, number }

// `newest_reads` is the count of each draft until the next arrives. After that it's 0.
data Way { batch: Size, allowance: Size = 0, newest_reads: Size = 0, is_shuffled: Bool = false }

fn history(drafts: Size, block_count: Size, way: Way) -> Corpus {
  var rng = random.new(1), corpus = Corpus {}
  corpus.add_history(drafts, block_count, edit rng)
  if way.is_shuffled { rng.shuffle(edit corpus.items) }
  corpus.items[drafts - 1].reads = way.newest_reads
  corpus
}

fn planned(corpus: Corpus, options: Options) -> Plan {
  deltabase.plan(corpus.items, (base, target) => corpus.delta_size(base, target), options)
}

fn grown(corpus: Corpus, options: Options, way: Way) -> Plan {
  var plan = deltabase.plan_measured([], [], options), counts = List<ReadCount>()
  for batch in corpus.items.chunks(way.batch) {
    var items = copy batch
    edit newest = items[items.size - 1]
    newest.reads = way.newest_reads
    next_counts: List<ReadCount> = if newest.reads > 0 {
      [ReadCount { name: newest.name, reads: 0 }]
    } else {
      []
    }

    _ = plan.update(items, counts, (base, target) => corpus.delta_size(base, target), way.allowance)
    counts = next_counts
  }

  plan
}

fn main() -> u8 {
  [drafts, block_count, max_depth] = Env.args().map(arg => number(arg)) else {
    Log.line("usage: growth DRAFTS BLOCKS MAX_DEPTH")
    return 2
  }

  options = Options { max_depth }
  for way in [
    Way { batch: 1 },
    Way { batch: 1, allowance: 2 },
    Way { batch: 50 },
    Way { batch: drafts },
    Way { batch: 1, is_shuffled: true },
    Way { batch: 1, allowance: 2, is_shuffled: true },
    Way { batch: 1, newest_reads: 100 },
    Way { batch: 1, allowance: 1, newest_reads: 100 },
    Way { batch: 1, allowance: 2, newest_reads: 100 },
    Way { batch: 1, allowance: 8, newest_reads: 100 },
  ] {
    corpus = history(drafts, block_count, way)
    afresh = planned(corpus, options).stored_size()
    size = grown(corpus, options, way).stored_size()
    Console.print("{way}: {size} bytes, {(F64(size) / F64(afresh)).to_fixed(2)} x {afresh}")
  }

  0
}
