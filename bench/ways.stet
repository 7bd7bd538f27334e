// The ways in which a benchmark takes a history in by updates.
import deltabase { Item, Options, Plan, ReadCount }

pub data Way {
  batch: Size,
  allowance: Size = 0,
  // The count of each draft until the next arrives. After that it's 0.
  newest_reads: Size = 0,
  // Whether the history is shuffled before it's given to `grow`.
  is_shuffled: Bool = false,
}

// Starts from an empty plan, and adds the items in order.
pub fn Way.grow(self, history: [Item], options: Options, measure: fn(Str, Str) -> Size) -> Plan {
  var plan = deltabase.plan_measured([], [], options), counts = List<ReadCount>()
  for batch in history.chunks(@batch) {
    var items = copy batch
    edit newest = items[items.size - 1]
    newest.reads = @newest_reads
    next_counts: List<ReadCount> = if newest.reads > 0 {
      [ReadCount { name: newest.name, reads: 0 }]
    } else {
      []
    }

    _ = plan.update(items, counts, measure, @allowance)
    counts = next_counts
  }

  plan
}
