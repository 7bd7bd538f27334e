test "a history that's taken in bit by bit stays within 1.5 times the size of a new plan" {
  way = each(Way { batch: 1 }, Way { batch: 1, allowance: 2 }, Way { batch: 50 })
  corpus = history(1_000, 100, way)
  expect planned(corpus, Options {}).stored_size() == 87_520
  expect grown(corpus, Options {}, way).stored_size() <= 131_280
}

test "a large batch stays that small too, even out of order or with edits that sketches miss" {
  (block_count, is_shuffled) = each((100, true), (2_000, false))
  way = Way { batch: 300, is_shuffled }
  corpus = history(300, block_count, way)
  afresh = planned(corpus, Options {}).stored_size()
  expect grown(corpus, Options {}, way).stored_size() <= afresh * 3 / 2
}

test "so does a history whose newest draft is always whole, with an allowance of 1" {
  way = Way { batch: 1, allowance: 1, newest_reads: 100 }
  corpus = history(1_000, 100, way)
  plan = grown(corpus, Options {}, way)
  expect plan.get("999")?.depth == 0
  expect plan.stored_size() <= planned(corpus, Options {}).stored_size() * 3 / 2
}
