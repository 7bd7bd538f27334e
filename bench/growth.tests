test "a history that's taken in bit by bit stays within 1.5 times the size of a new plan" {
  way = each(Way { batch: 1 }, Way { batch: 1, allowance: 2 }, Way { batch: 50 })
  corpus = history(1_000, 100, way)
  expect planned(corpus, Options {}).stored_size() == 87_520
  expect grown(corpus, Options {}, way).stored_size() <= 131_280
}

test "a large batch stays that small too, even out of order or with edits that sketches miss" {
  (block_count, is_shuffled) = each((100, true), (2_000, false))
  way = Way { batch: 300, is_shuffled }
  corpus = history(300, block_count, way)
  afresh = planned(corpus, Options {}).stored_size()
  expect grown(corpus, Options {}, way).stored_size() <= afresh * 3 / 2
}

test "so does a history whose newest draft is always whole, with an allowance of 1" {
  way = Way { batch: 1, allowance: 1, newest_reads: 100 }
  corpus = history(1_000, 100, way)
  plan = grown(corpus, Options {}, way)
  expect plan.get("999")?.depth == 0
  expect plan.stored_size() <= planned(corpus, Options {}).stored_size() * 3 / 2
}

test "no size in README.md's table of updates has risen by more than 5%" {
  // The bytes behind each row, at each of the depth limits.
  (way, sizes) = each(
    (Way { batch: 1 }, [238_080, 96_544, 63_456]),
    (Way { batch: 1, allowance: 2 }, [199_744, 94_304, 63_424]),
    (Way { batch: 50 }, [197_472, 94_464, 63_424]),
    (Way { batch: 1, is_shuffled: true }, [230_208, 100_480, 99_296]),
    (Way { batch: 1, allowance: 2, is_shuffled: true }, [181_472, 89_120, 68_000]),
    (Way { batch: 1, newest_reads: 100 }, [3_200_000, 3_200_000, 3_200_000]),
    (Way { batch: 1, allowance: 1, newest_reads: 100 }, [269_280, 117_440, 67_872]),
    (Way { batch: 1, allowance: 2, newest_reads: 100 }, [370_752, 134_080, 66_976]),
  )

  set_time_limit(120s)
  corpus = history(1_000, 100, way)
  for at, max_depth in [2, 10, 50] {
    expect grown(corpus, Options { max_depth }, way).stored_size() * 100 <= sizes[at] * 105
  }
}
