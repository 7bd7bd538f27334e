test "a history that's taken in bit by bit stays within 1.5 times the size of a new plan" {
  way = each(Way { batch: 1 }, Way { batch: 50 })
  corpus = history(1_000, 100, way)
  expect planned(corpus, Options {}).stored_size() == 87_520
  expect grown(corpus, Options {}, way).stored_size() <= 131_280
}
