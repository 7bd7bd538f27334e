// Prints the rows of README.md's tables for few candidates, and for a file that only grows.
import deltabase { Options }
import random
import ./histories { Corpus }
import ./logs
import ./ways { Way }

fn row(label: Str, sizes: [Int]) -> Text {
  "| {label} | {sizes.map(size => size.with_commas()).join(" | ")} |"
}

pub fn candidate_rows() -> List<Text> {
  var rng = random.new(1), corpus = Corpus {}
  corpus.add_history(1_000, 100, edit rng)
  var planned = List<Int>(), grown = List<Int>()
  for candidates in [1, 2, 3, 4, 6, 8] {
    options = Options { candidates }
    planned.push(
      deltabase.plan(corpus.items, (a, b) => corpus.delta_size(a, b), options).stored_size()
    )

    plan = Way { batch: 1 }.grow(corpus.items, options, (a, b) => corpus.delta_size(a, b))
    grown.push(plan.stored_size())
  }

  [row("A new plan", planned), row("One draft at a time", grown)]
}

fn grown_log(count: Size, way: Way) -> Int {
  way.grow(logs.versions(count), Options {}, (a, b) => logs.delta_size(a, b)).stored_size()
}

pub fn log_rows() -> List<Text> {
  counts: List<Size> = [200, 1_000, 5_000]
  planned = counts.map(count => {
    deltabase
      .plan(logs.versions(count), (base, target) => logs.delta_size(base, target))
      .stored_size()
  })

  [
    row("A new plan", planned),
    row("One version at a time", counts.map(count => grown_log(count, Way { batch: 1 }))),
    row("The same, with an allowance of 2", counts.map(count => grown_log(count, Way {
      batch: 1,
      allowance: 2,
    }))),
    row("All in one update", counts.map(count => grown_log(count, Way { batch: count }))),
  ]
}

fn main() {
  Console.print("1,000 drafts, with 1, 2, 3, 4, 6 and 8 candidates:")
  for line in candidate_rows() { Console.print(line) }

  Console.print("A log of 200, 1,000 and 5,000 versions:")
  for line in log_rows() { Console.print(line) }
}
