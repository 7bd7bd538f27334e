// Prints the rows of README.md's table for a file that only grows.
import deltabase { Options }
import ./logs

fn row(label: Str, sizes: [Int]) -> Text {
  "| {label} | {sizes.map(size => size.with_commas()).join(" | ")} |"
}

fn grown_log(count: Size, batch: Size, allowance: Size) -> Int {
  var plan = deltabase.plan_measured([], [], Options {})
  for items in logs.versions(count).chunks(batch) {
    _ = plan.update(items, [], (base, target) => logs.delta_size(base, target), allowance)
  }

  plan.stored_size()
}

pub fn log_rows() -> List<Text> {
  counts: List<Size> = [200, 1_000, 5_000]
  planned = counts.map(count => {
    deltabase
      .plan(logs.versions(count), (base, target) => logs.delta_size(base, target))
      .stored_size()
  })

  [
    row("A new plan", planned),
    row("One version at a time", counts.map(count => grown_log(count, 1, 0))),
    row("The same, with an allowance of 2", counts.map(count => grown_log(count, 1, 2))),
    row("All in one update", counts.map(count => grown_log(count, count, 0))),
  ]
}

fn main() {
  for line in log_rows() { Console.print(line) }
}
