// A small delta format for the demo. A real store would use its own, such as xdelta or zstd.
import bytes { Bytes }

// A delta is a list of these: runs of the base's lines, and lines that the base doesn't have.
type Step = reuse(Size, Size) | insert(Text)
Step is Bytes

pub fn make_delta(base: Str, target: Str) -> List<u8> {
  var line_numbers = Map<Str, Size>(), steps = List<Step>()
  for number, line in base.split('\n').list() { line_numbers[line] = number }
  for line in target.split('\n') {
    number = line_numbers.get(line) else {
      steps.push(:insert(line))
      continue
    }

    if steps.last() is some(:reuse(start, end)) and end == number {
      steps[steps.size - 1] = :reuse(start, end + 1)
    } else {
      steps.push(:reuse(number, number + 1))
    }
  }

  bytes.encode(steps)
}

// Returns none if the delta is damaged, or reuses lines that this base doesn't have.
pub fn apply_delta(base: Str, delta: [u8]) -> Text? {
  lines = base.split('\n').list()
  var parts = List<Text>()
  for step in try bytes.try_decode<List<Step>>(delta) {
    match step {
      :reuse(start, end) if start <= end <= lines.size => parts.push(lines[start..end].join("\n"))
      :reuse(_, _) => return none
      :insert(line) => parts.push(line)
    }
  }

  parts.join("\n")
}

expect apply_delta("", make_delta("a\nb", "a\nb")) is none
