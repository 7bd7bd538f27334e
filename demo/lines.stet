// A small delta format for the demo. A real store would use its own, such as xdelta or zstd.
import bytes { Bytes }

// A delta is a list of these: runs of the base's lines, and lines that the base doesn't have.
type Step = reuse(Size, Size) | insert(Text)
Step is Bytes

pub fn make_delta(base: Str, target: Str) -> List<u8> {
  var line_numbers = Map<Str, Size>(), steps = List<Step>()
  for number, line in base.split('\n').list() { line_numbers[line] = number }
  for line in target.split('\n') {
    number = line_numbers.get(line) else {
      steps.push(:insert(line))
      continue
    }

    if steps.last() is some(:reuse(start, end)) and end == number {
      steps[steps.size - 1] = :reuse(start, end + 1)
    } else {
      steps.push(:reuse(number, number + 1))
    }
  }

  bytes.encode(steps)
}

pub fn apply_delta(base: Str, delta: [u8]) -> Text {
  steps = bytes.try_decode<List<Step>>(delta) else panic("the delta came from make_delta")
  lines = base.split('\n').list()
  parts: List<Text> = steps.map(step => match step {
    :reuse(start, end) => lines[start..end].join("\n")
    :insert(line) => line
  })

  parts.join("\n")
}
