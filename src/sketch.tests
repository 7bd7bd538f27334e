import random

fn noise(seed: Int, size: Size) -> List<u8> {
  var rng = random.new(seed)
  rng.bytes(size)
}

// The share of 16-byte runs that are in both, which is what a sketch estimates.
fn exact_similarity(a: [u8], b: [u8]) -> F64 {
  in_a = Set.of(List.filled_by(a.size - 15, at => copy a[at..at + 16]))
  in_b = Set.of(List.filled_by(b.size - 15, at => copy b[at..at + 16]))
  F64(in_a.intersection(in_b).size) / F64(in_a.union(in_b).size)
}

test "it doesn't matter how the content is cut into pieces" (pieces: List<List<u8>>) {
  var sketch = Sketch.new()
  for piece in pieces { sketch.add(piece) }
  expect sketch == Sketch.of(pieces.flat_map(piece => piece))
}

test "an item is fully like itself, unless it's empty" (content: List<u8>) {
  sketch = Sketch.of(content)
  expect sketch.similarity(sketch) == if content.is_empty() { 0.0 } else { 1.0 }
}

test "unrelated items have nothing in common" {
  size = each(20, 300, 50_000)
  expect Sketch.of(noise(1, size)).similarity(Sketch.of(noise(2, size))) == 0.0
}

test "the estimate is near the true share, even if the shared part has moved" {
  original = noise(1, 4_000)
  kept = each(400, 1_500, 3_000, 3_900)
  edited = noise(2, 4_000 - kept) + original[..kept]
  estimate = Sketch.of(original).similarity(Sketch.of(edited))

  // With 128 bins, this is at least three standard deviations.
  expect (estimate - exact_similarity(original, edited)).abs() < 0.135
}
