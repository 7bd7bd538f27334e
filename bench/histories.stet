// Made-up histories. Each draft replaces one of the blocks of the draft before it, and a delta
// holds the blocks that differ.
import deltabase { Item, Sketch }
import random

pub const block_size = 32

pub data Corpus { items: List<Item> = [], blocks: List<List<u32>> = [], sketching: Duration = 0s }

pub fn Corpus.add_history(edit self, drafts: Size, block_count: Size, edit rng: random.Rng) {
  var content = rng.bytes(block_count * block_size)
  var blocks = List.filled_by(block_count, _ => u32.wrap(rng.next()))
  for _ in 0..drafts {
    at = rng.below(block_count)
    blocks[at] = u32.wrap(rng.next())
    content[at * block_size..(at + 1) * block_size].copy_from(rng.bytes(block_size))

    start = Clock.monotonic()
    sketch = Sketch.of(content)
    @sketching += Clock.monotonic() - start
    @items.push(Item { name: "{@items.size}", size: content.size, sketch })
    @blocks.push(blocks)
  }
}

pub fn Corpus.delta_size(self, base: Str, target: Str) -> Size {
  (from, to) = (@blocks[number(base)], @blocks[number(target)])
  var changed = 0
  for at in 0..to.size { changed += Int(from[at] != to[at]) }
  changed * block_size
}

pub fn number(text: [u8]) -> Size {
  Size.of(text.to_int() else -1) else panic("expected a number")
}
