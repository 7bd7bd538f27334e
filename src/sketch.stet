// A small summary of an item's content, from which its likeness to another item can be estimated.
//
// This is MinHash with one hash function. Every run of 16 bytes is hashed into one of the bins, and
// each bin keeps its smallest hash. Two items agree on a bin about as often as a run that's in
// either of them is in both.
import bytes { Bytes }
import splitmix

const bin_bits = 7
pub const bin_count = 1 << bin_bits
pub const empty_bin: u32 = 0xffff_ffff

// Each byte shifts the rolling hash by this many bits, so after 16 more it has no effect.
const shift_per_byte = 4
const byte_hashes: List<u64> = List.filled_by(256, byte => splitmix.mix(u64(byte) + 1))

pub type Sketch { bins: [u32; bin_count], rolling_hash: u64 }

// Sketches are saved, so a change to the hashing would make old items look unlike new ones.
pub Sketch is Bytes

// Returns the sketch of an empty item, for content that will be added in pieces.
pub fn Sketch.new() -> Sketch { Sketch { bins: [empty_bin; bin_count], rolling_hash: 0 } }

pub fn Sketch.of(content: [u8]) -> Sketch {
  var sketch = Sketch.new()
  sketch.add(content)
  sketch
}

// Adds the next piece of the content. It makes no difference where the content was cut.
pub fn Sketch.add(edit self, piece: [u8]) {
  var rolling = @rolling_hash
  for byte in piece {
    rolling = (rolling <<% shift_per_byte) +% byte_hashes[byte]
    hash = (rolling ^ (rolling >> 32)) *% splitmix.increment
    bin = hash >> (64 - bin_bits)
    value = u32.wrap(hash >> (32 - bin_bits))
    if value < @bins[bin] { @bins[bin] = value }
  }

  @rolling_hash = rolling
}

internal fn Sketch.bin(self, at: Size) -> u32 { @bins[at] }

// Estimates the share of content that two items have in common, from 0 to 1. An empty item has
// nothing in common with any other.
pub simd fn Sketch.similarity(self, other: Sketch) -> F64 {
  var shared: u32 = 0, used: u32 = 0
  for bin in 0..bin_count {
    is_used = min(@bins[bin], other.bins[bin]) != empty_bin
    used += u32(is_used)
    shared += u32(is_used & (@bins[bin] == other.bins[bin]))
  }

  if used == 0 { 0.0 } else { F64(shared) / F64(used) }
}
