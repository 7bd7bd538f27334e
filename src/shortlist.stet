// Picks the few bases that are worth measuring for each item, from sketches alone.
//
// An item's closest matches make the smallest deltas, but in a long history they only allow long
// chains. So the items are also ranked, and part of each shortlist goes to hubs: items that outrank
// every closer match. Many items share a hub, and hubs have their own, so short chains exist too.
import splitmix
import ./forest { Item }
import ./sketch { bin_count, empty_bin }

// An item's sketch is compared with about this many others for each place on its shortlist.
const comparisons_per_base = 8

// A hub is only useful if it's at least this fraction as similar as the closest match.
const hub_similarity = 0.1

// Items whose sketches have the same value in one bin. The leader has the highest rank.
type Bucket { start: u32, size: u32, leader: u32 }

// `members` has each bucket's items in order. An item that shares its value with none has no
// bucket.
type Bin { members: List<u32>, bucket_of: List<Bucket> }

type Match { index: Size, similarity: F64 }

// Returns at most `limit` bases for each item, as indexes, with the most similar first. Heavier
// items are preferred as hubs.
pub fn likely_bases(items: [Item], weights: [Int], limit: Size) -> List<List<Size>> {
  claim result.size == items.size
  claim every bases in result { bases.size <= limit and bases.all_distinct(base => base) }

  ranks = List.filled_by(items.size, index => (weights[index], splitmix.mix(u64(index))))
  bins = List.filled_by(bin_count, bin => index_bin(items, ranks, bin))
  var seen_by = List.filled(items.size, -1)
  List.filled_by(items.size, target => {
    related = related_items(bins, target, limit * comparisons_per_base, edit seen_by)
    sketch = items[target].sketch
    var matches =
      related.map(index => Match { index, similarity: sketch.similarity(items[index].sketch) })

    // Sketches can't tell very close items apart, so the caller's order breaks ties.
    matches.sort_by(found => (-found.similarity, (found.index - target).abs(), found.index))
    pick(matches, ranks, target, limit)
  })
}

fn index_bin(items: [Item], ranks: [(Int, u64)], bin: Size) -> Bin {
  var values = List.filled_by(items.size, index => (items[index].sketch.bin(bin), u32(index)))
  values.retain(((value, _)) => value != empty_bin)
  values.sort_by_int(((value, _)) => value)

  var members = List<u32>()
  var bucket_of = List.filled(items.size, Bucket { start: 0, size: 0, leader: 0 })
  for run in values.chunks_by(((value, _)) => value) {
    if run.size == 1 { continue }
    (_, leader) = run.max_by(((_, index)) => ranks[index]) else panic("a run isn't empty")
    bucket = Bucket { start: u32(members.size), size: u32(run.size), leader }
    for (_, index) in run {
      members.push(index)
      bucket_of[index] = bucket
    }
  }

  Bin { members, bucket_of }
}

// Returns each of the target's buckets' leaders, and about `budget` other members. The smallest
// buckets go first, since rare content says most about which items are closely related.
fn related_items(bins: [Bin], target: Size, budget: Int, edit seen_by: [Int]) -> List<Size> {
  claim result.all_distinct(index => index)

  var shared = List<(Bucket, Size)>()
  for at, bin in bins {
    if bin.bucket_of[target].size > 0 { shared.push((bin.bucket_of[target], at)) }
  }

  shared.sort_by_int(((bucket, _)) => bucket.size)

  var related = List<Size>(), from_buckets = 0
  seen_by[target] = target
  for (bucket, at) in shared {
    invariant every index in related { index < seen_by.size and seen_by[index] == target }

    if from_buckets < budget {
      members = bins[at].members[bucket.start..Int(bucket.start) + bucket.size]
      for index in members_around(members, target, budget / 2) {
        if replace(edit seen_by[index], target) != target {
          related.push(index)
          from_buckets += 1
        }
      }
    }

    if replace(edit seen_by[bucket.leader], target) != target { related.push(bucket.leader) }
  }

  related
}

fn members_around(members: [u32], target: Size, reach: Int) -> [u32] {
  if members.size <= reach { return members }
  at = members.partition_point(index => index < target)
  members[max(0, at - reach)..min(members.size, at + reach + 1)]
}

// Gives up to half of the places to hubs, evenly spread from the farthest to the nearest, and the
// rest to the closest matches. The matches have to be sorted, closest first.
fn pick(matches: [Match], ranks: [(Int, u64)], target: Size, limit: Size) -> List<Size> {
  claim result.size <= limit
  claim if matches.all_distinct(found => found.index) { result.all_distinct(index => index) }

  if matches.size <= limit { return matches.map(found => found.index) }

  hub_places = limit / 2
  var hubs = List<Size>(), highest = ranks[target]
  for at, found in matches {
    if found.similarity < matches[0].similarity * hub_similarity { break }
    if ranks[found.index] <= highest { continue }
    highest = ranks[found.index]
    if at >= limit - hub_places { hubs.push(at) }
  }

  var picked = Set<Size>()
  count = min(hub_places, hubs.size)
  for step in 0..count { picked.add(hubs[hubs.size - 1 - step * hubs.size / count]) }
  for at in 0..limit {
    if picked.size < limit { picked.add(at) }
  }

  picked.keys().sorted().map(at => matches[at].index)
}
