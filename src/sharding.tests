import random

type Small = Int where 1 <= it <= 40

// Each spelling is its own word here. The plain way collects each one's positions in a list.
fn check(runs: [List<Text>], limits: Limits) {
  scans = runs.map(texts => scanning.scan_of(texts))
  var positions = Map<List<u8>, List<Position>>(), universe = 0
  for scan in scans {
    for index in 0..scan.tokens.packed.size {
      spelling = scanning.piece(scan.spellings, scan.tokens.get(index).spelling)
      positions.get_or_insert(copy spelling, []).push(universe)
      universe += 1
    }
  }

  spellings = positions.keys()
  var sharding = Sharding.new(positions.map((_, places) => places.size), limits)
  for scan in scans {
    pieces = scan.spellings.numbering.pieces
    sharding.add(scan.tokens, List.filled_by(pieces.count(), number => {
      u32(spellings.find_where(each => each == pieces.get(number)) else panic("it was met"))
    }))
  }

  shards = List.filled_by(sharding.shards.size, number => sharding.encode(number))
  expected = positions.map((_, places) => postings.encode(places, universe))
  expect shards.flat_map(lists => lists.bytes) == expected.flatten()
  expect shards.flat_map(lists => lists.sizes) == expected.map(list => list.size)
}

test "the lists are those that collecting positions gives" (
  seed: u32,
  stretch_size: Small,
  shard_words: Small,
  least_shard_size: Small,
) {
  var rng = random.new(seed)
  runs = List.filled_by(rng.below(4), _ => List.filled_by(rng.below(3), _ => {
    List.filled_by(rng.below(200), _ => "w{rng.below(1 + rng.below(50))} ").join("")
  }))

  check(runs, Limits { stretch_size, shard_words, least_shard_size })
}

test "whole stretches, and tokens that were kept aside" {
  gaps = List.filled_by(2500, n => n.to_radix(2).replace("0", ".").replace("1", "-"))
  check([["a b a c ".repeat(17_000), gaps.join("a d")], ["d a"]], Limits {})
}
