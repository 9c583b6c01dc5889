import random

const entry = 50

fn from_gaps(gaps: [Int]) -> List<Position> {
  var positions = List<Position>(), at = -1
  for gap in gaps {
    at += gap
    positions.push(at)
  }

  positions
}

fn cost(positions: [Position], ends: [Size]) -> Int {
  var total = 0, start: Size = 0
  for end in ends {
    total += entry + frame(positions, start, end).bit_size()
    start = end
  }

  total
}

test "short lists" {
  expect chunk_ends([], entry) == []
  expect chunk_ends([5], entry) == [1]
}

test "a burst gets a chunk of its own" {
  gaps = List.filled(64, 5000) + List.filled(96, 2) + List.filled(70, 5000)
  expect chunk_ends(from_gaps(gaps), entry) == [64, 160, 230]
}

test "an even list is cut only because chunks have a largest size" {
  ends = chunk_ends(from_gaps(List.filled(2 * chunk.max_size, 1)), entry)
  expect ends == [chunk.max_size, 2 * chunk.max_size]
}

type Stretch = Int where 0 <= it <= 14

test "no other choice of cuts on the grid is smaller" (stretches: [Stretch; 6]) {
  positions = from_gaps(List.filled_by(6 * grid - 3, i => 1 << stretches[i / grid]))
  costs = List.filled_by(1 << 5, choice => {
    var ends = List<Size>()
    for cut in 0..5 {
      if (choice >> cut) & 1 == 1 { ends.push((cut + 1) * grid) }
    }

    ends.push(positions.size)
    cost(positions, ends)
  })

  expect costs.min() == cost(positions, chunk_ends(positions, entry))
}

type GapBits = Int where 0 <= it <= 21

test "the lanes choose the same cuts as the plain search" (
  stretches: List<(u8, GapBits)>,
  seed: u32,
  entry_bits: u8,
) {
  var rng = random.new(seed), gaps = List<Int>()
  for (size, gap_bits) in stretches.first_items(12) {
    for _ in 0..size { gaps.push(1 + rng.below(1 << gap_bits)) }
  }

  positions = from_gaps(gaps)
  expect chunk_ends(positions, entry_bits) == plain_chunk_ends(positions, entry_bits)
}

test "lists that end on either side of what a lane can hold" {
  last = narrow_limit + each(-1, 0)
  step = each(1, 3, 500_000)
  positions: List<Position> = List.filled_by(1025, i => last - (1024 - i) * step)
  expect chunk_ends(positions, entry) == plain_chunk_ends(positions, entry)
}
