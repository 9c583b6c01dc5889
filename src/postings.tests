import random

// Some positions at one density. A list of these has the bursts and lulls of a word in a novel.
data Stretch { size: Int where 1 <= it <= 700, gap_bits: Int where 0 <= it <= 30 }
type Stretches = List<Stretch> where 1 <= it.size <= 6

fn positions_of(stretches: [Stretch], seed: u32) -> List<Position> {
  var rng = random.new(seed), positions = List<Position>(), at = -1
  for stretch in stretches {
    for _ in 0..stretch.size {
      at += 1 + rng.below(1 << stretch.gap_bits)
      positions.push(at)
    }
  }

  positions
}

pub fn encode(positions: [Position], universe: Count) -> List<u8> {
  var bytes = List<u8>()
  append(edit bytes, positions, universe)
  bytes
}

fn decode(bytes: [u8], universe: Count) -> List<Position> {
  var cursor = open(bytes, universe), positions = List<Position>()
  while cursor.position() != finished {
    expect cursor.rank() == positions.size
    positions.push(cursor.position())
    cursor.next()
  }

  positions
}

test "the format, worked by hand" {
  // The last position takes 7 bits. The distance 9, in a span of 100, has 6 low bits and one mark.
  expect encode([100], 101) == [1, 1, 100]
  expect encode([9, 100], 101) == [2, 1, 0b1_1100100, 0b01_00100]
}

test "a list decodes to the positions that went in" (stretches: Stretches, seed: u32, spare: u8) {
  positions = positions_of(stretches, seed)
  universe = positions[positions.size - 1] + 1 + spare
  expect decode(encode(positions, universe), universe) == positions
}

test "a full list has every position, wherever its last chunk ends" {
  size = each(1, 2, 511, 512, 513, 1024, 1025, 70_000)
  expect decode(full(size), size) == List<Position>.filled_by(size, position => position)
}

test "the smallest and the largest positions" {
  expect decode(encode([0], 1), 1) == [0]
  far: List<Position> =
    List.filled_by(1500, i => if i < 40 { i } else { position_limit - 1500 + i })
  expect decode(encode(far, position_limit), position_limit) == far
}

test "a jump lands on the first position at or beyond its target" (
  stretches: Stretches,
  seed: u32,
) {
  positions = positions_of(stretches, seed)
  universe = positions[positions.size - 1] + 1
  bytes = encode(positions, universe)
  var rng = random.new(seed)
  for longest in [2, 20, 300, 3000] {
    var cursor = open(bytes, universe), rank = 0
    while rank < positions.size {
      target = (positions.get(rank + rng.below(longest)) else universe) + rng.below(3) - 1
      cursor.seek(target)
      while rank < positions.size and positions[rank] < target { rank += 1 }
      if rng.below(4) == 0 {
        cursor.next()
        rank = min(rank + 1, positions.size)
      }

      expect (cursor.position(), cursor.rank()) == (positions.get(rank) else finished, rank)
    }
  }
}

test "a list of many chunks can be entered at each of them" {
  positions: List<Position> = List.filled_by(40 * 32, i => i / 32 * 1_000_000 + i % 32)
  bytes = encode(positions, 40_000_000)
  expect open(bytes, 40_000_000).table.chunks >= 40
  for rank, position in positions {
    var cursor = open(bytes, 40_000_000)
    cursor.seek(position)
    expect (cursor.position(), cursor.rank()) == (position, rank)
  }
}

test "a word that comes in bursts takes far less room than one that's spread out" {
  bursts: List<Position> = List.filled_by(2048, i => i / 256 * 131_072 + i % 256 * 3)
  even: List<Position> = List.filled_by(2048, i => i * 512)
  expect encode(bursts, 1 << 20).size * 2 < encode(even, 1 << 20).size
  expect encode(even, 1 << 20).size * 8 < 2048 * 12
}

// The file's checksum catches damage first. This is for a file that was forged to pass it.
test "a changed list is refused or still rises, and never panics" (seed: u32, at: u16, byte: u8) {
  positions = positions_of(
    [
      Stretch { size: 40, gap_bits: 9 },
      Stretch { size: 100, gap_bits: 1 },
      Stretch { size: 90, gap_bits: 0 },
      Stretch { size: 40, gap_bits: 6 },
    ],
    seed,
  )
  var bytes = encode(positions, 1 << 15)
  bytes[Int(at) % bytes.size] = byte
  for stride in [1, 7, 900] {
    var cursor = open(bytes, 1 << 15) catch _ { return }
    while cursor.position() != finished {
      target = cursor.position() + stride
      if stride == 1 {
        cursor.next() catch _ { break }
      } else {
        cursor.seek(target) catch _ { break }
      }

      expect cursor.position() >= target
    }
  }
}

test "a list that's cut short is refused" {
  bytes = encode(List.filled_by(600, i => i * i), 360_000)
  for size in 0..bytes.size { expect decode(bytes[..size], 360_000) fails Damaged {} }
}

test "reading back notices any changed bit, and any changed position" {
  gaps = List.filled(20, 300) + List.filled(60, 2) + List.filled(90, 1) + List.filled(20, 37)
  positions: List<Position> = List.filled_by(gaps.size, last => gaps[..last + 1].sum())
  good = encode(positions, 1 << 15) + List.filled(bits.padding, u8(0))
  expect decodes_to(good, 1 << 15, positions)

  // A chunk that takes no room has an offset that's never used, and the last byte has spare bits.
  for bit in 0..(good.size - bits.padding - 1) * 8 {
    var bad = copy good
    bad[bit / 8] ^= u8(1) << (bit % 8)
    if (decodes_to(bad, 1 << 15, positions) catch _ { false }) {
      expect decode(bad, 1 << 15) == positions
    }
  }

  for index in 0..positions.size {
    var other = copy positions
    other[index] += 1
    expect not decodes_to(good, 1 << 15, other)
  }

  expect not decodes_to(good, 1 << 15, positions[..positions.size - 1])
  expect not decodes_to(good, 1 << 15, positions + [9999])
}
