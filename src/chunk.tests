fn frame_of(base: Position, positions: [Position]) -> Frame {
  Frame { base, last: positions[positions.size - 1], size: positions.size }
}

fn written(at: Size, frame: Frame, positions: [Position]) -> List<u8> {
  var bytes = List.filled((at + frame.bit_size()).ceil_div(8) + bits.padding, u8(0))
  write(edit bytes, at, frame, positions)
  bytes
}

test "Elias-Fano, worked by hand" {
  // Three distances in a span of 30 have 3 low bits each: 2, 1 and 4. Their high bits are 0, 1 and
  // 3, so the marks are at 0, 2 and 5.
  positions: List<Position> = [102, 109, 128, 130]
  frame = frame_of(100, positions)
  expect frame.shape().coding is :elias_fano and frame.bit_size() == 15
  expect written(0, frame, positions).load_le16(0) == 0b100101_100_001_010
}

test "a dense chunk is a bitmap, and a full or a single one takes no room" {
  dense: List<Position> = [10, 12, 13, 15, 16]
  expect frame_of(10, dense).shape().coding is :bitmap
  expect written(0, frame_of(10, dense), dense)[0] == 0b101101
  expect frame_of(10, [10, 11, 12]).bit_size() == 0 and frame_of(10, [999]).bit_size() == 0
}

// Steps through the chunk, and jumps from its start and from each position to each later target.
fn check(base: Position, positions: [Position], targets: [Position]) {
  frame = frame_of(base, positions)
  var bytes = written(3, frame, positions)

  // The neighbors' bits are all set, so that reading any of them would show.
  expect bits.count_ones(bytes, 3 + frame.bit_size(), bytes.size * 8) == 0
  bytes[0] |= 0b111
  for at in 3 + frame.bit_size()..bytes.size * 8 { bytes[at / 8] |= u8(1) << (at % 8) }

  expect holds(bytes, 3, frame, positions)

  var reader = open(bytes, 3, frame, 0)
  for index, position in positions {
    expect (reader.index, reader.position) == (index, position)
    for target in targets {
      if target > frame.last { continue }
      wanted = positions.count(each => each < target)
      var jumper = copy reader
      if index == 0 {
        jumper = open(bytes, 3, frame, target)
      } else if target > position {
        jumper.jump(bytes, target)
      } else {
        continue
      }

      expect (jumper.index, jumper.position) == (wanted, positions[wanted])
    }

    if position < frame.last { reader.step(bytes) }
  }
}

test "every chunk within nine positions, at three spacings" {
  for spacing in [1, 2, 5] {
    targets: List<Position> = List.filled_by(9 * spacing + 7, at => at)
    for set in 1..1 << 9 {
      var positions = List<Position>()
      for bit in 0..9 {
        if (set >> bit) & 1 == 1 { positions.push(7 + bit * spacing) }
      }

      check(7, positions, targets)
    }
  }
}

type Scale = Int where 0 <= it <= 32

test "chunks of any density read back" (first: u8, gaps: List<u8>, scale: Scale) {
  var positions: List<Position> = [first], targets = List<Position>()
  for gap in gaps.first_items(max_size - 1) {
    next = positions[positions.size - 1] + 1 + (Int(gap) << scale)
    positions.push(next)
    targets.extend([next - 1, next, next + 1])
  }

  check(0, positions, targets)
}

test "the largest chunk, and the largest positions" {
  step = each(1, 2, 3, 100, 1 << 38)
  positions: List<Position> =
    List.filled_by(max_size, i => position_limit - 1 - (max_size - 1 - i) * step)
  check(each(0, positions[0]), positions, [positions[1], positions[300] + 1, position_limit - 1])
  check(0, [0, position_limit - 1], [1, position_limit - 2])
}

test "marks that are missing are refused" {
  expect open([0, 0], 0, Frame { base: 100, last: 130, size: 4 }, each(0, 120)) fails Damaged {}
}

// The spans are on each side of where the low bits get wider, and where a float rounds them.
test "a lane works out the same size as a frame does" {
  for stored in 0..max_size {
    for shift in 0..29 {
      for nudge in [-33, -2, -1, 0, 1, 2, stored / 2] {
        span = (max(stored, 1) << shift) + nudge
        if not (stored <= span <= 1 << 29) { continue }
        frame = Frame { base: 0, last: span, size: stored + 1 }
        expect narrow_bit_size(i32(span), i32(stored)) == frame.bit_size()
      }
    }
  }
}
