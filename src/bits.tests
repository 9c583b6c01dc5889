fn plain_bits(bytes: [u8]) -> List<Int> {
  List.filled_by(bytes.size * 8, at => Int((bytes[at / 8] >> (at % 8)) & 1))
}

test "a number reads back at every offset and width, and leaves its neighbors alone" {
  for width in 0..=window {
    for at in 0..16 {
      var bytes = List.filled(9 + padding, u8(0))
      put(edit bytes, at, (1 << width) - 1)
      expect get(bytes, at, width) == (1 << width) - 1
      expect plain_bits(bytes) == List.filled_by(bytes.size * 8, i => Int(at <= i < at + width))
    }
  }
}

test "bits past the end read as 0" { expect get([255], 4, 40) == 15 and get([], 99, 8) == 0 }

test "the scans agree with going bit by bit" (bytes: List<u8>, start: u8, cut: u8) {
  plain = plain_bits(bytes)
  to = max(plain.size - Int(cut % 16), 0)
  from = min(Int(start % 16), to)
  offsets = List.filled_by(to - from, i => from + i)
  ones = offsets.filter(at => plain[at] == 1)
  zeros = offsets.filter(at => plain[at] == 0)
  expect count_ones(bytes, from, to) == ones.size
  expect find_one(bytes, from, to) == ones.first()
  for skipped in 0..=zeros.size {
    expect find_zero(bytes, from, to, skipped) == zeros.get(skipped)
  }
}

test "the scans cross several windows" {
  expect find_one(List.filled(30, u8(0)) + [4], 3, 248) == 242
  expect find_zero(List.filled(30, u8(255)) + [0b1101_1011], 3, 248, 1) == 245
  expect count_ones(List.filled(30, u8(255)), 3, 239) == 236
}

type Field = (u64, Width)

test "a writer's numbers read back, and the bits before them stay" (
  start: u8,
  fields: List<Field>,
) {
  var bytes = List.filled(32 + 7 * fields.size + padding, u8(255))
  var writer = Writer.at(bytes, start), at: Size = start
  for (n, width) in fields { writer.put(edit bytes, n & mask(width), width) }
  for (n, width) in fields {
    expect u64(get(bytes, at, width)) == n & mask(width)
    at += width
  }

  expect writer.offset() == at and count_ones(bytes, 0, start) == start
}
