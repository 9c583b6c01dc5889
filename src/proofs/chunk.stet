// Lemmas for the claims in chunk.stet.
part of chunk

// Says where a position's mark is, and what the position is made of.
proof fn read_as(bytes: [u8], start: Int, frame: Frame, index: Int) {
  spec shape = frame.shape()
  spec marks = start + shape.low_bits
  spec rank = ones_before(bytes, marks) + index
  spec mark = bits.one_at(bytes, rank)
  spec position = position_at(bytes, start, frame, index)

  require is_sound(bytes, start, frame), 0 <= index < frame.size

  claim has_its_marks(bytes, start, frame)
  claim frame.base <= position <= frame.last, (position == frame.last) == (index == frame.size - 1)
  claim if index < frame.size - 1 {
    match shape.coding {
      :run => position == frame.base + index
      :bitmap => position == frame.base + mark - marks
      :elias_fano => position
        == frame.base
          + ((mark - marks - index) << shape.low_width)
          + number_at(bytes, start + index * shape.low_width, shape.low_width)
    }
  }

  claim if index < frame.size - 1 and shape.coding is not :run {
    marks + index <= mark < marks + shape.mark_bits
      and ones_before(bytes, mark) == rank
      and ones_before(bytes, mark + 1) == rank + 1
  }

  unfold position_at(bytes, start, frame, frame.size - 1)
  if index < frame.size - 1 and shape.coding is not :run {
    bits.one_is_found(bytes, rank, marks, marks + shape.mark_bits)
  }
}

pub proof fn positions_rise(bytes: [u8], start: Int, frame: Frame, i: Int, j: Int) {
  require is_sound(bytes, start, frame), 0 <= i < j < frame.size

  about position_at(bytes, start, frame, i), position_at(bytes, start, frame, j)
  claim position_at(bytes, start, frame, i) < position_at(bytes, start, frame, j)
}

proof fn low_bits_add(high: Int, low: Int, width: Int) {
  require 0 <= high, 0 <= width <= 48, 0 <= low < 1 << width
  claim (high << width) | low == (high << width) + low
}

proof fn has_room_to_skip(reader: Reader, bytes: [u8], target: Int) {
  spec marks = reader.start + reader.shape.low_bits
  spec distance = target - reader.frame.base

  require reader.is_in_step(bytes)
    or reader.is_new() and is_sound(bytes, reader.start, reader.frame)
  require reader.position <= target <= reader.frame.last,
    reader.index < 0 or reader.position < target

  claim reader.can_read_next(bytes) and has_its_marks(bytes, reader.start, reader.frame)
  claim reader.at(bytes, reader.frame.size - 1) == reader.frame.last
  claim if reader.index >= 0 { reader.at(bytes, reader.index) == reader.position }
  claim reader.index < 0 or reader.shape.coding is not :run or reader.index < distance
  claim if reader.shape.coding is not :run {
    ones_before(bytes, marks + reader.scanned) == ones_before(bytes, marks) + reader.index + 1
      and reader.scanned <= reader.shape.mark_bits
  }

  claim if reader.shape.coding is :bitmap { reader.scanned <= distance }
  claim if target < reader.frame.last {
    distance >> reader.shape.low_width
      <= (reader.frame.last - reader.frame.base - 1) >> reader.shape.low_width
  }

  read_as(bytes, reader.start, reader.frame, max(reader.index, 0))
}

// A position is short of a distance if its mark is before the zero that completes the distance's
// high bits.
proof fn is_short(bytes: [u8], start: Int, frame: Frame, index: Int, zero: Int, distance: Int) {
  spec shape = frame.shape()
  spec marks = start + shape.low_bits

  require is_sound(bytes, start, frame), shape.coding is :elias_fano, 0 <= index < frame.size - 1
  require ones_before(bytes, zero) == ones_before(bytes, marks) + index + 1
  require 0 <= distance, zero - marks - index == distance >> shape.low_width

  claim position_at(bytes, start, frame, index) < frame.base + distance

  read_as(bytes, start, frame, index)
  high = bits.one_at(bytes, ones_before(bytes, marks) + index) - marks - index
  prove high < distance >> shape.low_width
  high_bits_decide(
    high,
    number_at(bytes, start + index * shape.low_width, shape.low_width),
    shape.low_width,
    distance,
  )
}

proof fn high_bits_decide(high: Int, low: Int, width: Int, distance: Int) {
  require 0 <= width <= 48, 0 <= distance, 0 <= low < 1 << width, 0 <= high < distance >> width
  claim (high << width) + low < distance
}

proof fn load_is_number(bytes: [u8], at: Int, width: bits.Width) {
  require 0 <= at, (at >> 3) + 8 <= bytes.size
  claim (bytes.load_le64(at >> 3) >> (at & 7)) & bits.mask(width) == number_at(bytes, at, width)

  low_bits.load_matches(bytes, at >> 3)
  low_bits.number_is_in_word(bytes, 8 * (at >> 3), at & 7, width)
}

// The distance that `are_marked` works out from the mark that has `k` others before it in a window.
spec fn distance_of(
  marks: u64,
  zeros: Int,
  spacing: Int,
  bytes: [u8],
  low_at: Int,
  low_width: bits.Width,
  k: Int,
) -> u64 {
  opaque

  high = u64.wrap(zeros - k * spacing) +% u64(bits.cleared(marks, k).trailing_zeros())
  (high <<% low_width) | u64.wrap(number_at(bytes, low_at + k * low_width, low_width))
}

proof fn marked_as_read(
  bytes: [u8],
  start: Int,
  frame: Frame,
  scanned: Int,
  width: Int,
  marks: u64,
  index: Int,
  k: Int,
  position: Position,
) {
  spec list = unpadded(bytes)
  spec shape = frame.shape()
  spec (marks_at, low_width) = (start + shape.low_bits, shape.low_width)
  spec spacing = Int(shape.coding is :elias_fano)
  spec (zeros, low_at) = (scanned - index * spacing, start + index * low_width)

  require 0 <= start, marks_at + shape.mark_bits <= 8 * list.size, shape.coding is not :run
  require 0 <= scanned, 0 <= width <= bits.window, scanned + width <= shape.mark_bits
  require marks == number_at(list, marks_at + scanned, width)
  require ones_before(list, marks_at + scanned) == ones_before(list, marks_at) + index
  require 0 <= k < marks.count_ones(), index + k < frame.size - 1
  require u64.wrap(position - frame.base)
    == distance_of(marks, zeros, spacing, bytes, low_at, low_width, k)

  claim position == position_at(list, start, frame, index + k)

  bits.clearing_finds_one(list, marks_at + scanned, width, marks, k)
  offset = bits.cleared(marks, k).trailing_zeros()
  high = zeros - k * spacing + offset
  marks_are_few(frame, high)
  low_bits.slice_has_same_number(bytes, 0, list.size, start + (index + k) * low_width, low_width)
  low = number_at(list, start + (index + k) * low_width, low_width)
  prove u64.wrap(zeros - k * spacing) +% u64(offset) == high
  nothing_wraps(high, low, low_width)

  prove position - frame.base == (high << low_width) + low
}

proof fn marks_are_few(frame: Frame, high: Int) {
  spec shape = frame.shape()

  require shape.coding is not :run, 0 <= high < shape.mark_bits

  claim shape.low_width <= 48 and high << shape.low_width < 1 << 60
}

proof fn nothing_wraps(high: Int, low: Int, width: Int) {
  require 0 <= high < 1 << 60, 0 <= width <= 48, 0 <= low < 1 << width, high << width < 1 << 60
  claim (u64(high) <<% width) | u64.wrap(low) == (high << width) + low

  low_bits_add(high, low, width)
}

proof fn no_difference(earlier: u64, one: u64, other: u64) {
  claim (earlier | (one ^ other) == 0) == (earlier == 0 and one == other) by bits
}

// A frame with no room to spare has each position in it, whatever the bytes are.
pub proof fn run_decodes(bytes: [u8], start: Int, frame: Frame, positions: [Int]) {
  require positions.size == frame.size == frame.last - frame.base + 1
  require every index, position in positions { position == frame.base + index }
  claim decodes_to(bytes, start, frame, positions)
}
