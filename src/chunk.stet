// One chunk of a list of positions, in whichever of three codings is smallest.
//
// The skip table holds each chunk's Frame, and the coding follows from that. The frame has the last
// position, so the chunk only stores the others, as distances from the frame's base:
//
//   run         Nothing. The chunk has one position, or every one that its frame allows.
//   bitmap      A mark, which is a 1 bit, at each distance.
//   elias_fano  The low bits of each distance, side by side. Then a mark for each, with as many
//               0 bits before it in all as the distance's remaining high bits count.
import cursor/low_bits { number_at }
import ./bits { ones_before }

part proofs/chunk

// A list can't hold more items than this, so no shelf has more words.
pub const position_limit = 1 << 48

// A jump scans the marks of one chunk, so this bounds its work.
pub const max_size = 512

pub type Position = Int where 0 <= it < position_limit
pub type ChunkSize = Int where 1 <= it <= max_size

// A chunk has `size` positions, from `base` on, and the largest is `last`.
pub data Frame { base: Position, last: Position, size: ChunkSize } where size <= last - base + 1

// The bytes aren't what an index holds.
pub data Damaged {}

type Coding = run | bitmap | elias_fano

type Shape { coding: Coding, low_width: bits.Width, low_bits: Size, mark_bits: Size }

// Whether a shape has just the room that a frame's positions need.
spec fn Shape.suits(self, frame: Frame) -> Bool {
  stored = frame.size - 1
  span = frame.last - frame.base
  match @coding {
    :run => (stored == 0 or stored == span) and @low_bits == 0 and @mark_bits == 0
    :bitmap => stored > 0 and @low_width == 0 and @low_bits == 0 and @mark_bits == span
    :elias_fano => stored > 0
      and @low_width <= 48
      and @low_bits == stored * @low_width
      and @mark_bits == stored + ((span - 1) >> @low_width)
  }
}

inline fn Frame.shape(self) -> Shape {
  claim result.suits(self)

  stored = @size - 1
  span = @last - @base
  if stored == 0 or stored == span {
    return Shape { coding: :run, low_width: 0, low_bits: 0, mark_bits: 0 }
  }

  // This is log2(span / stored), rounded down, without a division.
  estimate = bits.width_of(span) - bits.width_of(stored)
  low_width = estimate - Int((span >> estimate) < stored)
  low_bits = stored * low_width
  mark_bits = stored + ((span - 1) >> low_width)
  if span <= low_bits + mark_bits {
    Shape { coding: :bitmap, low_width: 0, low_bits: 0, mark_bits: span }
  } else {
    Shape { coding: :elias_fano, low_width, low_bits, mark_bits }
  }
}

// Returns the number of bits that the chunk takes.
pub inline fn Frame.bit_size(self) -> Size {
  shape = @shape()
  shape.low_bits + shape.mark_bits
}

// Returns the `bit_size` of a frame with this span that stores this many positions, in steps that a
// vector's lanes can take. Nothing overflows if the span is from `stored` up to 2^29.
pub inline fn narrow_bit_size(span: i32, stored: i32) -> i32 {
  // A float's exponent is its logarithm. Rounding may leave this estimate 1 too high.
  estimate = (i32.wrap(F32(span).bits() -% F32(stored).bits()) >> 23) & 31
  low_width = (estimate -% i32((span >> estimate) < stored)) & 31
  elias_fano = (stored *% low_width) +% stored +% ((span -% 1) >> low_width)
  if (stored == 0) | (stored == span) { 0 } else { min(span, elias_fano) }
}

// The format at the top of this file, for claims: the chunk's position that has this index.
pub spec fn position_at(bytes: [u8], start: Int, frame: Frame, index: Int) -> Int {
  opaque

  shape = frame.shape()
  marks = start + shape.low_bits
  mark = bits.one_at(bytes, ones_before(bytes, marks) + index) - marks
  low = number_at(bytes, start + index * shape.low_width, shape.low_width)
  if index == frame.size - 1 { return frame.last }
  match shape.coding {
    :run => frame.base + index
    :bitmap => frame.base + mark
    :elias_fano => frame.base + ((mark - index) << shape.low_width) + low
  }
}

// Whether the chunk has a mark for each position that it stores, and no others.
pub spec fn has_its_marks(bytes: [u8], start: Int, frame: Frame) -> Bool {
  shape = frame.shape()
  marks = start + shape.low_bits
  shape.coding is :run
    or ones_before(bytes, marks + shape.mark_bits) == ones_before(bytes, marks) + frame.size - 1
}

// Whether the chunk has its marks, and its positions rise from its base.
pub spec fn is_sound(bytes: [u8], start: Int, frame: Frame) -> Bool {
  opaque

  has_its_marks(bytes, start, frame)
    and position_at(bytes, start, frame, 0) >= frame.base
    and every j in 0..frame.size {
      every i in 0..j {
        position_at(bytes, start, frame, i) < position_at(bytes, start, frame, j)
      }
    }
}

// Writes the frame's rising positions at a bit offset, after which all the bytes are still 0.
pub fn write(edit bytes: [u8], at: Size, frame: Frame, positions: [Position]) {
  require positions.size == frame.size

  shape = frame.shape()
  if shape.coding is :run { return }
  (stored, base, low_width) = (positions[..frame.size - 1], frame.base, shape.low_width)
  if low_width > 0 {
    var lows = bits.Writer.at(bytes, at)
    for position in stored {
      lows.put(edit bytes, u64.wrap(position - base) & bits.mask(low_width), low_width)
    }
  }

  // The word of marks that's being filled stays in a register, and is stored after each mark.
  spacing = Int(shape.coding is :elias_fano)
  var marks: Size = at + shape.low_bits
  var word_at = marks / 64 * 8, word = bytes.load_le64(word_at)
  for position in stored {
    mark = marks + ((position - base) >> low_width)
    byte_at = (mark >> 6) * 8
    word = (word & (u64(0) -% u64(byte_at == word_at))) | (u64(1) << (mark & 63))
    bytes.store_le64(byte_at, word)
    word_at = byte_at
    marks += spacing
  }
}

pub spec fn unpadded(bytes: [u8]) -> [u8] { bytes[..max(bytes.size - bits.padding, 0)] }

// Whether the chunk has its marks, and the format gives just these positions.
pub spec fn decodes_to(bytes: [u8], start: Int, frame: Frame, positions: [Int]) -> Bool {
  positions.size == frame.size
    and has_its_marks(bytes, start, frame)
    and every index, position in positions { position == position_at(bytes, start, frame, index) }
}

// Whether the chunk at a bit offset decodes to just these positions. The bytes need their padding.
pub fn holds(bytes: [u8], at: Size, frame: Frame, positions: [Position]) -> Bool {
  spec list = unpadded(bytes)
  proved require at + frame.bit_size() <= 8 * list.size
  claim if result { decodes_to(list, at, frame, positions) }

  if positions.size != frame.size or positions[frame.size - 1] != frame.last { return false }
  shape = frame.shape()
  (stored, base, low_width) = (positions[..frame.size - 1], frame.base, shape.low_width)
  proof { unfold position_at(list, at, frame, frame.size - 1) }
  if shape.coding is :run {
    for index, position in stored {
      invariant every i in 0..index { stored[i] == position_at(list, at, frame, i) }

      if position != base + index { return false }
      proof { unfold position_at(list, at, frame, index) }
    }

    return true
  }

  spacing = Int(shape.coding is :elias_fano)
  marks_at = at + shape.low_bits
  var index: Size = 0
  for scanned in 0..shape.mark_bits by bits.window {
    invariant index <= stored.size
    invariant every i in 0..index { stored[i] == position_at(list, at, frame, i) }
    invariant ones_before(list, marks_at + scanned) == ones_before(list, marks_at) + index

    width = min(bits.window, shape.mark_bits - scanned)
    marks = bits.get(bytes, marks_at + scanned, width)
    proof bits.word_has_ones(list, marks_at + scanned, width, u64(marks))
    marked = stored.slice(index, index + marks.count_ones()) else return false
    zeros = scanned - index * spacing
    if not are_marked(
      marked,
      base,
      u64(marks),
      zeros,
      spacing,
      bytes,
      at + index * low_width,
      low_width,
    ) {
      return false
    }

    prove every k in 0..marked.size {
      stored[index + k] == position_at(list, at, frame, index + k)
    } by {
      marked_as_read(bytes, at, frame, scanned, width, u64(marks), index, k, marked[k])
    }

    index += marked.size
  }

  index == stored.size
}

// Whether a window of marks, and the low bits from `low_at` on, give these positions. `zeros` is
// what the marks before the window add to the high bits.
inline fn are_marked(
  positions: [Position],
  base: Position,
  marks: u64,
  zeros: Int,
  spacing: Int,
  bytes: [u8],
  low_at: Size,
  low_width: bits.Width,
) -> Bool {
  proved require 0 <= spacing <= 1
  claim if result {
    every k, position in positions {
      u64.wrap(position - base) == distance_of(marks, zeros, spacing, bytes, low_at, low_width, k)
    }
  }

  var left = marks, high = u64.wrap(zeros), at = low_at, differences = u64(0)
  for index, position in positions {
    invariant left == bits.cleared(marks, index) and at == low_at + index * low_width
    invariant high == u64.wrap(zeros - index * spacing)

    low = (bytes.load_le64(at >> 3) >> (at & 7)) & bits.mask(low_width)
    proof load_is_number(bytes, at, low_width)
    distance = ((high +% u64(left.trailing_zeros())) <<% low_width) | low
    prove distance == distance_of(marks, zeros, spacing, bytes, low_at, low_width, index)
    proof no_difference(differences, distance, u64.wrap(position - base))
    differences |= distance ^ u64.wrap(position - base)
    left &= left -% 1
    high -%= u64.wrap(spacing)
    at += low_width
  }

  differences == 0
}

// Moves forward through a chunk without unpacking it.
pub type Reader {
  pub readonly frame: Frame,
  pub readonly position: Position,
  pub readonly index: Int,   // how many of the chunk's positions are before this one
  pub readonly start: Size,  // the chunk's bit offset
  shape: Shape,
  scanned: Size,  // how many bits of the marks are behind the reader
}
  claim @shape == @frame.shape()

// The reader's chunk's position that has this index.
spec fn Reader.at(self, bytes: [u8], index: Int) -> Int {
  position_at(bytes, @start, @frame, index)
}

// Whether the chunk is sound, and the next mark is that of the position after `index`.
spec fn Reader.can_read_next(self, bytes: [u8]) -> Bool {
  marks = @start + @shape.low_bits
  is_sound(bytes, @start, @frame)
    and -1 <= @index < @frame.size - 1
    and (@index == @frame.size - 2
      or @shape.coding is :run
      or ones_before(bytes, marks + @scanned) == ones_before(bytes, marks) + @index + 1)
}

// Whether the chunk is sound, and the reader is at its position that has the reader's index.
pub spec fn Reader.is_in_step(self, bytes: [u8]) -> Bool {
  opaque

  marks = @start + @shape.low_bits
  is_sound(bytes, @start, @frame)
    and 0 <= @index < @frame.size
    and @position == @at(bytes, @index)
    and (@index == @frame.size - 1
      or @shape.coding is :run
      or ones_before(bytes, marks + @scanned) == ones_before(bytes, marks) + @index + 1
        and ones_before(bytes, marks + @scanned - 1) == ones_before(bytes, marks) + @index)
}

// Whether the reader is in step, and has passed no position that's at or beyond the target.
pub spec fn Reader.skipped_nothing(self, bytes: [u8], target: Int) -> Bool {
  @is_in_step(bytes) and (@index == 0 or @at(bytes, @index - 1) < target)
}

spec fn Reader.is_new(self) -> Bool { @index == -1 and @scanned == 0 and @position == @frame.base }

// Returns a reader at the chunk's first position that's at or beyond the target.
pub fn open(bytes: [u8], start: Size, frame: Frame, target: Int) -> Reader fails Damaged {
  require target <= frame.last
  claim if succeeds {
    result.position >= target and result.start == start and result.frame == frame
  }

  claim if is_sound(bytes, start, frame) { succeeds and result.skipped_nothing(bytes, target) }

  var reader = Reader {
    frame,
    position: frame.base,
    index: -1,
    start,
    shape: frame.shape(),
    scanned: 0,
  }

  reader.jump(bytes, max(target, frame.base))
  reader
}

// Moves to the next position.
pub inline fn Reader.step(edit self, bytes: [u8]) fails Damaged {
  require @position < @frame.last
  claim @position >= old @position and @start == old @start and @frame == old @frame
  claim if succeeds { @position > old @position }
  claim if (old self).is_in_step(bytes) {
    succeeds and @is_in_step(bytes) and @index == old @index + 1
  }

  @read_next(bytes, at_least: @position + 1)
}

// Moves to the first position that's at or beyond the target.
pub fn Reader.jump(edit self, bytes: [u8], target: Position) fails Damaged {
  spec is_ready =
    (old self).is_in_step(bytes) or (old self).is_new() and is_sound(bytes, old @start, old @frame)
  require @position <= target <= @frame.last, @index < 0 or @position < target
  claim @position >= old @position and @start == old @start and @frame == old @frame
  claim if succeeds { @position >= target }
  claim if is_ready { succeeds and @skipped_nothing(bytes, target) }

  @skip_toward(bytes, target)
  @read_next(bytes, at_least: @position)
  while @position < target {
    invariant if is_ready { @skipped_nothing(bytes, target) }

    @step(bytes)
  }
}

// Passes the positions that can be seen to be short of the target without reading their low bits.
inline fn Reader.skip_toward(edit self, bytes: [u8], target: Position) fails Damaged {
  spec is_ready =
    (old self).is_in_step(bytes) or (old self).is_new() and is_sound(bytes, old @start, old @frame)
  proved require @position <= target <= @frame.last, @index < 0 or @position < target
  claim @position == old @position and @start == old @start and @frame == old @frame
  claim if is_ready { succeeds and @can_read_next(bytes) and @index >= old @index }
  claim if is_ready and @index >= 0 { @at(bytes, @index) < target }

  distance = target - @frame.base
  marks = @start + @shape.low_bits
  proof if is_ready { has_room_to_skip(self, bytes, target) }
  if target == @frame.last or @frame.size == 1 {
    @index = @frame.size - 2
    return
  }

  match @shape.coding {
    :run => @index = distance - 1
    :bitmap => {
      @index += bits.count_ones(bytes, marks + @scanned, marks + distance)
      @scanned = distance
    }
    :elias_fano => {
      // Every mark before the zero that completes the target's high bits is too small.
      high = distance >> @shape.low_width
      zeros_left = high - (@scanned - (@index + 1))
      if zeros_left > 0 {
        end = marks + @shape.mark_bits
        zero = bits.find_zero(bytes, marks + @scanned, end, zeros_left - 1) else fail Damaged {}
        @scanned = zero + 1 - marks
        @index = @scanned - high - 1
        proof if is_ready and @index >= 0 {
          is_short(bytes, @start, @frame, @index, zero, distance)
        }
      }
    }
  }

  proof if is_ready and @index >= 0 and @index < @frame.size - 1 {
    read_as(bytes, @start, @frame, @index)
  }
}

inline fn Reader.read_next(edit self, bytes: [u8], at_least: Int) fails Damaged {
  spec is_ready = (old self).can_read_next(bytes)
  claim @start == old @start and @frame == old @frame
  claim @position == old @position or @position >= min(at_least, @frame.last)
  claim if succeeds { @position >= min(at_least, @frame.last) }
  claim if is_ready and (old self).at(bytes, old @index + 1) >= at_least {
    succeeds and @is_in_step(bytes) and @index == old @index + 1
  }

  @index += 1
  proof if is_ready { read_as(bytes, @start, @frame, @index) }
  if @index >= @frame.size { fail Damaged {} }
  if @index == @frame.size - 1 {
    @position = @frame.last
    return
  }

  var distance = @index
  if @shape.coding is not :run {
    marks = @start + @shape.low_bits
    mark = bits.find_one(bytes, marks + @scanned, marks + @shape.mark_bits) else fail Damaged {}
    prove if is_ready {
      mark == bits.one_at(bytes, ones_before(bytes, marks) + @index)
    }

    @scanned = mark + 1 - marks
    distance = mark - marks
    if @shape.coding is :elias_fano {
      low = bits.get(bytes, @start + @index * @shape.low_width, @shape.low_width)
      proof if is_ready { low_bits_add(distance - @index, low, @shape.low_width) }
      distance = ((distance - @index) << @shape.low_width) | low
    }
  }

  position = @frame.base + distance
  if position < at_least or position >= @frame.last { fail Damaged {} }
  @position = position
}
