// Ties the counting that's done on a word to the bits that it was loaded from.
part of bits

pub proof fn ones_rise(bytes: [u8], from: Int, to: Int) {
  require from <= to
  decreases to - from

  about ones_before(bytes, from), ones_before(bytes, to)
  claim 0 <= ones_before(bytes, to) - ones_before(bytes, from) <= to - from

  if from < to { ones_rise(bytes, from, to - 1) }
}

proof fn one_is_found_from(bytes: [u8], from: Int, rank: Int) {
  require ones_before(bytes, from) <= rank < ones_before(bytes, 8 * bytes.size)
  decreases 8 * bytes.size - from
  claim ones_before(bytes, one_from(bytes, from, rank)) == rank
  claim ones_before(bytes, one_from(bytes, from, rank) + 1) == rank + 1

  if from < 8 * bytes.size and ones_before(bytes, from + 1) <= rank {
    one_is_found_from(bytes, from + 1, rank)
  }
}

pub proof fn one_is_found(bytes: [u8], rank: Int, from: Int, to: Int) {
  require ones_before(bytes, from) <= rank < ones_before(bytes, to)
  claim from <= one_at(bytes, rank) < to
  claim ones_before(bytes, one_at(bytes, rank)) == rank
  claim ones_before(bytes, one_at(bytes, rank) + 1) == rank + 1

  one_is_found_from(bytes, 0, rank)
}

proof fn halving_drops_a_bit(word: u64) {
  claim word.count_ones() == Int(word & 1) + (word >> 1).count_ones() by bits
}

pub proof fn word_has_ones(bytes: [u8], at: Int, width: Int, word: u64) {
  require 0 <= at, 0 <= width <= window, word == number_at(bytes, at, width)
  decreases width
  claim word.count_ones() == ones_before(bytes, at + width) - ones_before(bytes, at)

  if width > 0 {
    halving_drops_a_bit(word)
    word_has_ones(bytes, at + 1, width - 1, word >> 1)
  }
}

pub proof fn start_has_ones(bytes: [u8], at: Int, width: Int, word: u64, size: Int) {
  require 0 <= at, 0 <= size <= width <= window, word == number_at(bytes, at, width)
  claim ones_below(word, size) == ones_before(bytes, at + size) - ones_before(bytes, at)

  low_bits.number_is_in_word(bytes, at, 0, width)
  low_bits.number_is_in_word(bytes, at, 0, size)
  word_has_ones(bytes, at, size, word & low_bits.low_mask(size))
}

proof fn word_has_first_one(bytes: [u8], at: Int, width: Int, word: u64) {
  require 0 <= at, 0 <= width <= window, word == number_at(bytes, at, width), word != 0
  claim word.trailing_zeros() < width
  claim ones_before(bytes, at + word.trailing_zeros()) == ones_before(bytes, at)
  claim ones_before(bytes, at + word.trailing_zeros() + 1) == ones_before(bytes, at) + 1

  low_bits.number_is_in_word(bytes, at, 0, width)
  prove word.trailing_zeros() < width
  prove ones_below(word, word.trailing_zeros()) == 0 by bits
  prove ones_below(word, word.trailing_zeros() + 1) == 1 by bits
  start_has_ones(bytes, at, width, word, word.trailing_zeros())
  start_has_ones(bytes, at, width, word, word.trailing_zeros() + 1)
}

proof fn zeros_are_the_rest(word: u64, width: Width) {
  claim (~word & mask(width)).count_ones() == width - (word & mask(width)).count_ones() by bits
}

proof fn word_has_zeros(bytes: [u8], at: Int, width: Width, zeros: u64) {
  require 0 <= at, zeros == ~u64(number_at(bytes, at, width)) & mask(width)
  claim zeros.count_ones() == width - (ones_before(bytes, at + width) - ones_before(bytes, at))

  start_has_ones(bytes, at, width, u64(number_at(bytes, at, width)), width)
  zeros_are_the_rest(u64(number_at(bytes, at, width)), width)
}

proof fn word_has_selected_zero(
  bytes: [u8],
  at: Int,
  width: Width,
  zeros: u64,
  skipped: Int,
  offset: Int,
) {
  require 0 <= at, zeros == ~u64(number_at(bytes, at, width)) & mask(width)
  require is_selected(zeros, skipped, offset)
  claim 0 <= offset < width
  claim offset == skipped + ones_before(bytes, at + offset) - ones_before(bytes, at)
  claim ones_before(bytes, at + offset + 1) == ones_before(bytes, at + offset)

  word = u64(number_at(bytes, at, width))
  selected_zero(word, width, offset)
  start_has_ones(bytes, at, width, word, offset)
  start_has_ones(bytes, at, width, word, offset + 1)
}

proof fn selected_zero(word: u64, width: Width, offset: Int) {
  require 0 <= offset < 64, ((~word & mask(width)) >> offset) & 1 == 1
  claim offset < width by bits
  claim ones_below(~word & mask(width), offset) == offset - ones_below(word, offset) by bits
  claim ones_below(word, offset + 1) == ones_below(word, offset) by bits
}

proof fn counts_split(word: u64, bytes: Int, size: Int) {
  require 0 <= bytes < 8, 0 <= size <= 8
  claim ones_below(word, 8 * bytes + size)
    == ones_below(word, 8 * bytes) + ones_below(u8.wrap(word >> (8 * bytes)), size) by bits
  claim if size < 8 {
    (word >> (8 * bytes + size)) & 1 == (u64(u8.wrap(word >> (8 * bytes))) >> size) & 1
  } by bits

  claim ones_below(u8.wrap(word >> (8 * bytes)), 8)
    == u8.wrap(word >> (8 * bytes)).count_ones() by bits
}

proof fn top_bits_compare(totals: u64, skipped: Int, passed: u64) {
  require 0 <= skipped < 64, every k in 0..8 { byte_of(totals, k) <= 64 }
  require passed
    == (((u64(skipped) *% each_byte) | (each_byte * 0x80)) -% totals) & (each_byte * 0x80)
  claim every k in 0..8 {
    has_bit(passed, 8 * k + 7) == (byte_of(totals, k) <= skipped)
  } by bits

  claim passed.count_ones() == range_list(0, 8).count(k => has_bit(passed, 8 * k + 7)) by bits
}

proof fn lowest_one_is_next(word: u64, passed: Int) {
  spec left = word & ~low_bits.low_mask(passed)
  spec offset = left.trailing_zeros()

  require 0 <= passed <= 64, ones_below(word, passed) < word.count_ones()

  claim offset < 64 by bits
  claim ones_below(word, offset) == ones_below(word, passed) by bits
  claim ones_below(word, offset + 1) == ones_below(word, passed) + 1 by bits
  claim left & (left -% 1) == word & ~low_bits.low_mask(offset + 1) by bits
}

proof fn clearing_selects(word: u64, ones: Int) {
  spec offset = cleared(word, ones).trailing_zeros()

  require 0 <= ones < word.count_ones()
  decreases ones

  claim offset < 64
    and ones_below(word, offset) == ones
    and ones_below(word, offset + 1) == ones + 1
  claim cleared(word, ones + 1) == word & ~low_bits.low_mask(offset + 1)

  if ones == 0 {
    lowest_one_is_next(word, 0)
  } else {
    clearing_selects(word, ones - 1)
    lowest_one_is_next(word, cleared(word, ones - 1).trailing_zeros() + 1)
  }
}

// Clearing a word's lowest 1s one at a time finds each of them in the bytes.
pub proof fn clearing_finds_one(bytes: [u8], at: Int, width: Int, word: u64, ones: Int) {
  spec offset = cleared(word, ones).trailing_zeros()

  require 0 <= at, 0 <= width <= window, word == number_at(bytes, at, width)
  require 0 <= ones < word.count_ones()

  claim ones <= offset < width and one_at(bytes, ones_before(bytes, at) + ones) == at + offset

  clearing_selects(word, ones)
  low_bits.number_is_in_word(bytes, at, 0, width)
  prove if offset >= width { ones_below(word, offset) == word.count_ones() } by {
    nothing_above(word, width, offset)
  }

  start_has_ones(bytes, at, width, word, offset)
  start_has_ones(bytes, at, width, word, offset + 1)
  one_is_found(bytes, ones_before(bytes, at) + ones, at + offset, at + offset + 1)
}

proof fn nothing_above(word: u64, width: Int, offset: Int) {
  require 0 <= width <= offset <= 64, word & low_bits.low_mask(width) == word
  claim ones_below(word, offset) == word.count_ones() by bits
}

pub proof fn same_number(one: [u8], other: [u8], end: Int, at: Int, width: Int) {
  require agree_before(one, other, end), 0 <= at, at + width <= end
  claim number_at(one, at, width) == number_at(other, at, width)
}

// Bytes can be added or cut off beyond the bits that matter.
pub proof fn same_bytes_agree(one: [u8], other: [u8], size: Int) {
  require 0 <= size <= min(one.size, other.size), every i in 0..size { one[i] == other[i] }
  claim agree_before(one, other, 8 * size)
}

pub proof fn writer_stays_on(writer: Writer, one: [u8], other: [u8]) {
  require writer.is_on(one), agree_before(one, other, writer.offset())
  claim writer.is_on(other)
}

proof fn word_has_both(waiting: u64, size: Int, n: u64, width: Int) {
  spec word = waiting | (n <<% size)
  spec filled = size + width

  require 0 <= size < 8, 0 <= width <= window, waiting < 1 << size, n < 1 << width

  claim (word >> size) & low_bits.low_mask(width) == n by bits
  claim word & low_bits.low_mask(size) == waiting by bits
  claim (word >> (filled & 56)) & low_bits.low_mask(filled & 7) == word >> (filled & 56) by bits
}

proof fn same_low_bits(one: u64, other: u64, size: Int, bit: Int) {
  require 0 <= bit < size < 8, one & low_bits.low_mask(size) == other & low_bits.low_mask(size)
  claim (one >> bit) & 1 == (other >> bit) & 1 by bits
}

proof fn store_keeps_bits(before: [u8], bytes: [u8], writer: Writer, n: u64, width: Width) {
  spec at = 8 * writer.byte_at
  spec size = writer.waiting_bits
  spec word = writer.waiting | (n <<% size)
  spec filled = size + width

  require writer.is_on(before), n < 1 << width, writer.byte_at + 8 <= bytes.size == before.size
  require bytes.load_le64(writer.byte_at) == word,
    every i in 0..writer.byte_at { bytes[i] == before[i] }

  claim number_at(bytes, at + size, width) == n and agree_before(before, bytes, at + size)
  claim number_at(bytes, at + (filled & 56), filled & 7) == word >> (filled & 56)

  unfold writer.is_on(before)
  word_has_both(writer.waiting, size, n, width)
  low_bits.load_matches(bytes, writer.byte_at)
  low_bits.number_is_in_word(bytes, at, size, width)
  low_bits.number_is_in_word(bytes, at, filled & 56, filled & 7)
  low_bits.number_is_in_word(before, at, 0, size)
  prove every bit in at..at + size { bit_at(before, bit) == bit_at(bytes, bit) } by {
    low_bits.bit_is_in_word(before, at, bit - at)
    same_low_bits(low_bits.word_at(before, at), word, size, bit - at)
  }
}

pub proof fn fits_width(n: Size, largest: Size) {
  require n <= largest
  claim n < 1 << width_of(largest) by bits
}
