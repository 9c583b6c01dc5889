// Reads and writes bits at any offset in a run of bytes, lowest bit first.
import cursor/low_bits { bit_at, number_at }

part proofs/bits

// One unaligned 64-bit load holds this many bits, wherever in a byte they start.
pub const window = 56

pub type Width = Int where 0 <= it <= window

// Returns the number of bits that it takes to write `n`, which is none for 0.
pub inline fn width_of(n: Size) -> Int { u64(n).bit_width() }

// Returns a number whose lowest `width` bits are 1.
pub inline fn mask(width: Width) -> u64 { (u64(1) << width) - 1 }

// The number of 1s before an offset.
pub spec fn ones_before(bytes: [u8], at: Int) -> Int {
  opaque

  decreases at

  if at <= 0 { 0 } else { ones_before(bytes, at - 1) + bit_at(bytes, at - 1) }
}

// The offset of the first 1 from `from` on that has `rank` others before it in all.
spec fn one_from(bytes: [u8], from: Int, rank: Int) -> Int {
  decreases 8 * bytes.size - from

  is_found = from >= 8 * bytes.size or ones_before(bytes, from + 1) > rank
  if is_found { from } else { one_from(bytes, from + 1, rank) }
}

// The offset of the 1 that has `rank` others before it.
pub spec fn one_at(bytes: [u8], rank: Int) -> Int {
  opaque
  one_from(bytes, 0, rank)
}

// Reads a number. Bits past the end are 0.
pub inline fn get(bytes: [u8], at: Size, width: Width) -> Size {
  claim result == number_at(bytes, at, width)

  proof low_bits.buffer_has_number(low_bits.peek_at(bytes, at), bytes, at, 64 - (at & 7), width)
  Int(low_bits.peek_at(bytes, at) & mask(width))
}

// Writes a number of at most `window` bits over bits that are still 0. The bytes need `padding`
// more after the last one that's written.
pub inline fn put(edit bytes: [u8], at: Size, n: Size) {
  bytes.store_le64(at / 8, bytes.load_le64(at / 8) | (u64(n) << (at % 8)))
}

pub const padding = 8

// Writes numbers one after another, and overwrites the `padding` that follows them with 0s. It's
// faster than `put`, since it never loads what it has just stored.
pub type Writer { byte_at: Size, waiting: u64, waiting_bits: Int where 0 <= it < 8 }

// Whether the bits that the writer holds are those that are before it in its byte.
pub spec fn Writer.is_on(self, bytes: [u8]) -> Bool {
  opaque
  @waiting == number_at(bytes, 8 * @byte_at, @waiting_bits)
}

// Whether two runs of bytes have the same bits before an offset.
pub spec fn agree_before(one: [u8], other: [u8], end: Int) -> Bool {
  every at in 0..end { bit_at(one, at) == bit_at(other, at) }
}

pub inline fn Writer.at(bytes: [u8], at: Size) -> Writer {
  claim result.is_on(bytes) and result.offset() == at

  proof {
    low_bits.byte_is_number(bytes, at / 8)
    low_bits.number_is_in_word(bytes, 8 * (at / 8), 0, at % 8)
  }

  Writer { byte_at: at / 8, waiting: u64(bytes[at / 8]) & mask(at % 8), waiting_bits: at % 8 }
}

// Returns the offset of the next bit.
pub inline fn Writer.offset(self) -> Size { @byte_at * 8 + @waiting_bits }

// The number has to fit its width.
pub inline fn Writer.put(edit self, edit bytes: [u8], n: u64, width: Width) {
  spec start = (old self).offset()
  claim @offset() == start + width <= 8 * bytes.size
  claim if (old self).is_on(old bytes) and n < 1 << width {
    @is_on(bytes) and number_at(bytes, start, width) == n and agree_before(old bytes, bytes, start)
  }

  word = @waiting | (n <<% @waiting_bits)
  filled = @waiting_bits + width
  bytes.store_le64(@byte_at, word)
  proof if (old self).is_on(old bytes) and n < 1 << width {
    store_keeps_bits(old bytes, bytes, self, n, width)
  }

  @byte_at += filled >> 3
  @waiting = word >> (filled & 56)
  @waiting_bits = filled & 7
}

// Returns the offset of the first 1 in `from..to`.
pub inline fn find_one(bytes: [u8], from: Size, to: Size) -> Size? {
  claim if result is some(one) {
    from <= one < to
      and ones_before(bytes, one) == ones_before(bytes, from)
      and ones_before(bytes, one + 1) == ones_before(bytes, from) + 1
  } else {
    ones_before(bytes, to) <= ones_before(bytes, from)
  }

  var at = from
  while at < to {
    invariant from <= at and ones_before(bytes, at) == ones_before(bytes, from)

    word = get(bytes, at, min(window, to - at))
    proof word_has_ones(bytes, at, min(window, to - at), u64(word))
    proof if word != 0 {
      word_has_first_one(bytes, at, min(window, to - at), u64(word))
    }

    if word != 0 { return at + word.trailing_zeros() }
    at += min(window, to - at)
  }

  none
}

// Returns the offset of the 0 in `from..to` that has `skipped` others before it.
pub inline fn find_zero(bytes: [u8], from: Size, to: Size, skipped: Size) -> Size? {
  claim if result is some(zero) {
    from <= zero < to
      and zero - from == skipped + ones_before(bytes, zero) - ones_before(bytes, from)
      and ones_before(bytes, zero + 1) == ones_before(bytes, zero)
  } else {
    to - from <= skipped + ones_before(bytes, to) - ones_before(bytes, from)
  }

  var at = from, left = skipped
  while at < to {
    invariant at - from == skipped - left + ones_before(bytes, at) - ones_before(bytes, from)

    width = min(window, to - at)
    zeros = ~u64(get(bytes, at, width)) & mask(width)
    proof word_has_zeros(bytes, at, width, zeros)
    if zeros.count_ones() > left {
      offset = select(zeros, left)
      proof word_has_selected_zero(bytes, at, width, zeros, left, offset)
      return at + offset
    }

    left -= zeros.count_ones()
    at += width
  }

  none
}

// Returns the number of 1s in `from..to`.
pub inline fn count_ones(bytes: [u8], from: Size, to: Size) -> Int {
  claim if from <= to { result == ones_before(bytes, to) - ones_before(bytes, from) }

  var ones = 0
  for at in from..to by window {
    word = get(bytes, at, min(window, to - at))
    proof word_has_ones(bytes, at, min(window, to - at), u64(word))
    ones += word.count_ones()
  }

  ones
}

const each_byte: u64 = 0x0101_0101_0101_0101

// For each byte, the offsets of its 1s, four bits to each.
const offsets_in_byte: List<u32> = List.filled_by(256, byte => {
  var offsets = u32(0)
  for bit in reverse 0..8 {
    if (byte >> bit) & 1 == 1 { offsets = (offsets << 4) | u32(bit) }
  }

  offsets
})

// The number of 1s in a word's lowest bits.
spec fn ones_below(word: u64, size: Int) -> Int { (word & low_bits.low_mask(size)).count_ones() }

// Whether the bit at an offset is a 1 that has `skipped` others below it.
pub spec fn is_selected(word: u64, skipped: Int, offset: Int) -> Bool {
  opaque
  0 <= offset < 64 and ones_below(word, offset) == skipped and (word >> offset) & 1 == 1
}

// A word without its lowest 1s.
pub spec fn cleared(word: u64, ones: Int) -> u64 {
  decreases ones

  if ones <= 0 { word } else { cleared(word, ones - 1) & (cleared(word, ones - 1) -% 1) }
}

// Returns the offset of the 1 that has `skipped` others below it. It counts in all bytes at once.
inline fn select(word: u64, skipped: Size) -> Int {
  require skipped < word.count_ones()
  claim is_selected(word, skipped, result)

  totals = running_totals(word)
  passed = bytes_passed(totals, skipped)
  at = 8 * passed
  left = skipped - Int(u8.wrap((totals <<% 8) >> at))
  prove left == skipped - ones_below(word, at)
  prove left < u8.wrap(word >> at).count_ones() by { counts_split(word, passed, 8) }

  offset = select_in_byte(u8.wrap(word >> at), left)
  proof counts_split(word, passed, offset)
  at + offset
}

// Returns a word whose bytes have the number of 1s up to the end of each of this word's.
inline fn running_totals(word: u64) -> u64 {
  claim every k in 0..8 { byte_of(result, k) == ones_below(word, 8 * k + 8) }

  in_pairs = word -% ((word >> 1) & (each_byte * 0x55))
  in_nibbles = (in_pairs & (each_byte * 0x33)) +% ((in_pairs >> 2) & (each_byte * 0x33))
  in_bytes = (in_nibbles +% (in_nibbles >> 4)) & (each_byte * 0x0f)

  in_bytes *% each_byte
}

// Returns how many of the running totals are no more than `skipped`.
inline fn bytes_passed(totals: u64, skipped: Size) -> Int {
  proved require every k in 1..8 { byte_of(totals, k - 1) <= byte_of(totals, k) }
  proved require skipped < byte_of(totals, 7) <= 64
  claim 0 <= result < 8 and skipped < byte_of(totals, result)
  claim result == 0 or byte_of(totals, result - 1) <= skipped

  // A byte keeps its top bit if its total is no more than `skipped`.
  passed = (((u64(skipped) *% each_byte) | (each_byte * 0x80)) -% totals) & (each_byte * 0x80)
  proof top_bits_compare(totals, skipped, passed)
  passed.count_ones()
}

inline fn select_in_byte(byte: u8, skipped: Int) -> Int {
  proved require 0 <= skipped < byte.count_ones()
  claim result < 8 and is_selected(byte, skipped, result)

  Int((offsets_in_byte[byte] >> (4 * skipped)) & 7)
}
