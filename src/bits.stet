// Reads and writes bits at any offset in a run of bytes, lowest bit first.
import cursor/low_bits

// One unaligned 64-bit load holds this many bits, wherever in a byte they start.
pub const window = 56

pub type Width = Int where 0 <= it <= window

// Returns the number of bits that it takes to write `n`, which is none for 0.
pub inline fn width_of(n: Size) -> Int { u64(n).bit_width() }

// Reads a number. Bits past the end are 0.
pub inline fn get(bytes: [u8], at: Size, width: Width) -> Size {
  Int(low_bits.peek_at(bytes, at) & ((u64(1) << width) - 1))
}

// Writes a number of at most `window` bits over bits that are still 0. The bytes need `padding`
// more after the last one that's written.
pub inline fn put(edit bytes: [u8], at: Size, n: Size) {
  bytes.store_le64(at / 8, bytes.load_le64(at / 8) | (u64(n) << (at % 8)))
}

pub const padding = 8

// Returns the offset of the first 1 in `from..to`.
pub inline fn find_one(bytes: [u8], from: Size, to: Size) -> Size? {
  var at = from
  while at < to {
    word = get(bytes, at, min(window, to - at))
    if word != 0 { return at + word.trailing_zeros() }
    at += min(window, to - at)
  }

  none
}

// Returns the offset of the 0 in `from..to` that has `skipped` others before it.
pub inline fn find_zero(bytes: [u8], from: Size, to: Size, skipped: Size) -> Size? {
  var at = from, left = skipped
  while at < to {
    width = min(window, to - at)
    zeros = ~u64(get(bytes, at, width)) & ((u64(1) << width) - 1)
    if zeros.count_ones() > left { return at + select(zeros, left) }
    left -= zeros.count_ones()
    at += width
  }

  none
}

// Returns the number of 1s in `from..to`.
pub inline fn count_ones(bytes: [u8], from: Size, to: Size) -> Int {
  var ones = 0
  for at in from..to by window { ones += get(bytes, at, min(window, to - at)).count_ones() }
  ones
}

// Returns the offset of the 1 that has `skipped` others below it, by halving the word.
inline fn select(word: u64, skipped: Size) -> Int {
  require skipped < word.count_ones()

  var at = 0, left: Int = skipped
  for half in [32, 16, 8, 4, 2, 1] {
    below = ((word >> at) & ((u64(1) << half) - 1)).count_ones()
    is_above = Int(left >= below)
    left -= below * is_above
    at += half * is_above
  }

  at
}
