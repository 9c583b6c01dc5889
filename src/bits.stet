// Reads and writes bits at any offset in a run of bytes, lowest bit first.
import cursor/low_bits

// One unaligned 64-bit load holds this many bits, wherever in a byte they start.
pub const window = 56

pub type Width = Int where 0 <= it <= window

// Returns the number of bits that it takes to write `n`, which is none for 0.
pub inline fn width_of(n: Size) -> Int { u64(n).bit_width() }

// Returns a number whose lowest `width` bits are 1.
pub inline fn mask(width: Width) -> u64 { (u64(1) << width) - 1 }

// Reads a number. Bits past the end are 0.
pub inline fn get(bytes: [u8], at: Size, width: Width) -> Size {
  Int(low_bits.peek_at(bytes, at) & mask(width))
}

// Writes a number of at most `window` bits over bits that are still 0. The bytes need `padding`
// more after the last one that's written.
pub inline fn put(edit bytes: [u8], at: Size, n: Size) {
  bytes.store_le64(at / 8, bytes.load_le64(at / 8) | (u64(n) << (at % 8)))
}

pub const padding = 8

// Writes numbers one after another, and overwrites the `padding` that follows them with 0s. It's
// faster than `put`, since it never loads what it has just stored.
pub type Writer { byte_at: Size, waiting: u64, waiting_bits: Int where 0 <= it < 8 }

pub inline fn Writer.at(bytes: [u8], at: Size) -> Writer {
  Writer { byte_at: at / 8, waiting: u64(bytes[at / 8]) & mask(at % 8), waiting_bits: at % 8 }
}

// Returns the offset of the next bit.
pub inline fn Writer.offset(self) -> Size { @byte_at * 8 + @waiting_bits }

// The number has to fit its width.
pub inline fn Writer.put(edit self, edit bytes: [u8], n: u64, width: Width) {
  word = @waiting | (n <<% @waiting_bits)
  filled = @waiting_bits + width
  bytes.store_le64(@byte_at, word)
  @byte_at += filled >> 3
  @waiting = word >> (filled & 56)
  @waiting_bits = filled & 7
}

// Returns the offset of the first 1 in `from..to`.
pub inline fn find_one(bytes: [u8], from: Size, to: Size) -> Size? {
  var at = from
  while at < to {
    word = get(bytes, at, min(window, to - at))
    if word != 0 { return at + word.trailing_zeros() }
    at += min(window, to - at)
  }

  none
}

// Returns the offset of the 0 in `from..to` that has `skipped` others before it.
pub inline fn find_zero(bytes: [u8], from: Size, to: Size, skipped: Size) -> Size? {
  var at = from, left = skipped
  while at < to {
    width = min(window, to - at)
    zeros = ~u64(get(bytes, at, width)) & mask(width)
    if zeros.count_ones() > left { return at + select(zeros, left) }
    left -= zeros.count_ones()
    at += width
  }

  none
}

// Returns the number of 1s in `from..to`.
pub inline fn count_ones(bytes: [u8], from: Size, to: Size) -> Int {
  var ones = 0
  for at in from..to by window { ones += get(bytes, at, min(window, to - at)).count_ones() }
  ones
}

const each_byte: u64 = 0x0101_0101_0101_0101

// For each byte, the offsets of its 1s, four bits to each.
const offsets_in_byte: List<u32> = List.filled_by(256, byte => {
  var offsets = u32(0)
  for bit in reverse 0..8 {
    if (byte >> bit) & 1 == 1 { offsets = (offsets << 4) | u32(bit) }
  }

  offsets
})

// Returns the offset of the 1 that has `skipped` others below it. It counts in all bytes at once.
inline fn select(word: u64, skipped: Size) -> Int {
  require skipped < word.count_ones()

  in_pairs = word -% ((word >> 1) & (each_byte * 0x55))
  in_nibbles = (in_pairs & (each_byte * 0x33)) +% ((in_pairs >> 2) & (each_byte * 0x33))
  totals = ((in_nibbles +% (in_nibbles >> 4)) & (each_byte * 0x0f)) *% each_byte

  // A byte keeps its top bit if the total up to its end is no more than `skipped`.
  passed = (((u64(skipped) *% each_byte) | (each_byte * 0x80)) -% totals) & (each_byte * 0x80)
  at = 8 * passed.count_ones()
  left = skipped - Int(u8.wrap((totals <<% 8) >> at))
  at + Int((offsets_in_byte[u8.wrap(word >> at)] >> (4 * left)) & 7)
}
