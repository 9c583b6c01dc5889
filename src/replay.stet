// Reads tokens from the transcripts that transcript.stet writes.
import cursor/low_bits { number_at }
import ./bits
import ./chunk { Damaged }
import ./lexicon { Lexicon }
import ./postings { Count }
import ./prefix_code
import ./sealed { Extent, Window }
import ./transcript { Bucket, Symbol, Transcript, landmark_spacing }

part proofs/replay

// The ranks of a word's form and of the gap before it, and the line that the word is on.
pub data Token { form: u32, gap: u32, is_capital: Bool, line: Int }

// What a string of bits begins with. It has all that's needed to skip a token, unless `width` is 0.
// Then the symbol stands for any gap, or doesn't exist.
data Entry { width: Width, line_feeds: u8, symbol: u16 }

data Meaning {
  first_form: u32,
  place_mask: u32,
  gap: u8,
  is_capital: Bool,
  length: Length,
  width: Width,
}

pub type Width = u8 where it <= bits.window
pub type Length = u8 where it <= prefix_code.max_length

pub type Decoder {
  entries: List<Entry>,  // a power of two
  meanings: List<Meaning>,
  pub readonly gap_width: bits.Width,
}

pub fn Decoder.new(symbols: [Symbol], forms: Lexicon, gaps: Lexicon) -> Decoder fails Damaged {
  lengths = symbols.map(symbol => symbol.length)
  codes = prefix_code.codes(lengths)
  no_symbol = Entry { width: 0, line_feeds: 0, symbol: u16.max_value() }
  var entries = List.filled(1 << (lengths.max() else 0), no_symbol), meanings = List<Meaning>()
  meanings.reserve_exact(symbols.size)
  for number, symbol in symbols {
    place_width = transcript.place_width(symbol.bucket, forms.count)
    width = u8(symbol.length + place_width)
    meanings.push(Meaning {
      first_form: u32(lexicon.bucket_start(symbol.bucket)),
      place_mask: u32(bits.mask(place_width)),
      gap: symbol.gap else 0,
      is_capital: symbol.is_capital,
      length: u8(symbol.length),
      width,
    })

    var entry = Entry { width: 0, line_feeds: 0, symbol: u16(number) }
    if symbol.gap is some(gap) {
      entry.width = width
      entry.line_feeds = u8.of(gaps.find(gap).shape.line_feeds) else fail Damaged {}
    }

    for index in Int(codes[number])..entries.size by 1 << symbol.length { entries[index] = entry }
  }

  Decoder { entries, meanings, gap_width: bits.width_of(gaps.count) }
}

// For claims: what a decoder makes of the bits at one offset, and how many of them it takes.
pub spec data Reading { form: Int, gap: Int, is_capital: Bool, line_feeds: Int, size: Int }

pub spec fn Decoder.reading_at(self, bytes: [u8], gaps: Lexicon, offset: Int) -> Reading {
  opaque

  word = u64.wrap(number_at(bytes, offset, bits.window))
  entry = @entry_for(word)
  meaning = @meaning_of(entry)
  form = meaning.first_form +% (u32.wrap(word >> meaning.length) & meaning.place_mask)
  is_capital = meaning.is_capital
  if entry.width > 0 {
    return Reading {
      form,
      gap: meaning.gap,
      is_capital,
      line_feeds: entry.line_feeds,
      size: entry.width,
    }
  }

  gap = number_at(bytes, offset + meaning.width, @gap_width)
  line_feeds = entry.line_feeds + gaps.line_feeds_of(gap)
  Reading { form, gap, is_capital, line_feeds, size: meaning.width + @gap_width }
}

// The bit offset and the line that are reached by reading this many tokens from others.
pub spec fn Decoder.place_after(
  self,
  bytes: [u8],
  gaps: Lexicon,
  start: (Int, Int),
  count: Int,
) -> (Int, Int) {
  decreases count

  if count <= 0 { return start }
  (offset, line) = @place_after(bytes, gaps, start, count - 1)
  reading = @reading_at(bytes, gaps, offset)
  (offset + reading.size, line + reading.line_feeds)
}

// The form, the gap, the capital and the line of the token that has `skipped` others before it.
pub spec fn Decoder.token_after(
  self,
  bytes: [u8],
  gaps: Lexicon,
  start: (Int, Int),
  skipped: Int,
) -> (Int, Int, Bool, Int) {
  (offset, line) = @place_after(bytes, gaps, start, skipped)
  reading = @reading_at(bytes, gaps, offset)
  (reading.form, reading.gap, reading.is_capital, line + reading.line_feeds)
}

// A code that an encoder writes, and what it means by it. `width` counts the place after it too.
pub data Code {
  bits: u16,
  length: Length,
  width: Width,
  bucket: Bucket,
  is_capital: Bool,
  gap: u8?,
}

// Whether the tables give the code's own meaning to every string of bits that begins with it.
pub fn Decoder.knows(self, code: Code, gaps: Lexicon) -> Bool {
  claim if result { @understands(code, gaps) }

  (size, stride) = (@entries.size, 1 << code.length)
  if size & (size - 1) != 0 or not (code.bits < stride <= size) { return false }
  if not (1 <= code.length <= code.width <= Int(code.length) + code.bucket) { return false }

  entry = @entries[code.bits]
  meaning = Meaning {
    first_form: u32(lexicon.bucket_start(code.bucket)),
    place_mask: u32(bits.mask(code.width - code.length)),
    gap: code.gap else 0,
    is_capital: code.is_capital,
    length: code.length,
    width: code.width,
  }

  (width, line_feeds) = if code.gap is some(gap) {
    (code.width, gaps.line_feeds(gap))
  } else {
    (u8(0), Size(0))
  }

  if @meanings.get(entry.symbol) != meaning
      or (entry.width, entry.line_feeds) != (width, line_feeds) {
    return false
  }

  for rest in 0..size >> code.length {
    invariant every index, other in @entries {
      index >> code.length >= rest or index & (stride - 1) != code.bits or other == entry
    }

    if @entries[(rest << code.length) + code.bits] != entry { return false }
  }

  prove every index in 0..size { index >> code.length < size >> code.length }

  true
}

// A query's matches are seldom far enough apart to need another read of landmarks after this much.
const landmarks_ahead = 2048

// Moves forward through part of one book.
pub type Reader {
  text: Window,
  table: Window,
  landmarks: List<Landmark> = [],  // those of the part, with offsets among the bits of `text`
  first_landmark: Size = 0,
  tokens: List<Token> = [],  // the latest ones
  next: Count = 0,           // the number in the book of the token after those
  place: Landmark = Landmark { offset: 0, line: 0 },
}

data Landmark { offset: Size, line: Int }

pub fn Reader.new() -> Reader { Reader { text: Window.new(), table: Window.new() } }

// Makes the tokens `from..to` ready to be read. The book's transcript begins at the byte `at`.
pub fn Reader.load(
  edit self,
  file: sealed.File,
  at: Size,
  book: Transcript,
  from: Count,
  to: Count,
) {
  require from < to <= book.word_count

  (offset_width, line_width) = (book.offset_width(), book.line_width())

  // Each token takes a bit or more, so the file's size bounds the memory that reading it takes.
  if book.word_count > book.bit_size or at + book.bit_size / 8 > file.end { fail Damaged {} }
  if offset_width > bits.window or line_width > bits.window { fail Damaged {} }

  // The landmark after the last token says where the part ends, if the book has one there.
  (first, last) = (from / landmark_spacing, to.ceil_div(landmark_spacing))
  is_at_end = last * landmark_spacing >= book.word_count
  width = offset_width + line_width
  (first_bit, end_bit) = (first * width, (last + 1 - Int(is_at_end)) * width)
  table_at = Size.of(at + book.bit_size.ceil_div(8) + first_bit / 8) else fail Damaged {}
  table = Extent { at: table_at, size: end_bit.ceil_div(8) - first_bit / 8 }
  var bit = @table.load(file, table, landmarks_ahead) * 8 + first_bit % 8

  @landmarks.clear()
  for _ in first..last {
    offset = bits.get(@table.bytes, bit, offset_width)
    @landmarks.push(Landmark {
      offset,
      line: bits.get(@table.bytes, bit + offset_width, line_width),
    })

    bit += width
  }

  start = @landmarks[0].offset / 8
  end = if is_at_end { book.bit_size } else { bits.get(@table.bytes, bit, offset_width) }
  size = Size.of(end.ceil_div(8) - start) else fail Damaged {}
  text_at = Size.of(at + start) else fail Damaged {}
  shift = (@text.load(file, Extent { at: text_at, size }, 0) - start) * 8
  for edit landmark in @landmarks {
    landmark.offset = Size.of(landmark.offset + shift) else fail Damaged {}
  }

  @first_landmark = first
  @go_to_landmark(first)
}

inline fn Reader.go_to_landmark(edit self, number: Size) {
  @place = @landmarks[number - @first_landmark]
  @next = number * landmark_spacing
  @tokens.clear()
}

// Tokens that have been passed are dropped once there are this many.
const most_passed = 512

// Decodes the tokens `from..to`, which are in the part that was loaded. They don't begin before
// those that were last asked for.
pub inline fn Reader.read(edit self, decoder: Decoder, gaps: Lexicon, from: Count, to: Count) {
  if from > @next {
    if from / landmark_spacing > @next / landmark_spacing {
      @go_to_landmark(from / landmark_spacing)
    }

    decoder.skip(@text.bytes, edit @place, gaps, from - @next)
    @tokens.clear()
    @next = from
  }

  passed = @tokens.size - (@next - from)
  if passed >= most_passed { @tokens.remove_range(0, passed) }
  if to > @next {
    start = @tokens.size
    @tokens.grow_by(to - @next, Token { form: 0, gap: 0, is_capital: false, line: 0 })
    decoder.decode(@text.bytes, edit @place, gaps, edit @tokens[start..])
    @next = to
  }
}

// Returns the tokens that have just been read.
pub inline fn Reader.tokens_in(self, from: Count, to: Count) -> [Token] {
  @tokens[@tokens.size - (@next - from)..@tokens.size - (@next - to)]
}

fn Decoder.skip(self, bytes: [u8], edit place: Landmark, gaps: Lexicon, count: Int) fails Damaged {
  spec start = (old place.offset, old place.line)
  claim if succeeds {
    (place.offset, place.line) == @place_after(bytes, gaps, start, count)
  }

  entries = @entries[..]
  var stream = Stream.at(bytes, place.offset), line = place.line
  for _passed in 0..count {
    invariant stream.is_on(bytes)
      and (stream.at_bit(), line) == @place_after(bytes, gaps, start, _passed)

    stream.refill(bytes)
    entry = entries[Int.wrap(stream.waiting) & (entries.size - 1)]
    proof reads_from_stream(self, bytes, gaps, stream)
    stream.drop(entry.width)
    line += entry.line_feeds
    if entry.width == 0 {
      _ = @read_any_gap(bytes, edit stream, entry, gaps, edit line)
    }
  }

  place = Landmark { offset: stream.offset(), line }
}

fn Decoder.decode(self, bytes: [u8], edit place: Landmark, gaps: Lexicon, edit tokens: [Token])
    fails Damaged {
  spec start = (old place.offset, old place.line)
  claim if succeeds {
    (place.offset, place.line) == @place_after(bytes, gaps, start, tokens.size)
  }

  claim if succeeds {
    every i, token in tokens {
      (token.form, token.gap, token.is_capital, token.line) == @token_after(bytes, gaps, start, i)
    }
  }

  (entries, meanings) = (@entries[..], @meanings[..])
  var stream = Stream.at(bytes, place.offset), line = place.line
  for _passed, edit token in tokens {
    invariant stream.is_on(bytes)
      and (stream.at_bit(), line) == @place_after(bytes, gaps, start, _passed)

    stream.refill(bytes)
    entry = entries[Int.wrap(stream.waiting) & (entries.size - 1)]
    proof reads_from_stream(self, bytes, gaps, stream)
    meaning = meanings.get(entry.symbol) else fail Damaged {}
    form =
      meaning.first_form +% (u32.wrap(stream.waiting >> (meaning.length & 63)) & meaning.place_mask)
    stream.drop(entry.width)
    line += entry.line_feeds
    var gap = u32(meaning.gap)
    if entry.width == 0 {
      gap = @read_any_gap(bytes, edit stream, entry, gaps, edit line)
    }

    token = Token { form, gap, is_capital: meaning.is_capital, line }
  }

  place = Landmark { offset: stream.offset(), line }
}

// Passes a token whose symbol stands for any gap, and returns the gap.
inline fn Decoder.read_any_gap(
  self,
  bytes: [u8],
  edit stream: Stream,
  entry: Entry,
  gaps: Lexicon,
  edit line: Int,
) -> u32 fails Damaged {
  spec at = (old stream).at_bit() + @meaning_of(entry).width
  proved require stream.is_on(bytes) and stream.count >= bits.window
  claim if succeeds {
    stream.is_on(bytes)
      and stream.at_bit() == at + @gap_width
      and result == number_at(bytes, at, @gap_width)
      and line == old line + gaps.line_feeds_of(result)
  }

  meaning = @meanings.get(entry.symbol) else fail Damaged {}
  stream.drop(meaning.width)
  stream.refill(bytes)
  proof stream_has_number(stream, bytes, @gap_width)
  gap = u32(stream.waiting & bits.mask(@gap_width))
  stream.drop(u8(@gap_width))
  line = Size.of(line + gaps.find(gap).shape.line_feeds) else fail Damaged {}
  gap
}

// The next bits wait in a register, so finding a token's size doesn't wait for a load of its bytes.
type Stream { next: Int, waiting: u64, count: Int }

spec fn Stream.at_bit(self) -> Int { @next * 8 - @count }

// Whether the waiting bits are those that the bytes have at the stream's offset.
spec fn Stream.is_on(self, bytes: [u8]) -> Bool {
  0 <= @count < 64 and low_bits.is_buffer_at(@waiting, bytes, @at_bit(), @count)
}

inline fn Stream.at(bytes: [u8], offset: Size) -> Stream fails Damaged {
  claim if succeeds { result.is_on(bytes) and result.at_bit() == offset }

  var stream = Stream { next: offset / 8, waiting: 0, count: 0 }
  stream.refill(bytes)
  stream.drop(u8(offset % 8))
  stream
}

inline fn Stream.offset(self) -> Size { @next * 8 - @count }

// Afterward at least 56 bits are waiting, which is more than a code and a place take.
inline fn Stream.refill(edit self, bytes: [u8]) fails Damaged {
  claim if succeeds and (old self).is_on(bytes) {
    @is_on(bytes) and @at_bit() == (old self).at_bit() and @count >= bits.window
  }

  if @next > bytes.size - 8 { fail Damaged {} }
  low_bits.refill(bytes, edit @next, edit @waiting, edit @count)
}

inline fn Stream.drop(edit self, width: u8) {
  claim @next == old @next and @count == old @count - width
  claim every bytes: List<u8> {
    if (old self).is_on(bytes) and width <= old @count { @is_on(bytes) }
  }

  @waiting >>= width
  @count -= width
}
