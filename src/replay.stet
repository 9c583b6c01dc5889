// Reads tokens from the transcripts that transcript.stet writes.
import cursor/low_bits
import ./bits
import ./chunk { Damaged }
import ./lexicon { Lexicon }
import ./postings { Count }
import ./prefix_code
import ./sealed { Extent, Window }
import ./transcript { Symbol, Transcript, landmark_spacing }

// The ranks of a word's form and of the gap before it, and the line that the word is on.
pub data Token { form: u32, gap: u32, is_capital: Bool, line: Int }

// What a string of bits begins with. It has all that's needed to skip a token, unless `width` is 0.
// Then the symbol stands for any gap, or doesn't exist.
data Entry { width: u8, line_feeds: u8, symbol: u16 }

data Meaning { first_form: u32, place_mask: u32, gap: u8, is_capital: Bool, length: u8, width: u8 }

pub type Decoder {
  entries: List<Entry>,  // a power of two
  meanings: List<Meaning>,
  gap_width: bits.Width,
}

pub fn Decoder.new(symbols: [Symbol], forms: Lexicon, gaps: Lexicon) -> Decoder fails Damaged {
  lengths = symbols.map(symbol => symbol.length)
  codes = prefix_code.codes(lengths)
  no_symbol = Entry { width: 0, line_feeds: 0, symbol: u16.max_value() }
  var entries = List.filled(1 << (lengths.max() else 0), no_symbol), meanings = List<Meaning>()
  meanings.reserve_exact(symbols.size)
  for number, symbol in symbols {
    place_width = transcript.place_width(symbol.bucket, forms.count)
    width = u8(symbol.length + place_width)
    meanings.push(Meaning {
      first_form: u32(lexicon.bucket_start(symbol.bucket)),
      place_mask: u32(bits.mask(place_width)),
      gap: symbol.gap else 0,
      is_capital: symbol.is_capital,
      length: u8(symbol.length),
      width,
    })

    var entry = Entry { width: 0, line_feeds: 0, symbol: u16(number) }
    if symbol.gap is some(gap) {
      entry.width = width
      entry.line_feeds = u8.of(gaps.find(gap).shape.line_feeds) else fail Damaged {}
    }

    for index in Int(codes[number])..entries.size by 1 << symbol.length { entries[index] = entry }
  }

  Decoder { entries, meanings, gap_width: bits.width_of(gaps.count) }
}

// A query's matches are seldom far enough apart to need another read of landmarks after this much.
const landmarks_ahead = 2048

// Moves forward through part of one book.
pub type Reader {
  text: Window,
  table: Window,
  landmarks: List<Landmark> = [],  // those of the part, with offsets among the bits of `text`
  first_landmark: Size = 0,
  tokens: List<Token> = [],  // the latest ones
  next: Count = 0,           // the number in the book of the token after those
  place: Landmark = Landmark { offset: 0, line: 0 },
}

data Landmark { offset: Size, line: Int }

pub fn Reader.new() -> Reader { Reader { text: Window.new(), table: Window.new() } }

// Makes the tokens `from..to` ready to be read. The book's transcript begins at the byte `at`.
pub fn Reader.load(
  edit self,
  file: sealed.File,
  at: Size,
  book: Transcript,
  from: Count,
  to: Count,
) {
  require from < to <= book.word_count

  (offset_width, line_width) = (book.offset_width(), book.line_width())

  // Each token takes a bit or more, so the file's size bounds the memory that reading it takes.
  if book.word_count > book.bit_size or at + book.bit_size / 8 > file.end { fail Damaged {} }
  if offset_width > bits.window or line_width > bits.window { fail Damaged {} }

  // The landmark after the last token says where the part ends, if the book has one there.
  (first, last) = (from / landmark_spacing, to.ceil_div(landmark_spacing))
  is_at_end = last * landmark_spacing >= book.word_count
  width = offset_width + line_width
  (first_bit, end_bit) = (first * width, (last + 1 - Int(is_at_end)) * width)
  table_at = Size.of(at + book.bit_size.ceil_div(8) + first_bit / 8) else fail Damaged {}
  table = Extent { at: table_at, size: end_bit.ceil_div(8) - first_bit / 8 }
  var bit = @table.load(file, table, landmarks_ahead) * 8 + first_bit % 8

  @landmarks.clear()
  for _ in first..last {
    offset = bits.get(@table.bytes, bit, offset_width)
    @landmarks.push(Landmark {
      offset,
      line: bits.get(@table.bytes, bit + offset_width, line_width),
    })

    bit += width
  }

  start = @landmarks[0].offset / 8
  end = if is_at_end { book.bit_size } else { bits.get(@table.bytes, bit, offset_width) }
  size = Size.of(end.ceil_div(8) - start) else fail Damaged {}
  text_at = Size.of(at + start) else fail Damaged {}
  shift = (@text.load(file, Extent { at: text_at, size }, 0) - start) * 8
  for edit landmark in @landmarks {
    landmark.offset = Size.of(landmark.offset + shift) else fail Damaged {}
  }

  @first_landmark = first
  @go_to_landmark(first)
}

inline fn Reader.go_to_landmark(edit self, number: Size) {
  @place = @landmarks[number - @first_landmark]
  @next = number * landmark_spacing
  @tokens.clear()
}

// Tokens that have been passed are dropped once there are this many.
const most_passed = 512

// Decodes the tokens `from..to`, which are in the part that was loaded. They don't begin before
// those that were last asked for.
pub inline fn Reader.read(edit self, decoder: Decoder, gaps: Lexicon, from: Count, to: Count) {
  if from > @next {
    if from / landmark_spacing > @next / landmark_spacing {
      @go_to_landmark(from / landmark_spacing)
    }

    decoder.skip(@text.bytes, edit @place, gaps, from - @next)
    @tokens.clear()
    @next = from
  }

  passed = @tokens.size - (@next - from)
  if passed >= most_passed { @tokens.remove_range(0, passed) }
  if to > @next {
    start = @tokens.size
    @tokens.grow_by(to - @next, Token { form: 0, gap: 0, is_capital: false, line: 0 })
    decoder.decode(@text.bytes, edit @place, gaps, edit @tokens[start..])
    @next = to
  }
}

// Returns the tokens that have just been read.
pub inline fn Reader.tokens_in(self, from: Count, to: Count) -> [Token] {
  @tokens[@tokens.size - (@next - from)..@tokens.size - (@next - to)]
}

fn Decoder.skip(self, bytes: [u8], edit place: Landmark, gaps: Lexicon, count: Int) fails Damaged {
  entries = @entries[..]
  var stream = Stream.at(bytes, place.offset), line = place.line
  for _ in 0..count {
    stream.refill(bytes)
    entry = entries[Int.wrap(stream.waiting) & (entries.size - 1)]
    stream.drop(entry.width)
    line += entry.line_feeds
    if entry.width == 0 {
      _ = @read_any_gap(bytes, edit stream, entry, gaps, edit line)
    }
  }

  place = Landmark { offset: stream.offset(), line }
}

fn Decoder.decode(self, bytes: [u8], edit place: Landmark, gaps: Lexicon, edit tokens: [Token])
    fails Damaged {
  (entries, meanings) = (@entries[..], @meanings[..])
  var stream = Stream.at(bytes, place.offset), line = place.line
  for edit token in tokens {
    stream.refill(bytes)
    entry = entries[Int.wrap(stream.waiting) & (entries.size - 1)]
    meaning = meanings.get(entry.symbol) else fail Damaged {}
    form =
      meaning.first_form +% (u32.wrap(stream.waiting >> (meaning.length & 63)) & meaning.place_mask)
    stream.drop(entry.width)
    line += entry.line_feeds
    var gap = u32(meaning.gap)
    if entry.width == 0 {
      gap = @read_any_gap(bytes, edit stream, entry, gaps, edit line)
    }

    token = Token { form, gap, is_capital: meaning.is_capital, line }
  }

  place = Landmark { offset: stream.offset(), line }
}

// Passes a token whose symbol stands for any gap, and returns the gap.
inline fn Decoder.read_any_gap(
  self,
  bytes: [u8],
  edit stream: Stream,
  entry: Entry,
  gaps: Lexicon,
  edit line: Int,
) -> u32 fails Damaged {
  meaning = @meanings.get(entry.symbol) else fail Damaged {}
  stream.drop(meaning.width)
  stream.refill(bytes)
  gap = u32(stream.waiting & bits.mask(@gap_width))
  stream.drop(u8(@gap_width))
  line = Size.of(line + gaps.find(gap).shape.line_feeds) else fail Damaged {}
  gap
}

// The next bits wait in a register, so finding a token's size doesn't wait for a load of its bytes.
type Stream { next: Int, waiting: u64, count: Int }

inline fn Stream.at(bytes: [u8], offset: Size) -> Stream fails Damaged {
  var stream = Stream { next: offset / 8, waiting: 0, count: 0 }
  stream.refill(bytes)
  stream.drop(u8(offset % 8))
  stream
}

inline fn Stream.offset(self) -> Size { @next * 8 - @count }

// Afterward at least 56 bits are waiting, which is more than a code and a place take.
inline fn Stream.refill(edit self, bytes: [u8]) fails Damaged {
  if @next > bytes.size - 8 { fail Damaged {} }
  low_bits.refill(bytes, edit @next, edit @waiting, edit @count)
}

inline fn Stream.drop(edit self, width: u8) {
  @waiting >>= width
  @count -= width
}
