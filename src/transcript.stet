// A book's text, as the ranks of its gaps and words in their lexicons.
//
//   each token     a symbol's code, which gives the gap, the word's bucket, and whether it has a
//                  capital. Then the word's place in its bucket. Then the gap's rank, if the
//                  symbol is one of those that stand for any gap
//   each landmark  the bit offset of every 128th token, and the line that its gap begins on
//
// This module writes one, and replay.stet reads it.
import cursor/low_bits { number_at }
import ./bits { agree_before }
import ./lexicon { Lexicon }
import ./postings { Count }
import ./prefix_code { Length }
import ./replay { Decoder }
import ./scanning { Book, Tokens }

part scribe, proofs/transcript

pub const landmark_spacing = 128

pub type Bucket = Int where 0 <= it < 32

// A symbol with no gap stands for any.
pub data Symbol { gap: u8?, is_capital: Bool, bucket: Bucket, length: Length }

// What the catalog says of a book's transcript. The text ends with one more gap.
pub data Transcript { word_count: Count, line_count: Size, bit_size: Size, last_gap: u32 }

pub inline fn Transcript.offset_width(self) -> Int { bits.width_of(@bit_size) }
pub inline fn Transcript.line_width(self) -> Int { bits.width_of(@line_count) }

// Returns the number of bits that a place in a bucket takes. The last bucket needn't be full.
pub fn place_width(bucket: Bucket, form_count: u32) -> Int {
  min(bucket, bits.width_of(max(Int(form_count) - lexicon.bucket_start(bucket) - 1, 0)))
}

// A table has a row for each gap that may have symbols of its own, and one for all the others. It
// has a column for each bucket, with and without a capital.
const other_gaps = 255
const columns = 64
const cell_count = (other_gaps + 1) * columns

// What one scan's spellings and gaps stand for.
pub data Meanings { spellings: List<Spelling>, gaps: List<Gap> }

pub type Spelling { place: u32, column: u8 where it < columns }

pub type Gap { pub readonly rank: u32, row: u8, pub readonly line_feeds: Size }
  claim @row == other_gaps or @row == @rank

pub spec fn Spelling.rank(self) -> Int { (1 << (@column / 2)) - 1 + @place }
pub spec fn Spelling.is_capital(self) -> Bool { @column % 2 == 1 }

pub inline fn Spelling.new(rank: u32, is_capital: Bool) -> Spelling {
  claim result.rank() == rank and result.is_capital() == is_capital

  bucket = lexicon.bucket_of(rank)
  Spelling {
    place: rank - u32(lexicon.bucket_start(bucket)),
    column: u8(2 * bucket + Int(is_capital)),
  }
}

// A decoder's table has only a byte for a gap's line feeds.
pub fn Gap.new(rank: u32, line_feeds: Size) -> Gap {
  claim result.rank == rank and result.line_feeds == line_feeds

  row = if rank < other_gaps and line_feeds <= 255 { u8(rank) } else { other_gaps }
  Gap { rank, row, line_feeds }
}

// The symbols are chosen from the first of each so many tokens in a book.
const sample_size = 64
const sample_spacing = 1024

// Returns how often each cell of the table comes up in a sample of the books.
pub fn sample(books: [Book], tokens: Tokens, meanings: Meanings) -> List<Size> {
  var counts = List<Size>.filled(cell_count, 0)
  for book in books {
    for start in book.first..book.end by sample_spacing {
      for index in start..min(start + sample_size, book.end) {
        token = tokens.get(index)
        counts[cell_of(meanings.gaps[token.gap], meanings.spellings[token.spelling])] += 1
      }
    }
  }

  counts
}

inline fn cell_of(gap: Gap, spelling: Spelling) -> Int { Int(gap.row) * columns + spelling.column }

// `width` counts the code and the place after it.
data Cell {
  code: u16,
  length: u8 where it <= prefix_code.max_length,
  width: u8 where it <= bits.window,
  needs_gap: Bool,
}

pub type Encoder { pub readonly symbols: List<Symbol>, cells: List<Cell>, gap_width: bits.Width }

// For claims: a book's tokens are a scan's from `first` on, and this is what they stand for.
pub spec data Source { tokens: Tokens, meanings: Meanings, first: Int }

spec fn Source.token(self, number: Int) -> scanning.Token {
  index = @first + number
  scanning.unpacked(@tokens.packed.get(index) else 0, index, @tokens.aside)
}

pub spec fn Source.gap(self, number: Int) -> Gap {
  opaque
  @meanings.gaps.get(@token(number).gap) else Gap { rank: 0, row: 0, line_feeds: 0 }
}

pub spec fn Source.spelling(self, number: Int) -> Spelling {
  opaque
  @meanings.spellings.get(@token(number).spelling) else Spelling { place: 0, column: 0 }
}

// The line that's reached after this many tokens, which the last of them has its word on.
pub spec fn Source.line_after(self, count: Int) -> Int {
  decreases count

  if count <= 0 { 1 } else { @line_after(count - 1) + @gap(count - 1).line_feeds }
}

spec fn Encoder.cell(self, gap: Gap, spelling: Spelling) -> Cell {
  @cells.get(cell_of(gap, spelling)) else Cell { code: 0, length: 0, width: 0, needs_gap: true }
}

// The bit offset that's reached after this many tokens.
spec fn Encoder.offset_after(self, source: Source, count: Int) -> Int {
  decreases count
  claim result >= 0

  if count <= 0 { return 0 }
  cell = @cell(source.gap(count - 1), source.spelling(count - 1))
  @offset_after(source, count - 1) + cell.width + if cell.needs_gap { @gap_width } else { 0 }
}

// Whether a token's code, place and gap fit in the bits that they're given.
spec fn Encoder.has_room(self, gap: Gap, spelling: Spelling) -> Bool {
  cell = @cell(gap, spelling)
  u64(cell.code) | (u64(spelling.place) <<% cell.length) < 1 << cell.width
    and gap.rank < 1 << @gap_width
}

spec fn Encoder.has_room_for(self, meanings: Meanings) -> Bool {
  every gap in meanings.gaps {
    every spelling in meanings.spellings { @has_room(gap, spelling) }
  }
}

// Whether a token is written at an offset, as the top of this file says.
spec fn Encoder.has_token(self, bytes: [u8], offset: Int, gap: Gap, spelling: Spelling) -> Bool {
  cell = @cell(gap, spelling)
  number_at(bytes, offset, cell.width) == u64(cell.code) | (u64(spelling.place) <<% cell.length)
    and (not cell.needs_gap or number_at(bytes, offset + cell.width, @gap_width) == gap.rank)
}

// Whether the bytes begin with this many of a book's tokens.
spec fn Encoder.has_written(self, bytes: [u8], source: Source, count: Int) -> Bool {
  opaque

  decreases count

  if count <= 0 { return true }
  (gap, spelling) = (source.gap(count - 1), source.spelling(count - 1))
  @has_written(bytes, source, count - 1)
    and source.meanings.gaps.has(gap)
    and source.meanings.spellings.has(spelling)
    and @has_token(bytes, @offset_after(source, count - 1), gap, spelling)
}

// The bit offset and the line that a landmark has.
pub spec fn Transcript.landmark(self, bytes: [u8], number: Int) -> (Int, Int) {
  opaque

  at = 8 * @bit_size.ceil_div(8) + number * (@offset_width() + @line_width())
  (number_at(bytes, at, @offset_width()), number_at(bytes, at + @offset_width(), @line_width()))
}

// A cell gets a symbol if it's used this often, and has this share. So all the codes can be short.
const least_uses = 4
const most_symbols = 6000

pub fn Encoder.new(samples: [List<Size>], form_count: u32, gap_count: u32) -> Encoder {
  counts = List.filled_by(cell_count, cell => samples.sum(each => each[cell]))
  least = max(counts.sum().ceil_div(most_symbols), least_uses)

  // The first symbols are those for any gap, one for each column that has words.
  used_columns = 2 * bits.width_of(form_count)
  var chosen = List.filled_by(used_columns, column => other_gaps * columns + column)
  var chosen_counts = List<Size>.filled(used_columns, 0)
  for cell, count in counts {
    if count >= least and cell / columns != other_gaps {
      chosen.push(cell)
      chosen_counts.push(count)
    } else if count > 0 {
      chosen_counts[cell % columns] += count
    }
  }

  lengths = prefix_code.lengths(chosen_counts)
  codes = prefix_code.codes(lengths) catch _ { panic("Huffman's lengths always make a code") }
  var cells = List.filled(cell_count, Cell { code: 0, length: 0, width: 0, needs_gap: true })
  var symbols = List<Symbol>()
  for number, cell in chosen {
    (row, column, length) = (cell / columns, cell % columns, lengths[number])
    gap = if row == other_gaps { none } else { some(u8(row)) }
    symbols.push(Symbol { gap, is_capital: column % 2 == 1, bucket: column / 2, length })

    width = length + place_width(column / 2, form_count)
    coded = Cell {
      code: codes[number],
      length: u8(length),
      width: u8(width),
      needs_gap: gap is none,
    }

    if gap is none {
      for each_cell in column..cell_count by columns { cells[each_cell] = coded }
    } else {
      cells[cell] = coded
    }
  }

  Encoder { symbols, cells, gap_width: bits.width_of(gap_count) }
}

// A code, a place and a gap's rank take no more than this.
const most_token_bytes = 10

// Returns a book's transcript, and its bytes.
pub fn Encoder.encode(
  self,
  book: Book,
  tokens: Tokens,
  meanings: Meanings,
) -> (Transcript, List<u8>) {
  spec source = Source { tokens, meanings, first: book.first }
  spec fits = @has_room_for(meanings)
  claim result.0.word_count == book.end - book.first
  claim result.0.last_gap == meanings.gaps[book.last_gap].rank
  claim if fits { @has_written(result.1, source, result.0.word_count) }
  claim every number in 0..result.0.word_count.ceil_div(landmark_spacing) {
    count = number * landmark_spacing
    not fits
      or result.0.landmark(result.1, number)
        == (@offset_after(source, count), source.line_after(count))
  }

  var bytes = List.filled(bits.padding, u8(0)), landmarks = List<(Size, Size)>()
  bytes.reserve(2 * (book.end - book.first) + landmark_spacing * most_token_bytes)
  var writer = bits.Writer.at(bytes, 0), line: Size = 1
  for start in book.first..book.end by landmark_spacing {
    spec done = start - book.first

    invariant landmarks.size == done.ceil_div(landmark_spacing)
      and writer.offset() <= 8 * bytes.size
    invariant writer.offset() == @offset_after(source, done) and line == source.line_after(done)
    invariant if fits { writer.is_on(bytes) and @has_written(bytes, source, done) }
    invariant every number, landmark in landmarks {
      count = number * landmark_spacing
      landmark.0 == @offset_after(source, count) <= writer.offset()
        and landmark.1 == source.line_after(count) <= line
    }

    landmarks.push((writer.offset(), line))
    spec before = bytes
    bytes.grow_to(writer.offset() / 8 + landmark_spacing * most_token_bytes + bits.padding, 0)
    proof if fits { bits.writer_stays_on(writer, before, bytes) }

    end = min(start + landmark_spacing, book.end)
    line += @put_tokens(
      tokens,
      start,
      end,
      meanings,
      edit writer,
      edit bytes,
      proof_only(book.first),
    )
  }

  last_gap = meanings.gaps[book.last_gap]
  transcript = Transcript {
    word_count: book.end - book.first,
    line_count: line + last_gap.line_feeds,
    bit_size: writer.offset(),
    last_gap: last_gap.rank,
  }

  spec text = bytes
  append_landmarks(edit bytes, transcript, landmarks)
  proof if fits {
    stays_written(self, text, bytes, source, transcript.word_count)
  }

  (transcript, bytes)
}

// Writes the tokens `start..end`, and returns how many line feeds they have.
fn Encoder.put_tokens(
  self,
  tokens: Tokens,
  start: Size,
  end: Size,
  meanings: Meanings,
  edit writer: bits.Writer,
  edit bytes: [u8],
  first: ProofOnly<Size>,
) -> Int {
  spec source = Source { tokens, meanings, first }
  spec is_ready = @has_room_for(meanings)
    and (old writer).is_on(old bytes)
    and @has_written(old bytes, source, start - first)
  proved require first <= start <= end and writer.offset() == @offset_after(source, start - first)
  proved require writer.offset() <= 8 * bytes.size
  claim (old writer).offset() <= writer.offset() <= 8 * bytes.size
  claim writer.offset() == @offset_after(source, end - first)
  claim 0 <= result == source.line_after(end - first) - source.line_after(start - first)
  claim if is_ready {
    writer.is_on(bytes) and @has_written(bytes, source, end - first)
  }

  (cells, gaps, spellings) = (@cells[..cell_count], meanings.gaps[..], meanings.spellings[..])
  var own_writer = writer, line_feeds = 0
  rest = tokens.packed[start..]
  for index, packed in rest[..end - start] {
    spec done = start - first + index

    invariant own_writer.offset() == @offset_after(source, done)
    invariant if is_ready {
      own_writer.is_on(bytes) and @has_written(bytes, source, done)
    }

    scanning.fetch_ahead(rest, index, spellings)
    token = scanning.unpack(packed, start + index, tokens.aside)
    (gap, spelling) = (gaps[token.gap], spellings[token.spelling])
    prove gap == source.gap(done) and spelling == source.spelling(done)
    cell = cells[cell_of(gap, spelling)]
    spec before = bytes
    own_writer.put(edit bytes, u64(cell.code) | (u64(spelling.place) << cell.length), cell.width)
    if cell.needs_gap { own_writer.put(edit bytes, gap.rank, @gap_width) }
    proof if is_ready { stays_written(self, before, bytes, source, done) }

    line_feeds += gap.line_feeds
  }

  writer = own_writer
  line_feeds
}

fn append_landmarks(edit bytes: List<u8>, transcript: Transcript, landmarks: [(Size, Size)]) {
  proved require transcript.bit_size <= 8 * bytes.size
  proved require every landmark in landmarks {
    landmark.0 <= transcript.bit_size and landmark.1 <= transcript.line_count
  }

  claim agree_before(old bytes, bytes, transcript.bit_size)
  claim has_landmarks(transcript, bytes, landmarks, landmarks.size)

  start = transcript.bit_size.ceil_div(8)
  width = transcript.offset_width() + transcript.line_width()
  size = (landmarks.size * width).ceil_div(8)
  bytes.grow_to(start + size + bits.padding, 0)
  proof bits.same_bytes_agree(old bytes, bytes, start)
  var writer = bits.Writer.at(bytes, start * 8)
  for number, (offset, line) in landmarks {
    invariant writer.offset() == 8 * start + number * width and writer.is_on(bytes)
    invariant bytes.size >= start + size and agree_before(old bytes, bytes, transcript.bit_size)

    spec (before, at) = (bytes, writer.offset())
    proof {
      bits.fits_width(offset, transcript.bit_size)
      bits.fits_width(line, transcript.line_count)
    }

    writer.put(edit bytes, u64(offset), transcript.offset_width())
    writer.put(edit bytes, u64(line), transcript.line_width())
    proof {
      landmarks_stay(transcript, before, bytes, landmarks, number)
      prove transcript.landmark(bytes, number) == (offset, line)
    }
  }

  spec padded = bytes
  bytes.truncate(start + size)
  proof {
    landmarks_stay(transcript, padded, bytes, landmarks, landmarks.size)
  }
}
