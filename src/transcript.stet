// A book's text, as the ranks of its gaps and words in their lexicons.
//
//   each token     a symbol's code, which gives the gap, the word's bucket, and whether it has a
//                  capital. Then the word's place in its bucket. Then the gap's rank, if the
//                  symbol is one of those that stand for any gap
//   each landmark  the bit offset of every 128th token, and the line that its gap begins on
//
// This module writes one, and replay.stet reads it.
import ./bits
import ./lexicon
import ./postings { Count }
import ./prefix_code { Length }
import ./scanning { Book, Tokens }

pub const landmark_spacing = 128

pub type Bucket = Int where 0 <= it < 32

// A symbol with no gap stands for any.
pub data Symbol { gap: u8?, is_capital: Bool, bucket: Bucket, length: Length }

// What the catalog says of a book's transcript. The text ends with one more gap.
pub data Transcript { word_count: Count, line_count: Size, bit_size: Size, last_gap: u32 }

pub inline fn Transcript.offset_width(self) -> Int { bits.width_of(@bit_size) }
pub inline fn Transcript.line_width(self) -> Int { bits.width_of(@line_count) }

// Returns the number of bits that a place in a bucket takes. The last bucket needn't be full.
pub fn place_width(bucket: Bucket, form_count: u32) -> Int {
  min(bucket, bits.width_of(max(Int(form_count) - lexicon.bucket_start(bucket) - 1, 0)))
}

// A table has a row for each gap that may have symbols of its own, and one for all the others. It
// has a column for each bucket, with and without a capital.
const other_gaps = 255
const columns = 64
const cell_count = (other_gaps + 1) * columns

// What one scan's spellings and gaps stand for.
pub data Meanings { spellings: List<Spelling>, gaps: List<Gap> }

pub type Spelling { place: u32, column: u8 where it < columns }
pub type Gap { rank: u32, row: u8, line_feeds: Size }

pub inline fn Spelling.new(rank: u32, is_capital: Bool) -> Spelling {
  bucket = lexicon.bucket_of(rank)
  Spelling {
    place: rank - u32(lexicon.bucket_start(bucket)),
    column: u8(2 * bucket + Int(is_capital)),
  }
}

// A decoder's table has only a byte for a gap's line feeds.
pub fn Gap.new(rank: u32, line_feeds: Size) -> Gap {
  row = if rank < other_gaps and line_feeds <= 255 { u8(rank) } else { other_gaps }
  Gap { rank, row, line_feeds }
}

// The symbols are chosen from the first of each so many tokens in a book.
const sample_size = 64
const sample_spacing = 1024

// Returns how often each cell of the table comes up in a sample of the books.
pub fn sample(books: [Book], tokens: Tokens, meanings: Meanings) -> List<Size> {
  var counts = List<Size>.filled(cell_count, 0)
  for book in books {
    for start in book.first..book.end by sample_spacing {
      for index in start..min(start + sample_size, book.end) {
        token = tokens.get(index)
        counts[cell_of(meanings.gaps[token.gap], meanings.spellings[token.spelling])] += 1
      }
    }
  }

  counts
}

inline fn cell_of(gap: Gap, spelling: Spelling) -> Int { Int(gap.row) * columns + spelling.column }

// `width` counts the code and the place after it.
data Cell {
  code: u16,
  length: u8 where it <= prefix_code.max_length,
  width: u8 where it <= bits.window,
  needs_gap: Bool,
}

pub type Encoder { pub readonly symbols: List<Symbol>, cells: List<Cell>, gap_width: bits.Width }

// A cell gets a symbol if it's used this often, and has this share. So all the codes can be short.
const least_uses = 4
const most_symbols = 6000

pub fn Encoder.new(samples: [List<Size>], form_count: u32, gap_count: u32) -> Encoder {
  counts = List.filled_by(cell_count, cell => samples.sum(each => each[cell]))
  least = max(counts.sum().ceil_div(most_symbols), least_uses)

  // The first symbols are those for any gap, one for each column that has words.
  used_columns = 2 * bits.width_of(form_count)
  var chosen = List.filled_by(used_columns, column => other_gaps * columns + column)
  var chosen_counts = List<Size>.filled(used_columns, 0)
  for cell, count in counts {
    if count >= least and cell / columns != other_gaps {
      chosen.push(cell)
      chosen_counts.push(count)
    } else if count > 0 {
      chosen_counts[cell % columns] += count
    }
  }

  lengths = prefix_code.lengths(chosen_counts)
  codes = prefix_code.codes(lengths) catch _ { panic("Huffman's lengths always make a code") }
  var cells = List.filled(cell_count, Cell { code: 0, length: 0, width: 0, needs_gap: true })
  var symbols = List<Symbol>()
  for number, cell in chosen {
    (row, column, length) = (cell / columns, cell % columns, lengths[number])
    gap = if row == other_gaps { none } else { some(u8(row)) }
    symbols.push(Symbol { gap, is_capital: column % 2 == 1, bucket: column / 2, length })

    width = length + place_width(column / 2, form_count)
    coded = Cell {
      code: codes[number],
      length: u8(length),
      width: u8(width),
      needs_gap: gap is none,
    }

    if gap is none {
      for each_cell in column..cell_count by columns { cells[each_cell] = coded }
    } else {
      cells[cell] = coded
    }
  }

  Encoder { symbols, cells, gap_width: bits.width_of(gap_count) }
}

// A code, a place and a gap's rank take no more than this.
const most_token_bytes = 10

// Returns a book's transcript, and its bytes.
pub fn Encoder.encode(
  self,
  book: Book,
  tokens: Tokens,
  meanings: Meanings,
) -> (Transcript, List<u8>) {
  var bytes = List.filled(bits.padding, u8(0)), landmarks = List<(Size, Size)>()
  bytes.reserve(2 * (book.end - book.first) + landmark_spacing * most_token_bytes)
  var writer = bits.Writer.at(bytes, 0), line: Size = 1
  for start in book.first..book.end by landmark_spacing {
    landmarks.push((writer.offset(), line))
    bytes.grow_to(writer.offset() / 8 + landmark_spacing * most_token_bytes + bits.padding, 0)
    end = min(start + landmark_spacing, book.end)
    line += @put_tokens(tokens, start, end, meanings, edit writer, edit bytes)
  }

  last_gap = meanings.gaps[book.last_gap]
  transcript = Transcript {
    word_count: book.end - book.first,
    line_count: line + last_gap.line_feeds,
    bit_size: writer.offset(),
    last_gap: last_gap.rank,
  }

  append_landmarks(edit bytes, transcript, landmarks)
  (transcript, bytes)
}

// Writes the tokens `start..end`, and returns how many line feeds they have.
fn Encoder.put_tokens(
  self,
  tokens: Tokens,
  start: Size,
  end: Size,
  meanings: Meanings,
  edit writer: bits.Writer,
  edit bytes: [u8],
) -> Int {
  (cells, gaps, spellings) = (@cells[..cell_count], meanings.gaps[..], meanings.spellings[..])
  var own_writer = writer, line_feeds = 0
  rest = tokens.packed[start..]
  for index, packed in rest[..end - start] {
    scanning.fetch_ahead(rest, index, spellings)
    token = scanning.unpack(packed, start + index, tokens.aside)
    (gap, spelling) = (gaps[token.gap], spellings[token.spelling])
    cell = cells[cell_of(gap, spelling)]
    own_writer.put(edit bytes, u64(cell.code) | (u64(spelling.place) << cell.length), cell.width)
    if cell.needs_gap { own_writer.put(edit bytes, gap.rank, @gap_width) }

    line_feeds += gap.line_feeds
  }

  writer = own_writer
  line_feeds
}

fn append_landmarks(edit bytes: List<u8>, transcript: Transcript, landmarks: [(Size, Size)]) {
  start = transcript.bit_size.ceil_div(8)
  size = (landmarks.size * (transcript.offset_width() + transcript.line_width())).ceil_div(8)
  bytes.grow_to(start + size + bits.padding, 0)
  var writer = bits.Writer.at(bytes, start * 8)
  for (offset, line) in landmarks {
    writer.put(edit bytes, u64(offset), transcript.offset_width())
    writer.put(edit bytes, u64(line), transcript.line_width())
  }

  bytes.truncate(start + size)
}
