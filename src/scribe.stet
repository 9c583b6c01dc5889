// Writes transcripts that are sure to read back.
//
// Decoding each book again would make indexing a sixth slower. So the decoder that a query will
// build is checked once against the encoder's tables, and the rest is proved.
part of transcript

pub type Scribe {
  pub readonly encoder: Encoder,
  pub readonly meanings: List<Meanings>,  // each scan's
  decoder: Decoder,
  gaps: Lexicon,
}
  claim @encoder.is_understood(@decoder, @gaps)
  claim every own in @meanings { @encoder.suits(own, @gaps) }

// Panics unless a query would read each code as it's meant.
pub fn Scribe.new(
  take encoder: Encoder,
  take meanings: List<Meanings>,
  forms: Lexicon,
  take gaps: Lexicon,
) -> Scribe {
  claim identical(result.meanings, meanings)

  decoder = Decoder.new(encoder.symbols, forms, gaps) catch _ {
    panic("a query would refuse the symbols")
  }

  if not encoder.is_known_to(decoder, gaps) { panic("a query would misread a code") }
  if not meanings.all(own => encoder.can_write(own, gaps)) { panic("a word or a gap has no code") }
  Scribe { encoder, meanings, decoder, gaps }
}

// Returns the transcript of one of a scan's books, and its bytes.
pub fn Scribe.write(self, scan: Size, book: Book, tokens: Tokens) -> (Transcript, List<u8>) {
  spec source = Source { tokens, meanings: @meanings[scan], first: book.first }
  require scan < @meanings.size
  claim result.0.word_count == book.end - book.first

  // Reading from any landmark gives each later token's form, gap, capital and line.
  claim every index in 0..result.0.word_count {
    every number in 0..index / landmark_spacing + 1 {
      start = result.0.landmark(result.1, number)
      @decoder.token_after(result.1, @gaps, start, index - number * landmark_spacing)
        == source.read(index)
    }
  }

  proof has_room(@encoder, @decoder, @meanings[scan], @gaps)
  (text, bytes) = @encoder.encode(book, tokens, @meanings[scan])
  prove every index in 0..text.word_count {
    every number in 0..index / landmark_spacing + 1 {
      @decoder.token_after(
        bytes,
        @gaps,
        text.landmark(bytes, number),
        index - number * landmark_spacing,
      ) == source.read(index)
    }
  } by {
    reads_on(self, bytes, source, text.word_count, number * landmark_spacing, index)
  }

  (text, bytes)
}

// The form, the gap, the capital and the line that a book's token has to be read with.
pub spec fn Source.read(self, index: Int) -> (Int, Int, Bool, Int) {
  (gap, spelling) = (@gap(index), @spelling(index))
  (spelling.rank(), gap.rank, spelling.is_capital(), @line_after(index + 1))
}

// The cell for any gap in a column. It has no length if no word can be in that column.
inline fn Encoder.spare_cell(self, column: Int) -> Cell {
  claim result == @spare(column)

  @cells[other_gaps * columns + column]
}

fn Cell.as_code(self, row: u8, column: u8) -> replay.Code {
  require column < columns

  replay.Code {
    bits: @code,
    length: @length,
    width: @width,
    bucket: column / 2,
    is_capital: column % 2 == 1,
    gap: if @needs_gap { none } else { row },
  }
}

fn Encoder.is_known_to(self, decoder: Decoder, gaps: Lexicon) -> Bool {
  claim if result { @is_understood(decoder, gaps) }

  if @cells.size != cell_count or @gap_width != decoder.gap_width { return false }
  for index, cell in @cells {
    invariant every earlier in 0..index { @cell_is_understood(earlier, decoder, gaps) }

    (row, column) = (u8(index / columns), u8(index % columns))
    spare = @spare_cell(column)
    if spare.length == 0 or row != other_gaps and cell == spare { continue }
    if not spare.needs_gap or Int(cell.width) - cell.length != Int(spare.width) - spare.length {
      return false
    }

    if not decoder.knows(cell.as_code(row, column), gaps) { return false }
  }

  true
}

// Whether each place and gap fits its bits, and the lexicon has the gaps' own line feeds.
fn Encoder.can_write(self, meanings: Meanings, gaps: Lexicon) -> Bool {
  claim if result { @suits(meanings, gaps) }

  meanings.spellings.all(spelling => {
    spare = @spare_cell(spelling.column)
    1 <= spare.length <= spare.width and spelling.place < 1 << (spare.width - spare.length)
  })
    and meanings.gaps.all(
      gap => gap.rank < 1 << @gap_width and gap.line_feeds == gaps.line_feeds(gap.rank)
    )
}
