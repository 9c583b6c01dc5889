// Lemmas for the claims in transcript.stet.
part of transcript

// Writing later bits leaves the tokens that have been written.
proof fn stays_written(encoder: Encoder, before: [u8], bytes: [u8], source: Source, count: Int) {
  require encoder.has_written(before, source, count)
  require agree_before(before, bytes, encoder.offset_after(source, count))
  decreases count
  claim encoder.has_written(bytes, source, count)

  unfold encoder.has_written(before, source, count)
  if count > 0 { stays_written(encoder, before, bytes, source, count - 1) }
}

spec fn has_landmarks(
  text: Transcript,
  bytes: [u8],
  landmarks: [(Size, Size)],
  count: Int,
) -> Bool {
  0 <= count <= landmarks.size
    and every number in 0..count { text.landmark(bytes, number) == landmarks[number] }
}

proof fn landmarks_stay(
  text: Transcript,
  before: [u8],
  bytes: [u8],
  landmarks: [(Size, Size)],
  count: Int,
) {
  spec start = 8 * text.bit_size.ceil_div(8)
  spec width = text.offset_width() + text.line_width()

  require has_landmarks(text, before, landmarks, count),
    agree_before(before, bytes, start + count * width)

  claim has_landmarks(text, bytes, landmarks, count)
}

spec fn Encoder.cell_at(self, index: Int) -> Cell {
  @cells.get(index) else Cell { code: 0, length: 0, width: 0, needs_gap: true }
}

spec fn Encoder.spare(self, column: Int) -> Cell { @cell_at(other_gaps * columns + column) }

// What `is_known_to` finds of one cell.
spec fn Encoder.cell_is_understood(self, index: Int, decoder: Decoder, gaps: Lexicon) -> Bool {
  if not (0 <= index < cell_count) { return false }
  (row, column) = (u8(index / columns), u8(index % columns))
  (cell, spare) = (@cell_at(index), @spare(column))
  spare.length == 0
    or row != other_gaps and cell == spare
    or spare.needs_gap
      and Int(cell.width) - cell.length == Int(spare.width) - spare.length
      and decoder.understands(cell.as_code(row, column), gaps)
}

spec fn Encoder.is_understood(self, decoder: Decoder, gaps: Lexicon) -> Bool {
  opaque

  @gap_width == decoder.gap_width
    and every index in 0..cell_count { @cell_is_understood(index, decoder, gaps) }
}

// What `can_write` finds.
spec fn Encoder.suits(self, meanings: Meanings, gaps: Lexicon) -> Bool {
  opaque

  (every spelling in meanings.spellings {
    spare = @spare(spelling.column)
    1 <= spare.length <= spare.width and spelling.place < 1 << (spare.width - spare.length)
  })
    and every gap in meanings.gaps {
      gap.rank < 1 << @gap_width and gap.line_feeds == gaps.line_feeds_of(gap.rank)
    }
}

proof fn token_has_code(
  encoder: Encoder,
  decoder: Decoder,
  meanings: Meanings,
  gaps: Lexicon,
  gap: Gap,
  spelling: Spelling,
) {
  spec cell = encoder.cell(gap, spelling)

  require encoder.is_understood(decoder, gaps), encoder.suits(meanings, gaps)
  require meanings.gaps.has(gap), meanings.spellings.has(spelling)

  claim decoder.understands(cell.as_code(gap.row, spelling.column), gaps)
    and decoder.gap_width == encoder.gap_width
  claim cell.length <= cell.width and spelling.place < 1 << (cell.width - cell.length)
  claim (cell.needs_gap or gap.row == gap.rank) and gap.line_feeds == gaps.line_feeds_of(gap.rank)
  claim encoder.has_room(gap, spelling)

  code_and_place_fit(cell, spelling.place)
}

proof fn code_and_place_fit(cell: Cell, place: u32) {
  require cell.length <= cell.width,
    cell.code < 1 << cell.length,
    place < 1 << (cell.width - cell.length)
  claim u64(cell.code) | (u64(place) <<% cell.length) < 1 << cell.width by bits
}

proof fn has_room(encoder: Encoder, decoder: Decoder, meanings: Meanings, gaps: Lexicon) {
  require encoder.is_understood(decoder, gaps), encoder.suits(meanings, gaps)
  claim encoder.has_room_for(meanings)

  prove every gap in meanings.gaps {
    every spelling in meanings.spellings { encoder.has_room(gap, spelling) }
  } by {
    token_has_code(encoder, decoder, meanings, gaps, gap, spelling)
  }
}

proof fn has_written_fewer(encoder: Encoder, bytes: [u8], source: Source, count: Int, fewer: Int) {
  require encoder.has_written(bytes, source, count), 0 <= fewer <= count
  decreases count
  claim encoder.has_written(bytes, source, fewer)

  if fewer < count { has_written_fewer(encoder, bytes, source, count - 1, fewer) }
}

// A decoder that starts where one token was written stays in step up to any later one.
proof fn reads_on(scribe: Scribe, bytes: [u8], source: Source, count: Int, from: Int, index: Int) {
  spec (encoder, decoder, gaps) = (scribe.encoder, scribe.decoder, scribe.gaps)
  spec start = (encoder.offset_after(source, from), source.line_after(from))

  require encoder.suits(source.meanings, gaps),
    encoder.has_written(bytes, source, count),
    0 <= from <= index < count
  decreases index

  claim decoder.token_after(bytes, gaps, start, index - from) == source.read(index)
  claim decoder.place_after(bytes, gaps, start, index + 1 - from)
    == (encoder.offset_after(source, index + 1), source.line_after(index + 1))

  if from < index { reads_on(scribe, bytes, source, count, from, index - 1) }
  (gap, spelling) = (source.gap(index), source.spelling(index))
  has_written_fewer(encoder, bytes, source, count, index + 1)
  token_has_code(encoder, decoder, source.meanings, gaps, gap, spelling)
  code = encoder.cell(gap, spelling).as_code(gap.row, spelling.column)
  replay.reads_code(
    decoder,
    bytes,
    gaps,
    encoder.offset_after(source, index),
    code,
    spelling.place,
    gap.rank,
  )
}
