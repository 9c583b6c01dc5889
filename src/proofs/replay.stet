// Lemmas for the claims in replay.stet.
part of replay

spec fn Decoder.entry_for(self, word: u64) -> Entry {
  @entries.get(Int.wrap(word) & (@entries.size - 1))
    else Entry { width: 0, line_feeds: 0, symbol: 0 }
}

spec fn Decoder.meaning_of(self, entry: Entry) -> Meaning {
  @meanings.get(entry.symbol)
    else Meaning { first_form: 0, place_mask: 0, gap: 0, is_capital: false, length: 0, width: 0 }
}

proof fn stream_has_number(stream: Stream, bytes: [u8], width: bits.Width) {
  require stream.is_on(bytes), width <= stream.count
  claim stream.waiting & bits.mask(width) == number_at(bytes, stream.at_bit(), width)

  low_bits.buffer_has_number(stream.waiting, bytes, stream.at_bit(), stream.count, width)
}

proof fn window_is_enough(waiting: u64, size: Int, length: Length) {
  spec word = waiting & bits.mask(bits.window)

  require 1 <= size <= Size.max_items()

  claim Int.wrap(waiting) & (size - 1) == Int.wrap(word) & (size - 1) by bits
  claim u32.wrap(waiting >> (length & 63)) == u32.wrap(word >> length) by bits
}

// A full stream has all the bits that a reading depends on.
proof fn reads_from_stream(decoder: Decoder, bytes: [u8], gaps: Lexicon, stream: Stream) {
  spec entry = decoder.entry_for(stream.waiting)
  spec meaning = decoder.meaning_of(entry)
  spec reading = decoder.reading_at(bytes, gaps, stream.at_bit())
  spec gap = number_at(bytes, stream.at_bit() + meaning.width, decoder.gap_width)

  require stream.is_on(bytes), stream.count >= bits.window, decoder.entries.size > 0

  claim reading.is_capital == meaning.is_capital
  claim reading.form
    == meaning.first_form
      +% (u32.wrap(stream.waiting >> (meaning.length & 63)) & meaning.place_mask)
  claim if entry.width > 0 {
    reading.gap == meaning.gap
      and reading.line_feeds == entry.line_feeds
      and reading.size == entry.width
  } else {
    reading.gap == gap
      and reading.line_feeds == entry.line_feeds + gaps.line_feeds_of(gap)
      and reading.size == meaning.width + decoder.gap_width
  }

  stream_has_number(stream, bytes, bits.window)
  window_is_enough(stream.waiting, decoder.entries.size, meaning.length)
  unfold decoder.reading_at(bytes, gaps, stream.at_bit())
}

// What `knows` finds.
pub spec fn Decoder.understands(self, code: Code, gaps: Lexicon) -> Bool {
  opaque

  size = @entries.size
  entry = @entries.get(code.bits) else return false
  meaning = @meaning_of(entry)
  size & (size - 1) == 0
    and code.bits < 1 << code.length <= size
    and 1 <= code.length <= code.width <= code.length + code.bucket
    and meaning.first_form == (1 << code.bucket) - 1
    and meaning.place_mask == (1 << (code.width - code.length)) - 1
    and (meaning.is_capital, meaning.length, meaning.width)
      == (code.is_capital, code.length, code.width)
    and (if code.gap is some(gap) {
      meaning.gap == gap
        and entry.width == code.width
        and entry.line_feeds == gaps.line_feeds_of(gap)
    } else {
      entry.width == 0 and entry.line_feeds == 0
    })
    and every index, other in @entries {
      index & ((1 << code.length) - 1) != code.bits or other == entry
    }
}

proof fn word_begins_with(word: u64, code: u16, length: Int, width: Int, place: u32) {
  require 1 <= length <= 13,
    length <= width <= length + 31,
    code < 1 << length,
    place < 1 << (width - length)
  require word & low_bits.low_mask(width) == u64(code) | (u64(place) <<% length)
  claim word & low_bits.low_mask(length) == code
  claim u32.wrap(word >> length) & u32.wrap(low_bits.low_mask(width - length)) == place
}

proof fn index_begins_with(word: u64, size: Int, length: Int) {
  spec index = Int.wrap(word) & (size - 1)

  require 1 <= length <= 13, 1 << length <= size <= Size.max_items(), size & (size - 1) == 0

  claim 0 <= index < size and index & ((1 << length) - 1) == word & low_bits.low_mask(length)
}

// A decoder that understands a code reads it, with its place and its gap, as they were written.
pub proof fn reads_code(
  decoder: Decoder,
  bytes: [u8],
  gaps: Lexicon,
  offset: Int,
  code: Code,
  place: u32,
  gap: u32,
) {
  spec reading = decoder.reading_at(bytes, gaps, offset)

  require decoder.understands(code, gaps),
    code.length <= code.width,
    place < 1 << (code.width - code.length)
  require number_at(bytes, offset, code.width) == u64(code.bits) | (u64(place) <<% code.length)
  require if code.gap is some(own) {
    own == gap
  } else {
    number_at(bytes, offset + code.width, decoder.gap_width) == gap
  }

  claim reading.form == (1 << code.bucket) - 1 + place and reading.is_capital == code.is_capital
  claim reading.gap == gap and reading.line_feeds == gaps.line_feeds_of(gap)
  claim reading.size == code.width + if code.gap is none { decoder.gap_width } else { 0 }

  word = u64.wrap(number_at(bytes, offset, bits.window))
  low_bits.number_is_in_word(bytes, offset, 0, bits.window)
  low_bits.number_is_in_word(bytes, offset, 0, code.width)
  prove word & low_bits.low_mask(code.width) == number_at(bytes, offset, code.width)
  word_begins_with(word, code.bits, code.length, code.width, place)
  index_begins_with(word, decoder.entries.size, code.length)
  meaning = decoder.meaning_of(decoder.entry_for(word))
  prove meaning.place_mask == u32.wrap(low_bits.low_mask(code.width - code.length))
}
