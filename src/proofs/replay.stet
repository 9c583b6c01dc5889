// Lemmas for the claims in replay.stet.
part of replay

spec fn Decoder.entry_for(self, word: u64) -> Entry {
  @entries.get(Int.wrap(word) & (@entries.size - 1))
    else Entry { width: 0, line_feeds: 0, symbol: 0 }
}

spec fn Decoder.meaning_of(self, entry: Entry) -> Meaning {
  @meanings.get(entry.symbol)
    else Meaning { first_form: 0, place_mask: 0, gap: 0, is_capital: false, length: 0, width: 0 }
}

proof fn stream_has_number(stream: Stream, bytes: [u8], width: bits.Width) {
  require stream.is_on(bytes), width <= stream.count
  claim stream.waiting & bits.mask(width) == number_at(bytes, stream.at_bit(), width)

  low_bits.buffer_has_number(stream.waiting, bytes, stream.at_bit(), stream.count, width)
}

proof fn window_is_enough(waiting: u64, size: Int, length: Length) {
  spec word = waiting & bits.mask(bits.window)

  require 1 <= size <= Size.max_items()

  claim Int.wrap(waiting) & (size - 1) == Int.wrap(word) & (size - 1) by bits
  claim u32.wrap(waiting >> (length & 63)) == u32.wrap(word >> length) by bits
}

// A full stream has all the bits that a reading depends on.
proof fn reads_from_stream(decoder: Decoder, bytes: [u8], gaps: Lexicon, stream: Stream) {
  spec entry = decoder.entry_for(stream.waiting)
  spec meaning = decoder.meaning_of(entry)
  spec reading = decoder.reading_at(bytes, gaps, stream.at_bit())
  spec gap = number_at(bytes, stream.at_bit() + meaning.width, decoder.gap_width)

  require stream.is_on(bytes), stream.count >= bits.window, decoder.entries.size > 0

  claim reading.is_capital == meaning.is_capital
  claim reading.form
    == meaning.first_form
      +% (u32.wrap(stream.waiting >> (meaning.length & 63)) & meaning.place_mask)
  claim if entry.width > 0 {
    reading.gap == meaning.gap
      and reading.line_feeds == entry.line_feeds
      and reading.size == entry.width
  } else {
    reading.gap == gap
      and reading.line_feeds == entry.line_feeds + gaps.line_feeds_of(gap)
      and reading.size == meaning.width + decoder.gap_width
  }

  stream_has_number(stream, bytes, bits.window)
  window_is_enough(stream.waiting, decoder.entries.size, meaning.length)
  unfold decoder.reading_at(bytes, gaps, stream.at_bit())
}
