// Spellings and gaps keep the scan's numbers as their ranks, and odd spellings have capitals.
pub fn meanings_of(scan: scanning.Scan) -> Meanings {
  Meanings {
    spellings: List.filled_by(scan.spellings.counts.size, n => Spelling.new(u32(n), n % 2 == 1)),
    gaps: List.filled_by(scan.gaps.counts.size, n => {
      Gap.new(u32(n), scanning.piece(scan.gaps, n).count(byte => byte == '\n'))
    }),
  }
}

pub fn encoder_of(scan: scanning.Scan) -> Encoder {
  counts = sample(scan.books, scan.tokens, meanings_of(scan))
  Encoder.new([counts], u32(scan.spellings.counts.size), u32(scan.gaps.counts.size))
}

// Returns a lexicon whose ranks are the pieces' numbers. Only its shapes are used.
pub fn lexicon_of(census: scanning.Census) -> Lexicon {
  runs = List.filled_by(census.counts.size, number => {
    line_feeds = scanning.piece(census, number).count(byte => byte == '\n')
    lexicon.Run { count: 1, shape: lexicon.Shape { size: 0, columns: 0, line_feeds } }
  })

  lexicon.Ranking { ranks: [], count: u32(runs.size), bytes: [], runs }.open()
}

test "a transcript, worked by hand" {
  scan = scanning.scan_of([" a a a a\na."])
  encoder = encoder_of(scan)
  expect encoder.symbols == [
    Symbol { gap: none, is_capital: false, bucket: 0, length: 2 },
    Symbol { gap: none, is_capital: true, bucket: 0, length: 2 },
    Symbol { gap: 0, is_capital: false, bucket: 0, length: 1 },
  ]

  // Four codes of 0, the code 01 and gap 1 in two bits, and then a landmark at bit 0 on line 1.
  (transcript, bytes) = encoder.encode(scan.books[0], scan.tokens, meanings_of(scan))
  expect transcript == Transcript { word_count: 5, line_count: 2, bit_size: 8, last_gap: 2 }
  expect bytes == [0b01_01_0000, 0b01_0000]
}

test "a book with no words has no bytes" {
  scan = scanning.scan_of(["\n\n"])
  expect encoder_of(scan).encode(scan.books[0], scan.tokens, meanings_of(scan))
    == (Transcript { word_count: 0, line_count: 3, bit_size: 0, last_gap: 1 }, [])
}

test place_width {
  0, 1   => 0
  3, 100 => 3
  3, 10  => 2
  3, 8   => 0
}

test "an encoder that a query would misread is noticed" {
  scan = scanning.scan_of(["a b c d\ne a b, c d e ".repeat(9)])
  (good, gaps) = (encoder_of(scan), lexicon_of(scan.gaps))
  decoder = Decoder.new(good.symbols, lexicon_of(scan.spellings), gaps)
  expect good.is_known_to(decoder, gaps) and good.can_write(meanings_of(scan), gaps)

  // One cell has a symbol of its own, and the others stand for any gap.
  var bad = copy good
  edit cell = bad.cells[each(0, 9 * columns, other_gaps * columns)]
  match each(0..3) {
    0 => cell.code ^= 1
    1 => cell.width += 1
    else => cell.needs_gap = not cell.needs_gap
  }

  expect not bad.is_known_to(decoder, gaps)
}

test "a word or a gap that the tables don't allow for is noticed" {
  scan = scanning.scan_of(["a b\nc"])
  var meanings = meanings_of(scan)
  match each(0..3) {
    0 => meanings.spellings.push(Spelling.new(3, false))
    1 => meanings.gaps.push(Gap.new(4, 0))
    else => meanings.gaps[0] = Gap.new(0, line_feeds: 1)
  }

  expect not encoder_of(scan).can_write(meanings, lexicon_of(scan.gaps))
}
