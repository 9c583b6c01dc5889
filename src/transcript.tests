// Spellings and gaps keep the scan's numbers as their ranks, and odd spellings have capitals.
pub fn meanings_of(scan: scanning.Scan) -> Meanings {
  Meanings {
    spellings: List.filled_by(scan.spellings.counts.size, n => Spelling.new(u32(n), n % 2 == 1)),
    gaps: List.filled_by(scan.gaps.counts.size, n => {
      Gap.new(u32(n), scan.gaps.piece(n).count(byte => byte == '\n'))
    }),
  }
}

pub fn encoder_of(scan: scanning.Scan) -> Encoder {
  counts = sample(scan.books, scan.tokens, meanings_of(scan))
  Encoder.new([counts], u32(scan.spellings.counts.size), u32(scan.gaps.counts.size))
}

test "a transcript, worked by hand" {
  scan = scanning.scan_of([" a a a a\na."])
  encoder = encoder_of(scan)
  expect encoder.symbols == [
    Symbol { gap: none, is_capital: false, bucket: 0, length: 2 },
    Symbol { gap: none, is_capital: true, bucket: 0, length: 2 },
    Symbol { gap: 0, is_capital: false, bucket: 0, length: 1 },
  ]

  // Four codes of 0, the code 01 and gap 1 in two bits, and then a landmark at bit 0 on line 1.
  (transcript, bytes) = encoder.encode(scan.books[0], scan.tokens, meanings_of(scan))
  expect transcript == Transcript { word_count: 5, line_count: 2, bit_size: 8, last_gap: 2 }
  expect bytes == [0b01_01_0000, 0b01_0000]
}

test "a book with no words has no bytes" {
  scan = scanning.scan_of(["\n\n"])
  expect encoder_of(scan).encode(scan.books[0], scan.tokens, meanings_of(scan))
    == (Transcript { word_count: 0, line_count: 3, bit_size: 0, last_gap: 1 }, [])
}

test place_width {
  0, 1   => 0
  3, 100 => 3
  3, 10  => 2
  3, 8   => 0
}
