pub fn scan_of(texts: [Text], seed: u64 = 1) -> Scan {
  var scanner = Scanner.new(seed, text_size: 0)
  for text in texts { scanner.add(text) }
  scanner.finish()
}

pub fn piece(census: Census, number: Int) -> [u8] { census.numbering.pieces.get(number) }

// Puts each book together again, and expects the words and the counts to be right on the way.
fn check(texts: [Text]) {
  scan = scan_of(texts)
  var spellings_left = copy scan.spellings.counts, gaps_left = copy scan.gaps.counts
  expect scan.books.size == texts.size
  for number, book in scan.books {
    var text = List<u8>()
    for index in book.first..book.end {
      token = scan.tokens.get(index)
      start = text.size + piece(scan.gaps, token.gap).size
      spelling = piece(scan.spellings, token.spelling)
      expect words.next(texts[number], text.size)
        == words.Word { start, end: start + spelling.size }
      text.extend(piece(scan.gaps, token.gap))
      text.extend(spelling)
      spellings_left[token.spelling] -= 1
      gaps_left[token.gap] -= 1
    }

    expect words.next(texts[number], text.size) is none
    text.extend(piece(scan.gaps, book.last_gap))
    gaps_left[book.last_gap] -= 1
    expect text == texts[number].bytes
  }

  expect spellings_left.sum() == 0 and gaps_left.sum() == 0
}

test "the tokens make up the books" (texts: List<Text>) { check(texts) }

test "the tokens make up some prose, and books with no words" {
  check(["", " ", "a", " a ", "?!", "“The sea!” cried Mara. “The grey,\ngrey sea.”\n".repeat(200)])
}

test "tokens whose gaps are too many to pack are kept aside" {
  gaps = List.filled_by(2500, n => n.to_radix(2).replace("0", ".").replace("1", "-"))
  texts: List<Text> = [gaps.join("a b"), gaps.reversed().join("c")]
  expect not scan_of(texts).tokens.aside.is_empty()
  check(texts)
}
