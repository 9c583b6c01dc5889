fn check(texts: [Text], seed: u64) {
  var pieces = Pieces.new(), model = Map<Text, u32>()
  for text in texts { pieces.push(text) }
  expected = texts.map(text => model.get_or_insert(text, u32(model.size)))

  var numbering = Numbering.new(seed, expected: 0)
  expect numbering.number_all(pieces) == expected
  expect numbering.number_all(pieces) == expected
  expect numbering.pieces.count() == model.size
  for text, number in model { expect numbering.pieces.get(number) == text.bytes }
}

test "pieces are numbered as a Map would number them" (texts: List<Text>, seed: u64) {
  check(texts + texts.reversed(), seed)
}

test "pieces that differ only in their size, or in their last byte" {
  var texts = List<Text>()
  for size in 0..=short_size + 2 {
    for fill in ["\0", "a", "é"] {
      texts.extend([fill.repeat(size), fill.repeat(size) + "\u{1}"])
    }
  }

  check(texts, each(0, 7))
}

test "the table grows" {
  check(List.filled_by(5000, n => "{n * n % 1999}".repeat(n % 5)), each(0, u64.max_value()))
}
