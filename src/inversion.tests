fn Inversion.positions(self) -> List<(Text, List<Int>)> {
  @entries.map(entry => {
    var cursor = postings.open(entry.list, @word_count), positions = List<Int>()
    while cursor.position() != postings.finished {
      positions.push(cursor.position())
      cursor.next()
    }

    (entry.word, positions)
  })
}

test "positions count on from one book to the next, and spellings of a word share a list" {
  inverted = invert(["The sea, the SEA", "", "A sea."])
  expect inverted.positions() == [("a", [4]), ("sea", [1, 3, 5]), ("the", [0, 2])]
  expect inverted.outlines.map(outline => outline.word_count) == [4, 0, 2]
}

test "a shelf with no words has no entries" {
  expect invert([]).entries.is_empty() and invert(["?!"]).entries.is_empty()
}

test "landmarks fall at the start, on every 128th word and at the end" {
  expect invert(["\n" + "ab\n".repeat(256)]).outlines[0].landmarks == [
    Landmark { offset: 0, line: 1 },
    Landmark { offset: 1 + 3 * 128, line: 130 },
    Landmark { offset: 1 + 3 * 256, line: 258 },
  ]
}

test "each word's list has just the places where it's read" (texts: List<Text>) {
  all = texts.flat_map(text => words.keys(text))
  places = List.filled_by(all.size, at => at)
  expected = Set.of(all).keys().sorted().map(word => (word, places.filter(at => all[at] == word)))
  expect invert(texts).positions() == expected
}
