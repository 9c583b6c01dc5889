fn vocabulary_of(runs: [List<Text>]) -> Vocabulary {
  scans = runs.map(texts => scanning.scan_of(texts))
  join(scans.map(scan => scan.spellings), scans.map(scan => scan.gaps))
}

fn Vocabulary.text(self, number: u32) -> Text { @forms.pieces.get(number).utf8_lossy() }

test "spellings share a word, and a capital shares a form if the shelf has both" {
  joined = vocabulary_of([["The sea, the SEA. Mara"], ["Sea CAFÉ cafe\u{301} The"]])
  expect joined.words.map(word => (joined.text(word.key), joined.text(word.form), word.count))
    == [("the", "the", 3), ("sea", "sea", 3), ("mara", "Mara", 1), ("café", "CAFÉ", 2)]
  expect joined.spellings.map(each => (joined.text(each.form), each.is_capital)) == [
    ("the", true),
    ("sea", false),
    ("the", false),
    ("SEA", false),
    ("Mara", false),
    ("sea", true),
    ("CAFÉ", false),
    ("cafe\u{301}", false),
  ]
  expect joined.forms.counts == [0, 2, 3, 1, 1, 0, 1, 1, 0, 0]
}

test "a form gives back its spelling, and has its key" (texts: List<Text>) {
  joined = vocabulary_of([texts, texts.map(text => text.upper_ascii()), ["a A Ab aB AB ab"]])
  for number, spelling in joined.spellings {
    var spelled = copy joined.forms.pieces.get(spelling.form)
    spelled[0] = first_byte(spelled[0], spelling.is_capital)
    expect spelled == joined.forms.pieces.get(number)
    expect words.key(joined.text(u32(number))) == joined.text(spelling.key)
  }

  expect joined.words.all(word => words.key(joined.text(word.form)) == joined.text(word.key))
}

test "it makes no difference how the books are divided" (first: List<Text>, second: List<Text>) {
  (whole, divided) = (vocabulary_of([first + second]), vocabulary_of([first, second]))
  expect (whole.spellings, whole.words) == (divided.spellings, divided.words)
  expect (whole.forms, whole.gaps) == (divided.forms, divided.gaps)
}
