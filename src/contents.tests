import ./layout { Layout, Passage }
import ./postings { Count }
import ./transcript { Transcript }

fn book_of(name: Str, word_count: Count) -> Book {
  Book { name, at: 0, text: Transcript { word_count, line_count: 1, bit_size: 0, last_gap: 0 } }
}

test "a number has no commas, and a name keeps its spaces but no control character" {
  expect text([book_of("war  and peace.txt", 587_287), book_of("a\tb\r\n\u{1b}é", 0)])
    == "words\tbook\n587287\twar  and peace.txt\n0\ta\u{fffd}b\u{fffd}\u{fffd}\u{fffd}é\n"
}

test "each book has one line of two fields, and the name that a passage shows" (
  books: List<(Text, Count)>,
) {
  lines = text(books.map(((name, words)) => book_of(name, words))).split('\n').list()
  expect lines.size == books.size + 2 and lines.last() == ""
  for at, (name, words) in books {
    [number, shown] = lines[at + 1].split('\t').list() else panic("a line isn't two fields")
    expect number.parse_digits(10) == words
    passage = Passage { line: 1, before: "", matched: "sea", after: "" }
    expect Layout { label_columns: 0, context_columns: 0 }.show(name, passage)
      == "{shown}:1  [sea]\n"
  }
}

test "a list that was saved can be replaced, whatever its books are named" (
  books: List<(Text, Count)>,
) {
  expect has_only_rows(text(books.map(((name, words)) => book_of("a{name}", words))))
}
