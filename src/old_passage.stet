// Shows a match in its context, on one line, with the matches lined up under each other.
import unicode
import ./chunk { Damaged }
import ./flat { one_line }
import ./old_index { Excerpt, Index }
import ./search { Match }
import ./words

// A match's text, some of what's on each side, and the line that it begins on.
data Passage { line: Int, before: Str, matched: Str, after: Str }

pub type Layout { label_columns: Int, context_columns: u16 }

pub fn layout(shelf: Index, context_columns: u16) -> Layout {
  widths = shelf.books.map(book => unicode.display_width(label(book.name, book.line_count)))
  Layout { label_columns: widths.max() else 0, context_columns }
}

// Returns a line such as `a.txt:12  …what came before [the match] and what follows…`.
pub fn Layout.show(self, shelf: Index, found: Match) -> Text {
  book = shelf.books[found.book]
  book_start = shelf.book_ends[found.book] - book.word_count
  (first, last) = (found.first - book_start, found.last - book_start)

  // A word and the gap after it take two columns or more, so this many overfill a side.
  columns = Int(@context_columns)
  spare = columns / 2 + 1
  excerpt = shelf.excerpt(book, max(first - spare, 0), min(last + 1 + spare, book.word_count))
  passage = locate(excerpt, first, last, spare)

  before = unicode.truncate_start(one_line(passage.before).trim_start(), columns)
  after = unicode.truncate(one_line(passage.after).trim_end(), columns)
  place = unicode.pad_end(label(book.name, passage.line), @label_columns)
  "{place}  {unicode.pad_start(before, columns)}[{one_line(passage.matched)}]{after}\n"
}

fn label(name: Str, line: Int) -> Text { "{one_line(name)}:{line}" }

// Finds the book's words `first..=last` in the excerpt, with up to `spare` more on each side.
fn locate(excerpt: Excerpt, first: Int, last: Int, spare: Int) -> Passage {
  from excerpt

  text = excerpt.text[..]
  var before_start: Size = 0, start: Size = 0, end: Size = 0
  for number in excerpt.first_word..=last {
    word = words.next(text, end) else fail Damaged {}
    if number == first - spare { before_start = word.start }
    if number == first { start = word.start }
    end = word.end
  }

  var after_end = end
  for _ in 0..spare { after_end = words.next(text, after_end)?.end else text.size }

  Passage {
    line: excerpt.line + text.bytes[..start].count(byte => byte == '\n'),
    before: text[before_start..start],
    matched: text[start..end],
    after: text[end..after_end],
  }
}
