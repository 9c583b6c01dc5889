// Shows a match in its context, from the books' text in an index of the first format.
import ./chunk { Damaged }
import ./layout { Layout, Passage }
import ./old_index { Excerpt, Index }
import ./search { Match }
import ./words

pub fn layout_of(shelf: Index, context_columns: u16) -> Layout {
  widths = shelf.books.map(book => layout.label_columns(book.name, book.line_count))
  Layout { label_columns: widths.max() else 0, context_columns }
}

pub fn show(plan: Layout, shelf: Index, found: Match) -> Text {
  book = shelf.books[found.book]
  book_start = shelf.book_ends[found.book] - book.word_count
  (first, last) = (found.first - book_start, found.last - book_start)
  spare = plan.spare_words()
  excerpt = shelf.excerpt(book, max(first - spare, 0), min(last + 1 + spare, book.word_count))
  plan.show(book.name, locate(excerpt, first, last, spare))
}

// Finds the book's words `first..=last` in the excerpt, with up to `spare` more on each side.
fn locate(excerpt: Excerpt, first: Int, last: Int, spare: Int) -> Passage {
  from excerpt

  text = excerpt.text[..]
  var before_start: Size = 0, start: Size = 0, end: Size = 0
  for number in excerpt.first_word..=last {
    word = words.next(text, end) else fail Damaged {}
    if number == first - spare { before_start = word.start }
    if number == first { start = word.start }
    end = word.end
  }

  var after_end = end
  for _ in 0..spare { after_end = words.next(text, after_end)?.end else text.size }

  Passage {
    line: excerpt.line + text.bytes[..start].count(byte => byte == '\n'),
    before: text[before_start..start],
    matched: text[start..end],
    after: text[end..after_end],
  }
}
