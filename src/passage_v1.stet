// Shows a match in its context, from the books' text in an index of version 1.
import ./chunk { Damaged }
import ./layout { Layout, Passage }
import ./index_v1 { Excerpt, Index }
import ./postings { Count }
import ./sealed
import ./search { Match }
import ./versions
import ./words

// Returns a line for each match.
pub fn show(
  file: sealed.File,
  index: Index,
  book_ends: [Count],
  layout: Layout,
  matches: [Match],
) -> List<u8> {
  var out = List<u8>()
  spare = layout.spare_words()
  for found in matches {
    book = index.books[found.book]
    book_start = book_ends[found.book] - book.word_count
    (first, last) = (found.first - book_start, found.last - book_start)
    excerpt =
      index_v1.excerpt(file, book, max(first - spare, 0), min(last + 1 + spare, book.word_count))
    out.extend(layout.show(book.name, locate(excerpt, first, last, spare)))
  }

  out
}

// Finds the book's words `first..=last` in the excerpt, with up to `spare` more on each side.
fn locate(excerpt: Excerpt, first: Int, last: Int, spare: Int) -> Passage {
  from excerpt

  (text, spaced) = (excerpt.text[..], versions.spaced_as_v1(excerpt.text))
  var before_start: Size = 0, start: Size = 0, end: Size = 0
  for number in excerpt.first_word..=last {
    word = words.next(spaced, end) else fail Damaged {}
    if number == first - spare { before_start = word.start }
    if number == first { start = word.start }
    end = word.end
  }

  var after_end = end
  for _ in 0..spare {
    after_end = words.next(spaced, after_end)?.end else text.size
  }

  Passage {
    line: excerpt.line + text.bytes[..start].count(byte => byte == '\n'),
    before: text[before_start..start],
    matched: text[start..end],
    after: text[end..after_end],
  }
}
