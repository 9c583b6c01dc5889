// The list of a shelf's books, with the number of words in each.
import io
import ./flat
import ./index { Book }

const heading = "words\tbook\n"

spec fn line_for(book: Book) -> [u8] {
  "{book.text.word_count}\t".bytes + flat.safe_name(book.name).bytes + ['\n']
}

pub fn text(books: [Book]) -> Text {
  claim result.bytes == "words\tbook\n".bytes + books.flat_map(book => line_for(book))

  var list: Text = heading
  for book in books {
    list.add("{book.text.word_count}\t{flat.safe_name(book.name)}\n")
  }

  list
}

// Whether a file has the heading, and then only lines of digits, a tab and a name with no tab.
pub spec fn is_list(held: [u8]) -> Bool {
  held.starts_with("words\tbook\n") and every start in 1..held.size {
    if held[start - 1] == '\n' { is_row(held[start..][..held[start..].find_or_end('\n')]) }
  }
}

spec fn is_row(line: [u8]) -> Bool {
  tab = line.find_or_end('\t')
  0 < tab < line.size - 1
    and (every byte in line[..tab] { '0' <= byte <= '9' })
    and not line[tab + 1..].has('\t')
}

// The heading comes first, so that a large book or index isn't read to its end.
pub fn has_list(file: io.File) -> Bool {
  file.read_exact(0, heading.size) is some(start)
    and start == heading.bytes
    and has_only_rows(file.read_all())
}

// Whether each line after the first is a row of the list.
fn has_only_rows(held: [u8]) -> Bool {
  for start in 1..held.size {
    if held[start - 1] != '\n' { continue }
    (count, some(name)) = held[start..].cut('\n').0.cut('\t') else return false
    if count.is_empty() or not count.all(byte => byte.is_digit()) { return false }
    if name.is_empty() or name.has('\t') { return false }
  }

  true
}
