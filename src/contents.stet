// The list of a shelf's books, with the number of words in each.
import file_changes
import io
import ./flat
import ./index { Book }
import ./indexing

pub type Refusal = is_book(Text) | is_index(Text) | not_a_list(Text)

const heading = "words\tbook\n"

spec fn line_for(book: Book) -> [u8] {
  "{book.text.word_count}\t".bytes + flat.safe_name(book.name).bytes + ['\n']
}

pub fn text(books: [Book]) -> Text {
  claim result.bytes == "words\tbook\n".bytes + books.flat_map(book => line_for(book))

  var list: Text = heading
  for book in books {
    list.add("{book.text.word_count}\t{flat.safe_name(book.name)}\n")
  }

  list
}

// The books were read from `sources`, and their index was saved as `index_file`.
pub fn save(file: Path, books: [Book], sources: [Path], index_file: Path) {
  claim before file_changes.save_by_writer(path, _, _) { path == file }
  claim before file_changes.Writer.add(_, added) { added == text(books).bytes }
  claim if succeeds { file_changes.Writer.add.calls.size == 1 }

  file_changes.save_by_writer(file, (edit writer) => {
    writer.add(text(books))

    // As for the index, the last look comes just before the rename.
    writer.sync()
    check_place(file, sources, index_file)
  })
}

// Whether a file has the heading, and then only lines of digits, a tab and a name with no tab.
spec fn is_list(held: [u8]) -> Bool {
  held.starts_with("words\tbook\n") and every start in 1..held.size {
    if held[start - 1] == '\n' { is_row(held[start..][..held[start..].find_or_end('\n')]) }
  }
}

spec fn is_row(line: [u8]) -> Bool {
  tab = line.find_or_end('\t')
  0 < tab < line.size - 1
    and (every byte in line[..tab] { '0' <= byte <= '9' })
    and not line[tab + 1..].has('\t')
}

// The list replaces only an empty file or an earlier list, and never a book that's being indexed.
pub fn check_place(file: Path, sources: [Path], index_file: Path) {
  claim never uses files except [files.read]

  // Neither the index nor a book that's being indexed is let through, under any name.
  claim if succeeds { io.is_same_file(file, index_file) returned false }
  claim if succeeds {
    every source in sources { io.is_same_file(file, source) returned false }
  }

  // Nor is any file that holds anything but an earlier list, whatever it's named.
  claim every held: List<u8> {
    if succeeds and indexing.holds(file, held) { held.is_empty() or is_list(held) }
  }

  // Nor is a folder, a pipe or a device.
  claim if succeeds {
    any io.stat(asked) returned found { asked == file and (found?.kind else :file) is :file }
  }

  if is_same_place(file, index_file) { fail Refusal.is_index(file.display()) }
  for source in sources {
    if io.is_same_file(file, source) { fail Refusal.is_book(file.display()) }
  }

  if not may_replace(file) { fail Refusal.not_a_list(file.display()) }
}

// Neither file has to exist yet.
fn is_same_place(one: Path, other: Path) -> Bool {
  io.is_same_file(one, other) or io.is_within(one, other) and io.is_within(other, one)
}

// Otherwise a slip such as `--contents novels/*.md` would destroy the first novel.
fn may_replace(file: Path) -> Bool {
  existing = io.stat(file) else return true
  if existing.kind is not :file { return false }
  if existing.size == 0 { return true }

  // The heading comes first, so that a large book or index isn't read to its end.
  opened = io.open(file)
  opened.read_exact(0, heading.size) is some(start)
    and start == heading.bytes
    and has_only_rows(opened.read_all())
}

// Whether each line after the first is a row of the list.
fn has_only_rows(held: [u8]) -> Bool {
  for start in 1..held.size {
    if held[start - 1] != '\n' { continue }
    (count, some(name)) = held[start..].cut('\n').0.cut('\t') else return false
    if count.is_empty() or not count.all(byte => byte.is_digit()) { return false }
    if name.is_empty() or name.has('\t') { return false }
  }

  true
}
