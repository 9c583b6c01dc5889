// Reads a shelf of books, and saves their index.
import io
import ./old_index
import ./inversion
import ./sealed

pub type Refusal = would_overwrite(Text) | no_books(Text)

pub data Summary {
  books: Size,
  words: Size,
  distinct_words: Size,
  text_bytes: Int,
  list_bytes: Int,
  file_bytes: Size,
}

// Each source is a book, or a folder with books in it.
pub fn build(sources: [Path], out: Path) -> Summary {
  claim before io.save(path, _, _) { may_replace(path) returned true }

  if not may_replace(out) { fail Refusal.would_overwrite(out.display()) }

  var names = List<Text>(), texts = List<Text>()
  for source in sources {
    for book in books_in(source) {
      texts.push(io.read_text(book))
      names.push(book.display())
    }
  }

  inverted = inversion.invert(texts)
  file = old_index.encode(names, texts, inverted)
  io.save(out, file)
  Summary {
    books: texts.size,
    words: inverted.word_count,
    distinct_words: inverted.entries.size,
    text_bytes: texts.sum(text => text.size),
    list_bytes: inverted.entries.sum(entry => entry.list.size),
    file_bytes: file.size,
  }
}

// Only an index or an empty file is replaced. Otherwise a slip such as `-o novels/*.txt` would
// destroy the first novel.
fn may_replace(out: Path) -> Bool {
  existing = io.stat(out) else return true
  existing.size == 0 or sealed.has_signature(io.open(out))
}

fn books_in(source: Path) -> List<Path> {
  if not (io.stat(source) is some(stat) and stat.kind is :folder) { return [source] }
  books = io
    .walk(source, enter: _ => true)
    .filter(entry => entry.stat.kind is not :folder and entry.name.ends_with_no_case_ascii(".txt"))
    .map(entry => entry.path)
  if books.is_empty() { fail Refusal.no_books(source.display()) }
  books
}

pub fn Summary.report(self) -> Text {
  // A plain list would take 32 bits for each position, or 64 on a shelf too large for those.
  plain_bytes = @words * if @words <= 1 << 32 { 4 } else { 8 }
  bits_each = if @words == 0 { 0.0 } else { F64(@list_bytes) * 8.0 / F64(@words) }
  """
    books  {@books.with_commas()}
    words  {@words.with_commas()} ({@distinct_words.with_commas()} different)
    lists  {@list_bytes.with_commas()} bytes ({bits_each.to_fixed(1)} bits a position; plain integers would take {plain_bytes.with_commas()} bytes)
    file   {@file_bytes.with_commas()} bytes ({@text_bytes.with_commas()} of them the books' text)
    """
}
