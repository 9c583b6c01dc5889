// Indexes a shelf, and saves the index and the list of its books where replacing.stet allows.
//
// Each output is checked before the work begins. Another file may take its name meanwhile, so it's
// checked again once it's on the disk, when the rename that puts it in place follows at once.
import file_changes
import ./compiling { Summary }
import ./contents
import ./dividing
import ./finding { Book }
import ./index
import ./replacing
import ./scanning { Scan }

spec fn is_discarded(output: Path) -> Bool { output.display() == "/dev/null" }

// Each source is a book, or a folder with books in it. An index for /dev/null is only measured.
pub fn build(sources: [Path], out: Path, list_out: Path?) -> Summary {
  claim before file_changes.save_by_writer(path, _, _) {
    path == out and replacing.index_may_replace(path) returned true
      or path == list_out and replacing.check_list(path, _, _) returned _
  }

  // The list's check can't stand in for the index's, even if they have the same name.
  claim before save_index(file, books) {
    not is_discarded(file)
      and replacing.index_may_replace(file) returned true
      and replacing.check_index_spares_books(file, books) returned _
  }

  // The list is only saved once the index has been, and it's of that index's books.
  claim before save_list(_, listed, _, _) {
    if is_discarded(out) {
      any measure_index(_) returned summary { summary.books == listed }
    } else {
      any save_index(_, _) returned summary { summary.books == listed }
    }
  }

  claim never uses files except [
    files.read,
    file_changes.save_by_writer,
    file_changes.Writer.add,
    file_changes.Writer.sync,
  ]

  (index_file, list_file) = (unless_discarded(out), unless_discarded(list_out))

  // The order of these decides which of several faults is reported.
  if index_file is some(file) { replacing.check_index_may_replace(file) }
  books = finding.list_books(sources)
  if list_file is some(file) { replacing.check_list(file, books, out) }
  if index_file is some(file) { replacing.check_index_spares_books(file, books) }

  summary = if index_file is some(file) { save_index(file, books) } else { measure_index(books) }
  if list_file is some(file) { save_list(file, summary.books, books, out) }
  summary
}

fn unless_discarded(output: Path?) -> Path? {
  if output?.display() == "/dev/null" { none } else { output }
}

fn measure_index(books: [Book]) -> Summary {
  compiling.write(:memory([]), names_of(books), scan(books)).1
}

fn save_index(file: Path, books: [Book]) -> Summary {
  claim before file_changes.save_by_writer(path, _, _) { path == file }

  var scans = scan(books), saved: Summary? = none
  names = names_of(books)
  file_changes.save_by_writer(file, (edit writer) => {
    (destination, summary) = compiling.write(:file(writer.take()), names, scans.take())
    :file(written) = take destination else panic("a destination changed its kind")
    writer = written
    saved = summary

    writer.sync()
    replacing.check_index_spares_books(file, books)
    replacing.check_index_may_replace(file)
  })

  saved else panic("an index was saved without being written")
}

// `listed` has the index's entries for the books, and `out` is where the index went.
fn save_list(file: Path, listed: [index.Book], books: [Book], out: Path) {
  claim before file_changes.save_by_writer(path, _, _) { path == file }
  claim before file_changes.Writer.add(_, added) { added == contents.text(listed).bytes }
  claim if succeeds { file_changes.Writer.add.calls.size == 1 }

  file_changes.save_by_writer(file, (edit writer) => {
    writer.add(contents.text(listed))
    writer.sync()
    replacing.check_list(file, books, out)
  })
}

fn scan(books: [Book]) -> List<Scan> {
  dividing.scan_books(books, seed: Random.bytes(8).load_le64(0))
}

fn names_of(books: [Book]) -> List<Text> { books.map(book => book.path.display()) }
