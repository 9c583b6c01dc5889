// Reads a shelf of books, and saves their index.
import file_changes
import file_details
import io
import ./compiling { Summary }
import ./contents
import ./dividing
import ./finding { Book, is_book_name }
import ./sealed

pub type Refusal = would_overwrite(Text) | is_book(Text) | book_name(Text)

// Each source is a book, or a folder with books in it. An index for /dev/null is only measured.
pub fn build(sources: [Path], out: Path, list_file: Path?) -> Summary {
  claim before file_changes.save_by_writer(path, _, _) {
    path == out and may_replace(path) returned true
      or path == list_file and contents.check_place(path, _, _) returned _
  }

  // The list's check can't stand in for the index's, even if they have the same name.
  claim before save_index(_, path) { is_discarded(path) or may_replace(path) returned true }

  // The list is only saved once the index has been, and it's of that index's books.
  claim before contents.save(_, listed, _, _) {
    any save_index(_, _) returned summary { summary.books == listed }
  }

  claim never uses files except [
    files.read,
    file_changes.save_by_writer,
    file_changes.Writer.add,
    file_changes.Writer.sync,
  ]

  if not is_discarded(out) and not may_replace(out) { fail Refusal.would_overwrite(out.display()) }

  books = finding.list_books(sources)
  file = list_file else return save_index(books, out)
  if is_discarded(file) { return save_index(books, out) }

  paths = books.map(book => book.path)
  contents.check_place(file, paths, out)
  summary = save_index(books, out)
  contents.save(file, summary.books, paths, out)
  summary
}

fn is_discarded(file: Path) -> Bool { file.display() == "/dev/null" }

fn save_index(books: [Book], out: Path) -> Summary {
  claim before file_changes.save_by_writer(path, _, _) { path == out and not is_discarded(path) }

  // An empty file is only replaced if it's none of the books, under any name.
  claim before file_changes.save_by_writer(_, _, _) {
    (any io.stat(asked) returned found { asked == out and found?.size != 0 })
      or every book in books { io.is_same_file(out, book.path) returned false }
  }

  // No index gets a name that would make it one of a folder's books.
  claim before file_changes.save_by_writer(_, _, _) {
    not out.display().ends_with_no_case_ascii(".txt")
      and any file_details.resolve_link(asked) returned target {
        asked == out and not target.display().ends_with_no_case_ascii(".txt")
      }
  }

  if not is_discarded(out) { check_not_book(out, books) }
  var scans = dividing.scan_books(books, seed: Random.bytes(8).load_le64(0))
  names = books.map(book => book.path.display())
  if is_discarded(out) { return compiling.write(:memory([]), names, scans).1 }

  var saved: Summary? = none
  file_changes.save_by_writer(out, (edit writer) => {
    (written, summary) = compiling.write(:file(writer.take()), names, scans.take())
    :file(file) = take written else panic("a destination changed its kind")
    writer = file
    saved = summary

    // Another file may have taken the name meanwhile. With the wait for the disk done first, the
    // rename follows this look at once.
    writer.sync()
    check_not_book(out, books)
    if not may_replace(out) { fail Refusal.would_overwrite(out.display()) }
  })

  saved else panic("an index was saved without being written")
}

// Whether all that has been seen of a path agrees with its being an ordinary file with these
// contents.
pub spec fn holds(path: Path, contents: [u8]) -> Bool {
  io.holds(path.display(), contents) and every io.stat(asked) returned found {
    asked != path or found is some(stat) and stat.kind is :file and stat.size == contents.size
  }
}

// Only an index or an empty file is replaced. Otherwise a slip such as `-o novels/*.txt` would
// destroy the first novel.
fn may_replace(out: Path) -> Bool {
  claim never uses files except [files.read]
  claim every contents: List<u8> {
    if succeeds and holds(out, contents) {
      result == (contents.is_empty() or sealed.is_signed(contents))
    }
  }

  // So no book that has any text is let through.
  claim every contents: List<u8> {
    if succeeds and holds(out, contents) and contents.size > 0 and is_utf8(contents) { not result }
  }

  // Nor is a pipe or a device, whose size says nothing of what it holds.
  claim if succeeds and result {
    any io.stat(asked) returned found { asked == out and (found?.kind else :file) is :file }
  }

  existing = io.stat(out) else return true
  existing.kind is :file and (existing.size == 0 or sealed.has_signature(io.open(out)))
}

// An index in a book's place would stop its folder from being indexed again.
fn check_not_book(out: Path, books: [Book]) {
  if leads_to_book_name(out) { fail Refusal.book_name(out.display()) }

  // A book that has any text isn't replaceable, so most runs needn't look at each one.
  if io.stat(out)?.size != 0 { return }
  for book in books {
    if io.is_same_file(out, book.path) { fail Refusal.is_book(out.display()) }
  }
}

// Of a chain of links, the limits in package.stet only let us see the first target and the last.
fn leads_to_book_name(out: Path) -> Bool {
  is_book_name(out.display())
    or is_book_name(file_details.resolve_link(out).display())
    or io.stat_no_follow(out)?.kind == :link and is_book_name(file_details.link_target(out))
}
