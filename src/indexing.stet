// Reads a shelf of books, and saves their index.
import cores
import file_changes
import file_details
import io
import system
import ./compiling { Summary }
import ./contents
import ./scanning { Scan, Scanner }
import ./sealed

pub type Refusal = would_overwrite(Text) | is_book(Text) | book_name(Text) | no_books(Text)

// The size is none unless it's an ordinary file.
data Book { path: Path, size: Size? }

// Each source is a book, or a folder with books in it. An index for /dev/null is only measured.
pub fn build(sources: [Path], out: Path, list_file: Path?) -> Summary {
  claim before file_changes.save_by_writer(path, _, _) {
    path == out and may_replace(path) returned true
      or path == list_file and contents.check_place(path, _, _) returned _
  }

  // The list's check can't stand in for the index's, even if they have the same name.
  claim before save_index(_, path) { is_discarded(path) or may_replace(path) returned true }

  // The list is only saved once the index has been, and it's of that index's books.
  claim before contents.save(_, listed, _, _) {
    any save_index(_, _) returned summary { summary.books == listed }
  }

  claim never uses files except [
    files.read,
    file_changes.save_by_writer,
    file_changes.Writer.add,
    file_changes.Writer.sync,
  ]

  if not is_discarded(out) and not may_replace(out) { fail Refusal.would_overwrite(out.display()) }

  books = list_books(sources)
  file = list_file else return save_index(books, out)
  if is_discarded(file) { return save_index(books, out) }

  paths = books.map(book => book.path)
  contents.check_place(file, paths, out)
  summary = save_index(books, out)
  contents.save(file, summary.books, paths, out)
  summary
}

fn is_discarded(file: Path) -> Bool { file.display() == "/dev/null" }

fn save_index(books: [Book], out: Path) -> Summary {
  claim before file_changes.save_by_writer(path, _, _) { path == out and not is_discarded(path) }

  // An empty file is only replaced if it's none of the books, under any name.
  claim before file_changes.save_by_writer(_, _, _) {
    (any io.stat(asked) returned found { asked == out and found?.size != 0 })
      or every book in books { io.is_same_file(out, book.path) returned false }
  }

  // No index gets a name that would make it one of a folder's books.
  claim before file_changes.save_by_writer(_, _, _) {
    not out.display().ends_with_no_case_ascii(".txt")
      and any file_details.resolve_link(asked) returned target {
        asked == out and not target.display().ends_with_no_case_ascii(".txt")
      }
  }

  if not is_discarded(out) { check_not_book(out, books) }
  var scans = scan_books(books, seed: Random.bytes(8).load_le64(0))
  names = books.map(book => book.path.display())
  if is_discarded(out) { return compiling.write(:memory([]), names, scans).1 }

  var saved: Summary? = none
  file_changes.save_by_writer(out, (edit writer) => {
    (written, summary) = compiling.write(:file(writer.take()), names, scans.take())
    :file(file) = take written else panic("a destination changed its kind")
    writer = file
    saved = summary

    // Another file may have taken the name meanwhile. With the wait for the disk done first, the
    // rename follows this look at once.
    writer.sync()
    check_not_book(out, books)
    if not may_replace(out) { fail Refusal.would_overwrite(out.display()) }
  })

  saved else panic("an index was saved without being written")
}

// Whether all that has been seen of a path agrees with its being an ordinary file with these
// contents.
pub spec fn holds(path: Path, contents: [u8]) -> Bool {
  io.holds(path.display(), contents) and every io.stat(asked) returned found {
    asked != path or found is some(stat) and stat.kind is :file and stat.size == contents.size
  }
}

// Only an index or an empty file is replaced. Otherwise a slip such as `-o novels/*.txt` would
// destroy the first novel.
fn may_replace(out: Path) -> Bool {
  claim never uses files except [files.read]
  claim every contents: List<u8> {
    if succeeds and holds(out, contents) {
      result == (contents.is_empty() or sealed.is_signed(contents))
    }
  }

  // So no book that has any text is let through.
  claim every contents: List<u8> {
    if succeeds and holds(out, contents) and contents.size > 0 and is_utf8(contents) { not result }
  }

  // Nor is a pipe or a device, whose size says nothing of what it holds.
  claim if succeeds and result {
    any io.stat(asked) returned found { asked == out and (found?.kind else :file) is :file }
  }

  existing = io.stat(out) else return true
  existing.kind is :file and (existing.size == 0 or sealed.has_signature(io.open(out)))
}

// An index in a book's place would stop its folder from being indexed again.
fn check_not_book(out: Path, books: [Book]) {
  if leads_to_book_name(out) { fail Refusal.book_name(out.display()) }

  // A book that has any text isn't replaceable, so most runs needn't look at each one.
  if io.stat(out)?.size != 0 { return }
  for book in books {
    if io.is_same_file(out, book.path) { fail Refusal.is_book(out.display()) }
  }
}

// Of a chain of links, the limits in package.stet only let us see the first target and the last.
fn leads_to_book_name(out: Path) -> Bool {
  is_book_name(out.display())
    or is_book_name(file_details.resolve_link(out).display())
    or io.stat_no_follow(out)?.kind == :link and is_book_name(file_details.link_target(out))
}

fn list_books(sources: [Path]) -> List<Book> {
  var books = List<Book>()
  for source in sources {
    books.append(books_in(source, sources) catch e {
      // Trouble with an earlier book is reported first.
      for book in books { _ = io.read_text(book.path) }
      fail e
    })
  }

  books
}

fn books_in(source: Path, sources: [Path]) -> List<Book> {
  stat = io.stat(source)
  if not (stat is some(found) and found.kind is :folder) { return [Book.new(source, stat)] }
  entries = visible_entries(source)
  for entry in entries {
    if entry.stat.kind is :link and not is_book(entry) { warn_of_link(entry.path, sources) }
  }

  books = entries.filter(is_book).map(entry => Book.new(entry.path, entry.stat))
  if books.is_empty() { fail Refusal.no_books(source.display()) }
  books
}

// Returns what `io.walk` would, less all that's hidden. That looks up even what it doesn't enter,
// so it would stop at a hidden mount that can't be reached, such as another user's .gvfs.
fn visible_entries(top: Path) -> List<io.WalkEntry> {
  var entries = List<io.WalkEntry>(), folders: List<(Text, Path)> = [("", top)]
  while folders.pop() is some((prefix, folder)) {
    // What has been removed since it was listed is passed over.
    opened = io.Folder.open_to_read(folder) catch io.Error { reason: :missing, .. } { continue }
    for own_name in opened.list_names() {
      if own_name.starts_with(".") { continue }
      name = prefix + own_name
      path = top.inside(name) else panic("a folder listed an impossible name")
      stat = opened.stat(own_name) else continue
      if stat.kind is :folder { folders.push(("{name}/", path)) }
      entries.push(io.WalkEntry { name, path, stat })
    }
  }

  entries.sort_by(entry => entry.name[..])
  entries
}

fn is_book(entry: io.WalkEntry) -> Bool {
  entry.stat.kind is not :folder and is_book_name(entry.name)
}

fn is_book_name(name: [u8]) -> Bool { name.ends_with_no_case_ascii(".txt") }

// A link may lead to a folder of books, but the limits in package.stet don't let us look.
fn warn_of_link(link: Path, sources: [Path]) {
  name = link.display()
  if sources.any(source => source.display().trim_suffix("/") == name) { return }
  Log.line("concord: {system.unquoted_line(name)}: it's a link, so name it too if it has books")
}

fn Book.new(path: Path, stat: io.Stat?) -> Book {
  Book {
    path,
    size: if stat is some(found) and found.kind is :file { Size.of(found.size) } else { none },
  }
}

// Each scan has its own vocabulary to be joined, so more or smaller ones than these don't pay.
const most_scans = 16
const least_scan_size = 256 << 10

// A failure is passed on as a value, so that it doesn't cancel the reading of an earlier book.
type Scanned = done(Scan) | failed(io.Error)

fn scan_books(books: [Book], seed: u64) -> List<Scan> {
  // Pipes are read in their order, since they might be the same one, or be fed by one program.
  total = if books.all(book => book.size is not none) { size_of(books) } else { 0 }
  wanted = min(total / least_scan_size, most_scans)
  runs = divide(books, if wanted > 1 { min(wanted, cores.count()) } else { 1 })
  results = cores.map(runs, run => {
    var scanner = Scanner.new(seed, size_of(run))
    for book in run {
      scanner.add(io.read_text(book.path) catch e { return Scanned.failed(e) })
    }

    Scanned.done(scanner.finish())
  })

  var scans = List<Scan>()
  for result in take results {
    match take result {
      :done(scan) => scans.push(scan)
      :failed(error) => fail error
    }
  }

  scans
}

fn size_of(books: [Book]) -> Size { books.sum(book => book.size else 0) }

// Cuts the books into at most this many runs, of about the same size.
fn divide(books: [Book], count: Int) -> List<[Book]> {
  share = size_of(books) / count + 1
  var runs = List<[Book]>(), start: Size = 0, before = 0
  for at, book in books {
    size = book.size else 0
    if at > start and before + size / 2 >= (runs.size + 1) * share {
      runs.push(books[start..at])
      start = at
    }

    before += size
  }

  runs.push(books[start..])
  runs
}
