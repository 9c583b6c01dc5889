// Finds the books among the files and folders that the command names, which are its sources.
import io
import system

// The size is none unless it's an ordinary file.
pub data Book { path: Path, size: Size? }

pub data NoBooks { folder: Text }

// Each source is a book, or a folder with books in it.
pub fn list_books(sources: [Path]) -> List<Book> {
  var books = List<Book>()
  for source in sources {
    books.append(books_in(source, sources) catch e {
      // Trouble with an earlier book is reported first.
      for book in books { _ = io.read_text(book.path) }
      fail e
    })
  }

  books
}

fn books_in(source: Path, sources: [Path]) -> List<Book> {
  stat = io.stat(source)
  if not (stat is some(found) and found.kind is :folder) { return [Book.new(source, stat)] }
  entries = visible_entries(source)
  for entry in entries {
    if entry.stat.kind is :link and not is_book(entry) { warn_of_link(entry.path, sources) }
  }

  books = entries.filter(is_book).map(entry => Book.new(entry.path, entry.stat))
  if books.is_empty() { fail NoBooks { folder: source.display() } }
  books
}

// Returns what `io.walk` would, less all that's hidden. That looks up even what it doesn't enter,
// so it would stop at a hidden mount that can't be reached, such as another user's .gvfs.
fn visible_entries(top: Path) -> List<io.WalkEntry> {
  var entries = List<io.WalkEntry>(), folders: List<(Text, Path)> = [("", top)]
  while folders.pop() is some((prefix, folder)) {
    // What has been removed since it was listed is passed over.
    opened = io.Folder.open_to_read(folder) catch io.Error { reason: :missing, .. } { continue }
    for own_name in opened.list_names() {
      if own_name.starts_with(".") { continue }
      name = prefix + own_name
      path = top.inside(name) else panic("a folder listed an impossible name")
      stat = opened.stat(own_name) else continue
      if stat.kind is :folder { folders.push(("{name}/", path)) }
      entries.push(io.WalkEntry { name, path, stat })
    }
  }

  entries.sort_by(entry => entry.name[..])
  entries
}

fn is_book(entry: io.WalkEntry) -> Bool {
  entry.stat.kind is not :folder and is_book_name(entry.name)
}

pub fn is_book_name(name: [u8]) -> Bool { name.ends_with_no_case_ascii(".txt") }

// A link may lead to a folder of books, but the limits in package.stet don't let us look.
fn warn_of_link(link: Path, sources: [Path]) {
  name = link.display()
  if sources.any(source => source.display().trim_suffix("/") == name) { return }
  Log.line("concord: {system.unquoted_line(name)}: it's a link, so name it too if it has books")
}

fn Book.new(path: Path, stat: io.Stat?) -> Book {
  Book {
    path,
    size: if stat is some(found) and found.kind is :file { Size.of(found.size) } else { none },
  }
}
