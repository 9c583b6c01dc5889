// The rules for which files indexing may replace. Nothing here writes.
//
//   the index  takes a free name, or replaces an empty file or an index
//              and never takes a name that ends in .txt
//   the list   takes a free name, or replaces an empty file or an earlier list
//              and never takes the index's place
//
// Neither replaces a book that's being indexed, under any name.
import file_details
import io
import ./contents
import ./finding { Book, is_book_name }
import ./sealed

pub data Refusal { name: Text, reason: Reason }

pub table Reason | message: Str {
  not_an_index   | "it isn't an index, so it won't be overwritten"
  not_a_list     | "it isn't a list of books, so it won't be overwritten"
  is_book        | "it's a book, so it won't be overwritten"
  has_book_name  | "an index can't be saved as a .txt file"
  is_own_index   | "the index and the list can't be the same file"
}

fn refusal(file: Path, reason: Reason) -> Refusal { Refusal { name: file.display(), reason } }

// Whether all that has been seen of a path agrees with its being an ordinary file with these bytes.
spec fn holds(file: Path, held: [u8]) -> Bool {
  io.holds(file.display(), held) and every io.stat(asked) returned found {
    asked != file or found is some(stat) and stat.kind is :file and stat.size == held.size
  }
}

// Whether a path was seen to be free or an ordinary file. The size of a pipe or a device says
// nothing of what it holds.
spec fn is_free_or_ordinary(file: Path) -> Bool {
  any io.stat(asked) returned found { asked == file and (found?.kind else :file) is :file }
}

// Whether a path was seen to lead to none of the books.
spec fn is_none_of(file: Path, books: [Book]) -> Bool {
  every book in books { io.is_same_file(file, book.path) returned false }
}

// The index's first check, which can be made before the books have been found.
pub fn check_index_may_replace(file: Path) {
  if not index_may_replace(file) { fail refusal(file, :not_an_index) }
}

// The index's second check. One in a book's place would stop its folder from being indexed again.
pub fn check_index_spares_books(file: Path, books: [Book]) {
  claim never uses files except [files.read]

  // An empty file is only let through if it's none of the books, under any name.
  claim if succeeds {
    (any io.stat(asked) returned found { asked == file and found?.size != 0 })
      or is_none_of(file, books)
  }

  // No index gets a name that would make it one of a folder's books.
  claim if succeeds {
    not file.display().ends_with_no_case_ascii(".txt")
      and any file_details.resolve_link(asked) returned target {
        asked == file and not target.display().ends_with_no_case_ascii(".txt")
      }
  }

  if leads_to_book_name(file) { fail refusal(file, :has_book_name) }

  // The first check refuses a book that has any text, so most runs needn't look at each one.
  if io.stat(file)?.size == 0 { check_not_among(file, books) }
}

// The list's only check. `out` is where the index goes, even if that's /dev/null.
pub fn check_list(file: Path, books: [Book], out: Path) {
  claim never uses files except [files.read]

  // Neither the index nor a book that's being indexed is let through, under any name.
  claim if succeeds { io.is_same_file(file, out) returned false }
  claim if succeeds { is_none_of(file, books) }

  // Nor is any file that holds anything but an earlier list, whatever it's named.
  claim every held: List<u8> {
    if succeeds and holds(file, held) { held.is_empty() or contents.is_list(held) }
  }

  // Nor is a folder, a pipe or a device.
  claim if succeeds { is_free_or_ordinary(file) }

  if is_same_place(file, out) { fail refusal(file, :is_own_index) }
  check_not_among(file, books)
  if not list_may_replace(file) { fail refusal(file, :not_a_list) }
}

// Without this, a slip such as `-o novels/*.txt` would destroy the first novel.
fn index_may_replace(file: Path) -> Bool {
  claim never uses files except [files.read]
  claim every held: List<u8> {
    if succeeds and holds(file, held) { result == (held.is_empty() or sealed.is_signed(held)) }
  }

  // So no book that has any text is let through.
  claim every held: List<u8> {
    if succeeds and holds(file, held) and held.size > 0 and is_utf8(held) { not result }
  }

  // Nor is a folder, a pipe or a device.
  claim if succeeds and result { is_free_or_ordinary(file) }

  existing = io.stat(file) else return true
  existing.kind is :file and (existing.size == 0 or sealed.has_signature(io.open(file)))
}

// Without this, a slip such as `--contents novels/*.md` would destroy the first novel.
fn list_may_replace(file: Path) -> Bool {
  existing = io.stat(file) else return true
  existing.kind is :file and (existing.size == 0 or contents.has_list(io.open(file)))
}

fn check_not_among(file: Path, books: [Book]) {
  for book in books {
    if io.is_same_file(file, book.path) { fail refusal(file, :is_book) }
  }
}

// Of a chain of links, the limits in package.stet only let us see the first target and the last.
fn leads_to_book_name(file: Path) -> Bool {
  is_book_name(file.display())
    or is_book_name(file_details.resolve_link(file).display())
    or io.stat_no_follow(file)?.kind == :link and is_book_name(file_details.link_target(file))
}

// Neither file has to exist yet.
fn is_same_place(one: Path, other: Path) -> Bool {
  io.is_same_file(one, other) or io.is_within(one, other) and io.is_within(other, one)
}
