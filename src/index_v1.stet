// An index of version 1 (see versions.stet), which can still be read, though it's no longer
// written.
//
// A sealed file holds these, and a query only reads the catalog and the parts that it needs:
//
//   each book   its text, and its landmarks as two 64-bit numbers each
//   each group  the lists of up to 64 words, in sorted order, and then their headings
//   catalog     where those parts are
//   8 bytes     where the catalog is
import bytes { Bytes }
import ./chunk { Damaged }
import ./postings { Count }
import ./sealed { Extent }

const landmark_size = 16

// A book has a landmark at its start, at each later multiple of this many words, and at its end.
// They lead from a position back to the text.
pub const landmark_spacing = 128

// A byte offset in a book, and the number of the line that it's on.
pub data Landmark { offset: Size, line: Size }

pub data Book { name: Text, word_count: Count, line_count: Size, text: Extent, landmarks: Extent }

data Catalog { books: List<Book>, groups: List<Group> }
data Group { first_word: Text, lists_at: Size, headings: Extent }

data Headings { words: List<Heading> }
data Heading { word: Text, list_size: Size }

Catalog is Bytes { is_saved = true }
Headings is Bytes { is_saved = true }

pub type Index { pub readonly books: List<Book>, groups: List<Group> }

pub fn open(file: sealed.File) -> Index {
  catalog = bytes.try_decode<Catalog>(file.read_catalog()) else fail Damaged {}
  Index { books: catalog.books, groups: catalog.groups }
}

// Returns a word's list, still compressed, or none if no book has it. The word has to be a key.
pub fn Index.list(self, file: sealed.File, word: Str) -> List<u8>? {
  later = @groups.partition_point(group => group.first_word <= word)
  if later == 0 { return none }
  group = @groups[later - 1]
  headings = group.read_headings(file)

  var at = group.lists_at
  for heading in headings.words {
    if heading.word == word { return file.read(Extent { at, size: heading.list_size }) }
    at = Size.of(at + heading.list_size) else fail Damaged {}
  }

  none
}

// Passes each word's key, and where its list is, in the order of the lists.
pub fn Index.each_word<E>(self, file: sealed.File, f: fn(Str, Extent) fails E) {
  for group in @groups {
    var at = group.lists_at
    for heading in group.read_headings(file).words {
      f(heading.word, Extent { at, size: heading.list_size })
      at = Size.of(at + heading.list_size) else fail Damaged {}
    }
  }
}

fn Group.read_headings(self, file: sealed.File) -> Headings {
  bytes.try_decode<Headings>(file.read(@headings)) else fail Damaged {}
}

// Some of a book's text. It begins on `line`, and its first word is the book's `first_word`.
pub data Excerpt { text: Text, first_word: Count, line: Size }

// Returns the text between the landmarks around the words `from..to`, counted within the book.
pub fn excerpt(file: sealed.File, book: Book, from: Count, to: Count) -> Excerpt {
  require from < to <= book.word_count

  first = from / landmark_spacing
  start = landmark(file, book, first)
  end = landmark(file, book, to.ceil_div(landmark_spacing))
  size = Size.of(end.offset - start.offset) else fail Damaged {}
  text = read_within(file, book.text, start.offset, size).into_text() else fail Damaged {}
  Excerpt { text, first_word: first * landmark_spacing, line: start.line }
}

fn landmark(file: sealed.File, book: Book, number: Count) -> Landmark {
  entry = read_within(file, book.landmarks, number * landmark_size, landmark_size)
  offset = Size.of(entry.load_le64(0)) else fail Damaged {}
  line = Size.of(entry.load_le64(8)) else fail Damaged {}
  Landmark { offset, line }
}

fn read_within(file: sealed.File, part: Extent, offset: Size, size: Size) -> List<u8> {
  if offset + size > part.size { fail Damaged {} }
  at = Size.of(part.at + offset) else fail Damaged {}
  file.read(Extent { at, size })
}
