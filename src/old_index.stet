// The index file. It has the books' text too, so it still works if they move or change.
//
// A sealed file holds these, and a query only reads the catalog and the parts that it needs:
//
//   each book   its text, and its landmarks as two 64-bit numbers each
//   each group  the lists of up to 64 words, in sorted order, and then their headings
//   catalog     where those parts are
//   8 bytes     where the catalog is
import bytes { Bytes }
import ./chunk { Damaged }
import ./inversion { Inversion, Landmark, landmark_spacing }
import ./postings { Count }
import ./sealed { Extent }
import ./search { BookEnds }

const group_size = 64
const landmark_size = 16

pub data Book { name: Text, word_count: Count, line_count: Size, text: Extent, landmarks: Extent }

data Catalog { books: List<Book>, groups: List<Group> }
data Group { first_word: Text, lists_at: Size, headings: Extent }

data Headings { words: List<Heading> }
data Heading { word: Text, list_size: Size }

Catalog is Bytes { is_saved = true }
Headings is Bytes { is_saved = true }

// Returns the whole file. The names, the texts and the outlines are the same books', in order.
pub fn encode(names: [Text], texts: [Text], inverted: Inversion) -> List<u8> {
  require names.size == texts.size, inverted.outlines.size == texts.size

  var out = sealed.begin(), books = List<Book>(), groups = List<Group>()
  for number, outline in inverted.outlines {
    var table = List<u8>()
    for landmark in outline.landmarks {
      table.put_le64(u64(landmark.offset))
      table.put_le64(u64(landmark.line))
    }

    books.push(Book {
      name: names[number],
      word_count: outline.word_count,
      line_count: outline.landmarks[outline.landmarks.size - 1].line,
      text: append(edit out, texts[number]),
      landmarks: append(edit out, table),
    })
  }

  for entries in inverted.entries.chunks(group_size) {
    lists_at = out.size
    for entry in entries { out.extend(entry.list) }
    words = entries.map(entry => Heading { word: entry.word, list_size: entry.list.size })
    headings = append(edit out, bytes.encode(Headings { words }))
    groups.push(Group { first_word: entries[0].word, lists_at, headings })
  }

  catalog = append(edit out, bytes.encode(Catalog { books, groups }))
  out.put_le64(u64(catalog.at))
  sealed.finish(edit out)
  out
}

fn append(edit out: List<u8>, part: [u8]) -> Extent {
  out.extend(part)
  Extent { at: out.size - part.size, size: part.size }
}

pub type Index {
  pub readonly books: List<Book>,
  pub readonly book_ends: BookEnds,
  pub readonly word_count: Count,
  file: sealed.File,
  groups: List<Group>,
}

pub fn open(path: Path) -> Index {
  file = sealed.open(path)
  catalog = bytes.try_decode<Catalog>(file.read_catalog()) else fail Damaged {}

  var book_ends = List<Count>(), word_count: Count = 0
  for book in catalog.books {
    word_count = Count.of(word_count + book.word_count) else fail Damaged {}
    book_ends.push(word_count)
  }

  Index { books: catalog.books, book_ends, word_count, file, groups: catalog.groups }
}

// Returns a word's list, still compressed, or none if no book has it. The word has to be a key.
pub fn Index.list(self, word: Str) -> List<u8>? {
  later = @groups.partition_point(group => group.first_word <= word)
  if later == 0 { return none }
  group = @groups[later - 1]
  headings = bytes.try_decode<Headings>(@file.read(group.headings)) else fail Damaged {}

  var at = group.lists_at
  for heading in headings.words {
    if heading.word == word { return @file.read(Extent { at, size: heading.list_size }) }
    at = Size.of(at + heading.list_size) else fail Damaged {}
  }

  none
}

// Some of a book's text. It begins on `line`, and its first word is the book's `first_word`.
pub data Excerpt { text: Text, first_word: Count, line: Size }

// Returns the text between the landmarks around the words `from..to`, counted within the book.
pub fn Index.excerpt(self, book: Book, from: Count, to: Count) -> Excerpt {
  require from < to <= book.word_count

  first = from / landmark_spacing
  start = @landmark(book, first)
  end = @landmark(book, to.ceil_div(landmark_spacing))
  size = Size.of(end.offset - start.offset) else fail Damaged {}
  text = @read_within(book.text, start.offset, size).into_text() else fail Damaged {}
  Excerpt { text, first_word: first * landmark_spacing, line: start.line }
}

fn Index.landmark(self, book: Book, number: Count) -> Landmark {
  entry = @read_within(book.landmarks, number * landmark_size, landmark_size)
  offset = Size.of(entry.load_le64(0)) else fail Damaged {}
  line = Size.of(entry.load_le64(8)) else fail Damaged {}
  Landmark { offset, line }
}

fn Index.read_within(self, part: Extent, offset: Size, size: Size) -> List<u8> {
  if offset + size > part.size { fail Damaged {} }
  at = Size.of(part.at + offset) else fail Damaged {}
  @file.read(Extent { at, size })
}
