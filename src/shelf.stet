// What a query needs from an index, whichever version it has.
import ./chunk { Damaged }
import ./index
import ./index_v1
import ./layout { Layout }
import ./merging
import ./passage
import ./passage_v1
import ./postings { Count }
import ./replay { Decoder }
import ./sealed
import ./search { BookEnds, Match }
import ./terms { Alternatives }
import ./versions

pub type Shelf {
  pub readonly book_ends: BookEnds,
  pub readonly word_count: Count,
  label_columns: Int,
  parts: Parts,
}
  // The books lie end to end, each with as many words as the catalog says.
  claim @word_count == @parts.word_counts().sum() and @book_ends.size == @parts.word_counts().size
  claim every book, end in @book_ends { end == @parts.word_counts()[..book + 1].sum() }

// Versions 2 and 3 have the same parts, as versions.stet says.
type Parts = v1(index_v1.Index) | since_v2(index.Index, Decoder)

spec fn Parts.word_counts(self) -> [Int] {
  match self {
    :v1(opened) => opened.books.map(book => book.word_count)
    :since_v2(opened, _) => opened.books.map(book => book.text.word_count)
  }
}

pub fn open(file: sealed.File) -> Shelf {
  var book_ends = List<Count>(), word_count: Count = 0, label_columns = 0
  parts = open_parts(file)
  parts.each_book((name, words, lines) => {
    invariant word_count == parts.word_counts()[..book_ends.size].sum()

    word_count = Count.of(word_count + words) else fail Damaged {}
    book_ends.push(word_count)
    label_columns = max(label_columns, layout.label_columns(name, lines))
  })

  // Each word takes a bit or more, so the file's size bounds the memory that a pattern takes.
  if word_count / 8 > file.end { fail Damaged {} }
  Shelf { book_ends, word_count, label_columns, parts }
}

fn open_parts(file: sealed.File) -> Parts {
  if file.version == versions.v1 { return :v1(index_v1.open(file)) }
  opened = index.open(file)
  decoder = Decoder.new(opened.symbols, opened.forms, opened.gaps)
  :since_v2(opened, decoder)
}

// Passes each book's name, and how many words and lines it has.
fn Parts.each_book<E>(self, f: fn(Str, Count, Size) fails E) {
  match self {
    :v1(opened) => for book in opened.books { f(book.name, book.word_count, book.line_count) }
    :since_v2(opened, _) => for book in opened.books {
      f(book.name, book.text.word_count, book.text.line_count)
    }
  }
}

// Returns a word's list, still compressed, or none if no book has it. The word has to be a key.
pub fn Shelf.list(self, file: sealed.File, word: Str) -> List<u8>? {
  match @parts {
    :v1(opened) => opened.list(file, word)
    :since_v2(opened, _) => opened.list(file, word)
  }
}

// Returns one list for all the words that fit a term, or none if no word does.
pub fn Shelf.term_list(self, file: sealed.File, term: Str) -> List<u8>? {
  if not terms.is_pattern(term) { return @list(file, term) }

  alternatives = terms.alternatives(term)
  if alternatives.has_lone_star() and @word_count > 0 { return postings.full(@word_count) }
  lists = @lists_fitting(file, alternatives).values()
  if lists.is_empty() { none } else { merging.union(lists, @word_count) }
}

// Neighboring words' lists are mostly small, so one read serves many.
const lists_ahead = 4096

// Returns the key of each word that fits one of the alternatives, with its list, still compressed.
pub fn Shelf.lists_fitting(
  self,
  file: sealed.File,
  alternatives: Alternatives,
) -> Map<Text, List<u8>> {
  var lists = Map<Text, List<u8>>(), window = sealed.Window.new()
  for key in alternatives.exact {
    if @list(file, key) is some(list) { lists[key] = list }
  }

  if alternatives.starred.is_empty() { return lists }
  @parts.each_word(file, (key, list) => {
    if alternatives.fits_starred(key) {
      // A tally prints the key, which a forged index could fill with commands for a terminal.
      if key.chars.any(c => c.is_unsafe_to_print()) { fail Damaged {} }
      at = window.load(file, list, lists_ahead)
      lists[key] = window.bytes[at..at + list.size]
    }
  })

  lists
}

fn Parts.each_word<E>(self, file: sealed.File, f: fn(Str, sealed.Extent) fails E) {
  match self {
    :v1(opened) => opened.each_word(file, f)
    :since_v2(opened, _) => opened.each_word(file, f)
  }
}

// By Zipf's law, loading this many more pieces for each word shown saves as much as it costs.
const pieces_for_word = 5

// Gets ready to show about this many words. It only makes that faster.
pub fn Shelf.expect_words(edit self, file: sealed.File, words: Size) {
  if edit @parts is :since_v2(opened, _) {
    wanted = min(words, Int(u32.max_value())) * pieces_for_word
    opened.gaps.load(file, wanted)
    opened.forms.load(file, wanted)
  }
}

// Returns a line for each match. They're in reading order.
pub fn Shelf.show(self, file: sealed.File, matches: [Match], context_columns: u16) -> List<u8> {
  layout = Layout { label_columns: @label_columns, context_columns }
  match @parts {
    :v1(opened) => passage_v1.show(file, opened, @book_ends, layout, matches)
    :since_v2(opened, decoder) => {
      source = passage.Source { file, index: opened, decoder, book_ends: @book_ends, layout }
      passage.show(source, matches)
    }
  }
}
