import random
import ./chunk

// With so few words, phrases often repeat one, and matches often overlap or meet a book's end.
type Word = sea | ship | whale
type Book = List<Word>
type Query = List<Word> where 1 <= it.size <= 4

// Each word's list, unless the shelf doesn't have the word.
data Shelf { lists: Map<Word, List<u8>>, ends: BookEnds, size: Count }

fn shelf_of(books: [Book]) -> Shelf {
  var positions = Map<Word, List<chunk.Position>>(), ends = List<Count>(), size = 0
  for book in books {
    for word in book {
      positions.get_or_insert(word, []).push(size)
      size += 1
    }

    ends.push(size)
  }

  Shelf {
    lists: Map.of_pairs(positions.map((word, at) => (word, postings.encode(at, size)))),
    ends,
    size,
  }
}

fn Shelf.cursor(self, word: Word) -> Cursor { postings.open(@lists[word], @size) }

// Runs a search both ways, and expects the count to agree with the list.
fn matches_of<S: Search + Copy>(search: S) -> List<Match> {
  var listing = copy search, counting = copy search, matches = List<Match>()
  while listing.next() is some(found) { matches.push(found) }
  expect listing.next() is none
  expect counting.count() == matches.size and counting.next() is none

  // A count takes over from wherever a listing has got to.
  for listed in 1..=min(matches.size, 3) {
    var rest = copy search
    for _ in 0..listed { _ = rest.next() }
    expect rest.count() == matches.size - listed
  }

  matches
}

fn find_phrase(books: [Book], query: Query) -> List<Match> {
  shelf = shelf_of(books)
  if not query.all(word => shelf.lists.has(word)) { return [] }
  var cursors = List<Cursor>()
  for word in query { cursors.push(shelf.cursor(word)) }
  matches_of(phrase(cursors, shelf.ends))
}

// The model reads each book by itself, word by word.
fn read_for_phrase(books: [Book], query: Query) -> List<Match> {
  var matches = List<Match>(), before = 0
  for book, text in books {
    for at in 0..=text.size - query.size {
      if text[at..at + query.size] == query {
        matches.push(Match { book, first: before + at, last: before + at + query.size - 1 })
      }
    }

    before += text.size
  }

  matches
}

// Books that are long enough to have many chunks, in which the words' shares keep changing.
fn long_books(seed: u32) -> List<Book> {
  var rng = random.new(seed), books = List<Book>()
  for _ in 0..5 {
    var book = List<Word>()
    for _ in 0..rng.below(6) {
      rarity = 1 << rng.below(9)
      for _ in 0..rng.below(300) {
        book.push(
          if rng.below(rarity) > 0 { :sea } else if rng.below(4) > 0 { :ship } else { :whale }
        )
      }
    }

    books.push(book)
  }

  books
}

fn spans(matches: [Match]) -> List<(Int, Int)> { matches.map(found => (found.first, found.last)) }

test "matches of a phrase that repeats a word may overlap" {
  expect spans(find_phrase([[:sea, :sea, :sea, :ship]], [:sea, :sea])) == [(0, 1), (1, 2)]
  expect spans(find_phrase([[:sea, :ship, :sea, :ship, :sea]], [:sea, :ship, :sea]))
    == [(0, 2), (2, 4)]
}

test "a phrase doesn't run into the next book, even past an empty one" {
  expect find_phrase([[:sea], [], [:ship, :sea, :ship]], [:sea, :ship])
    == [Match { book: 2, first: 2, last: 3 }]
}

test "a phrase is found wherever reading finds it" (books: List<Book>, query: Query) {
  expect find_phrase(books, query) == read_for_phrase(books, query)
}

test "a phrase is found in long books wherever reading finds it" (seed: u32, query: Query) {
  books = long_books(seed)
  expect find_phrase(books, query) == read_for_phrase(books, query)
}

fn find_near(books: [Book], one: Word, other: Word, within: Count) -> List<Match> {
  shelf = shelf_of(books)
  if not shelf.lists.has(one) or not shelf.lists.has(other) { return [] }
  matches_of(near(shelf.cursor(one), shelf.cursor(other), within, shelf.ends))
}

fn read_for_near(books: [Book], one: Word, other: Word, within: Count) -> List<Match> {
  var matches = List<Match>(), before = 0
  for book, text in books {
    for first in 0..text.size {
      for last in first + 1..min(first + within + 1, text.size) {
        pair = (text[first], text[last])
        if pair == (one, other) or pair == (other, one) {
          matches.push(Match { book, first: before + first, last: before + last })
        }
      }
    }

    before += text.size
  }

  matches
}

test "nearby words pair up in either order, up to the distance and no further" {
  book: Book = [:sea, :sea, :whale, :ship, :sea]
  expect spans(find_near([book], :ship, :sea, 2)) == [(1, 3), (3, 4)]
  expect spans(find_near([book], :ship, :sea, 3)) == [(0, 3), (1, 3), (3, 4)]
  expect find_near([book], :ship, :sea, 0) == []
}

test "a word is near its other occurrences, and not near itself" {
  expect spans(find_near([[:sea, :sea, :sea]], :sea, :sea, 5)) == [(0, 1), (0, 2), (1, 2)]
  expect find_near([[:sea]], :sea, :sea, 5) == []
}

test "words in different books are never near, at any distance" {
  expect find_near([[:sea], [], [:ship], [:sea]], :sea, :ship, each(1, finished)) == []
}

type Distance = Int where 0 <= it <= 12

test "nearby words are found wherever reading finds them" (
  books: List<Book>,
  one: Word,
  other: Word,
  within: Distance,
) {
  expect find_near(books, one, other, within) == read_for_near(books, one, other, within)
}

test "nearby words are found in long books wherever reading finds them" (
  seed: u32,
  one: Word,
  other: Word,
  within: Distance,
) {
  books = long_books(seed)
  expect find_near(books, one, other, within) == read_for_near(books, one, other, within)
}

test "a search of a range finds just the matches that begin in it" (
  seed: u32,
  query: Query,
  within: Distance,
  from: u16,
  size: u16,
) {
  books = long_books(seed)
  shelf = shelf_of(books)
  if not query.all(word => shelf.lists.has(word)) { return }
  range = Range { from: from % 2000, until: Int(from % 2000) + size % 2000 }
  var cursors = List<Cursor>()
  for word in query { cursors.push(shelf.cursor(word)) }

  expect matches_of(phrase(cursors, shelf.ends, range))
    == read_for_phrase(books, query).filter(found => range.from <= found.first < range.until)

  last = query.size - 1
  expect matches_of(near(cursors[0], cursors[last], within, shelf.ends, range))
    == read_for_near(books, query[0], query[last], within)
      .filter(found => range.from <= found.first < range.until)
}

fn list_fitting(books: [Book], term: [Word]) -> List<u8>? {
  all = books.flat_map(book => book)
  positions = List<chunk.Position>.filled_by(all.size, at => at).filter(at => term.has(all[at]))
  if positions.is_empty() { none } else { postings.encode(positions, all.size) }
}

fn check_terms(books: [Book], one: [Word], other: [Word], within: Count, range: Range) {
  shelf = shelf_of(books)
  [some(ones), some(others), some(either)] = [
    list_fitting(books, one),
    list_fitting(books, other),
    list_fitting(books, one + other),
  ] else return

  var expected = List<Match>()
  for word in one {
    for partner in other { expected.append(read_for_near(books, word, partner, within)) }
  }

  expected.sort_by(found => (found.first, found.last))
  expected.dedup()
  search = near(
    postings.open(ones, shelf.size),
    postings.open(others, shelf.size),
    within,
    shelf.ends,
    range,
    postings.open(either, shelf.size),
  )
  expect matches_of(search) == expected.filter(found => range.from <= found.first < range.until)
}

test "terms that overlap find each pair once" (
  books: List<Book>,
  one: Query,
  other: Query,
  within: Distance,
) {
  check_terms(books, one, other, within, everywhere)
}

test "terms that overlap find each pair once, in a range of long books" (
  seed: u32,
  one: Query,
  other: Query,
  within: Distance,
  from: u16,
  size: u16,
) {
  range = Range { from: from % 2000, until: Int(from % 2000) + size % 2000 }
  check_terms(long_books(seed), Set.of(one).keys(), Set.of(other).keys(), within, range)
}
