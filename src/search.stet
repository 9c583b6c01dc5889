// Finds matches by leaping through lists that stay compressed.
//
// Positions count words across the whole shelf, so the books lie end to end, and a search has to
// know where each one ends.
import ./chunk { Damaged }
import ./postings { Count, Cursor, finished }

// For each book in turn, the position after its last word. An empty book repeats the one before.
pub type BookEnds = List<Count> where it.is_sorted()

// The positions of a match's first and last words, and the number of the book that has them.
pub data Match { book: Size, first: Count, last: Count }

// A search finds the matches that begin in `from..until`.
pub data Range { from: Count, until: Count }

pub const everywhere = Range { from: 0, until: finished }

pub trait Search {
  // Returns the next match in reading order.
  next(edit self) -> Match? fails Damaged

  // Returns the number of matches, and uses them up.
  count(edit self) -> Int fails Damaged
}

// Whether no book ends between the two positions.
spec fn is_unbroken(ends: [Count], first: Int, last: Int) -> Bool {
  every end in ends { end <= first or last < end }
}

// Whether the match lies in the book that it names.
spec fn is_in_its_book(ends: [Count], found: Match) -> Bool {
  found.book < ends.size
    and found.first <= found.last < ends[found.book]
    and (found.book == 0 or ends[found.book - 1] <= found.first)
}

fn book_at(ends: BookEnds, position: Count) -> Size {
  claim result < ends.size and position < ends[result]
  claim result == 0 or ends[result - 1] <= position
  claim is_unbroken(ends, position, ends[result] - 1)

  book = ends.partition_point(end => end <= position)
  if book == ends.size { panic("a list has a position beyond the shelf") }
  book
}

// Words that follow one another.
pub type Phrase {
  book_ends: BookEnds,
  terms: List<Term>,  // rarest first
  start: Count,       // no match that's left begins before this
  until: Count,
}
  claim @terms.size > 0

type Term { offset: Size, cursor: Cursor }

// Takes a cursor for each word of the phrase. A word that's repeated needs one each time.
pub fn phrase(words: [Cursor], book_ends: BookEnds, range: Range = everywhere) -> Phrase {
  require not words.is_empty()

  var terms = List<Term>()
  for offset, cursor in words { terms.push(Term { offset, cursor }) }
  terms.sort_by(term => term.cursor.count())
  Phrase { book_ends, terms, start: range.from, until: range.until }
}

pub Phrase is Search {
  fn next(edit self) -> Match? fails Damaged {
    claim @book_ends == old @book_ends
    claim if succeeds and result is some(found) {
      is_in_its_book(@book_ends, found)
        and is_unbroken(@book_ends, found.first, found.last)
        and found.last - found.first + 1 == @terms.size
    }

    loop {
      first = try align(edit @terms, @start, @until)
      last = first + @terms.size - 1
      book = book_at(@book_ends, first)
      if last < @book_ends[book] {
        @start = first + 1
        return Match { book, first, last }
      }

      @start = @book_ends[book]
    }
  }

  fn count(edit self) -> Int fails Damaged {
    var total = 0
    while @next() is not none { total += 1 }
    total
  }
}

// Returns the first place in `from..until` where each term is at its offset. The rarest term
// proposes a place, and one that overshoots it sends the rarest leaping on.
fn align(edit terms: [Term], from: Count, until: Count) -> Count? fails Damaged {
  var start = from, index = 0
  while index < terms.size {
    edit term = terms[index]
    term.cursor.seek(start + term.offset)
    if term.cursor.position() == finished { return none }
    proposed = term.cursor.position() - term.offset
    if proposed >= until { return none }
    index = if index == 0 or proposed == start { index + 1 } else { 0 }
    start = proposed
  }

  start
}

// Pairs of two words, in either order, whose positions differ by at most `within`.
//
// Whichever list is behind leaps to just short of the other. So the rarer word sets the pace, and
// the commoner one is only read around it.
pub type Near {
  book_ends: BookEnds,
  within: Count,
  until: Count,
  is_one_word: Bool,
  behind: Cursor,
  ahead: Cursor,
  pairs: Pairs?,  // those that are being listed
}
  claim if @pairs is some(pairs) { are_sound(pairs, @book_ends, @within) }

// The matches that begin at one word. Their last words run from `partner` up to `end`.
type Pairs { book: Size, first: Count, partner: Cursor, end: Count }

spec fn are_sound(pairs: Pairs, ends: [Count], within: Count) -> Bool {
  pairs.first < pairs.partner.position()
    and pairs.end <= pairs.first + within + 1
    and is_unbroken(ends, pairs.first, pairs.end - 1)
    and pairs.book < ends.size
    and pairs.end <= ends[pairs.book]
    and (pairs.book == 0 or ends[pairs.book - 1] <= pairs.first)
}

// The two words may be the same. An occurrence is then paired with the others, and not with itself.
pub fn near(
  take one: Cursor,
  take other: Cursor,
  within: Count,
  book_ends: BookEnds,
  range: Range = everywhere,
) -> Near fails Damaged {
  is_one_word = one.position() == other.position()
  one.seek(range.from)
  other.seek(range.from)
  Near {
    book_ends,
    within,
    until: range.until,
    is_one_word,
    behind: one,
    ahead: other,
    pairs: none,
  }
}

pub Near is Search {
  fn next(edit self) -> Match? fails Damaged {
    claim @book_ends == old @book_ends and @within == old @within
    claim if succeeds and result is some(found) {
      is_in_its_book(@book_ends, found)
        and is_unbroken(@book_ends, found.first, found.last)
        and 1 <= found.last - found.first <= @within
    }

    loop {
      if edit @pairs is some(pairs) and pairs.partner.position() < pairs.end {
        last = pairs.partner.position()
        pairs.partner.next()
        return Match { book: pairs.book, first: pairs.first, last }
      }

      @pairs = try @next_pairs()
    }
  }

  // There can be far more pairs than words, so this counts each word's pairs with two jumps.
  fn count(edit self) -> Int fails Damaged {
    var total = 0
    if edit @pairs is some(pairs) {
      before = pairs.partner.rank()
      pairs.partner.seek(pairs.end)
      total = pairs.partner.rank() - before
    }

    // The rarer word leads. Of two cursors on one word, the earlier does.
    is_ahead_leading = if @is_one_word {
      @ahead.position() < @behind.position()
    } else {
      @ahead.count() < @behind.count()
    }

    if is_ahead_leading { swap(edit @behind, edit @ahead) }
    total += @count_around(@behind, @ahead)
    @ahead.seek(finished)
    @behind.seek(finished)
    total
  }
}

// For each of the leader's positions, `low` and `high` move to either side of its partners.
fn Near.count_around(self, take leader: Cursor, take low: Cursor) -> Int fails Damaged {
  var high = copy low, range_end = copy low, total = 0, book_start = 0, book_end = 0
  range_end.seek(@until)
  while leader.position() != finished {
    at = leader.position()
    if at >= book_end {
      book = book_at(@book_ends, at)
      (book_start, book_end) = (@book_ends.get(book - 1) else 0, @book_ends[book])
    }

    // Beyond the range, a word only ends pairs that began inside it.
    start = if @is_one_word { at + 1 } else { max(at - @within, book_start) }
    end = if at < @until { min(at + @within + 1, book_end) } else { @until }
    if at >= @until and start >= end { break }

    low.seek(start)
    if low.position() < end {
      high.seek(end)
      total += (if at < @until { high.rank() } else { range_end.rank() }) - low.rank()
      leader.next()
    } else {
      // Nothing is near, so leap to just short of the other word.
      leader.seek(max(at + 1, low.position() - @within))
    }
  }

  total
}

fn Near.next_pairs(edit self) -> Pairs? fails Damaged {
  claim @book_ends == old @book_ends and @within == old @within
  claim if succeeds and result is some(pairs) { are_sound(pairs, @book_ends, @within) }

  loop {
    if @behind.position() > @ahead.position() { swap(edit @behind, edit @ahead) }

    // Two cursors only meet if they're on the same word.
    if @behind.position() == @ahead.position() { @ahead.next() }
    if @ahead.position() == finished or @behind.position() >= @until { return none }

    first = @behind.position()
    if @ahead.position() - first > @within {
      @behind.seek(@ahead.position() - @within)
      continue
    }

    book = book_at(@book_ends, first)
    book_end = @book_ends[book]
    if @ahead.position() < book_end {
      @behind.next()
      return Pairs { book, first, partner: @ahead, end: min(first + @within + 1, book_end) }
    }

    @behind.seek(book_end)
  }
}
