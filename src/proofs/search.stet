// Lemmas for the claims in search.stet.
part of search

// A term that jumps to its offset from `start` passes no place where the words are read.
proof fn passes_none(
  before: [Term],
  terms: [Term],
  words: [List<Int>],
  index: Int,
  from: Int,
  start: Int,
  until: Int,
) {
  spec (was, term) = (before[index], terms[index])

  require are_terms_of(before, words), have_passed_none(before, words, from, until)
  require 0 <= index < before.size, terms.size == before.size, 0 <= from <= start
  require every i in 0..terms.size { i == index or identical(terms[i], before[i]) }
  require term.offset == was.offset,
    term.cursor.is_sound,
    term.cursor.positions == was.cursor.positions
  require has_none_in(
    term.cursor.positions,
    max(start + term.offset, was.cursor.position()),
    term.cursor.position(),
  )
  require every first in from..start { not are_read_at(words, first) }

  claim are_terms_of(terms, words) and have_passed_none(terms, words, from, until)
  claim every first in from..min(term.cursor.position() - term.offset, until) {
    not are_read_at(words, first)
  }
}

proof fn are_aligned(terms: [Term], words: [List<Int>], first: Int) {
  require are_terms_of(terms, words), terms.size > 0
  require every term in terms { term.cursor.position() == first + term.offset < finished }
  claim terms.size == words.size and are_read_at(words, first) and first + words.size <= finished
}

pub proof fn taking_counts(had: SpecSet<Span>, taken: Match?, rest: SpecSet<Span>) {
  require takes_first(had, taken, rest)
  claim had.size() == if taken is none { 0 } else { rest.size() + 1 }

  if taken is some(found) { reading.one_more(had, rest, found.span()) }
}

// Whether a span has `at` at one end, and at the other one of the positions in `from..to`.
spec fn joins(span: Span, at: Int, positions: [Int], from: Int, to: Int) -> Bool {
  span.first <= span.last
    and (span.first == at and from <= span.last < to and positions.has(span.last)
      or span.last == at and from <= span.first < to and positions.has(span.first))
}

// The difference of two ranks is the number of one word's pairs.
proof fn pairs_are_counted(
  all: SpecSet<Span>,
  rest: SpecSet<Span>,
  at: Int,
  positions: [Int],
  from: Int,
  to: Int,
) {
  require 0 <= from <= to
  require every span: Span {
    all.has(span) == (rest.has(span) or joins(span, at, positions, from, to))
  }

  require every span: Span {
    not rest.has(span) or not joins(span, at, positions, from, to)
  }

  decreases to - from
  claim all.size()
    == rest.size() + postings.count_below(positions, to) - postings.count_below(positions, from)

  if from == to { return }

  if positions.has(to - 1) {
    extra = Span { first: min(at, to - 1), last: max(at, to - 1) }
    pairs_are_counted(all.without(extra), rest, at, positions, from, to - 1)
  } else {
    pairs_are_counted(all, rest, at, positions, from, to - 1)
  }
}

// Whether `start..end` is a whole book. It may be empty.
spec fn is_book(ends: [Int], start: Int, end: Int) -> Bool {
  opaque
  start == end
    or is_unbroken(ends, start, end - 1) and ends.has(end) and (start == 0 or ends.has(start))
}

// One turn of the loop in `count_around`, whose leader is in the book `book_start..book_end`.
spec data Turn { reach: Reach, is_one_word: Bool, book_start: Int, book_end: Int }

spec fn Turn.has(self, leader: Side, other: Side) -> Bool {
  is_book(@reach.book_ends, @book_start, @book_end)
    and 0 <= @book_start <= leader.from < @book_end <= finished
    and leader.positions.has(leader.from)
    and 0 <= other.from
    and 0 <= @reach.within
    and if @is_one_word {
      leader.positions == other.positions and leader.from <= other.from
    } else {
      are_disjoint(leader.positions, other.positions)
    }
}

// The partners of the word at `at` lie from `start` up to `end`.
spec fn Turn.start(self, at: Int) -> Int {
  if @is_one_word { at + 1 } else { max(at - @reach.within, @book_start) }
}

spec fn Turn.end(self, at: Int) -> Int {
  if at < @reach.until { min(at + @reach.within + 1, @book_end) } else { @reach.until }
}

proof fn range_has_ended(turn: Turn, leader: Side, other: Side) {
  require turn.has(leader, other), turn.reach.until <= min(leader.from, turn.start(leader.from))
  claim turn.reach.pairs(leader, other).size() == 0

  unfold is_book(turn.reach.book_ends, turn.book_start, turn.book_end)
}

proof fn passes_no_partner(turn: Turn, leader: Side, other: Side, to: Int) {
  spec moved = Side { ..other, from: to }

  require turn.has(leader, other), other.from <= to
  require has_none_in(other.positions, max(turn.start(leader.from), other.from), to)

  claim turn.reach.pairs(leader, other).size() == turn.reach.pairs(leader, moved).size()

  reading.same_size(turn.reach.pairs(leader, other), turn.reach.pairs(leader, moved))
}

proof fn passes_no_pair(turn: Turn, leader: Side, other: Side, to: Int) {
  spec moved = Side { ..leader, from: to }

  require turn.has(leader, other), turn.end(leader.from) <= other.from, leader.from <= to
  require has_none_in(leader.positions, max(leader.from + 1, other.from - turn.reach.within), to)

  claim turn.reach.pairs(leader, other).size() == turn.reach.pairs(moved, other).size()

  reading.same_size(turn.reach.pairs(leader, other), turn.reach.pairs(moved, other))
}

proof fn counts_partners(turn: Turn, leader: Side, other: Side, to: Int, next: Int) {
  spec (at, end) = (leader.from, turn.end(leader.from))
  spec (all, rest) =
    (turn.reach.pairs(leader, other), turn.reach.pairs(Side { ..leader, from: next }, other))

  require turn.has(leader, other), turn.start(at) <= other.from < end <= to
  require has_none_in(other.positions, end, to),
    at < next,
    has_none_in(leader.positions, at + 1, next)

  claim all.size()
    == rest.size()
      + postings.count_below(other.positions, to)
      - postings.count_below(other.positions, other.from)

  pairs_are_counted(all, rest, at, other.positions, other.from, to)
}
