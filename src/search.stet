// Finds matches by leaping through lists that stay compressed.
//
// Positions count words across the whole shelf, so the books lie end to end, and a search has to
// know where each one ends.
import ./chunk { Damaged }
import ./postings { Count, Cursor, finished, has_none_in }
import ./reading { Question, Span, are_read_at, is_unbroken }

part proofs/search

// For each book in turn, the position after its last word. An empty book repeats the one before.
pub type BookEnds = List<Count> where it.is_sorted()

// The positions of a match's first and last words, and the number of the book that has them.
pub data Match { book: Size, first: Count, last: Count }

// A search finds the matches that begin in `from..until`.
pub data Range { from: Count, until: Count }

pub const everywhere = Range { from: 0, until: finished }

pub spec fn Match.span(self) -> Span { Span { first: @first, last: @last } }

pub trait Search {
  // Whether its lists are sound. If they aren't, nothing here says what it finds.
  spec is_sound(self) -> Bool

  // The matches that it hasn't yet returned.
  spec left(self) -> SpecSet<Span>

  // Returns the next match in reading order.
  next(edit self) -> Match? fails Damaged
    claim if (old self).is_sound() {
      succeeds and @is_sound() and takes_first((old self).left(), result, @left())
    }

  // Returns the number of matches, and uses them up.
  count(edit self) -> Int fails Damaged
    claim if (old self).is_sound() { succeeds and result == (old self).left().size() }
}

// Whether `taken` is the first of the matches `had`, if there are any, and `rest` has the others.
pub spec fn takes_first(had: SpecSet<Span>, taken: Match?, rest: SpecSet<Span>) -> Bool {
  found = taken else return every span: Span { not had.has(span) and not rest.has(span) }
  had.has(found.span())
    and (every span: Span { not had.has(span) or not span.precedes(found.span()) })
    and every span: Span { rest.has(span) == (had.has(span) and span != found.span()) }
}

// Whether the match lies in the book that it names.
spec fn is_in_its_book(ends: [Count], found: Match) -> Bool {
  found.book < ends.size
    and found.first <= found.last < ends[found.book]
    and (found.book == 0 or ends[found.book - 1] <= found.first)
}

fn book_at(ends: BookEnds, position: Count) -> Size {
  claim result < ends.size and position < ends[result]
  claim result == 0 or ends[result - 1] <= position
  claim is_unbroken(ends, position, ends[result] - 1)

  book = ends.partition_point(end => end <= position)
  if book == ends.size { panic("a list has a position beyond the shelf") }
  book
}

// Words that follow one another.
pub type Phrase {
  book_ends: BookEnds,
  terms: List<Term>,  // rarest first
  start: Count,       // no match that's left begins before this
  until: Count,
  words: ProofOnly<List<List<Int>>>,  // each one's positions, in the phrase's order
}
  claim @terms.size > 0

type Term { offset: Size, cursor: Cursor }

// Whether the terms are sound cursors on just these words, each with its offset in the phrase.
spec fn are_terms_of(terms: [Term], words: [List<Int>]) -> Bool {
  opaque

  terms.size == words.size
    and (every term in terms {
      term.cursor.is_sound
        and term.offset < words.size
        and term.cursor.positions == words[term.offset]
    })
    and every offset in 0..words.size {
      any term in terms { term.offset == offset }
    }
}

// Whether no term has passed a place in `from..until` where the words are read.
spec fn have_passed_none(terms: [Term], words: [List<Int>], from: Int, until: Int) -> Bool {
  every first in from..until {
    if are_read_at(words, first) {
      every term in terms { term.cursor.position() <= first + term.offset }
    }
  }
}

// Whether the cursor is on a sound list, and has passed none of its positions.
pub spec fn is_at_start(cursor: Cursor) -> Bool {
  cursor.is_sound
    and cursor.position() != finished
    and has_none_in(cursor.positions, 0, cursor.position())
}

pub spec fn phrase_of(words: [Cursor], book_ends: [Count]) -> Question {
  Question { sought: :phrase(words.map(cursor => cursor.positions)), book_ends }
}

// Takes a cursor for each word of the phrase. A word that's repeated needs one each time.
pub fn phrase(words: [Cursor], book_ends: BookEnds, range: Range = everywhere) -> Phrase {
  require not words.is_empty()
  claim if every cursor in words { is_at_start(cursor) } {
    result.is_sound()
      and result.left() == phrase_of(words, book_ends).matches(range.from, range.until)
  }

  var terms = List<Term>()
  for offset, cursor in words {
    invariant terms.size == offset
    invariant every i, term in terms { term.offset == i and identical(term.cursor, words[i]) }

    terms.push(Term { offset, cursor })
  }

  terms.sort_by(term => term.cursor.count())
  prove every term in terms {
    term.offset < words.size and identical(term.cursor, words[term.offset])
  }

  Phrase {
    book_ends,
    terms,
    start: range.from,
    until: range.until,
    words: proof_only(words.map(cursor => cursor.positions)),
  }
}

pub Phrase is Search {
  spec fn is_sound(self) -> Bool {
    are_terms_of(@terms, @words) and have_passed_none(@terms, @words, @start, @until)
  }

  spec fn left(self) -> SpecSet<Span> {
    Question { sought: :phrase(@words), book_ends: @book_ends }.matches(@start, @until)
  }

  fn next(edit self) -> Match? fails Damaged {
    claim @book_ends == old @book_ends
    claim if succeeds and result is some(found) {
      is_in_its_book(@book_ends, found)
        and is_unbroken(@book_ends, found.first, found.last)
        and found.last - found.first + 1 == @terms.size
    }

    loop {
      invariant if (old self).is_sound() {
        @is_sound() and every span: Span { @left().has(span) == (old self).left().has(span) }
      }

      first = try align(edit @terms, @start, @until, @words)
      last = first + @terms.size - 1
      book = book_at(@book_ends, first)
      if last < @book_ends[book] {
        @start = first + 1
        return Match { book, first, last }
      }

      @start = @book_ends[book]
    }
  }

  fn count(edit self) -> Int fails Damaged {
    var total = 0
    loop {
      invariant if (old self).is_sound() {
        @is_sound() and total + @left().size() == (old self).left().size()
      }

      spec had = @left()
      found = @next()
      proof if (old self).is_sound() { taking_counts(had, found, @left()) }
      if found is none { return total }
      total += 1
    }
  }
}

// Returns the first place in `from..until` where each term is at its offset. The rarest term
// proposes a place, and one that overshoots it sends the rarest leaping on.
fn align(edit terms: [Term], from: Count, until: Count, words: ProofOnly<List<List<Int>>>) -> Count?
    fails Damaged {
  spec is_sound = are_terms_of(old terms, words) and have_passed_none(old terms, words, from, until)
  proved require terms.size > 0
  claim if is_sound {
    succeeds
      and are_terms_of(terms, words)
      and terms.size == words.size
      and have_passed_none(terms, words, from, until)
  }

  claim if is_sound and succeeds {
    every first in from..(result else until) {
      first + words.size > finished or not are_read_at(words, first)
    }
  }

  claim if is_sound and succeeds and result is some(first) {
    from <= first < until and first + words.size <= finished and are_read_at(words, first)
  }

  var start = from, index = 0
  while index < terms.size {
    invariant from <= start and 0 <= index and (index == 0 or start < until)

    // The terms before `index` agree on `start`, and the words aren't read anywhere before it.
    invariant every i in 0..index {
      terms[i].cursor.position() == start + terms[i].offset < finished
    }

    invariant if is_sound {
      every first in from..start { not are_read_at(words, first) }
    }

    spec before = terms
    edit term = terms[index]
    term.cursor.seek(start + term.offset)
    position = term.cursor.position()
    proposed = position - term.offset
    proof if is_sound { passes_none(before, terms, words, index, from, start, until) }
    if position == finished or proposed >= until { return none }
    index = if index == 0 or proposed == start { index + 1 } else { 0 }
    start = proposed
  }

  proof if is_sound { are_aligned(terms, words, start) }
  start
}

// Pairs of two words, in either order, whose positions differ by at most `within`.
//
// Whichever list is behind leaps to just short of the other. So the rarer word sets the pace, and
// the commoner one is only read around it.
//
// Two patterns' lists may overlap. A position that's in both pairs with those of `either`, which is
// their union, so no pair is found twice.
pub type Near {
  book_ends: BookEnds,
  within: Count,
  until: Count,
  is_one_word: Bool,
  behind: Cursor,
  ahead: Cursor,
  either: Cursor?,
  pairs: Pairs?,  // those that are being listed
}
  claim if @pairs is some(pairs) { are_sound(pairs, @book_ends, @within) }

// The matches that begin at one word. Their last words run from `partner` up to `end`.
type Pairs { book: Size, first: Count, partner: Cursor, end: Count }

spec fn are_sound(pairs: Pairs, ends: [Count], within: Count) -> Bool {
  pairs.first < pairs.partner.position()
    and pairs.end <= pairs.first + within + 1
    and is_unbroken(ends, pairs.first, pairs.end - 1)
    and pairs.book < ends.size
    and pairs.end <= ends[pairs.book]
    and (pairs.book == 0 or ends[pairs.book - 1] <= pairs.first)
}

// The pairs that haven't been listed yet.
spec fn Pairs.left(self) -> SpecSet<Span> {
  opaque

  claim every span: Span {
    result.has(span)
      == (span.first == @first < span.last < @end and side_of(@partner).has(span.last))
  }

  reading.all_spans()
    .filter(span => span.first == @first < span.last < @end and side_of(@partner).has(span.last))
}

// The positions that a cursor hasn't passed.
spec data Side { positions: List<Int>, from: Int }

spec fn side_of(cursor: Cursor) -> Side {
  Side { positions: cursor.positions, from: cursor.position() }
}

spec fn Side.has(self, position: Int) -> Bool { position >= @from and @positions.has(position) }

// What limits a search's pairs.
spec data Reach { book_ends: List<Int>, within: Int, until: Int }

spec fn Near.reach(self) -> Reach {
  Reach { book_ends: @book_ends, within: @within, until: @until }
}

spec fn Reach.is_pair(self, one: Side, other: Side, span: Span) -> Bool {
  Span { first, last } = span
  0 <= first < last < finished
    and first < @until
    and last - first <= @within
    and is_unbroken(@book_ends, first, last)
    and (one.has(first) and other.has(last) or other.has(first) and one.has(last))
}

// The matches that have a word on each side.
spec fn Reach.pairs(self, one: Side, other: Side) -> SpecSet<Span> {
  opaque

  claim every span: Span { result.has(span) == @is_pair(one, other, span) }

  reading.all_spans().filter(span => @is_pair(one, other, span))
}

// The matches that come after the pairs that are being listed.
spec fn Near.unlisted(self) -> SpecSet<Span> { @reach().pairs(side_of(@behind), side_of(@ahead)) }

// Whether no position is in both lists, as none is if they're the lists of different words.
pub spec fn are_disjoint(one: [Int], other: [Int]) -> Bool {
  every position in 0..finished { not (one.has(position) and other.has(position)) }
}

spec fn are_two_words(one: Cursor, other: Cursor, is_one_word: Bool) -> Bool {
  one.is_sound
    and other.is_sound
    and if is_one_word {
      one.positions == other.positions
    } else {
      are_disjoint(one.positions, other.positions)
    }
}

pub spec fn is_union(either: [Int], one: [Int], other: [Int]) -> Bool {
  every position in 0..finished {
    either.has(position) == (one.has(position) or other.has(position))
  }
}

// Whether a cursor is on the union of two others' lists, and has passed no more than they both
// have.
spec fn covers_both(either: Cursor, one: Cursor, other: Cursor) -> Bool {
  either.is_sound
    and one.is_sound
    and other.is_sound
    and is_union(either.positions, one.positions, other.positions)
    and has_none_in(either.positions, min(one.position(), other.position()), either.position())
}

// Whether the cursors are at the starts of two words' lists, or both at the start of one. Given
// their union, any two lists will do.
pub spec fn can_pair(one: Cursor, other: Cursor, either: Cursor?) -> Bool {
  is_at_start(one)
    and is_at_start(other)
    and if either is some(union) {
      covers_both(union, one, other)
    } else {
      one.positions == other.positions or are_disjoint(one.positions, other.positions)
    }
}

pub spec fn nearness_of(one: Cursor, other: Cursor, within: Int, book_ends: [Count]) -> Question {
  Question { sought: :near(one.positions, other.positions, within), book_ends }
}

// The two words may be the same. An occurrence is then paired with the others, and not with itself.
// Two different lists that overlap need a cursor on their union too.
pub fn near(
  take one: Cursor,
  take other: Cursor,
  within: Count,
  book_ends: BookEnds,
  range: Range = everywhere,
  either: Cursor? = none,
) -> Near fails Damaged {
  claim if can_pair(one, other, either) {
    succeeds
      and result.is_sound()
      and result.left()
        == nearness_of(one, other, within, book_ends).matches(range.from, range.until)
  }

  is_one_word = either is none and one.position() == other.position()
  one.seek(range.from)
  other.seek(range.from)
  Near {
    book_ends,
    within,
    until: range.until,
    is_one_word,
    behind: one,
    ahead: other,
    either,
    pairs: none,
  }
}

spec fn Near.has_sound_lists(self) -> Bool {
  if @either is some(either) {
    covers_both(either, @behind, @ahead)
  } else {
    are_two_words(@behind, @ahead, @is_one_word)
  }
}

pub Near is Search {
  spec fn is_sound(self) -> Bool {
    @has_sound_lists()
      and if @pairs is some(pairs) {
        pairs.partner.is_sound and pairs.first < min(@behind.position(), @ahead.position())
      }
  }

  spec fn left(self) -> SpecSet<Span> {
    if @pairs is some(pairs) { pairs.left().union(@unlisted()) } else { @unlisted() }
  }

  fn next(edit self) -> Match? fails Damaged {
    claim @book_ends == old @book_ends and @within == old @within
    claim if succeeds and result is some(found) {
      is_in_its_book(@book_ends, found)
        and is_unbroken(@book_ends, found.first, found.last)
        and 1 <= found.last - found.first <= @within
    }

    loop {
      invariant if (old self).is_sound() {
        @is_sound() and every span: Span { @left().has(span) == (old self).left().has(span) }
      }

      if edit @pairs is some(pairs) and pairs.partner.position() < pairs.end {
        last = pairs.partner.position()
        pairs.partner.next()
        return Match { book: pairs.book, first: pairs.first, last }
      }

      @pairs = try @next_pairs()
    }
  }

  // There can be far more pairs than words, so this counts each word's pairs with two jumps.
  fn count(edit self) -> Int fails Damaged {
    var total = @count_listed()
    if @either is not none { return total + @count_by_first_word() }

    // The rarer word leads. Of two cursors on one word, the earlier does.
    is_ahead_leading = if @is_one_word {
      @ahead.position() < @behind.position()
    } else {
      @ahead.count() < @behind.count()
    }

    if is_ahead_leading { swap(edit @behind, edit @ahead) }
    proof if (old self).is_sound() { reading.same_size(@unlisted(), (old self).unlisted()) }
    total += @count_around(@behind, @ahead)
    @ahead.seek(finished)
    @behind.seek(finished)
    total
  }
}

// Counts the pairs that are being listed, and uses them up.
fn Near.count_listed(edit self) -> Int fails Damaged {
  claim @unlisted() == (old self).unlisted()
  claim if (old self).is_sound() {
    succeeds and @is_sound() and result + @unlisted().size() == (old self).left().size()
  }

  edit pairs = @pairs else return 0
  spec from = pairs.partner.position()
  before = pairs.partner.rank()
  pairs.partner.seek(pairs.end)
  proof if (old self).is_sound() {
    pairs_are_counted(
      (old self).left(),
      (old self).unlisted(),
      pairs.first,
      pairs.partner.positions,
      from,
      pairs.partner.position(),
    )
  }

  pairs.partner.rank() - before
}

// It's slower than `count_around`, which would count a pair twice if both words were in both lists.
fn Near.count_by_first_word(edit self) -> Int fails Damaged {
  claim if (old self).is_sound() { succeeds and result == (old self).unlisted().size() }

  var total = 0
  loop {
    invariant if (old self).is_sound() {
      @is_sound() and total + @unlisted().size() == (old self).unlisted().size()
    }

    spec had = @unlisted()
    pairs = @next_pairs() else return total
    @pairs = pairs
    proof if (old self).is_sound() { reading.same_size(had, @left()) }
    total += @count_listed()
  }
}

// For each of the leader's positions, `low` and `high` move to either side of its partners.
fn Near.count_around(self, take leader: Cursor, take low: Cursor) -> Int fails Damaged {
  spec is_sound = are_two_words(old leader, old low, @is_one_word)
    and (not @is_one_word or (old leader).position() <= (old low).position())
  spec all = @reach().pairs(side_of(old leader), side_of(old low))
  claim if is_sound { succeeds and result == all.size() }

  var high = copy low, range_end = copy low, total = 0, book_start = 0, book_end = 0
  range_end.seek(@until)
  while leader.position() != finished {
    invariant book_start <= leader.position() and is_book(@book_ends, book_start, book_end)
    invariant if is_sound {
      are_two_words(leader, low, @is_one_word)
        and (not @is_one_word or leader.position() <= low.position())
        and total + @reach().pairs(side_of(leader), side_of(low)).size() == all.size()
    }

    invariant if is_sound {
      high.is_sound
        and high.positions == low.positions
        and range_end.positions == low.positions
        and has_none_in(
          low.positions,
          max(low.position(), min(leader.position() + @within + 1, book_end)),
          high.position(),
        )
        and has_none_in(low.positions, max(low.position(), @until), range_end.position())
    }

    at = leader.position()
    if at >= book_end {
      book = book_at(@book_ends, at)
      (book_start, book_end) = (@book_ends.get(book - 1) else 0, @book_ends[book])
      prove is_book(@book_ends, book_start, book_end)
    }

    // Beyond the range, a word only ends pairs that began inside it.
    start = if @is_one_word { at + 1 } else { max(at - @within, book_start) }
    end = if at < @until { min(at + @within + 1, book_end) } else { @until }
    spec (leading, other) = (side_of(leader), side_of(low))
    spec turn = Turn { reach: @reach(), is_one_word: @is_one_word, book_start, book_end }
    if at >= @until and start >= end {
      proof if is_sound { range_has_ended(turn, leading, other) }
      return total
    }

    low.seek(start)
    proof if is_sound { passes_no_partner(turn, leading, other, low.position()) }
    if low.position() < end {
      high.seek(end)
      total += (if at < @until { high.rank() } else { range_end.rank() }) - low.rank()
      leader.next()
      spec to = if at < @until { high.position() } else { range_end.position() }
      proof if is_sound {
        counts_partners(turn, leading, side_of(low), to, leader.position())
      }
    } else {
      // Nothing is near, so leap to just short of the other word.
      leader.seek(max(at + 1, low.position() - @within))
      proof if is_sound {
        passes_no_pair(turn, leading, side_of(low), leader.position())
      }
    }
  }

  proof reading.same_size(@reach().pairs(side_of(leader), side_of(low)), SpecSet<Span>())
  total
}

// Whether `taken` has the pairs of the earliest word among those that it `had` unlisted, and the
// others still are.
spec fn Near.has_taken(self, taken: Pairs, had: SpecSet<Span>) -> Bool {
  taken.partner.is_sound
    and taken.first < min(@behind.position(), @ahead.position())
    and every span: Span {
      had.has(span) == (taken.left().has(span) or @unlisted().has(span))
    }
}

fn Near.next_pairs(edit self) -> Pairs? fails Damaged {
  claim @book_ends == old @book_ends and @within == old @within
  claim if succeeds and result is some(pairs) { are_sound(pairs, @book_ends, @within) }
  claim identical(@pairs, old @pairs)
  claim if (old self).is_sound() { succeeds and @is_sound() }
  claim if (old self).is_sound() and succeeds {
    if result is some(pairs) {
      @has_taken(pairs, (old self).unlisted())
    } else {
      every span: Span {
        not (old self).unlisted().has(span) and not @unlisted().has(span)
      }
    }
  }

  loop {
    invariant if (old self).is_sound() {
      @is_sound() and every span: Span { @unlisted().has(span) == (old self).unlisted().has(span) }
    }

    if @behind.position() > @ahead.position() { swap(edit @behind, edit @ahead) }

    // Two cursors only meet if they're on the same list, or on two that overlap.
    if @behind.position() == @ahead.position() {
      if @either is not none and @behind.position() < @until { return @pairs_of_both() }
      @ahead.next()
    }

    if @ahead.position() == finished or @behind.position() >= @until { return none }

    first = @behind.position()
    if @ahead.position() - first > @within {
      @behind.seek(@ahead.position() - @within)
      continue
    }

    book = book_at(@book_ends, first)
    book_end = @book_ends[book]
    if @ahead.position() < book_end {
      @behind.next()
      return Pairs { book, first, partner: @ahead, end: min(first + @within + 1, book_end) }
    }

    @behind.seek(book_end)
  }
}

// Takes the pairs of the position that both cursors are at. There may be none.
fn Near.pairs_of_both(edit self) -> Pairs fails Damaged {
  proved require @behind.position() == @ahead.position() < @until
  claim @book_ends == old @book_ends and @within == old @within
  claim if succeeds { are_sound(result, @book_ends, @within) }
  claim identical(@pairs, old @pairs)
  claim if (old self).is_sound() {
    succeeds and @is_sound() and @has_taken(result, (old self).unlisted())
  }

  first = @behind.position()
  book = book_at(@book_ends, first)
  @behind.next()
  @ahead.next()
  edit either = @either else panic("two lists overlap, and have no union")
  either.seek(first + 1)
  Pairs { book, first, partner: either, end: min(first + @within + 1, @book_ends[book]) }
}
