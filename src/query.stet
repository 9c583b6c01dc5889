// A query, and its plan: the lists of its terms in one index, from which searches are started.
import ./merging
import ./postings { Cursor, finished }
import ./reading { Question, Span }
import ./sealed
import ./search { Range }
import ./shelf { Shelf }
import ./terms

part proofs/query

// Its terms are spelled as terms.stet says.
pub type Query = phrase(terms: List<Text>) | near(one: Text, other: Text, within: Int)

pub fn phrase(typed: Str) -> Query { :phrase(terms.of_phrase(typed)) }

pub fn near(typed_one: Str, typed_other: Str, within: Int) -> Query {
  (one, other) = terms.of_pair(typed_one, typed_other)
  :near(one, other, within)
}

// A query with its terms' lists. A term that's repeated is read once, and its cursors share the
// bytes.
pub type Plan {
  pub readonly query: Query,
  pub shelf: Shelf,
  lists: Map<Text, List<u8>>,
  either: List<u8>? = none,  // the union of `near`'s two lists, if they overlap
}

pub spec fn Query.terms(self) -> [Text] {
  match self {
    :phrase(all) => all
    :near(one, other, _) => [one, other]
  }
}

pub spec fn Plan.positions(self, term: Text) -> [Int] {
  if @lists.get(term) is some(list) { postings.positions_in(list, @shelf.word_count) } else { [] }
}

// Whether each term has a sound list, and `near`'s two share no position unless they're the same or
// the plan has their union.
pub spec fn Plan.is_sound(self) -> Bool {
  @has_sound_lists()
    and if @query is :near(one, other, _) {
      if @either is some(list) {
        postings.is_sound(list, @shelf.word_count)
          and search.is_union(
            postings.positions_in(list, @shelf.word_count),
            @positions(one),
            @positions(other),
          )
      } else {
        one == other or search.are_disjoint(@positions(one), @positions(other))
      }
    }
}

spec fn Plan.has_sound_lists(self) -> Bool {
  every term in @query.terms() {
    @lists.get(term) is some(list) and postings.is_sound(list, @shelf.word_count)
  }
}

pub spec fn Plan.question(self) -> Question {
  Question {
    sought: match @query {
      :phrase(all) => :phrase(all.map(term => @positions(term)))
      :near(one, other, within) => :near(@positions(one), @positions(other), within)
    },
    book_ends: @shelf.book_ends,
  }
}

// All that reading word by word would find.
pub spec fn Plan.matches(self) -> SpecSet<Span> { @question().matches(0, finished) }

fn Query.list_terms(self) -> List<Text> {
  claim result == @terms()

  match self {
    :phrase(all) => all
    :near(one, other, _) => [one, other]
  }
}

// No word on the shelf fits this term, so nothing can match.
pub data AbsentTerm { term: Text }

pub fn Plan.new(query: Query, file: sealed.File) -> Plan {
  var plan = Plan { query, shelf: shelf.open(file), lists: Map() }
  for term in query.list_terms() {
    if plan.lists.has(term) { continue }
    plan.lists[term] = plan.shelf.term_list(file, term) else fail AbsentTerm { term }
  }

  if query.list_terms().any(term => terms.is_pattern(term)) { plan.merge_overlap() }
  plan
}

// Returns the key of each word that fits one of the terms, with that word's own list.
pub fn Plan.word_lists(self, file: sealed.File) -> Map<Text, List<u8>> {
  @shelf.lists_fitting(file, terms.alternatives_of_all(@query.list_terms()))
}

fn Plan.merge_overlap(edit self) {
  claim if (old self).has_sound_lists() and old @either is none {
    succeeds and @is_sound() and @question() == (old self).question()
  }

  :near(one, other, _) = @query else return
  if one != other and merging.overlap(@lists[one], @lists[other], @shelf.word_count) {
    @either = merging.union([@lists[one], @lists[other]], @shelf.word_count)
  }
}

pub fn Plan.cursors(self) -> List<Cursor> {
  claim if @is_sound() {
    succeeds and result.size == @query.terms().size and every i, cursor in result {
      search.is_at_start(cursor) and cursor.positions == @positions(@query.terms()[i])
    }
  }

  var cursors = List<Cursor>()
  for done, term in @query.list_terms() {
    invariant cursors.size == done

    cursors.push(postings.open(@lists[term], @shelf.word_count))
  }

  cursors
}

// No two words are further apart than the shelf is long.
pub fn Plan.near(self, within: Int, range: Range) -> search.Near {
  proved require @query is :near(_, _, asked) and asked == within
  claim if @is_sound() {
    succeeds and result.is_sound() and result.left() == @question().matches(range.from, range.until)
  }

  cursors = @cursors()
  either: Cursor? = if @either is some(list) {
    postings.open(list, @shelf.word_count)
  } else {
    none
  }

  proof if @is_sound() { ends_on_shelf(self) }
  distance = min(within, @shelf.word_count)
  search.near(cursors[0], cursors[1], distance, @shelf.book_ends, range, either)
}

pub fn Plan.phrase(self, range: Range) -> search.Phrase {
  proved require @query is :phrase(_)
  claim if @is_sound() {
    succeeds and result.is_sound() and result.left() == @question().matches(range.from, range.until)
  }

  cursors = @cursors()
  search.phrase(cursors, @shelf.book_ends, range)
}
