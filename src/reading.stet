// What reading the books word by word would find. Only claims use this, and none of it is built.
import ./postings { finished }

part proofs/reading

// A word is given by all the positions at which it's read.
pub spec type Sought =
  | phrase(words: List<List<Int>>)
  | near(one: List<Int>, other: List<Int>, within: Int)

pub spec data Question { sought: Sought, book_ends: List<Int> }

// The positions of a first word and a last.
pub spec data Span { first: Int, last: Int }

// Whether a span comes before another in reading order.
pub spec fn Span.precedes(self, other: Span) -> Bool {
  @first < other.first or @first == other.first and @last < other.last
}

// Whether no book ends between the two positions.
pub spec fn is_unbroken(ends: [Int], first: Int, last: Int) -> Bool {
  every end in ends { end <= first or last < end }
}

// Whether the words are read one after another, from `first` on.
pub spec fn are_read_at(words: [List<Int>], first: Int) -> Bool {
  every offset, positions in words { positions.has(first + offset) }
}

pub spec fn Question.is_match(self, span: Span) -> Bool {
  Span { first, last } = span
  0 <= first <= last < finished and is_unbroken(@book_ends, first, last) and match @sought {
    :phrase(words) => last == first + words.size - 1 and are_read_at(words, first)
    :near(one, other, within) => 1 <= last - first <= within
      and (one.has(first) and other.has(last) or other.has(first) and one.has(last))
  }
}

// The matches that begin in `from..until`.
pub spec fn Question.matches(self, from: Int, until: Int) -> SpecSet<Span> {
  opaque

  claim every span: Span {
    result.has(span) == (@is_match(span) and from <= span.first < until)
  }

  all_spans().filter(span => @is_match(span) and from <= span.first < until)
}
