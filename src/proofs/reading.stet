// Builds the set of all spans, and has lemmas about sets of them.
part of reading

// The spans that end at `last`, and begin before `until`.
spec fn spans_to(last: Int, until: Int) -> SpecSet<Span> {
  decreases until
  claim every span: Span {
    result.has(span) == (span.last == last and 0 <= span.first < until)
  }

  if until <= 0 { return SpecSet<Span>() }
  spans_to(last, until - 1).with_key(Span { first: until - 1, last })
}

spec fn spans_below(limit: Int) -> SpecSet<Span> {
  opaque

  decreases limit
  claim every span: Span { result.has(span) == (0 <= span.first <= span.last < limit) }

  if limit <= 0 { return SpecSet<Span>() }
  spans_below(limit - 1).union(spans_to(limit - 1, limit))
}

pub spec fn all_spans() -> SpecSet<Span> {
  opaque

  claim every span: Span {
    result.has(span) == (0 <= span.first <= span.last < finished)
  }

  spans_below(finished)
}

pub proof fn same_size(one: SpecSet<Span>, other: SpecSet<Span>) {
  require every span: Span { one.has(span) == other.has(span) }
  claim one == other and one.size() == other.size()
}

pub proof fn one_more(all: SpecSet<Span>, rest: SpecSet<Span>, extra: Span) {
  require not rest.has(extra),
    every span: Span { all.has(span) == (rest.has(span) or span == extra) }
  claim all.size() == rest.size() + 1

  same_size(all, rest.with_key(extra))
}

proof fn sizes_add_up(all: SpecSet<Span>, one: SpecSet<Span>, other: SpecSet<Span>) {
  require every span: Span { all.has(span) == (one.has(span) or other.has(span)) }
  require every span: Span { not (one.has(span) and other.has(span)) }
  decreases other.size()
  claim all.size() == one.size() + other.size()

  if other.keys().first() is some(extra) {
    sizes_add_up(all.without(extra), one, other.without(extra))
  }
}

pub proof fn ranges_add_up(question: Question, seam: Int, until: Int) {
  spec (before, after) = (question.matches(0, seam), question.matches(seam, until))

  require seam <= until

  claim question.matches(0, until).size() == before.size() + after.size()

  sizes_add_up(question.matches(0, until), before, after)
}

// A phrase of one word has a match for each of its positions.
pub proof fn word_is_counted(question: Question, positions: [Int], until: Int) {
  spec (all, earlier) = (question.matches(0, until), question.matches(0, until - 1))

  require question.sought is :phrase(words) and words.size == 1 and words[0] == positions
  require 0 <= until <= finished
  decreases until

  claim all.size() == postings.count_below(positions, until)

  if until == 0 { return }

  word_is_counted(question, positions, until - 1)
  if positions.has(until - 1) {
    one_more(all, earlier, Span { first: until - 1, last: until - 1 })
  } else {
    same_size(all, earlier)
  }
}
