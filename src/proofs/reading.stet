// Builds the set of all spans, and has lemmas about sets of them.
part of reading

// The spans that end at `last`, and begin before `until`.
spec fn spans_to(last: Int, until: Int) -> SpecSet<Span> {
  decreases until
  claim every span: Span {
    result.has(span) == (span.last == last and 0 <= span.first < until)
  }

  if until <= 0 { return SpecSet<Span>() }
  spans_to(last, until - 1).with_key(Span { first: until - 1, last })
}

spec fn spans_below(limit: Int) -> SpecSet<Span> {
  opaque

  decreases limit
  claim every span: Span { result.has(span) == (0 <= span.first <= span.last < limit) }

  if limit <= 0 { return SpecSet<Span>() }
  spans_below(limit - 1).union(spans_to(limit - 1, limit))
}

pub spec fn all_spans() -> SpecSet<Span> {
  opaque

  claim every span: Span {
    result.has(span) == (0 <= span.first <= span.last < finished)
  }

  spans_below(finished)
}

pub proof fn same_size(one: SpecSet<Span>, other: SpecSet<Span>) {
  require every span: Span { one.has(span) == other.has(span) }
  claim one == other and one.size() == other.size()
}

pub proof fn one_more(all: SpecSet<Span>, rest: SpecSet<Span>, extra: Span) {
  require not rest.has(extra),
    every span: Span { all.has(span) == (rest.has(span) or span == extra) }
  claim all.size() == rest.size() + 1

  same_size(all, rest.with_key(extra))
}
