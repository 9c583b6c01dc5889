// Lemmas for the claims in tally.stet.
part of tally

// Whether a wording has one match fewer if it's that of the match that was taken, and none is left
// if none was taken.
spec fn loses_one(
  words: Words,
  kind: Kind,
  had: SpecSet<Span>,
  taken: Match?,
  rest: SpecSet<Span>,
  wording: [u8],
) -> Bool {
  (before, after) = (words.worded(kind, had, wording), words.worded(kind, rest, wording))
  found = taken else return before.size() == 0
  before.size() == after.size() + Int(words.wording(kind, found.span()) == wording)
}

proof fn taking_tallies(
  words: Words,
  kind: Kind,
  had: SpecSet<Span>,
  taken: Match?,
  rest: SpecSet<Span>,
  wording: [u8],
) {
  require search.takes_first(had, taken, rest)
  claim loses_one(words, kind, had, taken, rest, wording)

  (before, after) = (words.worded(kind, had, wording), words.worded(kind, rest, wording))
  if taken is some(found) and words.wording(kind, found.span()) == wording {
    reading.one_more(before, after, found.span())
  } else {
    reading.same_size(before, if taken is none { SpecSet<Span>() } else { after })
  }
}
