// What a query's words mean. Each is a term, such as `sea`, `lov*` or `go|went|gon*`.
//
// A term is kept as text: its alternatives, each spelled as a word's key is, with bars between.
import glob
import ./words

// A `|` doesn't have a word directly on each side.
pub data StrayBar {}

// Cuts a query into its terms.
pub fn parse(typed: Str) -> List<Text> {
  // An underscore doesn't come between a word and its bar, as in `_sea_|_ship_`.
  query = typed.replace("_", "")

  // A star counts as a letter, and takes one byte as this one does.
  lettered = query.replace("*", "a")
  var terms = List<Text>(), at: Size = 0
  while words.next(lettered, at) is some(word) {
    (gap, key) = (query[at..word.start], words.key(query[word.start..word.end]))
    if gap == "|" and edit terms.last() is some(term) {
      term.add("|{key}")
    } else if gap.has('|') {
      fail StrayBar {}
    } else {
      terms.push(key)
    }

    at = word.end
  }

  if query[at..].has('|') { fail StrayBar {} }
  terms
}

// Whether a term is more than one exact word.
pub fn is_pattern(term: Str) -> Bool { term.has('*') or term.has('|') }

// A term's alternatives. Those with no star can be looked up, and the others are tried on each
// word.
pub data Alternatives { exact: List<Text>, starred: List<Text> }

pub fn alternatives(term: Str) -> Alternatives {
  var found = Alternatives { exact: [], starred: [] }
  for alternative in term.split('|') {
    edit kind = if alternative.has('*') { found.starred } else { found.exact }
    kind.push(alternative)
  }

  found
}

// The only other characters that glob treats specially are `?` and `\`, which no term has.
pub fn Alternatives.fits_starred(self, key: Str) -> Bool {
  @starred.any(pattern => glob.matches_wildcard(pattern, key))
}

pub fn Alternatives.has_lone_star(self) -> Bool {
  @starred.any(pattern => pattern.bytes.all(byte => byte == '*'))
}
