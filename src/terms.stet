// Checks what was typed, and cuts it into terms, such as `sea`, `lov*` or `go|went|gon*`.
//
// A term is kept as text: its alternatives, each spelled as a word's key is, with bars between.
import glob
import system
import ./words

// What was typed can't be searched for. A stray bar doesn't have a word directly on each side.
pub type Invalid = not_utf8 | like_grep(Text) | stray_bar | no_terms | not_one_term(Text)

pub fn of_phrase(typed: Str) -> List<Text> {
  check_typing(typed)
  terms = parse(typed)
  if terms.is_empty() { fail Invalid.no_terms }
  terms
}

// Returns the term of each of `near`'s operands.
pub fn of_pair(one: Str, other: Str) -> (Text, Text) {
  check_typing(one)
  check_typing(other)
  (only_term(one), only_term(other))
}

// Refuses what would pass for punctuation, and so change the question: grep's syntax, and the
// escapes that an argument's bad bytes arrive as.
fn check_typing(typed: Str) {
  if system.raw_name_bytes(typed).utf8() is none { fail Invalid.not_utf8 }
  if typed.contains(".*") or typed.has('\\') { fail Invalid.like_grep(typed) }
}

fn only_term(typed: Str) -> Text {
  [term] = parse(typed) else fail Invalid.not_one_term(typed)
  term
}

fn parse(typed: Str) -> List<Text> {
  // An underscore doesn't come between a word and its bar, as in `_sea_|_ship_`.
  query = typed.replace("_", "")

  // A star counts as a letter, and takes one byte as this one does.
  lettered = query.replace("*", "a")
  var terms = List<Text>(), at: Size = 0
  while words.next(lettered, at) is some(word) {
    (gap, key) = (query[at..word.start], words.key(query[word.start..word.end]))
    if gap == "|" and edit terms.last() is some(term) {
      term.add("|{key}")
    } else if gap.has('|') {
      fail Invalid.stray_bar
    } else {
      terms.push(key)
    }

    at = word.end
  }

  if query[at..].has('|') { fail Invalid.stray_bar }
  terms
}

// Whether a term is more than one exact word.
pub fn is_pattern(term: Str) -> Bool { term.has('*') or term.has('|') }

// The alternatives of one term or several. Those with no star can be looked up, and the others are
// tried on each word.
pub data Alternatives { exact: List<Text>, starred: List<Text> }

pub fn alternatives(term: Str) -> Alternatives {
  var found = Alternatives { exact: [], starred: [] }
  found.add(term)
  found
}

// With these, one pass over a shelf's words finds all that fit any of the terms.
pub fn alternatives_of_all(terms: [Text]) -> Alternatives {
  var found = Alternatives { exact: [], starred: [] }
  for term in terms { found.add(term) }
  found
}

fn Alternatives.add(edit self, term: Str) {
  for alternative in term.split('|') {
    edit kind = if alternative.has('*') { @starred } else { @exact }
    kind.push(alternative)
  }
}

// The only other characters that glob treats specially are `?` and `\`, which no term has.
pub fn Alternatives.fits_starred(self, key: Str) -> Bool {
  @starred.any(pattern => glob.matches_wildcard(pattern, key))
}

pub fn Alternatives.has_lone_star(self) -> Bool {
  @starred.any(pattern => pattern.bytes.all(byte => byte == '*'))
}
