// How the tests allow for version 1's underscores, which separate words.
import ./words

// Returns a text that today's rules cut as version 1 cut this one. It's the tests' own model of
// `spaced_as_v1`, so it doesn't call that.
pub fn as_v1_read(text: Str) -> Text { text.split('_').list().join(" ") }

// A letter that takes an underscore's place inside a word.
const stand_in = "ǂ"

// Returns a text that version 1 cuts as today's rules cut this one.
pub fn with_stand_ins(text: Str) -> Text {
  var changed = "", at: Size = 0
  while words.next(text, at) is some(word) {
    changed.add(text[at..word.start] + text[word.start..word.end].replace("_", stand_in))
    at = word.end
  }

  changed + text[at..]
}

pub fn without_stand_ins(text: Str) -> Text { text.replace(stand_in, "_") }

test is_known {
  0 => false
  1 => true
  2 => true
  3 => true
  4 => false
}
