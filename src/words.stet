// What counts as a word, and when two words are the same.
//
// A word begins with a letter or a digit, in any script, and runs on through letters, digits and
// accents. An apostrophe or an invisible joiner stays inside it if a letter or a digit follows, so
// "don't" is one word. Everything else, hyphens included, separates words.
//
// An index records where words fall, so a change to these rules needs a new format version.
import unicode

// Where a word is in its text, in bytes.
pub data Word { start: Size, end: Size }

type Role = letter | accent | joiner | separator

const ascii_letters = ascii_set_where(c => c is 'a'..='z' | 'A'..='Z' | '0'..='9')
const invisible_joiners: [Char; 3] = ['\u{ad}', '\u{200c}', '\u{200d}']

// Returns the first word at or after `from`, which mustn't be inside a word.
pub fn next(text: Str, from: Size) -> Word? {
  var start = from
  loop {
    if start >= text.size { return none }
    (role, size) = role_at(text, start)
    if role is :letter { break }
    start += size
  }

  var end = start
  loop {
    end = text.skip(end, ascii_letters)
    if end == text.size { break }
    (role, size) = role_at(text, end)
    continues = match role {
      :letter | :accent => true
      :joiner => end + size < text.size and role_at(text, end + size).0 is :letter
      :separator => false
    }

    if not continues { break }
    end += size
  }

  Word { start, end }
}

// Returns the form in which a word is indexed and looked up. It ignores case, how an accent was
// typed, the style of an apostrophe, and invisible joiners.
pub fn key(word: Str) -> Text {
  if word.is_ascii() { return word.lower_ascii() }

  var plain = ""
  for c in word.chars {
    if not invisible_joiners.has(c) {
      plain.push_char(if c == '’' { '\'' } else { c })
    }
  }

  unicode.name_key(plain)
}

// Returns the key of each word in the text.
pub fn keys(text: Str) -> List<Text> {
  var found = List<Text>(), at: Size = 0
  while next(text, at) is some(word) {
    found.push(key(text[word.start..word.end]))
    at = word.end
  }

  found
}

// Returns the role of the character that begins at a byte, and its size in bytes.
inline fn role_at(text: Str, at: Size) -> (Role, Size) {
  byte = text[at]
  if ascii_letters.has(byte) { return (:letter, 1) }
  if byte < 128 {
    return (if byte == '\'' { :joiner } else { :separator }, 1)
  }

  (c, size) = text.bytes.decode_char(at) else panic("a scan stopped inside a character")
  (role_beyond_ascii(c), size)
}

fn role_beyond_ascii(c: Char) -> Role {
  if c == '’' or invisible_joiners.has(c) { return :joiner }
  if unicode.is_letter(c) { return :letter }
  match unicode.category(c) {
    :decimal_number | :letter_number => :letter
    :nonspacing_mark | :spacing_mark | :enclosing_mark => :accent
    else => :separator
  }
}
