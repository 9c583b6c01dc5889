// What counts as a word, and when two words are the same.
//
// A word begins with a letter or a digit, in any script, and runs on through letters, digits and
// accents. An apostrophe or an invisible joiner stays inside it if a letter or a digit follows, so
// "don't" is one word. Everything else, hyphens included, separates words.
//
// Underscores mark italics, so a text has the same words with them or without them. A word keeps
// those that are inside it, and those at its ends belong to the gaps.
//
// An index records where words fall, so a change to these rules needs a new version in
// versions.stet.
import masks
import unicode

// Where a word is in its text, in bytes.
pub data Word { start: Size, end: Size }

type Role = letter | accent | joiner | separator

const ascii_letters = ascii_set_where(c => c is 'a'..='z' | 'A'..='Z' | '0'..='9')
const invisible_joiners: [Char; 3] = ['\u{ad}', '\u{200c}', '\u{200d}']

// Returns the first word at or after `from`, which mustn't be inside a word.
pub fn next(text: Str, from: Size) -> Word? {
  var start = from
  loop {
    if start >= text.size { return none }
    (role, size) = role_at(text, start)
    if role is :letter { break }
    start += size
  }

  var end = start
  loop {
    end = text.skip(end, ascii_letters)
    end = extended(text, end) else break
  }

  Word { start, end }
}

// Takes a word that has reached `end` past its next character, or returns none if it has no more.
inline fn extended(text: Str, end: Size) -> Size? {
  at = past_underscores(text, end)
  if at == text.size { return none }
  (role, size) = role_at(text, at)
  continues = match role {
    :letter | :accent => true
    :joiner => is_letter_next(text, at + size)
    :separator => false
  }

  if continues { at + size } else { none }
}

inline fn is_letter_next(text: Str, from: Size) -> Bool {
  at = past_underscores(text, from)
  at < text.size and role_at(text, at).0 is :letter
}

inline fn past_underscores(text: Str, from: Size) -> Size {
  var at = from
  while text.get(at) == '_' { at += 1 }
  at
}

// Finds the same words as `next` does, 64 bytes at a time.
pub type Finder {
  text: Str,
  at: Size,           // where the next block begins
  is_in_word: Bool,   // whether the byte before it is part of a word
  spilled: u64,       // its first bytes, if they finish a character that's part of a word
  edges: List<Size>,  // where a word ended, and then where each later one starts and ends
  found: Size,        // how many of those there are
}

const block_size = 64
const lookahead = 2
const edges_in_batch = 1024

pub fn Finder.new(text: Str) -> Finder {
  edges = List<Size>.filled(min(text.size, edges_in_batch) + 2 * block_size, 0)
  Finder { text, at: 0, is_in_word: false, spilled: 0, edges, found: 1 }
}

// Finds the next batch of words, or returns false if the text has ended.
pub fn Finder.advance(edit self) -> Bool {
  if @at > @text.size { return false }
  kept = 2 - @found % 2
  @edges.copy_items(@found - kept, 0, kept)
  @found = kept
  @find_edges()
  true
}

// Returns where the word before the batch ends, or 0, and then where its words start and end.
pub fn Finder.batch(self) -> [Size] { @edges[..@found - (1 - @found % 2)] }

simd fn Finder.find_edges(edit self) {
  text = @text
  var at = @at, found = @found, is_in_word = @is_in_word, spilled = @spilled
  while found < edges_in_batch and at <= text.size {
    var inside = u64(0), doubtful = u64(0)
    if text.bytes.slice(at, at + block_size + lookahead) is some(block) {
      (inside, doubtful) = sort_bytes(block)
    } else {
      var padded = [u8(' '); block_size + lookahead]
      padded[..text.size - at].copy_from(text.bytes[at..])
      (inside, doubtful) = sort_bytes(padded)
    }

    inside |= replace(edit spilled, 0)
    while doubtful != 0 {
      lane = doubtful.trailing_zeros()
      doubtful &= doubtful - 1
      follows_word = (((inside <<% 1) | u64(is_in_word)) >> lane) & 1 == 1
      bytes = (u64(1) << size_in_word(text, at + lane, follows_word)) - 1
      inside |= bytes <<% lane
      spilled = (bytes >> 1) >> (63 - lane)
    }

    changes = inside ^ ((inside <<% 1) | u64(is_in_word))
    list_bits(changes, at, edit @edges[found..found + block_size])
    found += changes.count_ones()
    is_in_word = inside >> 63 == 1
    at += block_size
  }

  (@at, @found, @is_in_word, @spilled) = (at, found, is_in_word, spilled)
}

// Returns a bit for each ASCII letter or digit, and one for each character that has to be looked
// up. The dashes and quotes from U+2010 to U+2027 needn't be, apart from the apostrophe.
inline fn sort_bytes(block: [u8]) -> (u64, u64) {
  require block.size == block_size + lookahead

  letters = masks.bitmask_x64(k => ((block[k] | 0x20) -% 'a' < 26) | (block[k] -% '0' < 10))
  others = masks.bitmask_x64(k => (block[k] >= 0xc0) | (block[k] == '\'') | (block[k] == '_'))
  punctuation = masks.bitmask_x64(k => {
    (block[k] == 0xe2)
      & (block[k + 1] == 0x80)
      & (block[k + 2] -% 0x90 < 0x18)
      & (block[k + 2] != 0x99)
  })

  (letters, others & ~punctuation)
}

// Returns the size of the character at a byte if it's part of a word, and otherwise 0.
inline fn size_in_word(text: Str, at: Size, follows_word: Bool) -> Size {
  // Only the first underscore of a run has to look past it.
  if text[at] == '_' {
    return Int(follows_word and (text[at - 1] == '_' or extended(text, at) is not none))
  }

  (role, size) = role_at(text, at)
  is_inside = match role {
    :letter => true
    :accent => follows_word
    :joiner => follows_word and is_letter_next(text, at + size)
    :separator => false
  }

  if is_inside { size } else { 0 }
}

// Writes the offset of each set bit, followed by some that mean nothing. Prose seldom has more than
// `usual` in a block, and writing that many costs less than a branch on how many it has.
inline fn list_bits(set: u64, base: Size, edit offsets: [Size]) {
  require offsets.size == block_size

  usual = 28
  var left = set
  for index in 0..usual {
    offsets[index] = base + left.trailing_zeros()
    left &= left -% 1
  }

  for index in usual..set.count_ones() {
    offsets[index] = base + left.trailing_zeros()
    left &= left -% 1
  }
}

// Returns the form in which a word is indexed and looked up. It ignores case, how an accent was
// typed, the style of an apostrophe, invisible joiners, and underscores.
pub fn key(word: Str) -> Text {
  if word.is_ascii() and not word.has('_') { return word.lower_ascii() }

  var plain = ""
  for c in word.chars {
    if c != '_' and not invisible_joiners.has(c) {
      plain.push_char(if c == '’' { '\'' } else { c })
    }
  }

  unicode.name_key(plain)
}

// Returns the role of the character that begins at a byte, and its size in bytes.
inline fn role_at(text: Str, at: Size) -> (Role, Size) {
  byte = text[at]
  if ascii_letters.has(byte) { return (:letter, 1) }
  if byte < 128 {
    return (if byte == '\'' { :joiner } else { :separator }, 1)
  }

  (c, size) = text.bytes.decode_char(at) else panic("a scan stopped inside a character")
  (role_beyond_ascii(c), size)
}

fn role_beyond_ascii(c: Char) -> Role {
  if c == '’' or invisible_joiners.has(c) { return :joiner }
  if unicode.is_letter(c) { return :letter }
  match unicode.category(c) {
    :decimal_number | :letter_number => :letter
    :nonspacing_mark | :spacing_mark | :enclosing_mark => :accent
    else => :separator
  }
}
