// Text as a passage shows it: on one line, and with nothing that a terminal would obey.
import masks

// Makes each run of white space one space, and keeps a book from sending commands to a terminal.
pub fn one_line(text: Str) -> Text {
  var shown = "", is_after_space = false
  for c in text.chars {
    if c is '\u{feff}' { continue }  // a byte-order mark
    if not c.is_space() {
      shown.push_char(safe_char(c))
    } else if not is_after_space {
      shown.push(' ')
    }

    is_after_space = c.is_space()
  }

  shown
}

// A book's name keeps its spaces as they are, since they tell it from another's.
pub fn safe_name(name: Str) -> Text {
  // So no name can add a line or a column to the list of books.
  claim not result.bytes.has('\n') and not result.bytes.has('\t')

  var shown = ""
  for c in name.chars { shown.push_char(safe_char(c)) }
  shown
}

inline fn safe_char(c: Char) -> Char {
  if c.is_unsafe_to_print() { '\u{fffd}' } else { c }
}

// Returns the number of characters if they're all simple, and otherwise 0. Each simple character
// takes one column, and doesn't join with another, so such text can be cut by counting.
pub fn simple_columns(text: [u8]) -> Size {
  var at = text.skip(0, printable_ascii), columns = at
  while at < text.size {
    (c, size) = text.decode_char(at) else return 0
    if not is_simple(c) { return 0 }
    at += size
    columns += 1
  }

  columns
}

// No simple character takes more bytes than this.
pub const most_simple_size = 3

const printable_ascii = ascii_set_where(c => c is ' '..='~')

// These are Latin, Greek and Cyrillic, and the usual punctuation.
inline fn is_simple(c: Char) -> Bool {
  c is ' '..='~' | '¡'..='¨' | 'ª'..='¬' | '¯'..='ɏ' | 'Ά'..='҂' | 'Ҋ'..='ԯ' | 'Ḁ'..='῾' | '‐'..='‧'
}

// Whether the bytes are this many lines of UTF-8, with nothing else that's unsafe to print.
pub simd fn are_safe_lines(bytes: [u8], lines: Size) -> Bool {
  if bytes.utf8() is none { return false }
  var line_feeds = 0
  for at in 0..bytes.size by 64 {
    var doubtful = u64.max_value() >> max(at + 64 - bytes.size, 0)
    if bytes.slice(at, at + 66) is some(block) {
      ends = masks.bitmask_x64(k => block[k] == '\n')
      line_feeds += ends.count_ones()
      doubtful = ~ends & masks.bitmask_x64(k => may_be_unsafe(block[k], block[k + 1], block[k + 2]))
    }

    while doubtful != 0 {
      if bytes.decode_char(at + doubtful.trailing_zeros()) is some((c, _)) {
        if c == '\n' { line_feeds += 1 } else if c.is_unsafe_to_print() { return false }
      }

      doubtful &= doubtful - 1
    }
  }

  line_feeds == lines
}

// It's false for printable ASCII, for most letters of two bytes, and from U+2010 to U+2027.
inline fn may_be_unsafe(first: u8, second: u8, third: u8) -> Bool {
  is_punctuation = (first == 0xe2) & (second == 0x80) & (third -% 0x90 < 0x18)
  (first < ' ') | (first == 0x7f) | (first == 0xc2) | ((first >= 0xd8) & (not is_punctuation))
}
