// Lays a passage out on one line, with the matches lined up under each other.
import unicode
import ./flat { one_line }

pub data Layout { label_columns: Int, context_columns: u16 }

// Returns the columns that a book's name and a line's number take.
pub fn label_columns(name: Str, line: Int) -> Int {
  simple = flat.simple_columns(name)
  if simple > 0 { simple + 1 + digits(line) } else { unicode.display_width(label(name, line)) }
}

pub inline fn digits(line: Int) -> Int { u64(max(line, 1)).ilog10() + 1 }

fn label(name: Str, line: Int) -> Text { "{flat.safe_name(name)}:{line}" }

// Returns how many words to take on each side of a match. A word and the gap after it take two
// columns or more, so this many overfill a side.
pub inline fn Layout.spare_words(self) -> Size { Int(@context_columns) / 2 + 1 }

// A match's text, some of what's on each side, and the line that it begins on.
pub data Passage { line: Int, before: Str, matched: Str, after: Str }

// Returns a line such as `a.txt:12  …what came before [the match] and what follows…`.
pub fn Layout.show(self, name: Str, passage: Passage) -> Text {
  columns = Int(@context_columns)
  before = unicode.truncate_start(one_line(passage.before).trim_start(), columns)
  after = unicode.truncate(one_line(passage.after).trim_end(), columns)
  place = unicode.pad_end(label(name, passage.line), @label_columns)
  "{place}  {unicode.pad_start(before, columns)}[{one_line(passage.matched)}]{after}\n"
}
