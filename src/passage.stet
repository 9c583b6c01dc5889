// Shows matches in their context, from the books' transcripts in an index of version 2 or 3.
//
// Nearly every passage is made of simple characters, and has more than enough on each side. Its
// pieces are copied straight to the output, and cut by counting. Any other goes through
// layout.stet.
import ./chunk { Damaged }
import ./flat
import ./index { Book, Index }
import ./layout { Layout, Passage }
import ./lexicon { Small, block_size }
import ./postings { Count }
import ./replay { Decoder, Reader, Token }
import ./search { Match }
import ./vocabulary
import ./sealed

// One read serves matches that follow each other this closely, until it has this many words.
const cluster_gap = 2048
const cluster_size = 16_384

const ellipsis = "…"

// All that's needed to show passages. Cores can share it.
pub data Source {
  file: read sealed.File,
  index: read Index,
  decoder: read Decoder,
  book_ends: [Count],
  layout: Layout,
}

// The lines so far are `bytes[..size]`. The side before a match is put together in `before`.
type Page { bytes: List<u8>, size: Size, before: List<u8>, reader: Reader }

// Returns a line for each match. They're in reading order.
pub fn show(source: Source, matches: [Match]) -> List<u8> {
  var page = Page {
    bytes: [],
    size: 0,
    before: List.filled(side_size(source.layout), u8(0)),
    reader: Reader.new(),
  }

  columns = source.layout.label_columns + 2 * Int(source.layout.context_columns)
  page.bytes.reserve(matches.size * (columns + block_size) + page_step)

  var rest = matches
  while rest.first() is some(found) {
    size = rest.find_where(other => other.book != found.book) else rest.size
    page.show_in_book(source, found.book, rest[..size])
    rest = rest[size..]
  }

  page.bytes.truncate(page.size)

  // The lexicons were flattened when they were made, but a forged one needn't have been.
  if not flat.are_safe_lines(page.bytes, matches.size) { fail Damaged {} }
  take page.bytes
}

// A side is overfull by a gap and a word at most.
inline fn side_size(layout: Layout) -> Size {
  flat.most_simple_size * Int(layout.context_columns) + 2 * block_size
}

const page_step = 2048

inline fn Page.make_room(edit self, size: Int) {
  if @size + size > @bytes.size { @bytes.grow_to(@size + size + page_step, 0) }
}

fn Page.show_in_book(edit self, source: Source, number: Size, matches: [Match]) {
  book = source.index.books[number]
  (size, spare) = (book.text.word_count, source.layout.spare_words())
  start = source.book_ends[number] - size
  label = Label.new(book.name, source.layout.label_columns)
  var loaded_to = 0
  for at, found in matches {
    (first, last) = (found.first - start, found.last - start)
    (from, to) = (max(first - spare, 0), min(last + 1 + spare, size))
    if to > loaded_to {
      loaded_to = min(cluster_end(matches[at..]) - start + 1 + spare, size)
      @reader.load(source.file, book.at, book.text, from, loaded_to)
    }

    @reader.read(source.decoder, source.index.gaps, from, to)
    @make_room(label.size() + 2 * side_size(source.layout) + (last - first + 2) * 2 * block_size)
    context = Context {
      tokens: @reader.tokens_in(from, to),
      first: first - from,
      last: last - from,
    }

    label.put(context.tokens[context.first].line, edit @bytes[@size..])
    label_end = @size + label.size()
    if put_simply(source, context, edit @before, edit @bytes[label_end..]) is some(line_size) {
      @size = label_end + line_size
    } else {
      line = show_plainly(source, book, context)
      @make_room(line.size)
      @bytes[@size..@size + line.size].copy_from(line)
      @size += line.size
    }
  }
}

// Returns the last word of the matches that are close enough to the first to be read with it.
fn cluster_end(matches: [Match]) -> Count {
  var end = matches[0].last
  for found in matches {
    if found.first > end + cluster_gap or found.last > matches[0].last + cluster_size { break }
    end = max(end, found.last)
  }

  end
}

// A match is `tokens[first..=last]`. Each side has the layout's spare words, unless the book ends.
data Context { tokens: [Token], first: Size, last: Size }

// A book's name and a colon, and then spaces up to the passage. A line's number goes over those.
type Label { bytes: List<u8>, number_at: Size }

const margin = 2

fn Label.new(name: Str, columns: Int) -> Label {
  var bytes = concat([flat.safe_name(name), ":"])
  number_at = bytes.size
  bytes.grow_by(columns - (layout.label_columns(name, 0) - 1) + margin, ' ')
  Label { bytes, number_at }
}

inline fn Label.size(self) -> Size { @bytes.size }

// No line's number is above the book's count of lines, for which the layout left room.
inline fn Label.put(self, line: Int, edit out: [u8]) fails Damaged {
  out[..@bytes.size].copy_from(@bytes)
  var left = u64(line), at = @number_at + layout.digits(line)
  if at + margin > @bytes.size { fail Damaged {} }
  while at > @number_at {
    at -= 1
    out[at] = '0' + u8(left % 10)
    left /= 10
  }
}

// Writes the rest of a line and returns its size, or returns none if the passage isn't simple.
fn put_simply(source: Source, context: Context, edit before: [u8], edit out: [u8]) -> Size? {
  Context { tokens, first, last } = context
  room = Int(source.layout.context_columns)

  // An ellipsis takes one of the columns, if there are any.
  (kept, ellipsis_size) = if room > 0 { (room - 1, ellipsis.size) } else { (0, 0) }
  out[..ellipsis.size].copy_from(ellipsis)

  (start, before_columns) = try put_before(source, tokens[..first + 1], room, edit before)
  side = before[start + size_of_first(before[start..], before_columns - kept, before_columns)..]
  var at: Size = ellipsis_size + side.size
  out[ellipsis_size..at].copy_from(side)
  out[at] = '['

  initial = source.index.forms.find_small(tokens[first].form)
  if initial.columns == 0 { return none }
  put_form(source, initial, tokens[first].is_capital, edit out[at + 1..at + 1 + block_size])
  at += 1 + initial.size
  for token in tokens[first + 1..last + 1] { _ = try put_token(source, token, edit out, edit at) }
  out[at] = ']'
  at += 1

  after_start = at
  var next = last + 1, columns = 0
  while columns <= room {
    columns += try put_token(source, try tokens.get(next), edit out, edit at)
    next += 1
  }

  at = after_start + size_of_first(out[after_start..at], kept, columns)
  out[at..at + ellipsis.size].copy_from(ellipsis)
  out[at + ellipsis_size] = '\n'
  at + ellipsis_size + 1
}

// Fills `out` from its end with what comes before the last token's word, until that's too wide.
// Returns where it begins, and its columns.
inline fn put_before(source: Source, tokens: [Token], room: Int, edit out: [u8]) -> (Size, Int)? {
  (file, gaps, forms) = (source.file, source.index.gaps, source.index.forms)
  var at = out.size, columns = 0
  for next in reverse 1..tokens.size {
    (gap, form) = (gaps.find_small(tokens[next].gap), forms.find_small(tokens[next - 1].form))
    if (gap.columns == 0) | (form.columns == 0) { return none }
    gaps.put_last(file, gap, edit out[at - block_size..at])
    at -= gap.size
    forms.put_last(file, form, edit out[at - block_size..at])
    at -= form.size
    out[at] = vocabulary.first_byte(out[at], tokens[next - 1].is_capital)
    columns += Int(gap.columns) + form.columns
    if columns > room { return (at, columns) }
  }

  none
}

// Writes a gap and its word. Returns their columns, or none if they aren't simple.
inline fn put_token(source: Source, token: Token, edit out: [u8], edit at: Size) -> Int? {
  (gap, form) = (source.index.gaps.find_small(token.gap), source.index.forms.find_small(token.form))
  if (gap.columns == 0) | (form.columns == 0) { return none }
  source.index.gaps.put_first(source.file, gap, edit out[at..at + block_size])
  at += gap.size
  put_form(source, form, token.is_capital, edit out[at..at + block_size])
  at += form.size
  Int(gap.columns) + form.columns
}

inline fn put_form(source: Source, form: Small, is_capital: Bool, edit block: [u8]) {
  source.index.forms.put_first(source.file, form, edit block)
  block[0] = vocabulary.first_byte(block[0], is_capital)
}

// Returns the size of the first `count` characters of some text that has `columns` of them.
inline fn size_of_first(text: [u8], count: Int, columns: Int) -> Size {
  if text.size == columns { return count }

  // It starts from the nearer end.
  if count <= columns - count {
    var left = count
    for at, byte in text {
      left -= Int(byte & 0xc0 != 0x80)
      if left < 0 { return at }
    }

    return text.size
  }

  var extra = columns - count, end = text.size
  while extra > 0 and end > 0 {
    end -= 1
    extra -= Int(text[end] & 0xc0 != 0x80)
  }

  end
}

// Adds the words, and the gaps between them.
fn append_words(source: Source, tokens: [Token], edit out: List<u8>) {
  for at, token in tokens {
    if at > 0 { append_gap(source, token.gap, edit out) }
    start = out.size
    source.index.forms.append(source.file, source.index.forms.find(token.form), edit out)
    edit initial = out.get(start) else fail Damaged {}
    initial = vocabulary.first_byte(initial, token.is_capital)
  }
}

fn append_gap(source: Source, gap: u32, edit out: List<u8>) {
  source.index.gaps.append(source.file, source.index.gaps.find(gap), edit out)
}

fn show_plainly(source: Source, book: Book, context: Context) -> Text {
  Context { tokens, first, last } = context
  spare = source.layout.spare_words()
  var before = List<u8>(), matched = List<u8>(), after = List<u8>()

  // A side that's short of words runs to the edge of its book.
  if first < spare { append_gap(source, tokens[0].gap, edit before) }
  append_words(source, tokens[..first], edit before)
  if first > 0 { append_gap(source, tokens[first].gap, edit before) }

  append_words(source, tokens[first..last + 1], edit matched)

  following = tokens[last + 1..]
  if following.first() is some(next) { append_gap(source, next.gap, edit after) }
  append_words(source, following, edit after)
  if following.size < spare { append_gap(source, book.text.last_gap, edit after) }

  source.layout.show(book.name, Passage {
    line: tokens[first].line,
    before: before.utf8() else fail Damaged {},
    matched: matched.utf8() else fail Damaged {},
    after: after.utf8() else fail Damaged {},
  })
}
