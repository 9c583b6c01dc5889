// Shows matches in their context, from the books' transcripts.
//
// Nearly every passage is made of simple characters, and has more than enough on each side. Its
// pieces are copied straight to the output, and cut by counting. Any other goes through
// layout.stet.
import hint
import ./chunk { Damaged }
import ./flat
import ./index { Book, Index }
import ./layout { Layout, Passage }
import ./lexicon { Lexicon, Piece }
import ./postings { Count }
import ./replay { Decoder, Reader, Token }
import ./search { Match }
import ./vocabulary
import ./sealed

// One read serves matches that follow each other this closely, until it has this many words.
const cluster_gap = 2048
const cluster_size = 16_384

const ellipsis = "…"

// All that's needed to show passages. Cores can share it.
pub data Source {
  file: read sealed.File,
  index: read Index,
  decoder: read Decoder,
  book_ends: [Count],
  layout: Layout,
}

// Returns a line for each match. They're in reading order.
pub fn show(source: Source, matches: [Match]) -> List<u8> {
  var out = List<u8>(), reader = Reader.new(), rest = matches
  out.reserve(
    matches.size * (source.layout.label_columns + 2 * Int(source.layout.context_columns) + 32)
  )
  while rest.first() is some(found) {
    size = rest.find_where(other => other.book != found.book) else rest.size
    show_in_book(source, found.book, rest[..size], edit reader, edit out)
    rest = rest[size..]
  }

  // The lexicons were flattened when they were made, but a forged one needn't have been.
  if not flat.are_safe_lines(out, matches.size) { fail Damaged {} }
  out
}

fn show_in_book(
  source: Source,
  number: Size,
  matches: [Match],
  edit reader: Reader,
  edit out: List<u8>,
) {
  book = source.index.books[number]
  (size, spare) = (book.text.word_count, source.layout.spare_words())
  start = source.book_ends[number] - size
  label = "{flat.one_line(book.name)}:"
  label_room = source.layout.label_columns - (layout.label_columns(book.name, 0) - 1)

  var loaded_to = 0
  for at, found in matches {
    (first, last) = (found.first - start, found.last - start)
    (from, to) = (max(first - spare, 0), min(last + 1 + spare, size))
    if to > loaded_to {
      loaded_to = min(cluster_end(matches[at..]) - start + 1 + spare, size)
      reader.load(source.file, book.at, book.text, from, loaded_to)
    }

    reader.read(source.decoder, source.index.gaps, from, to)
    context = Context { tokens: reader.tokens_in(from, to), first: first - from, last: last - from }
    line_start = out.size
    append_label(label, context.tokens[context.first].line, label_room, edit out)
    if not append_simply(source, context, edit out) {
      out.truncate(line_start)
      out.extend(show_plainly(source, book, context))
    }
  }
}

// Returns the last word of the matches that are close enough to the first to be read with it.
fn cluster_end(matches: [Match]) -> Count {
  var end = matches[0].last
  for found in matches {
    if found.first > end + cluster_gap or found.last > matches[0].last + cluster_size { break }
    end = max(end, found.last)
  }

  end
}

// A match is `tokens[first..=last]`. Each side has the layout's spare words, unless the book ends.
data Context { tokens: [Token], first: Size, last: Size }

inline fn append_label(label: Str, line: Int, room: Int, edit out: List<u8>) {
  out.extend(label)
  start = out.size
  out.extend_number(line, 10)
  out.grow_by(max(room - (out.size - start), 0) + 2, ' ')
}

// Returns false, and leaves an unfinished line, if the passage isn't a simple one.
inline fn append_simply(source: Source, context: Context, edit out: List<u8>) -> Bool {
  Context { tokens, first, last } = context
  (file, gaps, forms) = (source.file, source.index.gaps, source.index.forms)
  room = Int(source.layout.context_columns)

  // An ellipsis takes one of the columns, if there are any.
  kept = max(room - 1, 0)
  if room > 0 { out.extend(ellipsis) }

  // Go back until the side is overfull. Each step takes a gap, and the word before that.
  var from = first, columns = 0
  while columns <= room {
    if from == 0 { return false }
    gap_columns = gaps.find(tokens[from].gap).shape.columns
    form_columns = forms.find(tokens[from - 1].form).shape.columns
    if (gap_columns == 0) | (form_columns == 0) { return false }
    columns += gap_columns + form_columns
    from -= 1
  }

  start = out.size
  for at in from..first {
    append_form(file, forms, tokens[at], edit out)
    gaps.append(file, gaps.find(tokens[at + 1].gap), edit out)
  }

  out.remove_range(start, start + size_of_first(out[start..], columns - kept, columns))
  out.push('[')
  append_words(source, tokens[first..last + 1], edit out)
  out.push(']')

  after_start = out.size
  var to = last
  columns = 0
  while columns <= room {
    to += 1
    token = tokens.get(to) else return false
    gap = gaps.find(token.gap)
    gaps.append(file, gap, edit out)
    form_columns = append_form(file, forms, token, edit out)
    if (gap.shape.columns == 0) | (form_columns == 0) { return false }
    columns += gap.shape.columns + form_columns
  }

  out.truncate(after_start + size_of_first(out[after_start..], kept, columns))
  if room > 0 { out.extend(ellipsis) }
  out.push('\n')
  true
}

// Returns the size of the first `count` characters of some text that has `columns` of them.
inline fn size_of_first(text: [u8], count: Int, columns: Int) -> Size {
  if text.size == columns { return count }
  var left = count
  for at, byte in text {
    left -= Int(byte & 0xc0 != 0x80)
    if left < 0 { return at }
  }

  text.size
}

// Returns the word's columns, or 0 if it isn't simple.
inline fn append_form(
  file: sealed.File,
  forms: Lexicon,
  token: Token,
  edit out: List<u8>,
) -> ignorable Size {
  (start, piece) = (out.size, forms.find(token.form))
  forms.append(file, piece, edit out)
  edit initial = out.get(start) else fail Damaged {}
  initial = vocabulary.first_byte(initial, token.is_capital)
  piece.shape.columns
}

// Adds the words, and the gaps between them.
inline fn append_words(source: Source, tokens: [Token], edit out: List<u8>) {
  for at, token in tokens {
    if at > 0 { append_gap(source, token.gap, edit out) }
    append_form(source.file, source.index.forms, token, edit out)
  }
}

inline fn append_gap(source: Source, gap: u32, edit out: List<u8>) {
  source.index.gaps.append(source.file, source.index.gaps.find(gap), edit out)
}

fn show_plainly(source: Source, book: Book, context: Context) -> Text {
  hint.no_inline()
  Context { tokens, first, last } = context
  spare = source.layout.spare_words()
  var before = List<u8>(), matched = List<u8>(), after = List<u8>()

  // A side that's short of words runs to the edge of its book.
  if first < spare { append_gap(source, tokens[0].gap, edit before) }
  append_words(source, tokens[..first], edit before)
  if first > 0 { append_gap(source, tokens[first].gap, edit before) }

  append_words(source, tokens[first..last + 1], edit matched)

  following = tokens[last + 1..]
  if following.first() is some(next) { append_gap(source, next.gap, edit after) }
  append_words(source, following, edit after)
  if following.size < spare { append_gap(source, book.text.last_gap, edit after) }

  source.layout.show(book.name, Passage {
    line: tokens[first].line,
    before: before.utf8() else fail Damaged {},
    matched: matched.utf8() else fail Damaged {},
    after: after.utf8() else fail Damaged {},
  })
}
