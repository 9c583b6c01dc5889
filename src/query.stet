// Runs a search on an index, and prints what it finds.
import io
import ./postings { Cursor }
import ./sealed
import ./search { Match, Search }
import ./shelf { Shelf }
import ./words

pub type Query = phrase(keys: List<Text>) | near(one: Text, other: Text, within: Int)

// The user's words can't be searched for.
pub type Invalid = no_words | not_one_word(Text)

pub type Output = count | passages(limit: Int?, context_columns: u16)

pub type Outcome = found | not_found | absent_word(Text)

pub fn phrase(text: Str) -> Query {
  keys = words.keys(text)
  if keys.is_empty() { fail Invalid.no_words }
  :phrase(keys)
}

pub fn near(one: Str, other: Str, within: Int) -> Query {
  :near(only_key(one), only_key(other), within)
}

fn only_key(text: Str) -> Text {
  [key] = words.keys(text) else fail Invalid.not_one_word(text)
  key
}

pub fn Query.answer(self, file: sealed.File, output: Output) -> Outcome {
  var opened = shelf.open(file)
  keys: List<Text> = match self {
    :phrase(all) => all
    :near(one, other, _) => [one, other]
  }

  // A word that's repeated is read once, and its cursors share the bytes.
  var lists = Map<Text, List<u8>>()
  for key in keys {
    if lists.has(key) { continue }
    lists[key] = opened.list(file, key) else {
      if output is :count { io.write_stdout("0\n") }
      return :absent_word(key)
    }
  }

  var cursors = List<Cursor>()
  for key in keys { cursors.push(postings.open(lists[key], opened.word_count)) }

  total = match self {
    :phrase(_) => print(search.phrase(cursors, opened.book_ends), file, edit opened, output)
    :near(_, _, within) => {
      // No two words are further apart than the shelf is long.
      reach = min(within, opened.word_count)
      print(search.near(cursors[0], cursors[1], reach, opened.book_ends), file, edit opened, output)
    }
  }

  if total > 0 { :found } else { :not_found }
}

// Matches are shown in batches of about this many words.
const batch_words = 16_384

// Returns the number of matches that were counted or shown.
fn print<S: Search>(take matches: S, file: sealed.File, edit opened: Shelf, output: Output) -> Int {
  match output {
    :count => {
      total = matches.count()
      io.write_stdout("{total}\n")
      total
    }
    :passages(limit, context_columns) => {
      var shown = 0, batch = List<Match>()
      io.with_stdout(
        add => loop {
          var size = 0
          batch.clear()
          while size < batch_words and limit != shown and matches.next() is some(found) {
            batch.push(found)
            size += found.last - found.first + 1 + Int(context_columns) / 2
            shown += 1
          }

          if batch.is_empty() { break }
          opened.expect_words(file, if size < batch_words { size } else { 1 << 32 })
          add(opened.show(file, batch, context_columns))
        }
      )

      shown
    }
  }
}
