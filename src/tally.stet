// Counts a search's matches by their wording.
import ./chunk { Damaged }
import ./postings { Count, Cursor, finished }
import ./search { Match, Search }

// The word at each position that a match can have. It comes from the lists and not from the books'
// text, so it's the same for both formats.
pub type Words { keys: List<Text>, numbers: List<u32> }

// Takes the list of each word that fits one of a query's terms.
pub fn Words.new(lists: Map<Text, List<u8>>, universe: Count) -> Words fails Damaged {
  keys = lists.keys()
  var numbers = List.filled(universe, u32(0))
  for number, key in keys {
    mark(edit numbers, postings.open(lists[key], universe), u32(number))
  }

  Words { keys, numbers }
}

fn mark(edit numbers: [u32], take cursor: Cursor, number: u32) fails Damaged {
  while cursor.position() != finished {
    numbers[cursor.position()] = number
    cursor.next()
  }
}

// Only a forged index has positions and no words.
inline fn Words.at(self, position: Int) -> Str fails Damaged {
  @keys.get(@numbers[position]) else fail Damaged {}
}

// A phrase's wording is all of its words, and a pair's is the two at its ends.
pub type Kind = phrase | pair

inline fn Words.spell(self, kind: Kind, found: Match, edit wording: Text) fails Damaged {
  wording.clear()
  wording.add(@at(found.first))
  second = if kind is :pair { found.last } else { found.first + 1 }
  for position in second..found.last + 1 {
    wording.push(' ')
    wording.add(@at(position))
  }
}

// Returns how many of the matches have each wording.
pub fn count<S: Search>(take finder: S, words: Words, kind: Kind) -> Map<Text, Int> fails Damaged {
  var counts = Map<Text, Int>(), wording = ""
  while finder.next() is some(found) {
    words.spell(kind, found, edit wording)
    counts.get_or_insert(wording, 0) += 1
  }

  counts
}

// Returns the tally for a phrase of one term. Each word's list says how often it's used.
pub fn count_words(lists: Map<Text, List<u8>>, universe: Count) -> Map<Text, Int> fails Damaged {
  var counts = Map<Text, Int>()
  for key, list in lists { counts[key] = postings.open(list, universe).count() }
  counts
}

// Returns the first lines of the tally. The order of UTF-8's bytes is that of its code points.
pub fn report(counts: Map<Text, Int>, limit: Int?) -> Text {
  var rows = counts.entry_list(), lines = ""
  rows.sort_by(row => row.key[..])
  rows.sort_by_int(row => -row.value)
  for row in rows[..min(limit else rows.size, rows.size)] { lines.add("{row.value}\t{row.key}\n") }
  lines
}
