// Joins the numberings of several scans into one for the shelf, and finds each spelling's word.
//
// The numbers depend only on the books' order, and not on how the books were divided among scans.
import parallel
import ./numbering { Numbering, Pieces }
import ./scanning { Scan, Tally }
import ./words

// "The" is written as the form "the" with a capital, if the shelf has that too. Any other spelling
// is its own form. The form and the word's key are both numbers of spellings.
pub data Spelling { form: u32, is_capital: Bool, key: u32 }

// A word, which has one list however it's spelled. The form is one whose key is the word's.
pub data Word { key: u32, form: u32, count: Size }

// The shelf's number for each of a scan's.
pub data Renumbering { spellings: List<u32>, gaps: List<u32> }

pub data Vocabulary {
  spellings: List<Spelling>,
  forms: Tally,  // the text of every spelling and key, and how often it's used as a form
  gaps: Tally,
  words: List<Word>,
  renumberings: List<Renumbering>,
}

const keys_in_job = 8192
const capital_bit: u8 = 'a' - 'A'

pub fn join(scans: [Scan], seed: u64) -> Vocabulary {
  most = scans.map(scan => scan.spellings.counts.size).max() else 0
  var spellings = Numbering.new(seed, most), counts = List<Size>()
  var gaps = Numbering.new(seed, 0), gap_counts = List<Size>()
  renumberings = scans.map(scan => Renumbering {
    spellings: merge(edit spellings, edit counts, scan.spellings),
    gaps: merge(edit gaps, edit gap_counts, scan.gaps),
  })

  keys = number_keys(edit spellings)
  pieces = spellings.into_pieces()

  var described = List<Spelling>(), form_counts = List<Size>.filled(pieces.count(), 0)
  var found = List<Word>(), word_of_key = List<u32?>.filled(pieces.count(), none)
  described.reserve_exact(keys.size)
  for number, key in keys {
    is_capital = key != number
      and key < keys.size
      and keys[key] == key
      and is_capitalized(pieces.get(number), pieces.get(key))
    form = if is_capital { key } else { u32(number) }
    described.push(Spelling { form, is_capital, key })
    form_counts[form] += counts[number]
    if word_of_key[key] is some(word) {
      found[word].count += counts[number]
    } else {
      word_of_key[key] = u32(found.size)
      found.push(Word { key, form, count: counts[number] })
    }
  }

  Vocabulary {
    spellings: described,
    forms: Tally { pieces, counts: form_counts },
    gaps: Tally { pieces: gaps.into_pieces(), counts: gap_counts },
    words: found,
    renumberings,
  }
}

fn merge(edit numbering: Numbering, edit counts: List<Size>, tally: Tally) -> List<u32> {
  numbers = numbering.number_all(tally.pieces)
  counts.grow_to(numbering.pieces.count(), 0)
  for index, number in numbers { counts[number] += tally.counts[index] }
  numbers
}

// Returns the number of each spelling's key. Keys that no book spells out are numbered too.
fn number_keys(edit spellings: Numbering) -> List<u32> {
  count = spellings.pieces.count()
  jobs = parallel.filled_by(count.ceil_div(keys_in_job), job => {
    changed_keys(spellings.pieces, job * keys_in_job, min((job + 1) * keys_in_job, count))
  })

  var keys = List.filled_by(count, number => u32(number))
  for (owners, texts) in jobs {
    for index, key in spellings.number_all(texts) { keys[owners[index]] = key }
  }

  keys
}

// Returns the spellings in `from..to` that may differ from their keys, and those keys.
fn changed_keys(spellings: Pieces, from: Size, to: Size) -> (List<u32>, Pieces) {
  var owners = List<u32>(), keys = Pieces.new()
  for number in from..to {
    spelling = spellings.get(number)
    if spelling.skip(0, lower_case) == spelling.size { continue }
    owners.push(u32(number))
    keys.push(words.key(spelling.utf8() else panic("a word was cut inside a character")))
  }

  (owners, keys)
}

const lower_case = ascii_set_where(c => c is 'a'..='z' | '0'..='9' | '\'')

fn is_capitalized(spelling: [u8], form: [u8]) -> Bool {
  spelling.size == form.size
    and spelling[0] is 'A'..='Z'
    and form[0] == spelling[0] + capital_bit
    and spelling[1..] == form[1..]
}

// Returns a form's first byte as it's spelled.
pub inline fn first_byte(of_form: u8, is_capital: Bool) -> u8 {
  of_form ^ (u8(is_capital) * capital_bit)
}
