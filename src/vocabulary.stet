// Joins the numberings of several scans into one for the shelf, and finds each spelling's word.
//
// The numbers depend only on the books' order, and not on how the books were divided among scans.
import parallel
import ./numbering { Numbering, Pieces }
import ./scanning { Tally }
import ./words

// "The" is written as the form "the" with a capital, if the shelf has that too. Any other spelling
// is its own form. The form and the word's key are both numbers of spellings.
pub data Spelling { form: u32, is_capital: Bool, key: u32 }

// A word, which has one list however it's spelled. The form is one whose key is the word's.
pub data Word { key: u32, form: u32, count: Size }

// The shelf's number for each of a scan's.
pub data Renumbering { spellings: List<u32>, gaps: List<u32> }

// Some pieces, and how often each is used.
pub data Usage { pieces: Pieces, counts: List<Size> }

pub data Vocabulary {
  spellings: List<Spelling>,
  forms: Usage,  // the text of every spelling and key, and how often it's used as a form
  gaps: Usage,
  words: List<Word>,
  renumberings: List<Renumbering>,
}

const keys_in_job = 8192
const capital_bit: u8 = 'a' - 'A'

// Takes each scan's spellings, and each one's gaps.
pub fn join(take spelling_tallies: List<Tally>, take gap_tallies: List<Tally>) -> Vocabulary {
  require spelling_tallies.size == gap_tallies.size > 0

  var (merged, spelling_numbers) = merge(spelling_tallies)
  var (gaps, gap_numbers) = merge(gap_tallies)
  renumberings = List.filled_by(gap_numbers.size, scan => {
    Renumbering { spellings: spelling_numbers[scan].take(), gaps: gap_numbers[scan].take() }
  })

  var spellings = find_keys(edit merged.numbering)
  Tally { numbering, counts } = take merged
  pieces = numbering.into_pieces()

  var form_counts = List<Size>.filled(pieces.count(), 0)
  var found = List<Word>(), word_of_key = List<u32?>.filled(pieces.count(), none)
  found.reserve_exact(spellings.size)
  for number, count in counts {
    key = spellings[number].key
    is_capital = spellings[number].is_capital and spellings.get(key)?.key == key
    form = if is_capital { key } else { u32(number) }
    spellings[number] = Spelling { form, is_capital, key }
    form_counts[form] += count
    if word_of_key[key] is some(word) {
      found[word].count += count
    } else {
      word_of_key[key] = u32(found.size)
      found.push(Word { key, form, count })
    }
  }

  Vocabulary {
    spellings,
    forms: Usage { pieces, counts: form_counts },
    gaps: Usage { pieces: gaps.numbering.pieces, counts: gaps.counts },
    words: found,
    renumberings,
  }
}

// Adds the others to the first, and returns the new numbers of each one's pieces.
fn merge(take tallies: List<Tally>) -> (Tally, List<List<u32>>) {
  var merged = tallies.remove(0)
  var renumberings: List<List<u32>> = [List.filled_by(merged.counts.size, number => u32(number))]
  for tally in take tallies {
    numbers = merged.numbering.number_all(tally.numbering.pieces)
    merged.counts.grow_to(merged.numbering.pieces.count(), 0)
    for index, number in numbers { merged.counts[number] += tally.counts[index] }
    renumberings.push(numbers)
  }

  (merged, renumberings)
}

// Returns each spelling as its own form, with its key, and whether it's that key with a capital.
// Keys that no book spells out are numbered too.
fn find_keys(edit numbering: Numbering) -> List<Spelling> {
  count = numbering.pieces.count()
  jobs = parallel.filled_by(count.ceil_div(keys_in_job), job => {
    changed_keys(numbering.pieces, job * keys_in_job, min((job + 1) * keys_in_job, count))
  })

  var spellings = List.filled_by(count, number => {
    Spelling { form: u32(number), is_capital: false, key: u32(number) }
  })

  for (changed, keys) in jobs {
    for index, key in numbering.number_all(keys) {
      spellings[changed[index].form] = Spelling { ..changed[index], key }
    }
  }

  spellings
}

// Returns the spellings in `from..to` that may differ from their keys, and the text of those keys.
fn changed_keys(pieces: Pieces, from: Size, to: Size) -> (List<Spelling>, Pieces) {
  var changed = List<Spelling>(), keys = Pieces.new()
  for number in from..to {
    spelling = pieces.get(number)
    if spelling.skip(0, lower_case) == spelling.size { continue }
    key = words.key(spelling.utf8() else panic("a word was cut inside a character"))
    changed.push(Spelling { form: u32(number), is_capital: is_capitalized(spelling, key), key: 0 })
    keys.push(key)
  }

  (changed, keys)
}

const lower_case = ascii_set_where(c => c is 'a'..='z' | '0'..='9' | '\'')

fn is_capitalized(spelling: [u8], form: [u8]) -> Bool {
  spelling.size == form.size
    and spelling[0] is 'A'..='Z'
    and form[0] == spelling[0] + capital_bit
    and spelling[1..] == form[1..]
}

// Returns a form's first byte as it's spelled.
pub inline fn first_byte(of_form: u8, is_capital: Bool) -> u8 {
  of_form ^ (u8(is_capital) * capital_bit)
}
