// Joins the numberings of several scans into one for the shelf, and finds each spelling's word.
//
// The numbers depend only on the books' order, and not on how the books were divided among scans.
import parallel
import ./numbering { Numbering, Pieces }
import ./scanning { Census }
import ./words

part proofs/vocabulary

// "The" is written as the form "the" with a capital, if the shelf has that too. Any other spelling
// is its own form. The form and the word's key are both numbers of spellings.
pub data Spelling { form: u32, is_capital: Bool, key: u32 }

// A word, which has one list however it's spelled. The form is one whose key is the word's.
pub data Word { key: u32, form: u32, count: Size }

// The shelf's number for each of a scan's.
pub data Renumbering { spellings: List<u32>, gaps: List<u32> }

// Some pieces, and how often each is used.
pub data Usage { pieces: Pieces, counts: List<Size> }

pub data Vocabulary {
  spellings: List<Spelling>,
  forms: Usage,  // the text of every spelling and key, and how often it's used as a form
  gaps: Usage,
  words: List<Word>,
  renumberings: List<Renumbering>,
}

const keys_in_job = 8192
const capital_bit: u8 = 'a' - 'A'

// Returns the key that a query would look a spelling up by, or none if it isn't UTF-8.
pub fn key_of(spelling: [u8]) -> Text? { words.key(try spelling.utf8()) }

// Whether `key` is a spelling's key. One that has only small letters and the like is its own.
pub spec fn is_key_of(key: [u8], spelling: [u8]) -> Bool {
  opaque

  if every byte in spelling { lower_case.has(byte) } { return key == spelling }
  spelling.size <= Size.max_items() and key_of(spelling) is some(found) and found.bytes == key
}

// Whether a spelling has the key of this text, and its form and capital spell this text.
pub spec fn Spelling.stands_for(self, text: [u8], pieces: Pieces) -> Bool {
  form = pieces.text(@form)
  @key < pieces.count()
    and is_key_of(pieces.text(@key), text)
    and if @is_capital { is_capital_of(text, form) } else { text == form }
}

spec fn is_capital_of(text: [u8], form: [u8]) -> Bool {
  text.size == form.size > 0 and text[0] == form[0] ^ capital_bit and text[1..] == form[1..]
}

// Whether the numbers are those of one scan's pieces among the shelf's.
spec fn are_renumbered(numbers: [u32], own: Pieces, all: Pieces) -> Bool {
  numbers.size == own.count() and every i, number in numbers { all.has(number, own.text(i)) }
}

// Takes each scan's spellings, and each one's gaps.
pub fn join(take spelling_censuses: List<Census>, take gap_censuses: List<Census>) -> Vocabulary {
  require spelling_censuses.size == gap_censuses.size > 0
  claim result.renumberings.size == spelling_censuses.size

  // Each scan's spellings and gaps keep their text.
  claim every scan, renumbering in result.renumberings {
    are_renumbered(renumbering.gaps, gap_censuses[scan].numbering.pieces, result.gaps.pieces)
      and every own, number in renumbering.spellings {
        result.spellings.get(number) is some(spelling)
          and spelling.stands_for(
            spelling_censuses[scan].numbering.pieces.text(own),
            result.forms.pieces,
          )
      }
  }

  // Two keys that have the same text have the same number.
  claim result.forms.pieces.are_different()

  // There's one word for each key.
  claim every spelling in result.spellings {
    any word in result.words { word.key == spelling.key }
  }

  claim every i, word in result.words {
    every j in 0..i { result.words[j].key != word.key }
  }

  var (merged, spelling_numbers) = merge(spelling_censuses)
  var (gaps, gap_numbers) = merge(gap_censuses)
  spec (all_spellings, all_gaps, met) = (spelling_numbers, gap_numbers, merged.numbering.pieces)
  var renumberings = List<Renumbering>()
  for scan in 0..gap_numbers.size {
    invariant renumberings.size == scan
      and spelling_numbers.size == all_spellings.size
      and gap_numbers.size == all_gaps.size
    invariant every i, done in renumberings {
      done.spellings == all_spellings[i] and done.gaps == all_gaps[i]
    }

    renumberings.push(Renumbering {
      spellings: spelling_numbers[scan].take(),
      gaps: gap_numbers[scan].take(),
    })
  }

  var spellings = find_keys(edit merged.numbering)
  Census { numbering, counts } = take merged
  pieces = numbering.into_pieces()

  var form_counts = List<Size>.filled(pieces.count(), 0)
  var found = List<Word>(), word_of_key = List<u32?>.filled(pieces.count(), none)
  found.reserve_exact(spellings.size)
  for number, count in counts {
    invariant every i, word in found { word_of_key.get(word.key) == some(some(u32(i))) }
    invariant every key, word in word_of_key {
      if word is some(i) { found.get(i)?.key == key }
    }

    key = spellings[number].key
    is_capital = spellings[number].is_capital and spellings.get(key)?.key == key
    form = if is_capital { key } else { u32(number) }
    spellings[number] = Spelling { form, is_capital, key }
    form_counts[form] += count
    if word_of_key[key] is some(word) {
      found[word].count += count
    } else {
      word_of_key[key] = u32(found.size)
      found.push(Word { key, form, count })
    }
  }

  if counts.size != spellings.size { panic("a spelling wasn't counted") }
  Vocabulary {
    spellings,
    forms: Usage { pieces, counts: form_counts },
    gaps: Usage { pieces: gaps.numbering.pieces, counts: gaps.counts },
    words: found,
    renumberings,
  }
}

// Adds the others to the first, and returns the new numbers of each one's pieces.
fn merge(take censuses: List<Census>) -> (Census, List<List<u32>>) {
  claim result.1.size == censuses.size
  claim every scan, numbers in result.1 {
    are_renumbered(numbers, censuses[scan].numbering.pieces, result.0.numbering.pieces)
  }

  var merged = censuses.remove(0)
  var renumberings: List<List<u32>> = [
    List.filled_by(merged.numbering.pieces.count(), number => u32(number)),
  ]
  for _done, census in take censuses {
    invariant renumberings.size == _done + 1

    numbers = merged.numbering.number_all(census.numbering.pieces)
    merged.counts.grow_to(merged.numbering.pieces.count(), 0)
    for index, number in numbers { merged.counts[number] += census.counts[index] }
    renumberings.push(numbers)
  }

  (merged, renumberings)
}

// Returns each spelling as its own form, with its key, and whether it's that key with a capital.
// Keys that no book spells out are numbered too.
fn find_keys(edit numbering: Numbering) -> List<Spelling> {
  spec met = old numbering.pieces
  claim numbering.pieces.extends(met) and result.size == met.count()
  claim every number, spelling in result { spelling.is_keyed(met.text(number), numbering.pieces) }

  count = numbering.pieces.count()
  jobs = parallel.filled_by(count.ceil_div(keys_in_job), job => {
    changed_keys(numbering.pieces, job * keys_in_job, min((job + 1) * keys_in_job, count))
  })

  var spellings = List.filled_by(count, number => {
    Spelling { form: u32(number), is_capital: false, key: u32(number) }
  })

  for _job, (changed, keys) in jobs {
    invariant every number, spelling in spellings {
      spelling.is_keyed(met.text(number), numbering.pieces)
        or number / keys_in_job >= _job and forms_in(jobs[number / keys_in_job].0).has(number)
    }

    numbers = numbering.number_all(keys)
    spec before = spellings

    for index, key in numbers {
      invariant every done in 0..index {
        form = changed[done].form
        form < count and spellings[form].is_keyed(met.text(form), numbering.pieces)
      }

      invariant every number, spelling in spellings {
        spelling == before[number] or spelling.is_keyed(met.text(number), numbering.pieces)
      }

      spellings[changed[index].form] = Spelling { ..changed[index], key }
    }
  }

  spellings
}

// Returns the spellings in `from..to` that may differ from their keys, and the text of those keys.
fn changed_keys(pieces: Pieces, from: Size, to: Size) -> (List<Spelling>, Pieces) {
  claim are_changed(pieces, from, to, result.0, result.1)

  var changed = List<Spelling>(), keys = Pieces.new()
  for number in from..to {
    invariant are_changed(pieces, from, number, changed, keys)

    spelling = pieces.get(number)
    if spelling.skip(0, lower_case) == spelling.size {
      prove is_key_of(spelling, spelling)
      continue
    }

    key = key_of(spelling) else panic("a word was cut inside a character")
    prove is_key_of(key, spelling)
    proof numbering.text_is_clean(key)
    changed.push(Spelling { form: u32(number), is_capital: is_capitalized(spelling, key), key: 0 })
    keys.push(key)
  }

  (changed, keys)
}

const lower_case = ascii_set_where(c => c is 'a'..='z' | '0'..='9' | '\'')

fn is_capitalized(spelling: [u8], form: [u8]) -> Bool {
  claim if result { is_capital_of(spelling, form) }

  spelling.size == form.size
    and spelling[0] is 'A'..='Z'
    and form[0] == spelling[0] + capital_bit
    and spelling[1..] == form[1..]
}

// Returns a form's first byte as it's spelled.
pub inline fn first_byte(of_form: u8, is_capital: Bool) -> u8 {
  of_form ^ (u8(is_capital) * capital_bit)
}
