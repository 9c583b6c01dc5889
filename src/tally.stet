// Counts a search's matches by their wording.
import ./chunk { Damaged }
import ./postings { Count, Cursor, finished, positions_in }
import ./query { Plan }
import ./reading { Span }
import ./search { Match, Search }

part proofs/tally

// The word at each position that a match can have. It comes from the lists and not from the books'
// text, so it's the same for every version.
type Words { keys: List<Text>, numbers: List<u32> }

spec fn Words.key_at(self, position: Int) -> [u8] {
  number = @numbers.get(position) else return []
  if @keys.get(number) is some(key) { key.bytes } else { [] }
}

// Whether each word has a sound list, and two different words never share a position.
spec fn are_sound(lists: Map<Text, List<u8>>, universe: Count) -> Bool {
  every key, list in lists {
    postings.is_sound(list, universe) and every other_key, other in lists {
      key == other_key
        or search.are_disjoint(positions_in(list, universe), positions_in(other, universe))
    }
  }
}

// Takes the list of each word that fits one of a query's terms.
fn Words.new(lists: Map<Text, List<u8>>, universe: Count) -> Words fails Damaged {
  claim if are_sound(lists, universe) {
    succeeds and every key, list in lists {
      every position in 0..universe {
        if positions_in(list, universe).has(position) { result.key_at(position) == key.bytes }
      }
    }
  }

  keys = lists.keys()
  var numbers = List.filled(universe, u32(0))
  for number, key in keys {
    invariant if are_sound(lists, universe) {
      every earlier in 0..number {
        every position in 0..universe {
          if positions_in(lists[keys[earlier]], universe).has(position) {
            numbers[position] == earlier
          }
        }
      }
    }

    mark(edit numbers, postings.open(lists[key], universe), u32(number))
  }

  Words { keys, numbers }
}

fn mark(edit numbers: [u32], take cursor: Cursor, number: u32) fails Damaged {
  spec all = old cursor.positions
  claim if search.is_at_start(old cursor) {
    succeeds and every position, marked in numbers {
      marked == if all.has(position) { number } else { (old numbers)[position] }
    }
  }

  while cursor.position() != finished {
    invariant if search.is_at_start(old cursor) {
      cursor.is_sound and cursor.positions == all and every position, marked in numbers {
        is_passed = position < cursor.position() and all.has(position)
        marked == if is_passed { number } else { (old numbers)[position] }
      }
    }

    numbers[cursor.position()] = number
    cursor.next()
  }
}

// Only a forged index has positions and no words.
inline fn Words.at(self, position: Int) -> Str fails Damaged {
  claim if succeeds { result.bytes == @key_at(position) }

  @keys.get(@numbers[position]) else fail Damaged {}
}

// A phrase's wording is all of its words, and a pair's is the two at its ends.
type Kind = phrase | pair

// The word at `first`, and then those at `from..to`, each after a space.
spec fn Words.joined(self, first: Int, from: Int, to: Int) -> [u8] {
  decreases to - from

  if to <= from { @key_at(first) } else { @joined(first, from, to - 1) + [' '] + @key_at(to - 1) }
}

spec fn Words.wording(self, kind: Kind, span: Span) -> [u8] {
  opaque

  match kind {
    :phrase => @joined(span.first, span.first + 1, span.last + 1)
    :pair => @key_at(span.first) + [' '] + @key_at(span.last)
  }
}

inline fn Words.spell(self, kind: Kind, found: Match, edit wording: Text) fails Damaged {
  claim if succeeds { wording.bytes == @wording(kind, found.span()) }

  wording.clear()
  wording.add(@at(found.first))
  second = if kind is :pair { found.last } else { found.first + 1 }
  for position in second..found.last + 1 {
    invariant wording.bytes == @joined(found.first, second, position)

    wording.push(' ')
    wording.add(@at(position))
  }
}

// Those of the matches that have a wording.
spec fn Words.worded(self, kind: Kind, matches: SpecSet<Span>, wording: [u8]) -> SpecSet<Span> {
  opaque

  claim every span: Span {
    result.has(span) == (matches.has(span) and @wording(kind, span) == wording)
  }

  matches.filter(span => @wording(kind, span) == wording)
}

// Whether the counts add up to the number of matches, and each is that of its own wording.
spec fn is_tally_of(
  counts: Map<Text, Int>,
  matches: SpecSet<Span>,
  words: Words,
  kind: Kind,
) -> Bool {
  opaque

  counts.values().sum() == matches.size()
    and (every _, total in counts { total > 0 })
    and every wording: Text {
      (counts.get(wording) else 0) == words.worded(kind, matches, wording.bytes).size()
    }
}

// Takes the plan's `word_lists`, and returns how many of its matches have each wording.
pub fn count_wordings(plan: Plan, word_lists: Map<Text, List<u8>>) -> Map<Text, Int> {
  if plan.query is :phrase([_]) { return count_words(word_lists, plan.shelf.word_count) }

  count_matches(plan, Words.new(word_lists, plan.shelf.word_count))
}

fn count_matches(plan: Plan, words: Words) -> Map<Text, Int> {
  claim if plan.is_sound() and succeeds {
    is_tally_of(
      result,
      plan.matches(),
      words,
      if plan.query is :phrase(_) { :phrase } else { :pair },
    )
  }

  match plan.query {
    :phrase(_) => count(plan.phrase(search.everywhere), words, :phrase, proof_only(plan.matches()))
    :near(_, _, within) =>
      count(plan.near(within, search.everywhere), words, :pair, proof_only(plan.matches()))
  }
}

// Returns how many of the matches have each wording.
fn count<S: Search>(
  take finder: S,
  words: Words,
  kind: Kind,
  all: ProofOnly<SpecSet<Span>>,
) -> Map<Text, Int> fails Damaged {
  spec is_ready = (old finder).is_sound() and (old finder).left() == all
  claim if is_ready and succeeds { is_tally_of(result, all, words, kind) }

  proof if is_ready {
    prove every text: Text {
      words.worded(kind, finder.left(), text.bytes).size()
        == words.worded(kind, all, text.bytes).size()
    } by {
      reading.same_size(
        words.worded(kind, finder.left(), text.bytes),
        words.worded(kind, all, text.bytes),
      )
    }
  }

  var counts = Map<Text, Int>(), wording = ""
  loop {
    invariant every _, total in counts { total > 0 }
    invariant if is_ready {
      finder.is_sound() and counts.values().sum() + finder.left().size() == all.size()
    }

    invariant if is_ready {
      every text: Text {
        (counts.get(text) else 0) + words.worded(kind, finder.left(), text.bytes).size()
          == words.worded(kind, all, text.bytes).size()
      }
    }

    spec had = finder.left()
    taken = finder.next()
    proof if is_ready {
      search.taking_counts(had, taken, finder.left())
      prove every text: Text {
        loses_one(words, kind, had, taken, finder.left(), text.bytes)
      } by {
        taking_tallies(words, kind, had, taken, finder.left(), text.bytes)
      }
    }

    found = taken else return counts
    words.spell(kind, found, edit wording)
    counts.get_or_insert(wording, 0) += 1
  }
}

// Returns the tally for a phrase of one term. Each word's list says how often it's used.
fn count_words(lists: Map<Text, List<u8>>, universe: Count) -> Map<Text, Int> fails Damaged {
  claim if are_sound(lists, universe) {
    succeeds and every key: Text {
      if lists.get(key) is some(list) {
        result.get(key) is some(total)
          and total == postings.count_below(positions_in(list, universe), finished)
      } else {
        not result.has(key)
      }
    }
  }

  var counts = Map<Text, Int>()
  for key, list in lists { counts[key] = postings.open(list, universe).count() }
  counts
}

// Returns the first lines of the tally. The order of UTF-8's bytes is that of its code points.
pub fn report(counts: Map<Text, Int>, limit: Int?) -> Text {
  var rows = counts.entry_list(), lines = ""
  rows.sort_by(row => row.key[..])
  rows.sort_by_int(row => -row.value)
  for row in rows[..min(limit else rows.size, rows.size)] { lines.add("{row.value}\t{row.key}\n") }
  lines
}
