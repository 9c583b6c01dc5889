// Lemmas for the claims in search.stet.
part of search

proof fn is_term_of(terms: [Term], words: [List<Int>], index: Int) {
  spec term = terms[index]

  require are_terms_of(terms, words), 0 <= index < terms.size

  claim terms.size == words.size and term.cursor.is_sound
  claim term.offset < words.size and term.cursor.positions == words[term.offset]

  unfold are_terms_of(terms, words)
}

// A term that jumps to its offset from `start` passes no place where the words are read.
proof fn passes_none(
  before: [Term],
  terms: [Term],
  words: [List<Int>],
  index: Int,
  from: Int,
  start: Int,
  until: Int,
) {
  spec (was, term) = (before[index], terms[index])

  require are_terms_of(before, words), have_passed_none(before, words, from, until)
  require 0 <= index < before.size, terms.size == before.size, 0 <= from <= start
  require every i in 0..terms.size { i == index or identical(terms[i], before[i]) }
  require term.offset == was.offset,
    term.cursor.is_sound,
    term.cursor.positions == was.cursor.positions
  require has_none_in(
    term.cursor.positions,
    max(start + term.offset, was.cursor.position()),
    term.cursor.position(),
  )
  require every first in from..start { not are_read_at(words, first) }

  claim are_terms_of(terms, words) and have_passed_none(terms, words, from, until)
  claim every first in from..min(term.cursor.position() - term.offset, until) {
    not are_read_at(words, first)
  }

  is_term_of(before, words, index)
  prove every first in from..until {
    if are_read_at(words, first) { term.cursor.position() <= first + term.offset }
  } by {
    prove words[term.offset].has(first + term.offset)
  }

  unfold are_terms_of(before, words)
  prove every offset in 0..words.size {
    any each_term in terms { each_term.offset == offset }
  } by {
    if before.find_where(other => other.offset == offset) is some(i) {
      prove terms[i].offset == offset
    }
  }

  unfold are_terms_of(terms, words)
}

proof fn are_aligned(terms: [Term], words: [List<Int>], first: Int) {
  require are_terms_of(terms, words), terms.size > 0
  require every term in terms { term.cursor.position() == first + term.offset < finished }
  claim terms.size == words.size and are_read_at(words, first) and first + words.size <= finished

  unfold are_terms_of(terms, words)
  prove any term in terms { term.offset == words.size - 1 }
}
