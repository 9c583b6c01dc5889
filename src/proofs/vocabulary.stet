// What the stages of a join in vocabulary.stet have done.
part of vocabulary

// Whether a spelling has this text's key, and is only called a capital if it's that key with one.
spec fn Spelling.is_keyed(self, text: [u8], pieces: Pieces) -> Bool {
  @key < pieces.count()
    and is_key_of(pieces.text(@key), text)
    and (not @is_capital or is_capital_of(text, pieces.text(@key)))
}

spec fn forms_in(spellings: [Spelling]) -> [Int] { spellings.map(spelling => spelling.form) }

// Whether each of the pieces `from..to` is its own key, or is listed beside its key.
spec fn are_changed(pieces: Pieces, from: Int, to: Int, changed: [Spelling], keys: Pieces) -> Bool {
  keys.count() == changed.size
    and (every number in from..to {
      is_key_of(pieces.text(number), pieces.text(number)) or forms_in(changed).has(number)
    })
    and every index, spelling in changed {
      (text, key) = (pieces.text(spelling.form), keys.text(index))
      is_key_of(key, text) and (not spelling.is_capital or is_capital_of(text, key))
    }
}
