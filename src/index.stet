// An index of version 2 or 3 (see versions.stet). It has all that a passage shows, so it still
// works if the books move or change.
//
// A sealed file holds these. Every query checks all of it, so it's kept as small as it can be.
//
//   two lexicons  of the gaps between words, and of the words' forms
//   transcripts   each book's text, as ranks in the lexicons
//   lists         each word's positions
//   dictionary    where each word's list is
//   catalog       where those parts are
import bytes { Bytes }
import ./chunk { Damaged }
import ./dictionary
import ./lexicon { Lexicon }
import ./sealed { Extent }
import ./transcript { Symbol, Transcript }
import ./words

pub data Book { name: Text, at: Size, text: Transcript }

pub data Catalog {
  books: List<Book>,
  gaps: lexicon.Layout,
  forms: lexicon.Layout,
  symbols: List<Symbol>,
  dictionary: dictionary.Layout,
}

pub Catalog is Bytes { is_saved = true }

pub type Index {
  pub readonly books: List<Book>,
  pub readonly symbols: List<Symbol>,
  pub gaps: Lexicon,
  pub forms: Lexicon,
  dictionary: dictionary.Layout,
}

pub fn open(file: sealed.File) -> Index {
  catalog = bytes.try_decode<Catalog>(file.read_catalog()) else fail Damaged {}
  gaps = lexicon.open(file, catalog.gaps)
  forms = lexicon.open(file, catalog.forms)
  Index {
    books: catalog.books,
    symbols: catalog.symbols,
    gaps,
    forms,
    dictionary: catalog.dictionary,
  }
}

// Returns a word's list, still compressed, or none if no book has it. The word has to be a key.
pub fn Index.list(self, file: sealed.File, word: Str) -> List<u8>? {
  extent = try dictionary.find(file, @dictionary, word, rank => key_of(file, @forms, rank) == word)
  file.read(extent)
}

// Passes each word's key, and where its list is, in the order of the lists.
pub fn Index.each_word<E>(self, file: sealed.File, f: fn(Str, Extent) fails E) {
  var forms = copy @forms
  forms.load(file, forms.count)
  dictionary.each_word(file, @dictionary, (rank, list) => f(key_of(file, forms, rank), list))
}

fn key_of(file: sealed.File, forms: Lexicon, rank: u32) -> Text {
  var form = List<u8>()
  forms.append(file, forms.find(rank), edit form)
  words.key(form.utf8() else fail Damaged {})
}
