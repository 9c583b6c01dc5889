// Drawn novels and terms, and the slow model that reads them word by word.

// Different spellings share a word, and `key` is what a reader would call it.
pub table Spelling | text: Str     | key: Str {
  sea              | "sea"         | "sea"
  loud_sea         | "SEA"         | "sea"
  cafe             | "Café"        | "café"
  split_cafe       | "cafe\u{301}" | "café"
  cant             | "can’t"       | "can’t"
}

pub table Gap | text: Str | flat: Str {
  space       | " "       | " "
  dash        | "—"       | "—"
  line_break  | ".\r\n"   | ". "
}

pub type Novel = List<(Spelling, Gap)>
pub type Novels = List<Novel> where 1 <= it.size <= 3

pub fn text_of(novel: Novel) -> Text {
  novel.map(((word, gap)) => "{word.text}{gap.text}").join("")
}

// A term as it's typed, and the keys of the spellings that a reader would say fit it.
pub table Term | typed: Str         | keys: Str {
  sea          | "Sea"              | "sea"
  any_word     | "*"                | "sea café can’t"
  prefix       | "CA*"              | "café can’t"
  unaccented   | "*e*"              | "sea"
  accented     | "*e\u{301}"        | "café"
  overlapping  | "sea|s*|*’t|whale" | "sea can’t"
  listed       | "café|sea"         | "sea café"
  absent       | "cafe*|whale"      | ""
}

pub fn Term.fits(self, word: Spelling) -> Bool { @keys.words().has(word.key) }

pub type Terms = List<Term> where 1 <= it.size <= 3

// Reads each novel word by word, and prints the spans that `is_match` accepts.
pub fn read_through(novels: Novels, is_match: fn([(Spelling, Gap)]) -> Bool) -> List<Text> {
  var lines = List<Text>()
  for number, novel in novels {
    for first in 0..novel.size {
      for last in first..novel.size {
        if not is_match(novel[first..last + 1]) { continue }
        line = 1 + novel[..first].count(((_, gap)) => gap is :line_break)
        inner = novel[first..last].map(((word, gap)) => "{word.text}{gap.flat}").join("")
        lines.push("s/{number}.txt:{line} [{inner}{novel[last].0.text}]")
      }
    }
  }

  lines
}
