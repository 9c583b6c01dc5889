fn spaced_keys(text: Str) -> Text { keys(text).join(" ") }

test spaced_keys {
  ""                               => ""
  " ... -- "                       => ""
  "Call me ISHMAEL."               => "call me ishmael"
  "a well-known _fact_\r\nin 1851" => "a well known fact in 1851"
  "'Tis the dogs' day, isn't it'"  => "tis the dogs day isn't it"
  "“Don’t”—o’clock’"               => "don't o'clock"
  "chapter Ⅳ, page ٤٢"             => "chapter ⅳ page ٤٢"
  "a''b"                           => "a b"
  "\u{feff}Война и МИР"            => "война и мир"
  "CAFÉ cafe\u{301} cafe"          => "café café cafe"
  "con\u{ad}cord"                  => "concord"
  "\u{301}a ❤\u{fe0f} b"           => "a b"
}

// A passage is found by scanning from a saved word's start, up to another's.
test "cutting a text where a word begins changes no word" (pieces: List<Piece>) {
  text = pieces.map(piece => piece.text).join("")
  var at: Size = 0
  while next(text, at) is some(word) {
    expect keys(text[..word.start]) + keys(text[word.start..]) == keys(text)
    at = word.end
  }
}

table Piece  | text: Str {
  letter     | "a"
  greek      | "Ω"
  accent     | "\u{301}"
  apostrophe | "'"
  curly      | "’"
  space      | " "
  dash       | "—"
}

test "any text has only words that aren't empty" (text: Text) {
  expect keys(text).all(word => not word.is_empty())
}
