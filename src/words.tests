// Returns the key of each word in the text.
pub fn keys(text: Str) -> List<Text> {
  var found = List<Text>(), at: Size = 0
  while next(text, at) is some(word) {
    found.push(key(text[word.start..word.end]))
    at = word.end
  }

  found
}

fn spaced_keys(text: Str) -> Text { keys(text).join(" ") }

test spaced_keys {
  ""                                       => ""
  " ... -- "                               => ""
  "Call me ISHMAEL."                       => "call me ishmael"
  "a well-known _fact_\r\nin 1851"         => "a well known fact in 1851"
  "'Tis the dogs' day, isn't it'"          => "tis the dogs day isn't it"
  "“Don’t”—o’clock’"                       => "don't o'clock"
  "chapter Ⅳ, page ٤٢"                     => "chapter ⅳ page ٤٢"
  "_Pequod_’s _un_happy _dogs_' e_\u{301}" => "pequod's unhappy dogs é"
  "extra-\nordinary don‘t don´t"           => "extra ordinary don t don t"
  "a''b"                                   => "a b"
  "\u{feff}Война и МИР"                    => "война и мир"
  "CAFÉ cafe\u{301} cafe"                  => "café café cafe"
  "con\u{ad}cord"                          => "concord"
  "\u{301}a ❤\u{fe0f} b"                   => "a b"
}

// A passage is found by scanning from a saved word's start, up to another's.
test "cutting a text where a word begins changes no word" (pieces: List<Piece>) {
  text = pieces.map(piece => piece.text).join("")
  var at: Size = 0
  while next(text, at) is some(word) {
    expect keys(text[..word.start]) + keys(text[word.start..]) == keys(text)
    at = word.end
  }
}

table Piece  | text: Str {
  letter     | "a"
  greek      | "Ω"
  accent     | "\u{301}"
  apostrophe | "'"
  curly      | "’"
  space      | " "
  dash       | "—"
  joiner     | "\u{ad}"
  underscore | "_"
}

fn spellings(text: Str) -> List<Text> {
  var found = List<Text>(), at: Size = 0
  while next(text, at) is some(word) {
    found.push(text[word.start..word.end])
    at = word.end
  }

  found
}

test "underscores change no word, and none is at a word's end, in every short text" {
  var texts: List<Text> = [""]
  for _ in 0..5 {
    texts = texts.flat_map(text => Piece.all.map(piece => text + piece.text))
  }

  for text in texts {
    plain = text.replace("_", "")
    expect keys(text) == keys(plain)
    expect spellings(text).map(word => word.replace("_", "")) == spellings(plain)
    expect spellings(text).all(word => word == word.trim_chars("_"))
    expect edges_in_batches(text) == edges_one_by_one(text)
  }
}

test "any text has only words that aren't empty" (text: Text) {
  expect keys(text).all(word => not word.is_empty())
}

test "no key has a character that's unsafe to print" {
  for code in 0..=0x10ffff {
    c = Char.of(u32(code)) else continue
    if c.is_unsafe_to_print() { expect keys("a{c}b").join("") == "ab" }
  }
}

fn edges_one_by_one(text: Str) -> List<Size> {
  var edges: List<Size> = [0]
  while next(text, edges[edges.size - 1]) is some(word) { edges.extend([word.start, word.end]) }
  edges
}

fn edges_in_batches(text: Str) -> List<Size> {
  var finder = Finder.new(text), edges: List<Size> = [0]
  while finder.advance() {
    batch = finder.batch()
    expect batch.size % 2 == 1 and batch[0] == edges.last()
    edges.extend(batch[1..])
  }

  edges
}

test "batches have the same words, wherever a block ends" (pieces: List<Piece>, text: Text) {
  for shift in block_size - 8..=block_size {
    shifted = "a".repeat(shift) + pieces.map(piece => piece.text).join("") + text
    expect edges_in_batches(shifted) == edges_one_by_one(shifted)
  }
}

test "batches have the same words in a long text" {
  text =
    each("", " ", "a ", "Ω’a—b\u{301}𝒜 ", "“Don’t,” I said. ", "abcdefghijk").repeat(each(32, 1501))
  expect edges_in_batches(text) == edges_one_by_one(text)
}

test "batches treat each character as `next` does" {
  for code in 0..0x3100 {
    c = Char.of(u32(code)) else continue
    text = "a{c}b {c} a_{c}_b a'_{c} a{c}"
    expect edges_in_batches(text) == edges_one_by_one(text)
  }
}

// Looking ahead from each of these underscores in turn would take hours.
test "a long run of underscores is crossed once" {
  run = "_".repeat(each(63, 64, 1_000_000))
  text = "{run}a{run}'{run}b{run} c{run}'{run}"
  expect keys(text) == ["a'b", "c"]
  expect edges_in_batches(text) == edges_one_by_one(text)
}
