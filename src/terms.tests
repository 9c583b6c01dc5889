import unicode

fn spaced_terms(query: Str) -> Text { parse(query).join(" ") }

test spaced_terms {
  "Lov* *NESS s*ng*"       => "lov* *ness s*ng*"
  "as * as"                => "as * as"
  "Go|GOES|gon*, home"     => "go|goes|gon* home"
  "*’S darcy'* '*'"        => "*'s darcy'* *"
  "well-kn*|a-b"           => "well kn*|a b"
  "_Sea_|_un_hap*_ _*_"    => "sea|unhap* *"
  "Straß* CAFE\u{301}*"    => "strass* café*"
  "a\u{ad}* *\u{200d}b"    => "a* *b"
  "who? [a]* \\* *\u{301}" => "who a * * *\u{301}"
}

test "a bar needs a word directly on each side" {
  query = each("|", "a|", "|a", "a||b", "a |b", "a| b", "dogs'|cats", "a|'tis", "a|\u{301}b", "*|.")
  expect parse(query) fails Invalid.stray_bar
}

test "a query is refused as not UTF-8 just when it isn't" (before: Text, middle: List<u8>) {
  typed = concat([before, middle, "a"])
  text = system.decode_file_name(typed)
  if typed.utf8() is none {
    expect of_phrase(text) fails Invalid.not_utf8
    expect of_pair(text, "sea") fails Invalid.not_utf8
    expect of_pair("sea", text) fails Invalid.not_utf8
  } else if text.contains(".*") or text.has('\\') {
    expect of_phrase(text) fails Invalid.like_grep(_)
  } else if text.has('|') {
    _ = of_phrase(text) catch e { expect e is :stray_bar }
    expect of_phrase(text.replace("|", "a|a")) succeeds
  } else {
    expect of_phrase(text) succeeds
  }
}

// Pieces of a query. Those that only grep has a meaning for would be taken for punctuation.
table Piece | text: Str | is_greps: Bool {
  word      | "ship"    | false
  star      | "a*"      | false
  any_word  | " *"      | false
  hyphened  | "-*"      | false
  full_stop | ". "      | false
  bar       | "a|a"     | false
  anything  | ".*"      | true
  letters   | `\w*`     | true
  boundary  | `\b`      | true
  start     | `\<`      | true
  either    | `\|`      | true
  escape    | `\`       | true
}

test "both searches refuse a query just when some of it is grep's" (pieces: List<Piece>) {
  text = pieces.map(piece => piece.text).join("") + "a"
  if pieces.any(piece => piece.is_greps) {
    expect of_phrase(text) fails Invalid.like_grep(_)
    expect of_pair(text, "sea") fails Invalid.like_grep(_)
    expect of_pair("sea", text) fails Invalid.like_grep(_)
  } else {
    expect of_phrase(text) succeeds
    _ = of_pair(text, text) catch e { expect e is :not_one_term(_) }
  }
}

test "a query with no star or bar is cut as a book is" (text: Text) {
  plain = text.replace("*", "").replace("|", "")
  expect parse(plain) == words.keys(plain)
}

test "a key is composed, and has no character that a pattern treats specially" {
  for code in 0..0x3100 {
    c = Char.of(u32(code)) else continue
    for key in words.keys("{c} A{c} {c}\u{301}") {
      expect key == unicode.nfc(key) and not key.bytes.any(byte => `*|?\`.bytes.has(byte))
    }
  }
}

fn fits(typed: Str, word: Str) -> Bool {
  alternatives(parse(typed)[0]).fits_starred(words.key(word))
}

test fits {
  "lov*", "Lov"                => true
  "lov*", "glove"              => false
  "*ness", "nesses"            => false
  "s*ng*", "singing"           => true
  "a*a", "a"                   => false
  "*'s", "Darcy’s"             => true
  "stras*", "Straße"           => true
  "cafe*", "café"              => false
  "cafe*", "cafe\u{301}"       => false
  "*e\u{301}", "CAFÉ"          => true
  "ΟΔΟΣ*", "οδοστρωτήρας"      => true
  "x*|*y", "Darcy"             => true
  "conc*", "con\u{ad}cordance" => true
}

expect alternatives_of_all(["a|b*", "c", "*d|a"])
  == Alternatives { exact: ["a", "c", "a"], starred: ["b*", "*d"] }

expect alternatives("a|**").has_lone_star() and not alternatives("a|*a*").has_lone_star()
