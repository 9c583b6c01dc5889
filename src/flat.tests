import unicode
import ./words

fn each_char(from: Int, to: Int, f: fn(Char)) {
  for code in from..to {
    if Char.of(u32(code)) is some(c) { f(c) }
  }
}

test simple_columns {
  ""            => 0
  "a b"         => 3
  "“Don’t”—é"   => 9
  "Война"       => 5
  "cafe\u{301}" => 0
  "日本"        => 0
  "a\tb"        => 0
}

test "simple characters take a column each, and are cut one by one" {
  each_char(0, 0x3000, c => {
    if is_simple(c) {
      text = "{c}{c}{c}{c}"
      expect unicode.display_width(text) == 4 and simple_columns(text) == 4
      expect unicode.truncate(text, 2) == "{c}…" and unicode.truncate_start(text, 2) == "…{c}"
    }
  })
}

// Words are stored as they're spelled, and only the gaps between them are flattened.
test "flattening changes no character that can be in a word" {
  plane = each(0..17)
  each_char(plane << 16, (plane + 1) << 16, c => {
    if c.is_space() or c.is_unsafe_to_print() or c is '\u{feff}' {
      expect words.next("a{c}a", 0)?.end == 1
    }
  })
}

test "every unsafe character is noticed, in a block or after the last" {
  plane = each(0..17)
  each_char(plane << 16, (plane + 1) << 16, c => {
    if c.is_unsafe_to_print() {
      expect not are_safe_lines("{c}", 0) and not are_safe_lines("{c}".pad_end(70), 0)
    }
  })
}

test "flattened lines are safe, and are counted" (lines: List<Text>) {
  text = lines.map(line => "{one_line(line)} “é” \n").join("")
  expect are_safe_lines(text, lines.size) and not are_safe_lines(text, lines.size + 1)
  expect not are_safe_lines(concat([text, [0x9b]]), lines.size)
}
