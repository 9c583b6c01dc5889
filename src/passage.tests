import random
import system { FakeDisk }
import ./compiling
import ./sealed
import ./shelf
import ./versions { with_stand_ins, without_stand_ins }

with Fs, Disk, FileInfo, FileControl = FakeDisk.new()

// Expects the same lines as version 1 gives, which cuts them from the books' own text.
fn check(
  texts: [Text],
  columns: u16,
  expected_words: Size,
  matches_in: fn(Count) -> List<(Int, Int)>,
) {
  names =
    List.filled_by(texts.size, number => ["a", "日本\t語", "café"][number % 3].repeat(number + 1))
  (plain_file, plain) = shelf.saved(versions.v1, names, texts.map(text => with_stand_ins(text)))
  var (file, fast) = shelf.saved(versions.current, names, texts)
  fast.expect_words(file, expected_words)

  var matches = List<Match>(), start = 0
  for book, end in plain.book_ends {
    for (first, last) in matches_in(end - start) {
      matches.push(Match { book, first: start + first, last: start + last })
    }

    start = end
  }

  expect without_stand_ins(fast.show(file, matches, columns).utf8_lossy()).lines()
    == without_stand_ins(plain.show(plain_file, matches, columns).utf8_lossy()).lines()
}

fn every_word(size: Count) -> List<(Int, Int)> { List.filled_by(size, at => (at, at)) }

const simple_words = [
  "a", "A", "the", "The", "sea", "Mara’s", "café", "Café", "Война", "incomprehensibilities",
  "достопримечательности", "ḁḁḁḁḁḁḁḁḁḁ", "un_happy", "Mara_’s",
]

const simple_gaps = [" ", " ", " ", "\n", ", ", ".”\r\n\r\n  “", "—", "\u{1b}", " \u{feff} ", "_ _"]

const odd_words = [
  "cafe\u{301}",
  "日本",
  "con\u{ad}cord",
  "\u{3164}",
  "1\u{fe0f}\u{20e3}",
  "ᄀ",
  "ᅡ",
]

const odd_gaps = [
  "\u{feff}",
  " \u{301}",
  "❤\u{fe0f}",
  "👩\u{200d}🚀",
  "\u{600}",
  "\u{200b}",
  "\u{202e}",
]

// One piece in `rarity` isn't simple.
fn made_up_text(edit rng: random.Rng, size: Int, rarity: Int) -> Text {
  var text = ""
  for at in rng.below(2)..2 * size + rng.below(2) {
    is_odd = rng.below(rarity) == 0
    pieces: [Str] = if at % 2 == 0 {
      if is_odd { odd_gaps[..] } else { simple_gaps[..] }
    } else {
      if is_odd { odd_words[..] } else { simple_words[..] }
    }

    text.add(pieces[rng.below(pieces.size)])
  }

  text
}

type Columns = u16 where it <= 40

test "each word is shown as it's cut from its book" (seed: u32, columns: Columns, loaded: u8) {
  var rng = random.new(seed)
  texts = List.filled_by(3, _ => made_up_text(edit rng, rng.below(50), 1 << rng.below(8)))
  check(texts, columns, loaded % 7, every_word)
}

test "any text is shown as it's cut from its book" (texts: List<Text>, columns: Columns) {
  check(texts, columns, 2, every_word)
}

test "matches that are long, far apart or inside one another" {
  var rng = random.new(each(1, 2))
  check([made_up_text(edit rng, cluster_size + 5000, 500)], each(u16(0), 32, 700), 99, size => {
    var spans: List<(Int, Int)> = [(0, 0), (1, size - 2), (2, 3)], first = 2
    while first < size {
      spans.push((first, min(first + rng.below(1 << rng.below(9)), size - 1)))
      first += rng.below(1 << rng.below(13))
    }

    spans
  })
}

test "a lexicon that's forged to hold a control character isn't shown" {
  var forged = compiling.compiled(["a"], [["a b+c d"]]).0
  forged[forged.find('+') else panic("it's a gap")] = 0x1b
  forged.truncate(forged.size - 8)
  sealed.finish(edit forged)
  Fs.files["new"] = forged
  file = sealed.open("new")
  expect shelf.open(file).show(file, [Match { book: 0, first: 1, last: 2 }], 0) fails Damaged {}
}
