import random
import system { FakeDisk }
import ./scanning

with Fs, Disk, FileInfo, FileControl = FakeDisk.new()

// A few words and gaps are common, and many are rare. Some gaps have very many line feeds.
fn made_up_text(edit rng: random.Rng, size: Int) -> Text {
  var text = ""
  for _ in 0..size {
    text.add(match rng.below(20) {
      0 => "\n".repeat(1 + rng.below(1 + rng.below(400)))
      1..=3 => ",\n"
      else => " "
    })

    text.add("w{rng.below(1 << rng.below(10))}")
  }

  text
}

test "any part of a book reads back, in steps of any size" (seed: u32) {
  var rng = random.new(seed)
  size = rng.choice([1, 127, 128, 129, 256, 1500]) else 1
  scan = scanning.scan_of([made_up_text(edit rng, size)])
  encoder = transcript.encoder_of(scan)
  (book, bytes) = encoder.encode(scan.books[0], scan.tokens, transcript.meanings_of(scan))
  Fs.files["a"] = sealed.sealing(bytes)
  file = sealed.open("a")
  gaps = transcript.lexicon_of(scan.gaps)
  decoder = Decoder.new(encoder.symbols, transcript.lexicon_of(scan.spellings), gaps)

  var line = 1
  expected = List.filled_by(size, index => {
    token = scan.tokens.get(index)
    line += gaps.find(token.gap).shape.line_feeds
    Token { form: token.spelling, gap: token.gap, is_capital: token.spelling % 2 == 1, line }
  })

  var reader = Reader.new()
  for longest_step in [3, 40, 400] {
    var from = rng.below(1 + rng.below(size))
    end = size - rng.below(1 + rng.below(size - from))
    reader.load(file, 8, book, from, end)
    while from < end {
      to = min(from + 1 + rng.below(30), end)
      reader.read(decoder, gaps, from, to)
      expect reader.tokens_in(from, to) == expected[from..to]
      from += rng.below(longest_step)
    }
  }
}
