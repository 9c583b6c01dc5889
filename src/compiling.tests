import system { FakeDisk }
import ./contents
import ./inversion

with Fs, Disk, FileInfo, FileControl = FakeDisk.new()

// Each list of texts is one scan's.
pub fn compiled(names: [Text], runs: [List<Text>], seed: u64 = 1) -> (List<u8>, Summary) {
  scans = runs.map(texts => scanning.scan_of(texts, seed))
  (written, summary) = write(:memory([]), names, scans)
  :memory(file) = written else panic("it began in memory")
  (file, summary)
}

fn names_of(texts: [Text]) -> List<Text> { List.filled_by(texts.size, number => "book {number}") }

fn check(first: [Text], second: [Text]) {
  texts = first.list() + second.list()
  (file_bytes, summary) = compiled(names_of(texts), [first.list(), second.list()])
  expect file_bytes == compiled(names_of(texts), [texts], seed: 99).0

  Fs.files["shelf"] = file_bytes
  file = sealed.open("shelf")
  shelf = index.open(file)
  plain = inversion.invert(texts)
  expect shelf.books.map(book => (book.name, book.text.word_count, book.text.line_count))
    == List.filled_by(texts.size, number => {
      ("book {number}", plain.outlines[number].word_count, Size(texts[number].count("\n") + 1))
    })

  for entry in plain.entries {
    expect shelf.list(file, entry.word) == entry.list
    expect shelf.list(file, "{entry.word}-") is none
  }

  expect (summary.words, summary.distinct_words) == (plain.word_count, plain.entries.size)
  expect summary.list_bytes == plain.entries.sum(entry => entry.list.size)
  expect summary.file_bytes == file_bytes.size
  rows = List.filled_by(texts.size, at => "{plain.outlines[at].word_count}\tbook {at}\n")
  expect contents.text(summary.books) == "words\tbook\n" + rows.join("")
}

test "the lists are the plain ones, however the books are divided" (
  first: List<Text>,
  second: List<Text>,
) {
  check(first, second)
}

test "the lists are the plain ones for words with several spellings, and for many words" {
  check(
    ["The sea, the SEA. Mara’s Café\n", "", "CAFE\u{301} mara's İ i\u{307} ſ S s"],
    [List.filled_by(300, n => "w{n}x W{n / 2}x é{n % 3} ").join("")],
  )
}

// A scan numbers the single space before it meets one.
test "a shelf in which no gap is a single space" { check(["one\ntwo\nthree\n"], []) }
