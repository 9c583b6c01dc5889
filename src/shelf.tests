import io
import system { FakeDisk }
import unicode
import ./compiling

with Fs, Disk, FileInfo, FileControl = FakeDisk.new()

// The tests can write these two versions. One of version 2 is tried in commands/versions.tests.
fn each_version() -> u8 { each(versions.v1, versions.current) }

// Saves the books in an index that has this version and is named for it, as 1.idx is, and opens it.
pub fn saved(version: u8, names: [Text], texts: [Text]) -> (sealed.File, Shelf) {
  io.save(
    "./{version}.idx",
    if version == versions.v1 {
      index_v1.encode(names, texts)
    } else {
      compiling.compiled(names, [texts.list()]).0
    },
  )

  file = sealed.open("./{version}.idx")
  expect file.version == version
  opened = open(file)
  (file, opened)
}

test "the books' ends are worked out" {
  (_, opened) = saved(each_version(), ["a", "b", "c"], ["one\ntwo three", "", "four"])
  expect opened.book_ends == [3, 3, 4] and opened.word_count == 4
}

test "a term is fitted to the words' keys, and finds each word once" {
  (file, opened) =
    saved(each_version(), ["a"], ["LOVED love Love glove Straße cafe\u{301} Darcy’s"])
  term = terms.alternatives("lov*|love|*ved|strass*|cafe*|*'s|whale")
  expect opened.lists_fitting(file, term).keys().sorted() == ["darcy's", "love", "loved", "strasse"]
}

test "a star finds every word's list, however many groups they fill" {
  keys = List.filled_by(each(0, 1, 64, 65, 2000), n => "w{n}")
  (file, opened) = saved(each_version(), ["a"], [keys.join(" ")])
  lists = opened.lists_fitting(file, terms.alternatives("w*"))
  expect lists.size == keys.size and keys.all(key => opened.list(file, key) == lists[key])
}

test "a sealed file that has no catalog is refused" {
  var file = sealed.begin(each(versions.v1, versions.v2, versions.v3))
  file.grow_by(each(0, 7, 8, 20), each(u8(0), 255))
  sealed.finish(edit file)
  Fs.files["shelf"] = file
  expect open(sealed.open("shelf")) fails Damaged {}
}

fn line_of(opened: (sealed.File, Shelf), found: Match, columns: u16) -> Text {
  opened.1.show(opened.0, [found], columns).utf8_lossy()
}

fn shown(text: Text, first: Size, last: Size, columns: u16) -> Text {
  line_of(saved(each_version(), ["a"], [text]), Match { book: 0, first, last }, columns)
}

test shown {
  "“Go!”\n", 0, 0, 4                          => "a:1     “[Go]!”\n"
  "one two\r\n\r\n  three four five", 1, 2, 6 => "a:1    one [two three] four…\n"
  "a b c d e f g h i", 4, 4, 4                => "a:1  … d [e] f …\n"
  "a\nb\nc", 2, 2, 0                          => "a:3  [c]\n"
  "日本 語 x", 1, 1, 6                        => "a:1   日本 [語] x\n"
  "\u{feff}a\u{1b}[2Jb\tc", 1, 1, 5           => "a:1    a\u{fffd}[[2Jb] c\n"
}

test "labels are padded to the widest, and context stops at a book's edges" {
  shelf = saved(each_version(), ["long name", "b"], ["one two", "three" + "\n".repeat(9)])
  expect line_of(shelf, Match { book: 0, first: 1, last: 1 }, 8) == "long name:1      one [two]\n"
  expect line_of(shelf, Match { book: 1, first: 2, last: 2 }, 8) == "b:1                  [three]\n"
}

test "names that differ only in their spaces are told apart" {
  shelf = saved(each_version(), ["a b", "a  b"], ["one", "two"])
  expect line_of(shelf, Match { book: 0, first: 0, last: 0 }, 0) == "a b:1   [one]\n"
  expect line_of(shelf, Match { book: 1, first: 1, last: 1 }, 0) == "a  b:1  [two]\n"
}

type Names = List<Text> where it.size <= 4

// The middle word's passage is a simple one, and the first word's isn't.
test "a label is its book's name, and the passages line up" (names: Names, spaces: u8) {
  all = names + ["a{" ".repeat(spaces % 4)}\u{a0}b", " ".repeat(spaces % 5)]
  shelf = saved(each_version(), all, all.map(_ => "one two three"))
  var widths = Set<Int>()
  for book, name in all {
    safe = name.char_list().map(c => if c.is_unsafe_to_print() { "\u{fffd}" } else { "{c}" })
    for at in [3 * book, 3 * book + 1] {
      line = line_of(shelf, Match { book, first: at, last: at }, 0)
      label = line.cut_last('[').0
      expect label.trim_end() == "{safe.join("")}:1"
      widths.add(unicode.display_width(label))
    }
  }

  expect widths.size == 1
}

// Each word is four columns and gives its own number, and there are seven to a line.
test "every match is shown with its own words and line, on either side of a landmark" {
  size = each(127, 128, 129, 256, 300)
  length = each(1, 3, 130)
  numbered = List.filled_by(size, n => "w{n.zero_pad(3)}")
  text = numbered.chunks(7).map(line => line.join(" ")).join("\n")
  shelf = saved(each_version(), ["a", "b"], ["an earlier book", text])
  flat = numbered.join(" ")
  for first in 0..=size - length {
    (start, end) = (first * 5, (first + length) * 5 - 1)
    before = if start > 11 { "…{flat[start - 10..start]}" } else { flat[..start].pad_start(11) }
    after = if flat.size - end > 11 { "{flat[end..end + 10]}…" } else { "{flat[end..]}" }
    place = "b:{first / 7 + 1}".pad_end(4)
    expect line_of(shelf, Match { book: 1, first: 3 + first, last: 2 + first + length }, 11)
      == "{place}  {before}[{flat[start..end]}]{after}\n"
  }
}
