import system { FakeDisk }
import ./inversion

with Fs, Disk, FileInfo, FileControl = FakeDisk.new()

fn saved(names: [Text], texts: [Text]) -> Index {
  Fs.files["shelf"] = old_index.encode(names, texts, inversion.invert(texts))
  old_index.open("shelf")
}

fn shown(text: Text, first: Size, last: Size, columns: u16) -> Text {
  shelf = saved(["a"], [text])
  show(layout_of(shelf, columns), shelf, Match { book: 0, first, last })
}

test shown {
  "“Go!”\n", 0, 0, 4                          => "a:1     “[Go]!”\n"
  "one two\r\n\r\n  three four five", 1, 2, 6 => "a:1    one [two three] four…\n"
  "a b c d e f g h i", 4, 4, 4                => "a:1  … d [e] f …\n"
  "a\nb\nc", 2, 2, 0                          => "a:3  [c]\n"
  "日本 語 x", 1, 1, 6                        => "a:1   日本 [語] x\n"
  "\u{feff}a\u{1b}[2Jb\tc", 1, 1, 5           => "a:1    a\u{fffd}[[2Jb] c\n"
}

test "labels are padded to the widest, and context stops at a book's edges" {
  shelf = saved(["long name", "b"], ["one two", "three" + "\n".repeat(9)])
  expect show(layout_of(shelf, 8), shelf, Match { book: 0, first: 1, last: 1 })
    == "long name:1      one [two]\n"
  expect show(layout_of(shelf, 8), shelf, Match { book: 1, first: 2, last: 2 })
    == "b:1                  [three]\n"
}

// Each word is four columns and gives its own number, and there are seven to a line.
test "every match is shown with its own words and line, on either side of a landmark" {
  size = each(127, 128, 129, 256, 300)
  length = each(1, 3, 130)
  numbered = List.filled_by(size, n => "w{n.zero_pad(3)}")
  text = numbered.chunks(7).map(line => line.join(" ")).join("\n")
  shelf = saved(["a", "b"], ["an earlier book", text])
  plan = layout_of(shelf, 11)
  flat = numbered.join(" ")
  for first in 0..=size - length {
    (start, end) = (first * 5, (first + length) * 5 - 1)
    before = if start > 11 { "…{flat[start - 10..start]}" } else { flat[..start].pad_start(11) }
    after = if flat.size - end > 11 { "{flat[end..end + 10]}…" } else { "{flat[end..]}" }
    place = "b:{first / 7 + 1}".pad_end(4)
    expect show(plan, shelf, Match { book: 1, first: 3 + first, last: 2 + first + length })
      == "{place}  {before}[{flat[start..end]}]{after}\n"
  }
}
