import system { FakeDisk }
import ./inversion

with Fs, Disk, FileInfo, FileControl = FakeDisk.new()

fn saved(texts: [Text]) -> Index {
  names = List.filled_by(texts.size, number => "book {number}")
  Fs.files["shelf"] = encode(names, texts, inversion.invert(texts))
  open("shelf")
}

test "the books read back" {
  shelf = saved(["one\ntwo three", "", "four"])
  expect shelf.books.map(book => (book.name, book.line_count))
    == [("book 0", 2), ("book 1", 1), ("book 2", 1)]
  expect shelf.book_ends == [3, 3, 4] and shelf.word_count == 4
}

test "every word's list is found, at the edges of a group too, and no other word's is" {
  size = each(0, 1, group_size - 1, group_size, group_size + 1, 3 * group_size)
  texts: List<Text> = [List.filled_by(size, n => "w{n}x é{n % 3} ").join("")]
  shelf = saved(texts)
  for entry in inversion.invert(texts).entries {
    expect shelf.list(entry.word) == entry.list
    expect shelf.list("{entry.word}a") is none
  }

  expect shelf.list("a") is none and shelf.list("я") is none
}

test "a sealed file that has no catalog is refused" {
  var file = sealed.begin()
  file.grow_by(each(0, 7, 8, 20), each(u8(0), 255))
  sealed.finish(edit file)
  Fs.files["shelf"] = file
  expect open("shelf") fails Damaged {}
}
