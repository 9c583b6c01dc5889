import system { FakeDisk }
import ./inversion
import ./versions

with Fs, Disk, FileInfo, FileControl = FakeDisk.new()

const group_size = 64

// Returns the whole file, as concord wrote it in version 1.
pub fn encode(names: [Text], texts: [Text]) -> List<u8> {
  require names.size == texts.size

  inverted = inversion.invert(texts.map(text => versions.as_v1_read(text)))
  var out = sealed.begin(versions.v1), books = List<Book>(), groups = List<Group>()
  for number, outline in inverted.outlines {
    var table = List<u8>()
    for landmark in outline.landmarks {
      table.put_le64(u64(landmark.offset))
      table.put_le64(u64(landmark.line))
    }

    books.push(Book {
      name: names[number],
      word_count: outline.word_count,
      line_count: outline.landmarks[outline.landmarks.size - 1].line,
      text: append(edit out, texts[number]),
      landmarks: append(edit out, table),
    })
  }

  for entries in inverted.entries.chunks(group_size) {
    lists_at = out.size
    for entry in entries { out.extend(entry.list) }
    words = entries.map(entry => Heading { word: entry.word, list_size: entry.list.size })
    headings = append(edit out, bytes.encode(Headings { words }))
    groups.push(Group { first_word: entries[0].word, lists_at, headings })
  }

  catalog = append(edit out, bytes.encode(Catalog { books, groups }))
  out.put_le64(u64(catalog.at))
  sealed.finish(edit out)
  out
}

fn append(edit out: List<u8>, part: [u8]) -> Extent {
  out.extend(part)
  Extent { at: out.size - part.size, size: part.size }
}

fn saved(texts: [Text]) -> sealed.File {
  Fs.files["shelf"] = encode(List.filled_by(texts.size, number => "book {number}"), texts)
  sealed.open("shelf")
}

test "the books read back" {
  expect open(saved(["one\ntwo three", "", "four"])).books.map(book => (book.name, book.line_count))
    == [("book 0", 2), ("book 1", 1), ("book 2", 1)]
}

test "every word's list is found, at the edges of a group too, and no other word's is" {
  size = each(0, 1, group_size - 1, group_size, group_size + 1, 3 * group_size)
  texts: List<Text> = [List.filled_by(size, n => "w{n}x é{n % 3} ").join("")]
  file = saved(texts)
  shelf = open(file)
  for entry in inversion.invert(texts).entries {
    expect shelf.list(file, entry.word) == entry.list
    expect shelf.list(file, "{entry.word}a") is none
  }

  expect shelf.list(file, "a") is none and shelf.list(file, "я") is none
}
