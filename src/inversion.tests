// The plain way to turn the books' texts into a list for each word, which the fast way is compared
// with. It's how indexes of version 1 were made.
import parallel
import ./chunk { Position }
import ./index_v1 { Landmark, landmark_spacing }
import ./postings { Count }
import ./words

pub data Outline { word_count: Count, landmarks: List<Landmark> }
pub data Entry { word: Text, list: List<u8> }

// There's an outline for each book, and the entries are sorted by word.
pub data Inversion { word_count: Count, outlines: List<Outline>, entries: List<Entry> }

// A book whose spellings have been numbered. Several spellings may have the same key.
data Scan { keys: List<Text>, spellings: List<u32>, landmarks: List<Landmark> }

pub fn invert(texts: [Text]) -> Inversion {
  scans = parallel.map(texts, scan)
  word_count = scans.sum(each => each.spellings.size)

  // Give each key one number for the whole shelf, and count its occurrences.
  var numbers = Map<Text, u32>(), counts = List<Size>(), renumberings = List<List<u32>>()
  for book in scans {
    renumbering = book.keys.map(key => numbers.get_or_insert(key, u32(numbers.size)))
    counts.grow_to(numbers.size, 0)
    for spelling in book.spellings { counts[renumbering[spelling]] += 1 }
    renumberings.push(renumbering)
  }

  // This is a counting sort. Each word's end begins at its start, and advances as it's filled.
  var ends = List<Size>(), start = 0
  for count in counts {
    ends.push(start)
    start += count
  }

  var positions = List<Position>.filled(word_count, 0), position = 0
  for index, book in scans {
    renumbering = renumberings[index]
    for spelling in book.spellings {
      edit end = ends[renumbering[spelling]]
      positions[end] = position
      end += 1
      position += 1
    }
  }

  entries = parallel.map(numbers.entry_list().sorted_by(each => each.key[..]), each => {
    end = ends[each.value]
    list = postings.encode(positions[end - counts[each.value]..end], word_count)
    Entry { word: each.key, list }
  })

  outlines =
    scans.map(each => Outline { word_count: each.spellings.size, landmarks: each.landmarks })
  Inversion { word_count, outlines, entries }
}

// Words are numbered as they're spelled, so that a key is only worked out once for each spelling.
fn scan(text: Text) -> Scan {
  var numbers = Map<Str, u32>(), keys = List<Text>(), spellings = List<u32>()
  var landmarks: List<Landmark> = [Landmark { offset: 0, line: 1 }], at: Size = 0
  while words.next(text, at) is some(word) {
    if spellings.size > 0 and spellings.size % landmark_spacing == 0 {
      add_landmark(edit landmarks, text, word.start)
    }

    spelling = text[word.start..word.end]
    number: u32 = numbers.get_or_insert(spelling, u32(keys.size))
    if number == keys.size { keys.push(words.key(spelling)) }
    spellings.push(number)
    at = word.end
  }

  add_landmark(edit landmarks, text, text.size)
  Scan { keys, spellings, landmarks }
}

fn add_landmark(edit landmarks: List<Landmark>, text: Str, offset: Size) {
  previous = landmarks[landmarks.size - 1]
  line = previous.line + text.bytes[previous.offset..offset].count(byte => byte == '\n')
  landmarks.push(Landmark { offset, line })
}

fn Inversion.positions(self) -> List<(Text, List<Int>)> {
  @entries.map(entry => {
    var cursor = postings.open(entry.list, @word_count), positions = List<Int>()
    while cursor.position() != postings.finished {
      positions.push(cursor.position())
      cursor.next()
    }

    (entry.word, positions)
  })
}

test "positions count on from one book to the next, and spellings of a word share a list" {
  inverted = invert(["The sea, the SEA", "", "A sea."])
  expect inverted.positions() == [("a", [4]), ("sea", [1, 3, 5]), ("the", [0, 2])]
  expect inverted.outlines.map(outline => outline.word_count) == [4, 0, 2]
}

test "a shelf with no words has no entries" {
  expect invert([]).entries.is_empty() and invert(["?!"]).entries.is_empty()
}

test "landmarks fall at the start, on every 128th word and at the end" {
  expect invert(["\n" + "ab\n".repeat(256)]).outlines[0].landmarks == [
    Landmark { offset: 0, line: 1 },
    Landmark { offset: 1 + 3 * 128, line: 130 },
    Landmark { offset: 1 + 3 * 256, line: 258 },
  ]
}

test "each word's list has just the places where it's read" (texts: List<Text>) {
  all = texts.flat_map(text => words.keys(text))
  places = List.filled_by(all.size, at => at)
  expected = Set.of(all).keys().sorted().map(word => (word, places.filter(at => all[at] == word)))
  expect invert(texts).positions() == expected
}
