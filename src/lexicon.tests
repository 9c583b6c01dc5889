import system { FakeDisk }

with Fs, Disk, FileInfo, FileControl = FakeDisk.new()

fn ranking_of(counted: [(Text, u8)]) -> Ranking {
  var pieces = Pieces.new()
  for (text, _) in counted { pieces.push(text) }
  line_feeds = counted.map(((text, _)) => Size(text.count("\n")))
  rank(pieces, counted.map(((_, count)) => Size(count)), line_feeds)
}

test "commoner pieces are in earlier buckets, and a bucket is sorted by shape" {
  ranking = ranking_of([("sea", 5), ("a", 4), ("unused", 0), ("the", 9), ("ship", 1), ("o", 1)])
  expect ranking.bytes == "theaseaoship".bytes and ranking.count == 5
  expect ranking.ranks == [2, 1, 0, 0, 4, 3]
  expect [u32(0), 1, 2, 3, 6, 7].list().map(bucket_of) == [0, 1, 1, 2, 2, 3]
}

test "each piece reads back, however many are loaded" (drawn: List<(Text, u8)>, loaded: u8) {
  counted = drawn.first_items(8).list()
    + [("", 3), ("ab", 1), ("cd", 1), ("é".repeat(16), 9), ("a".repeat(33), 200)]
  ranking = ranking_of(counted)
  Fs.files["a"] = sealed.sealing(ranking.bytes)
  file = sealed.open("a")
  var lexicon = open(file, Layout { at: 8, runs: ranking.runs })
  lexicon.load(file, loaded % 16)
  for number, (text, count) in counted {
    if count == 0 { continue }
    piece = lexicon.find(ranking.ranks[number])
    var out: List<u8> = ['>']
    lexicon.append(file, piece, edit out)
    expect out == ">{text}".bytes
    expect piece.shape.line_feeds == text.count("\n")
    expect piece.shape.columns == flat.simple_columns(text)

    small = lexicon.find_small(ranking.ranks[number])
    expect small.columns == if text.size <= block_size { piece.shape.columns } else { 0 }
    if small.columns == 0 { continue }
    var block = [u8(0); block_size]
    lexicon.put_first(file, small, edit block)
    expect block[..small.size] == text.bytes
    lexicon.put_last(file, small, edit block)
    expect block[block_size - small.size..] == text.bytes
  }

  expect lexicon.find(ranking.count) fails Damaged {}
}

test "runs that don't fit in the file are refused" {
  Fs.files["a"] = sealed.sealing("abcd")
  run = each(
    Run { count: 5, shape: Shape { size: 1, columns: 1, line_feeds: 0 } },
    Run { count: 1, shape: Shape { size: 1, columns: 2, line_feeds: 0 } },
    Run { count: 1, shape: Shape { size: 4, columns: 1, line_feeds: 0 } },
    Run { count: 1 << 31, shape: Shape { size: 1 << 55, columns: 0, line_feeds: 0 } },
    Run { count: 1 << 31, shape: Shape { size: 0, columns: 0, line_feeds: 0 } },
  )

  expect open(sealed.open("a"), Layout { at: 8, runs: [run] }) fails Damaged {}
}

test "ranks that share a slot are told apart" {
  counted = List.filled_by(5000, n => ("{n}{"é".repeat(n % 7)}{"a".repeat(n % 40)}", u8(1)))
  ranking = ranking_of(counted)
  Fs.files["a"] = sealed.sealing(ranking.bytes)
  lexicon = open(sealed.open("a"), Layout { at: 8, runs: ranking.runs })
  for number, (text, _) in counted {
    piece = lexicon.find(ranking.ranks[number])
    expect ranking.bytes[piece.at..piece.at + piece.shape.size] == text.bytes
  }
}
