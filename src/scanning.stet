// Turns a run of books into tokens. A token is a word as it's spelled, and the gap before it.
//
// Each core scans its own run, and numbers the spellings and the gaps in the order that it meets
// them. vocabulary.stet then joins those numberings.
import ./numbering { Numbering, is_clean }
import ./words

pub data Token { spelling: u32, gap: u32 }

// A token is packed into 32 bits, with its gap in the lowest. One that doesn't fit is kept aside,
// and its spelling's bits have the lowest bits of its place there.
const gap_bits = 11
const spelling_limit = 1 << (32 - gap_bits)
const aside: u32 = (1 << gap_bits) - 1

// Nearly every gap is this one, so it's never looked up.
const space = 0

// A book's tokens are `first..end` in its scan, and its text ends with one more gap.
pub data Book { first: Size, end: Size, last_gap: u32 }

// The different spellings or gaps, and how often each was met.
pub data Census { numbering: Numbering, counts: List<Size> }

pub data Scan { books: List<Book>, tokens: Tokens, spellings: Census, gaps: Census }

pub data Tokens { packed: List<u32>, aside: List<Aside> }
pub data Aside { index: Size, token: Token }

pub fn Tokens.take(edit self) -> Tokens { Tokens { packed: @packed.take(), aside: @aside.take() } }

pub inline fn Tokens.get(self, index: Size) -> Token { unpack(@packed[index], index, @aside) }

// The token that was kept aside for an index, looking from one place on.
spec fn kept_token(kept: [Aside], index: Int, place: Int) -> Token {
  decreases kept.size - place

  entry = kept.get(place) else return Token { spelling: 0, gap: 0 }
  if entry.index == index { entry.token } else { kept_token(kept, index, place + spelling_limit) }
}

// What `unpack` returns, for claims.
pub spec fn unpacked(packed: u32, index: Int, kept: [Aside]) -> Token {
  opaque

  if packed & aside == aside { return kept_token(kept, index, packed >> gap_bits) }
  Token { spelling: packed >> gap_bits, gap: packed & aside }
}

pub inline fn unpack(packed: u32, index: Size, kept: [Aside]) -> Token {
  claim result == unpacked(packed, index, kept)

  if packed & aside == aside {
    var place = Int(packed >> gap_bits)
    while kept[place].index != index { place += spelling_limit }

    return kept[place].token
  }

  Token { spelling: packed >> gap_bits, gap: packed & aside }
}

// Starts to fetch the item that a later token will need from a table with one for each spelling.
pub inline fn fetch_ahead<T>(packed: [u32], index: Size, items: [T]) {
  packed.prefetch(index + 512)
  if packed.get(index + 48) is some(later) { items.prefetch(later >> gap_bits) }
}

pub type Scanner {
  pub readonly books: List<Book>,
  pub readonly tokens: Tokens,
  spellings: Numbering,
  gaps: Census,
}

// The books' total size is only a guess, which saves growing the tables.
pub fn Scanner.new(seed: u64, text_size: Size) -> Scanner {
  var packed = List<u32>()
  packed.reserve(text_size / 4)

  // By Heaps' law, a vocabulary grows as the square root of its text.
  spellings = Numbering.new(seed, 32 * text_size.isqrt())
  var gaps = Census { numbering: Numbering.new(seed, 0), counts: [] }
  _ = gaps.count_one(" ")
  gaps.counts[space] = 0
  Scanner { books: [], tokens: Tokens { packed, aside: [] }, spellings, gaps }
}

pub fn Scanner.add(edit self, text: Str) {
  // The new book has just the tokens that its text added, and the earlier books keep theirs.
  claim @books.last() is some(book)
    and @books == old @books + [book]
    and book.first == old @tokens.packed.size
    and book.end == @tokens.packed.size
  claim @tokens.packed.starts_with(old @tokens.packed)

  proof numbering.text_is_clean(text)
  first = @tokens.packed.size
  var finder = words.Finder.new(text)
  var batch = Batch { spellings: [], gaps: [], odd: [], places: [] }
  var end: Size = 0
  while finder.advance() {
    edges = finder.batch()
    @add_batch(text, edges, edit batch)
    end = edges[edges.size - 1]
  }

  last_gap = @gaps.count_one(text.bytes[end..])
  @books.push(Book { first, end: @tokens.packed.size, last_gap })
}

pub fn Scanner.finish(take self) -> Scan {
  Scanner { books, tokens, spellings, gaps } = take self

  // Counting as they're met would be slower, since the table would push the counts out of the
  // cache.
  var counts = List<Size>.filled(spellings.pieces.count(), 0)
  for index, packed in tokens.packed {
    fetch_ahead(tokens.packed, index, counts)
    counts[unpack(packed, index, tokens.aside).spelling] += 1
  }

  Scan { books, tokens, spellings: Census { numbering: spellings, counts }, gaps }
}

// Scratch space. `odd` has the edges of the gaps that aren't one space, and `places` their words.
data Batch { spellings: List<u32>, gaps: List<u32>, odd: List<Size>, places: List<u32> }

simd fn Scanner.add_batch(edit self, text: [u8], edges: [Size], edit batch: Batch) {
  proved require is_clean(text)
  claim @books == old @books and @tokens.packed.starts_with(old @tokens.packed)

  size = edges.size / 2
  batch.spellings.grow_to(size, 0)
  batch.gaps.grow_to(size, 0)
  batch.odd.grow_to(2 * size, 0)
  batch.places.grow_to(size, 0)

  edit spellings = batch.spellings[..size]
  @spellings.number(text, edges[1..], 2, edit spellings)

  odd_count = find_odd_gaps(text, edges, edit batch.odd, edit batch.places[..size])
  edit gaps = batch.gaps[..odd_count]
  @gaps.count(text, batch.odd, edit gaps)
  @gaps.counts[space] += size - odd_count

  first = @tokens.packed.size
  @tokens.packed.grow_by(size, 0)
  edit packed = @tokens.packed[first..]
  for index, spelling in spellings { packed[index] = spelling <<% gap_bits }
  for index, gap in gaps { packed[batch.places[index]] |= gap & aside }

  if @spellings.pieces.count() > spelling_limit or @gaps.counts.size > aside {
    var tokens = spellings.map(spelling => Token { spelling, gap: space })
    for index, gap in gaps { tokens[batch.places[index]].gap = gap }
    for index, token in tokens {
      if token.spelling >= spelling_limit or token.gap >= aside {
        packed[index] = u32((@tokens.aside.size % spelling_limit) << gap_bits) | aside
        @tokens.aside.push(Aside { index: first + index, token })
      }
    }
  }
}

// Lists the gaps that aren't one space, without a branch for each, and returns how many there are.
fn find_odd_gaps(text: [u8], edges: [Size], edit odd: [Size], edit places: [u32]) -> Size {
  require edges.size > 2 * places.size

  var count: Size = 0
  for index in 0..places.size {
    start = edges[2 * index]
    places[count] = u32.wrap(index)
    count += Int(((edges[2 * index + 1] - start - 1) | Int(text[start] ^ ' ')) != 0)
  }

  for at, index in places[..count] {
    odd[2 * at..2 * at + 2].copy_from(edges[2 * Int(index)..2 * Int(index) + 2])
  }

  count
}

// Numbers and counts the pieces that run from each even edge to the next edge.
inline fn Census.count(edit self, text: [u8], edges: [Size], edit numbers: [u32]) {
  proved require is_clean(text)

  @numbering.number(text, edges, 2, edit numbers)
  @counts.grow_to(@numbering.pieces.count(), 0)
  for number in numbers { @counts[number] += 1 }
}

fn Census.count_one(edit self, piece: [u8]) -> u32 {
  proved require is_clean(piece)

  var number = [u32(0)]
  @count(piece, [0, piece.size], edit number)
  number[0]
}
