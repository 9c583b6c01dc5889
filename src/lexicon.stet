// The different words of the books' text, or its different gaps, each found by its rank.
//
// Commoner pieces have lower ranks. Bucket b has the 2^b ranks from 2^b - 1 on, which all cost the
// same in the text, so their order is free. They're sorted into runs of one shape, and the catalog
// lists the runs. The pieces can then lie end to end, with no table of where each begins.
import parallel
import ./chunk { Damaged }
import ./flat
import ./numbering { Pieces }
import ./sealed { Extent }

part proofs/lexicon

// The columns are 0 unless `flat` calls the piece simple. The line feeds are those that a gap had
// before it was flattened.
pub data Shape { size: Size, columns: Size, line_feeds: Size }

fn Shape.is_possible(self) -> Bool {
  @columns == 0 or @columns <= @size <= flat.most_simple_size * @columns
}

pub data Run { count: u32, shape: Shape }
pub data Layout { at: Size, runs: List<Run> }

// The shape of each piece, in the order of their ranks.
pub spec fn shapes_of(runs: [Run]) -> [Shape] {
  decreases runs.size

  run = runs.last() else return []
  shapes_of(runs[..runs.size - 1]) + range_list(0, run.count).map(_ => run.shape)
}

// Where the piece that has a rank begins, since they lie end to end.
pub spec fn offset_of(shapes: [Shape], rank: Int) -> Int {
  opaque
  shapes[..rank.clamp(0, shapes.size)].sum(shape => shape.size)
}

// Whether a lexicon's bytes have a piece of text at a rank.
pub spec fn has_piece(bytes: [u8], shapes: [Shape], rank: Int, text: [u8]) -> Bool {
  shapes.get(rank)?.size == text.size and appears_at(bytes, text, offset_of(shapes, rank))
}

pub inline fn bucket_of(rank: u32) -> Int { (u64(rank) + 1).bit_width() - 1 }
pub inline fn bucket_start(bucket: Int) -> Int { (1 << bucket) - 1 }

// `ranks` has each piece's, though one that's never used is left out of the lexicon.
pub data Ranking { ranks: List<u32>, count: u32, bytes: List<u8>, runs: List<Run> }

// Pieces beyond the end of `line_feeds` have none.
pub fn rank(pieces: Pieces, counts: [Size], line_feeds: [Size]) -> Ranking {
  claim result.ranks.size == counts.size

  // Each piece that's used is at its rank.
  claim every number, count in counts {
    if count > 0 {
      has_piece(result.bytes, shapes_of(result.runs), result.ranks[number], pieces.text(number))
        and shapes_of(result.runs)[result.ranks[number]].line_feeds
          == (line_feeds.get(number) else 0)
    }
  }

  var order = List<Entry>()
  order.reserve_exact(counts.size)
  for number, count in counts {
    invariant every used in 0..number { counts[used] == 0 or numbers_in(order).has(used) }

    if count > 0 { order.push(Entry { key: -count, number: u32(number) }) }
  }

  sort(edit order)
  shape_of = parallel.filled_by(counts.size, number => {
    piece = pieces.get(number)
    Shape {
      size: piece.size,
      columns: flat.simple_columns(piece),
      line_feeds: line_feeds.get(number) else 0,
    }
  })

  spec sorted = numbers_in(order)
  for place in 0..order.size {
    invariant numbers_in(order) == sorted

    edit entry = order[place]
    entry.key = (bucket_of(u32(place)) << 16) | shape_of[entry.number].likeness()
  }

  sort(edit order)

  var ranks = List.filled(counts.size, u32(0)), bytes = List<u8>(), runs = List<Run>()
  bytes.reserve(pieces.bytes.size)
  spec var placed = List<Shape>()
  for place, entry in order {
    invariant ranks.size == counts.size and placed.size == place
    invariant shapes_of(runs) == placed and bytes.size == offset_of(placed, place)
    invariant every earlier in 0..place {
      number = order[earlier].number
      number < ranks.size
        and has_piece(bytes, placed, ranks[number], pieces.text(number))
        and placed[ranks[number]] == shape_of[number]
    }

    spec (old_bytes, old_runs) = (bytes, runs)
    ranks[entry.number] = u32(place)
    bytes.extend(pieces.get(entry.number))
    shape = shape_of[entry.number]
    if edit runs.last() is some(run) and run.shape == shape {
      run.count += 1
    } else {
      runs.push(Run { count: 1, shape })
    }

    proof pieces_grow(old_bytes, placed, shape, pieces.text(entry.number))
    spec placed = placed + [shape]
  }

  prove every number, count in counts {
    count == 0
      or has_piece(bytes, placed, ranks[number], pieces.text(number))
        and placed[ranks[number]] == shape_of[number]
  } by {
    prove numbers_in(order).has(number)
    if numbers_in(order).find(number) is some(place) { prove order[place].number == number }
  }

  Ranking { ranks, count: u32(order.size), bytes, runs }
}

data Entry { key: Int, number: u32 }

spec fn numbers_in(order: [Entry]) -> [Int] { order.map(entry => entry.number) }

fn sort(edit order: [Entry]) {
  claim every number in numbers_in(old order) { numbers_in(order).has(number) }

  order.sort_by_int(entry => entry.key)
}

// Sorting by these 16 bits brings like shapes together. Any that they confuse only make more runs.
fn Shape.likeness(self) -> Int {
  ((@size & 0xff) << 8) | (((@size - @columns) & 0x1f) << 3) | (@line_feeds & 7)
}

// A run's ranks, and the offset of its first piece in the lexicon.
data Span { first: u32, end: u32, at: Size, shape: Shape }

// Where a piece is in the lexicon.
pub data Piece { at: Size, shape: Shape }

// A piece of up to this size is copied as one block.
pub const block_size = 32

type SmallSize = u8 where it <= block_size

// A piece that's simple and fits in a block. Any other has no columns here.
pub data Small { at: Int where -(1 << 40) <= it <= 1 << 56, size: SmallSize, columns: SmallSize }

// A run of those, where `at` is the offset that rank 0 would have.
data SmallSpan { end: u32, origin: Small }

// Touching a page of memory costs as much as several small reads. So only the commonest pieces are
// loaded, as many as the caller expects to pay, and the rest are read when they're needed.
pub type Lexicon {
  pub readonly count: u32,
  at: Size,
  spans: List<Span>,
  small_spans: List<SmallSpan>,
  hints: List<u32>,  // for each slot, the run of its first rank
  loaded: List<u8>,  // the first pieces, with a block of padding on each side
  pub readonly shapes: ProofOnly<List<Shape>>,
}
  claim are_spans_of(@spans, @hints, @shapes) and @count == @shapes.size
  claim @small_spans.size == @spans.size
    and every i, span in @spans { @small_spans[i].is_like(span) }

// The first ranks have a slot each, and later ones share.
const own_slots = 1024
const ranks_in_slot = 64

inline fn slot_of(rank: u32) -> Int { min(Int(rank), own_slots + Int(rank) / ranks_in_slot) }

pub fn open(file: sealed.File, layout: Layout) -> Lexicon fails Damaged {
  claim if succeeds { result.shapes == shapes_of(layout.runs) }

  open_within(file.end, layout)
}

// Returns the lexicon that a query will open, though it has no file to read its pieces from.
pub fn Ranking.open(self) -> Lexicon {
  claim result.shapes == shapes_of(@runs)

  open_within(@bytes.size + @count, Layout { at: 0, runs: @runs }) catch _ {
    panic("a query would refuse a lexicon")
  }
}

fn open_within(file_end: Size, layout: Layout) -> Lexicon fails Damaged {
  claim if succeeds { result.shapes == shapes_of(layout.runs) }

  var spans = List<Span>(), hints = List<u32>(), count: u32 = 0, size: Size = 0
  spans.reserve_exact(layout.runs.size)
  for done, run in layout.runs {
    spec shapes = shapes_of(layout.runs[..done])

    spec (old_spans, old_hints) = (spans, hints)
    end = count.checked_add(run.count) else fail Damaged {}
    bytes = run.shape.size.checked_mul(run.count) else fail Damaged {}

    // Only a few gaps are empty, so a file can't hold more pieces than it has bytes.
    if end > file_end or bytes > file_end - layout.at - size { fail Damaged {} }
    if run.count == 0 or not run.shape.is_possible() { fail Damaged {} }
    hints.grow_to(slot_of(end - 1) + 1, u32(spans.size))
    spans.push(Span { first: count, end, at: size, shape: run.shape })
    proof spans_grow(old_spans, old_hints, shapes, run, spans, hints)
    (count, size) = (end, size + bytes)
  }

  Lexicon {
    count,
    at: layout.at,
    spans,
    small_spans: spans.map(small_span),
    hints,
    loaded: [],
    shapes: proof_only(shapes_of(layout.runs)),
  }
}

fn small_span(span: Span) -> SmallSpan {
  claim result.is_like(span)

  origin = if SmallSize.of(span.shape.size) is some(size) {
    Small { at: span.at - Int(span.first) * size, size, columns: u8(span.shape.columns) }
  } else {
    Small { at: 0, size: 0, columns: 0 }
  }

  SmallSpan { end: span.end, origin }
}

// Loads the pieces whose ranks are below `wanted`.
pub fn Lexicon.load(edit self, file: sealed.File, wanted: Size) {
  count = min(wanted, @count)
  if count == 0 { return }
  last = @find(u32(count - 1))
  size = last.at + last.shape.size
  @loaded = List.filled(size + 2 * block_size, u8(0))
  file.read_into(@at, edit @loaded[block_size..block_size + size])
}

pub fn Lexicon.find(self, rank: u32) -> Piece fails Damaged {
  claim succeeds == (rank < @shapes.size)
  claim if succeeds {
    result.at == offset_of(@shapes, rank) and result.shape == @shapes[rank]
  }

  span = @spans[@run_of(rank)]
  Piece { at: span.at + Int(rank - span.first) * span.shape.size, shape: span.shape }
}

pub spec fn Lexicon.line_feeds_of(self, rank: Int) -> Int { @shapes.get(rank)?.line_feeds else 0 }

// A rank that has no piece has none.
pub fn Lexicon.line_feeds(self, rank: u32) -> Size {
  claim result == @line_feeds_of(rank)

  @find(rank).shape.line_feeds catch _ { 0 }
}

pub inline fn Lexicon.find_small(self, rank: u32) -> Small fails Damaged {
  claim succeeds == (rank < @shapes.size)
  claim if succeeds and result.columns > 0 {
    result.at == offset_of(@shapes, rank)
      and result.size == @shapes[rank].size
      and result.columns == @shapes[rank].columns
  }

  origin = @small_spans[@run_of(rank)].origin
  Small { ..origin, at: origin.at + Int(rank) * origin.size }
}

inline fn Lexicon.run_of(self, rank: u32) -> Int fails Damaged {
  claim succeeds == (rank < @count)
  claim if succeeds {
    0 <= result < @spans.size and @spans[result].has(@shapes, rank)
  }

  if rank >= @count { fail Damaged {} }
  var run = Int(@hints[slot_of(rank)])
  while @small_spans[run].end <= rank { run += 1 }

  run
}

// Adds a piece's text to `out`.
pub fn Lexicon.append(self, file: sealed.File, piece: Piece, edit out: List<u8>) {
  (start, size) = (out.size, piece.shape.size)
  if piece.at + size + 2 * block_size <= @loaded.size {
    out.extend(@loaded[block_size + piece.at..block_size + piece.at + size])
  } else {
    out.grow_by(size, 0)
    file.read_into(@at + piece.at, edit out[start..])
  }
}

// Puts a piece's text at the start of a block, and anything in the rest.
pub inline fn Lexicon.put_first(self, file: sealed.File, piece: Small, edit block: [u8]) {
  require block.size == block_size

  if piece.at + piece.size + 2 * block_size <= @loaded.size {
    block.copy_from(@loaded[block_size + piece.at..2 * block_size + piece.at])
  } else {
    file.read_into(@at + piece.at, edit block[..piece.size])
  }
}

// Puts it at the block's end.
pub inline fn Lexicon.put_last(self, file: sealed.File, piece: Small, edit block: [u8]) {
  require block.size == block_size

  end = piece.at + piece.size
  if end + 2 * block_size <= @loaded.size {
    block.copy_from(@loaded[end..end + block_size])
  } else {
    file.read_into(@at + piece.at, edit block[block_size - piece.size..])
  }
}
