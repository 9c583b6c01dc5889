// The different words of the books' text, or its different gaps, each found by its rank.
//
// Commoner pieces have lower ranks. Bucket b has the 2^b ranks from 2^b - 1 on, which all cost the
// same in the text, so their order is free. They're sorted into runs of one shape, and the catalog
// lists the runs. The pieces can then lie end to end, with no table of where each begins.
import hint
import ./chunk { Damaged }
import ./flat
import ./numbering { Pieces }
import ./sealed { Extent }

// The columns are 0 unless `flat` calls the piece simple. The line feeds are those that a gap had
// before it was flattened.
pub data Shape { size: Size, columns: Size, line_feeds: Size }

pub data Run { count: u32, shape: Shape }
pub data Layout { at: Size, runs: List<Run> }

pub inline fn bucket_of(rank: u32) -> Int { (u64(rank) + 1).bit_width() - 1 }
pub inline fn bucket_start(bucket: Int) -> Int { (1 << bucket) - 1 }

// `ranks` has each piece's, though one that's never used is left out of the lexicon.
pub data Ranking { ranks: List<u32>, count: u32, bytes: List<u8>, runs: List<Run> }

pub fn rank(pieces: Pieces, counts: [Size], line_feeds: fn(u32) -> Size) -> Ranking {
  var order = List<Entry>()
  order.reserve_exact(counts.size)
  for number, count in counts {
    if count > 0 { order.push(Entry { key: -count, number: u32(number) }) }
  }

  order.sort_by_int(entry => entry.key)
  shape_of = List.filled_by(counts.size, number => {
    piece = pieces.get(number)
    Shape {
      size: piece.size,
      columns: flat.simple_columns(piece),
      line_feeds: line_feeds(u32(number)),
    }
  })

  for place in 0..order.size {
    edit entry = order[place]
    entry.key = (bucket_of(u32(place)) << 16) | shape_of[entry.number].likeness()
  }

  order.sort_by_int(entry => entry.key)

  var ranks = List.filled(counts.size, u32(0)), bytes = List<u8>(), runs = List<Run>()
  bytes.reserve(pieces.bytes.size)
  for place, entry in order {
    ranks[entry.number] = u32(place)
    bytes.extend(pieces.get(entry.number))
    shape = shape_of[entry.number]
    if edit runs.last() is some(run) and run.shape == shape {
      run.count += 1
    } else {
      runs.push(Run { count: 1, shape })
    }
  }

  Ranking { ranks, count: u32(order.size), bytes, runs }
}

data Entry { key: Int, number: u32 }

// Sorting by these 16 bits brings like shapes together. Any that they confuse only make more runs.
fn Shape.likeness(self) -> Int {
  ((@size & 0xff) << 8) | (((@size - @columns) & 0x1f) << 3) | (@line_feeds & 7)
}

// A run's first rank, and the offset of its first piece in the lexicon.
data Start { rank: u32, at: Size, shape: Shape }

// Where a piece is in the lexicon.
pub data Piece { at: Size, shape: Shape }

// Touching a page of memory costs as much as several small reads. So only the commonest pieces are
// loaded, as many as the caller expects to pay, and the rest are read when they're needed.
pub type Lexicon {
  pub readonly count: u32,
  extent: Extent,
  starts: List<Start>,
  loaded: List<u8>,        // the first pieces, and then `padding`
  loaded_runs: List<u16>,  // the run of each
}

// A piece of up to this size is copied as one block.
const padding = 16

pub fn open(file: sealed.File, layout: Layout) -> Lexicon fails Damaged {
  var starts = List<Start>(), count: u32 = 0, size: Size = 0
  starts.reserve_exact(layout.runs.size)
  for run in layout.runs {
    if run.shape.columns > run.shape.size { fail Damaged {} }
    starts.push(Start { rank: count, at: size, shape: run.shape })
    count = count.checked_add(run.count) else fail Damaged {}
    bytes = run.shape.size.checked_mul(run.count) else fail Damaged {}
    if bytes > file.end - layout.at - size { fail Damaged {} }
    size += bytes
  }

  // Only a few gaps are empty, so a file can't hold more pieces than it has bytes.
  if count > file.end { fail Damaged {} }
  Lexicon { count, extent: Extent { at: layout.at, size }, starts, loaded: [], loaded_runs: [] }
}

// Loads the pieces whose ranks are below `wanted`.
pub fn Lexicon.load(edit self, file: sealed.File, wanted: Size) {
  most = @starts.get(Int(u16.max_value()) + 1)?.rank else @count
  count = min(wanted, most)
  if count <= @loaded_runs.size { return }

  last = @search(u32(count - 1))
  size = last.at + last.shape.size
  @loaded = List.filled(size + padding, u8(0))
  file.read_into(@extent.at, edit @loaded[..size])

  @loaded_runs.clear()
  @loaded_runs.reserve_exact(count)
  for run, start in @starts {
    if start.rank >= count { break }
    @loaded_runs.grow_to(min(@starts.get(run + 1)?.rank else @count, count), u16(run))
  }
}

pub inline fn Lexicon.find(self, rank: u32) -> Piece fails Damaged {
  if @loaded_runs.get(rank) is some(run) { @starts[run].piece(rank) } else { @search(rank) }
}

fn Lexicon.search(self, rank: u32) -> Piece fails Damaged {
  if rank >= @count { fail Damaged {} }
  @starts[@starts.partition_point(start => start.rank <= rank) - 1].piece(rank)
}

inline fn Start.piece(self, rank: u32) -> Piece {
  Piece { at: @at + Int(rank - @rank) * @shape.size, shape: @shape }
}

// Adds a piece's text to `out`.
pub inline fn Lexicon.append(self, file: sealed.File, piece: Piece, edit out: List<u8>) {
  (start, size) = (out.size, piece.shape.size)
  if size <= padding and piece.at + size + padding <= @loaded.size {
    out.extend(@loaded[piece.at..piece.at + padding])
    out.truncate(start + size)
  } else {
    @append_slowly(file, piece, edit out)
  }
}

fn Lexicon.append_slowly(self, file: sealed.File, piece: Piece, edit out: List<u8>) {
  hint.no_inline()
  (start, size) = (out.size, piece.shape.size)
  if piece.at + size + padding <= @loaded.size {
    out.extend(@loaded[piece.at..piece.at + size])
  } else {
    out.grow_by(size, 0)
    file.read_into(@extent.at + piece.at, edit out[start..])
  }
}
