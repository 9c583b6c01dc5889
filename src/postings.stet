// The positions of one word, as a partitioned Elias-Fano list.
//
//   varint      how many positions there are, which is at least one
//   varint      how many chunks they're cut into
//   skip table  for each chunk: its last position, how many positions there are up to its end, and
//               its bit offset among the chunks. A list of one chunk only needs the first
//   chunks      as chunk.stet codes them, with no padding between
//
// The table's fields have fixed widths, so a jump can search it in place. The widths depend on the
// `universe`, which is the number of words on the shelf, and isn't stored in each list.
import leb128
import cursor/low_bits
import ./bits
import ./chunk { Damaged, Frame, Position, position_limit }
import ./partition

part proofs/postings

pub type Count = Int where 0 <= it <= position_limit

// A cursor's position once it has passed the last one. It's beyond every real position.
pub const finished = position_limit

type Table {
  universe: Count,
  count: Count,
  chunks: Count,
  last_width: bits.Width,
  rank_width: bits.Width,
  offset_width: bits.Width,
}

fn Table.new(universe: Count, count: Count, chunks: Count) -> Table {
  last_width = bits.width_of(universe)
  if chunks == 1 {
    return Table { universe, count, chunks, last_width, rank_width: 0, offset_width: 0 }
  }

  // No chunk takes as many as 2^6 bits for each position.
  rank_width = bits.width_of(count)
  Table { universe, count, chunks, last_width, rank_width, offset_width: rank_width + 6 }
}

inline fn Table.entry_bits(self) -> u8 { u8(@last_width + @rank_width + @offset_width) }

// These return the bit offsets of an entry's fields.
inline fn Table.last_at(self, index: Count) -> Size { index * @entry_bits() }
inline fn Table.rank_at(self, index: Count) -> Size { @last_at(index) + @last_width }
inline fn Table.offset_at(self, index: Count) -> Size { @rank_at(index) + @rank_width }

inline fn Table.bit_size(self) -> Size { @last_at(@chunks) }

inline fn Table.put_header(self, edit out: List<u8>) {
  leb128.put(edit out, u64(@count))
  leb128.put(edit out, u64(@chunks))
}

inline fn Table.put_entry(
  self,
  edit body: [u8],
  index: Count,
  last: Size,
  end: Size,
  offset: Size,
) {
  bits.put(edit body, @last_at(index), last)
  if @chunks > 1 {
    bits.put(edit body, @rank_at(index), end)
    bits.put(edit body, @offset_at(index), offset)
  }
}

pub spec fn is_rising(positions: [Int]) -> Bool {
  opaque

  (every position in positions { 0 <= position < position_limit })
    and every j in 0..positions.size {
      every i in 0..j { positions[i] < positions[j] }
    }
}

// What the skip table says of a chunk, if it's one that can be read.
spec fn place_of(body: [u8], table: Table, index: Int) -> Place? {
  opaque

  if not (0 <= index < table.chunks) { return none }
  find_place(body, table, index) catch _ { none }
}

// Whether a chunk decodes to its own share of the list's positions.
spec fn has_chunk(body: [u8], table: Table, index: Int, positions: [Int]) -> Bool {
  opaque

  place = place_of(body, table, index) else return false
  end = place.rank + place.frame.size
  end <= positions.size
    and (index < table.chunks - 1 or end == positions.size)
    and chunk.decodes_to(body, place.start, place.frame, positions[place.rank..end])
}

// Whether a list's table and chunks have just these positions, and they rise.
spec fn has_positions(body: [u8], table: Table, positions: [Int]) -> Bool {
  opaque

  is_rising(positions)
    and positions.size == table.count
    and table.chunks >= 1
    and every index in 0..table.chunks { has_chunk(body, table, index, positions) }
}

// The positions in a list's first chunks.
spec fn unpacked(body: [u8], table: Table, chunks: Int) -> [Int] {
  decreases chunks

  if chunks <= 0 { return [] }
  place = place_of(body, table, chunks - 1) else return []
  unpacked(body, table, chunks - 1)
    + range_list(0, place.frame.size).map(i => chunk.position_at(body, place.start, place.frame, i))
}

// A list's positions, as the format defines them. No query unpacks a list, but claims do.
pub spec fn positions_in(bytes: [u8], universe: Count) -> [Int] {
  opaque

  if bytes.size > Size.max_items() { return [] }
  (table, body_start) = read_header(bytes, universe) catch _ { return [] }
  unpacked(bytes[body_start..], table, table.chunks)
}

// Whether a list is well formed, as each one that `append` makes of rising positions is.
pub spec fn is_sound(bytes: [u8], universe: Count) -> Bool {
  opaque

  if bytes.size > Size.max_items() { return false }
  (table, body_start) = read_header(bytes, universe) catch _ { return false }
  has_positions(bytes[body_start..], table, positions_in(bytes, universe))
}

// Whether the bytes are a sound list of just these positions.
pub spec fn is_list_of(bytes: [u8], universe: Count, positions: [Int]) -> Bool {
  is_sound(bytes, universe) and positions_in(bytes, universe) == positions
}

// Compresses rising positions, which are all below `universe`, at the end of `out`. It reads the
// list back, and panics rather than leave a wrong one.
pub fn append(edit out: List<u8>, positions: [Position], universe: Count) {
  require not positions.is_empty()
  claim (old out).is_prefix_of(out)
  claim if is_rising(positions) { is_list_of(out[old out.size..], universe, positions) }

  split_table = Table.new(universe, positions.size, chunks: 2)
  ends = partition.chunk_ends(positions, split_table.entry_bits())
  table = Table.new(universe, positions.size, ends.size)
  frames = List.filled_by(ends.size, index => {
    partition.frame(positions, if index == 0 { 0 } else { ends[index - 1] }, ends[index])
  })

  start = out.size
  table.put_header(edit out)
  body_start = out.size
  body_size = (table.bit_size() + frames.sum(frame => frame.bit_size())).ceil_div(8)
  out.grow_by(body_size + bits.padding, 0)

  edit body = out[body_start..]
  var offset: Size = 0
  for index, frame in frames {
    end = ends[index]
    table.put_entry(edit body, index, frame.last, end, offset)
    chunk.write(edit body, table.bit_size() + offset, frame, positions[end - frame.size..end])
    offset += frame.bit_size()
  }

  is_intact = decodes_to(out[start..], universe, positions) catch _ { false }
  if not is_intact { panic("a list didn't decode to the positions that went in") }
  out.truncate(body_start + body_size)
}

// The list is followed by `bits.padding`.
fn decodes_to(padded: [u8], universe: Count, positions: [Position]) -> Bool fails Damaged {
  spec list = chunk.unpadded(padded)
  claim if succeeds and result and is_rising(positions) { is_list_of(list, universe, positions) }

  (table, body_start) = read_header(padded[..padded.size - bits.padding], universe)
  body = padded[body_start..]
  spec bare = list[body_start..]
  var rank: Size = 0
  for index in 0..table.chunks {
    invariant if index < table.chunks or rank == positions.size {
      every earlier in 0..index { has_chunk(bare, table, earlier, positions) }
    }

    place = find_place(body[..body.size - bits.padding], table, index)
    prove place_of(bare, table, index) == place
    expected = positions.slice(rank, rank + place.frame.size) else return false
    if place.rank != rank or not chunk.holds(body, place.start, place.frame, expected) {
      return false
    }

    rank += expected.size
    prove if index < table.chunks - 1 or rank == positions.size {
      has_chunk(bare, table, index, positions)
    }
  }

  if rank != positions.size or rank != table.count { return false }
  proof if is_rising(positions) {
    prove has_positions(bare, table, positions)
    unpacks_to(bare, table, positions, table.chunks)
  }

  true
}

// Returns the list that has every position. Its chunks are all runs, which take no room, so only
// its table has to be written. Like `append`, it reads the list back.
pub fn full(universe: Count) -> List<u8> {
  require universe > 0
  claim is_list_of(result, universe, range_list(0, universe))

  table = Table.new(universe, universe, universe.ceil_div(chunk.max_size))
  var body = List.filled(table.bit_size().ceil_div(8) + bits.padding, u8(0)), list = List<u8>()
  for index in 0..table.chunks {
    end = min((index + 1) * chunk.max_size, universe)
    table.put_entry(edit body, index, end - 1, end, offset: 0)
  }

  table.put_header(edit list)
  list.extend(body[..body.size - bits.padding])
  is_intact = is_all_runs(list, universe) catch _ { false }
  if not is_intact { panic("a full list didn't have every position") }
  list
}

fn is_all_runs(list: [u8], universe: Count) -> Bool fails Damaged {
  spec all = range_list(0, universe)
  claim if succeeds and result { is_list_of(list, universe, all) }

  (table, body_start) = read_header(list, universe)
  if table.count != universe { return false }
  body = list[body_start..]
  for index in 0..table.chunks {
    // In each chunk so far, every position is its own rank.
    invariant every earlier in 0..index { has_chunk(body, table, earlier, all) }

    place = find_place(body, table, index)
    prove place_of(body, table, index) == place
    end = place.rank + place.frame.size
    if place.frame.base != place.rank or place.frame.last != end - 1 { return false }
    if index == table.chunks - 1 and end != universe { return false }
    proof chunk.run_decodes(body, place.start, place.frame, all[place.rank..end])
  }

  proof unpacks_to(body, table, all, table.chunks)
  true
}

// How many of the positions are below a limit.
pub spec fn count_below(positions: [Int], limit: Int) -> Int {
  opaque

  decreases limit

  if limit <= 0 {
    0
  } else {
    count_below(positions, limit - 1) + Int(positions.has(limit - 1))
  }
}

// Moves forward through a list while it stays compressed. It's small, and cheap to copy.
pub type Cursor {
  body: [u8],
  table: Table,
  chunk_index: Count,  // the number of chunks, once it has finished
  chunk_rank: Count,   // how many positions are in earlier chunks
  reader: chunk.Reader,
  pub readonly positions: ProofOnly<List<Int>>,  // all of the list's
  pub readonly is_sound: ProofOnly<Bool>,
}
  claim if @is_sound { has_positions(@body, @table, @positions) }
  claim if @is_sound and @chunk_index < @table.chunks {
    is_in_chunk(@body, @table, @chunk_index, @chunk_rank, @reader)
      and @positions.has(@reader.position)
  }

// Whether a reader is in step with the chunk that has this index and this rank.
spec fn is_in_chunk(body: [u8], table: Table, index: Int, rank: Int, reader: chunk.Reader) -> Bool {
  opaque

  place_of(body, table, index) is some(place)
    and (place.rank, place.start, place.frame) == (rank, reader.start, reader.frame)
    and reader.is_in_step(body)
}

// Whether the list has no position in `from..to`.
pub spec fn has_none_in(positions: [Int], from: Int, to: Int) -> Bool {
  every position in from..to { not positions.has(position) }
}

// Returns a cursor at the list's first position.
pub fn open(bytes: [u8], universe: Count) -> Cursor fails Damaged {
  claim if is_sound(bytes, universe) {
    succeeds
      and result.is_sound
      and result.positions == positions_in(bytes, universe)
      and result.position() != finished
      and has_none_in(result.positions, 0, result.position())
  }

  spec all = positions_in(bytes, universe)
  (table, body_start) = read_header(bytes, universe)
  body = bytes[body_start..]
  proof if is_sound(bytes, universe) {
    prove has_positions(body, table, all)
    chunk_is_sound(body, table, all, 0)
  }

  (chunk_rank, reader) = open_chunk(body, table, 0, target: 0)
  prove if is_sound(bytes, universe) {
    all.has(reader.position) and has_none_in(all, 0, reader.position)
  } by {
    lands_first(body, table, all, 0, chunk_rank, reader, 0)
  }

  positions: ProofOnly<List<Int>> = proof_only(if is_sound(bytes, universe) { all } else { [] })
  is_whole: ProofOnly<Bool> = proof_only(is_sound(bytes, universe))
  Cursor { body, table, chunk_index: 0, chunk_rank, reader, positions, is_sound: is_whole }
}

// Returns a list's table, and the byte at which that begins.
fn read_header(bytes: [u8], universe: Count) -> (Table, Size) fails Damaged {
  claim if succeeds {
    result.1 <= bytes.size and result.0.chunks >= 1 and result.0.universe == universe
  }

  var at = 0
  count = read_count(bytes, edit at)
  chunks = read_count(bytes, edit at)
  if not (1 <= chunks <= count <= universe) { fail Damaged {} }
  table = Table.new(universe, count, chunks)
  if table.bit_size() > (bytes.size - at) * 8 { fail Damaged {} }
  (table, at)
}

fn read_count(bytes: [u8], edit at: Int) -> Count fails Damaged {
  number = leb128.read(bytes, edit at) else fail Damaged {}
  if number > position_limit { fail Damaged {} }
  Int(number)
}

pub inline fn Cursor.position(self) -> Count {
  if @chunk_index >= @table.chunks { finished } else { @reader.position }
}

// Returns how many positions the whole list has.
pub fn Cursor.count(self) -> Count {
  claim if @is_sound { result == count_below(@positions, finished) }

  proof if @is_sound { all_are_counted(@body, @table, @positions) }
  @table.count
}

// Returns how many of the list's positions are behind the cursor.
pub fn Cursor.rank(self) -> Int {
  claim if @is_sound { result == count_below(@positions, @position()) }

  proof if @is_sound and @position() != finished {
    rank_counts(@positions, @chunk_rank + @reader.index, @position())
  }

  if @position() == finished { @count() } else { @chunk_rank + @reader.index }
}

// Moves to the next position, or to `finished`.
pub inline fn Cursor.next(edit self) fails Damaged {
  claim @position() >= (old self).position()
  claim if succeeds {
    @position() > (old self).position() or @position() == finished
  }

  claim @positions == old @positions and @is_sound == old @is_sound
  claim if @is_sound {
    succeeds and has_none_in(@positions, (old self).position() + 1, @position())
  }

  if @position() >= @reader.frame.last {
    @seek(@position() + 1)
    return
  }

  spec target = @position() + 1

  @reader.step(@body)
  proof if @is_sound {
    lands_first(@body, @table, @positions, @chunk_index, @chunk_rank, @reader, target)
  }
}

// Moves to the first position that's at or beyond the target, or to `finished`. It never goes back.
pub fn Cursor.seek(edit self, target: Int) fails Damaged {
  claim @position() >= (old self).position()
  claim if succeeds { @position() >= target or @position() == finished }
  claim @positions == old @positions and @is_sound == old @is_sound
  claim if target <= (old self).position() { @position() == (old self).position() }

  // In a sound list it skips nothing.
  claim if @is_sound {
    succeeds and has_none_in(@positions, max(target, (old self).position()), @position())
  }

  if target <= @position() or @position() == finished { return }
  proof if @is_sound {
    is_at_rank(@body, @table, @positions, @chunk_index, @chunk_rank, @reader)
  }

  if target <= @reader.frame.last {
    @reader.jump(@body, target)
    proof if @is_sound {
      lands_first(@body, @table, @positions, @chunk_index, @chunk_rank, @reader, target)
    }

    return
  }

  index = @find_chunk(target)
  if index < @table.chunks {
    proof if @is_sound { chunk_is_sound(@body, @table, @positions, index) }

    (@chunk_rank, @reader) = open_chunk(@body, @table, index, target)
    proof if @is_sound {
      lands_first(@body, @table, @positions, index, @chunk_rank, @reader, target)
    }
  } else {
    proof if @is_sound { ends_with_last_chunk(@body, @table, @positions) }
  }

  @chunk_index = index
}

// Returns the first later chunk that reaches the target, or the number of chunks if none does. Its
// strides double and then halve, so a short jump only reads a few entries.
fn Cursor.find_chunk(self, target: Int) -> Count {
  proved require @chunk_index < @table.chunks
  claim @chunk_index < result <= @table.chunks
  claim result == @chunk_index + 1 or last_in(@body, @table, result - 1) < target
  claim result == @table.chunks or last_in(@body, @table, result) >= target

  var low = @chunk_index + 1, high = low, stride = 1
  while high < @table.chunks and @last_of(high) < target {
    invariant @chunk_index < low <= high <= @table.chunks and stride >= 1

    low = high + 1
    high = min(high + stride, @table.chunks)
    stride *= 2
  }

  while low < high {
    invariant @chunk_index < low <= high <= @table.chunks

    // The chunks before `low` end short of the target, and the one at `high` doesn't.
    invariant low == @chunk_index + 1 or last_in(@body, @table, low - 1) < target
    invariant high == @table.chunks or last_in(@body, @table, high) >= target

    middle = (low + high) / 2
    if @last_of(middle) < target { low = middle + 1 } else { high = middle }
  }

  low
}

// What the skip table says is a chunk's last position.
spec fn last_in(body: [u8], table: Table, index: Int) -> Int {
  opaque
  low_bits.number_at(body, index * table.entry_bits(), table.last_width)
}

inline fn Cursor.last_of(self, index: Count) -> Size {
  claim result == last_in(@body, @table, index)

  bits.get(@body, @table.last_at(index), @table.last_width)
}

// Returns the number of positions before a chunk, and a reader at the target in that chunk.
fn open_chunk(body: [u8], table: Table, index: Count, target: Int) -> (Count, chunk.Reader)
    fails Damaged {
  claim if succeeds { result.1.position >= target }
  claim if place_of(body, table, index) is some(place)
      and chunk.is_sound(body, place.start, place.frame)
      and target <= place.frame.last {
    succeeds
      and is_in_chunk(body, table, index, result.0, result.1)
      and result.1.skipped_nothing(body, target)
  }

  place = find_place(body, table, index)
  if place.frame.last < target { fail Damaged {} }
  (place.rank, chunk.open(body, place.start, place.frame, target))
}

// What the skip table says of a chunk: how many positions come before it, and its bit offset.
data Place { rank: Count, start: Size, frame: Frame }

inline fn find_place(body: [u8], table: Table, index: Count) -> Place fails Damaged {
  var base = 0, start_rank = 0
  if index > 0 {
    base = bits.get(body, table.last_at(index - 1), table.last_width) + 1
    start_rank = bits.get(body, table.rank_at(index - 1), table.rank_width)
  }

  last = bits.get(body, table.last_at(index), table.last_width)
  if last >= table.universe { fail Damaged {} }
  end_rank = if table.chunks == 1 {
    table.count
  } else {
    bits.get(body, table.rank_at(index), table.rank_width)
  }

  size = chunk.ChunkSize.of(end_rank - start_rank) else fail Damaged {}
  if size > last - base + 1 or end_rank > table.count { fail Damaged {} }

  frame = Frame { base, last, size }
  start = table.bit_size() + bits.get(body, table.offset_at(index), table.offset_width)
  if start + frame.bit_size() > body.size * 8 { fail Damaged {} }
  Place { rank: start_rank, start, frame }
}
