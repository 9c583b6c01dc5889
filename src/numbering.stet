// Gives each different piece of text a number, counting from 0 in the order that they're first met.
//
// It's a hash table whose slots hold short pieces whole, so a lookup reads one cache line. Pieces
// come in batches, so that the slots of a whole batch are fetched from memory side by side.
import parallel
import xxh

part proofs/numbering

const short_size = 12
const batch_size = 128

// A short piece is its own key, inverted and then padded with 0s. Any other has its hash, whose
// lowest byte is made 1. UTF-8 has no 0xff or 0xfe, so neither can be mistaken for something else.
data Key { head: u64, tail: u32 }

// A free slot's head is 0.
data Slot { head: u64, tail: u32, number: u32 }

const free = Slot { head: 0, tail: 0, number: 0 }

// Pieces of UTF-8, end to end. Each runs from one bound to the next.
pub type Pieces { pub readonly bytes: List<u8>, pub readonly bounds: List<Size> }
  claim is_clean(@bytes) and @bounds.last() == @bytes.size
  claim every bound in @bounds { bound <= @bytes.size }

// Whether the bytes have no 0xfe or 0xff, as UTF-8 hasn't.
pub spec fn is_clean(bytes: [u8]) -> Bool {
  every byte in bytes { byte < 0xfe }
}

pub proof fn text_is_clean(text: [u8]) {
  require is_utf8(text)
  claim is_clean(text)
}

pub fn Pieces.new() -> Pieces {
  claim result.count() == 0

  Pieces { bytes: [], bounds: [0] }
}

pub inline fn Pieces.count(self) -> Size { @bounds.size - 1 }

// What `get` returns, for claims.
pub spec fn Pieces.text(self, number: Int) -> [u8] {
  opaque

  claim is_clean(result)

  (start, end) = (@bounds.get(number) else 0, @bounds.get(number + 1) else 0)
  if start <= end <= @bytes.size { @bytes[start..end] } else { [] }
}

pub inline fn Pieces.get(self, number: Int) -> [u8] {
  claim result == @text(number)

  @bytes[@bounds[number]..@bounds[number + 1]]
}

// Whether these begin with all of some earlier pieces.
pub spec fn Pieces.extends(self, earlier: Pieces) -> Bool {
  earlier.count() <= @count()
    and every number in 0..earlier.count() { @text(number) == earlier.text(number) }
}

// Whether a number is that of a piece which has this text.
pub spec fn Pieces.has(self, number: Int, text: [u8]) -> Bool {
  0 <= number < @count() and @text(number) == text
}

pub spec fn Pieces.are_different(self) -> Bool {
  opaque
  every j in 0..@count() {
    every i in 0..j { @text(i) != @text(j) }
  }
}

pub inline fn Pieces.push(edit self, piece: [u8]) {
  proved require is_clean(piece)
  claim @count() == (old self).count() + 1 and @extends(old self) and @text(@count() - 1) == piece

  @bytes.extend(piece)
  @bounds.push(@bytes.size)
}

pub type Numbering {
  pub readonly pieces: Pieces,
  slots: List<Slot>,  // a power of two, and at most three quarters full
  seed: u64,
  places: ProofOnly<List<Size>>,  // each piece's slot
}
  claim @pieces.are_different()
  claim is_table(@slots, @places, @pieces, @seed) and @places.size == @pieces.count()

// The seed keeps a book from being written to fill one part of the table, and changes no number.
// It has room for `expected` pieces before it has to grow.
pub fn Numbering.new(seed: u64, expected: Size) -> Numbering {
  slots = List.filled(2 << u64(expected + batch_size).bit_width(), free)
  pieces = Pieces.new()
  Numbering { pieces, slots, seed, places: proof_only([]) }
}

pub fn Numbering.into_pieces(take self) -> Pieces { take @pieces }

// Returns the number of each of the pieces. The cores look up those that have been met.
pub fn Numbering.number_all(edit self, pieces: Pieces) -> List<u32> {
  claim @pieces.extends(old @pieces) and result.size == pieces.count()
  claim every index, number in result { @pieces.has(number, pieces.text(index)) }

  var numbers = List.filled(pieces.count(), u32(0))
  bounds =
    List.filled_by(numbers.size.ceil_div(job_size) + 1, job => min(job * job_size, numbers.size))
  unmet = parallel.map_parts(edit numbers, bounds, (job, edit part) => {
    @find_all(pieces, job * job_size, edit part)
  })

  prove every job, (indexes, new_pieces) in unmet {
    are_met_or_listed(
      @pieces,
      pieces,
      job * job_size,
      numbers[bounds[job]..bounds[job + 1]],
      indexes,
    ) and are_listed(pieces, indexes, new_pieces)
  }

  for job, (indexes, new_pieces) in unmet {
    invariant every index, number in numbers {
      @pieces.has(number, pieces.text(index))
        or index / job_size >= job and unmet[index / job_size].0.has(index)
    }

    var added = List.filled(indexes.size, u32(0))
    @number(new_pieces.bytes, new_pieces.bounds, 1, edit added)
    prove every at, index in indexes { @pieces.has(added[at], pieces.text(index)) } by {
      unfold new_pieces.text(at)
      unfold piece_at(new_pieces.bytes, new_pieces.bounds, 1, at)
    }

    spec before = numbers
    for at, index in indexes {
      invariant every done in 0..at {
        indexes[done] < numbers.size
          and @pieces.has(numbers[indexes[done]], pieces.text(indexes[done]))
      }

      invariant every other, number in numbers {
        number == before[other] or @pieces.has(number, pieces.text(other))
      }

      numbers[index] = added[at]
    }
  }

  numbers
}

const job_size = 4096

// Looks up the pieces from `first` on, and returns those that are new, with their indexes.
fn Numbering.find_all(
  self,
  pieces: Pieces,
  first: Size,
  edit numbers: [u32],
) -> (List<Size>, Pieces) {
  claim are_met_or_listed(@pieces, pieces, first, numbers, result.0)
    and are_listed(pieces, result.0, result.1)

  keys = List.filled_by(numbers.size, at => {
    key_of(pieces.bytes, pieces.bounds[first + at], pieces.bounds[first + at + 1], @seed)
  })

  var indexes = List<Size>(), new_pieces = Pieces.new()
  for at, key in keys {
    invariant every done in 0..at {
      @pieces.has(numbers[done], pieces.text(first + done)) or indexes.has(first + done)
    }

    if keys.get(at + 16) is some(later) { @slots.prefetch(@home_of(later)) }
    slot = @slots[@find_slot(pieces.get(first + at), key, @home_of(key))]
    numbers[at] = slot.number
    if slot.head == 0 {
      indexes.push(first + at)
      new_pieces.push(pieces.get(first + at))
    }
  }

  (indexes, new_pieces)
}

inline fn Numbering.home_of(self, key: Key) -> Int {
  claim result == home_in(@slots.size, key, @seed)

  scatter(key, @seed) & (@slots.size - 1)
}

// The text from `edges[index * stride]` up to the edge after that one.
pub spec fn piece_at(text: [u8], edges: [Size], stride: Int, index: Int) -> [u8] {
  opaque

  claim if is_clean(text) { is_clean(result) }

  (start, end) = (edges.get(index * stride) else 0, edges.get(index * stride + 1) else 0)
  if start <= end <= text.size { text[start..end] } else { [] }
}

// Sets `numbers[i]` to that of the text from `edges[i * stride]` up to the edge after that one.
// The edges rise.
pub inline fn Numbering.number(
  edit self,
  text: [u8],
  edges: [Size],
  stride: Size,
  edit numbers: [u32],
) {
  proved require is_clean(text)
  claim @pieces.extends(old @pieces)
  claim every i, number in numbers { @pieces.has(number, piece_at(text, edges, stride, i)) }

  var batch = Batch {}
  for first in 0..numbers.size by batch_size {
    if 4 * (@pieces.count() + batch_size) > 3 * @slots.size { @grow() }
    end = min(first + batch_size, numbers.size)
    spans = edges[first * stride..(end - 1) * stride + 2]
    @number_batch(text, spans, stride, edit batch, edit numbers[first..end])
    prove every i in first..end { @pieces.has(numbers[i], piece_at(text, edges, stride, i)) } by {
      spans_have_pieces(text, edges, stride, first, end, i)
    }
  }
}

inline fn Numbering.number_batch(
  edit self,
  text: [u8],
  spans: [Size],
  stride: Size,
  edit batch: Batch,
  edit found: [u32],
) {
  proved require is_clean(text) and found.size <= batch_size
  claim @pieces.extends(old @pieces)
  claim every i, number in found { @pieces.has(number, piece_at(text, spans, stride, i)) }

  if spans[spans.size - 2] + short_size <= text.size {
    batch.load(text, spans, stride, found.size)
  } else {
    batch.sizes.fill(0)
  }

  spec loaded = batch
  batch.make_keys(@seed, @slots.size)
  prove every i in 0..found.size {
    is_whole_key(batch.key(i), piece_at(text, spans, stride, i), @seed)
  } by {
    makes_key(loaded, i, text, spans, stride, @seed)
  }

  misses = batch.try_homes(@slots, edit found)
  spec missed = batch.missed[..misses]
  prove every i, number in found {
    @pieces.has(number, piece_at(text, spans, stride, i)) or missed.has(i)
  } by {
    if not missed.has(i) {
      slot_has_piece(
        @slots,
        @places,
        @pieces,
        @seed,
        piece_at(text, spans, stride, i),
        batch.homes[i],
      )
    }
  }

  spec tried = found
  for _done, i in batch.missed[..misses] {
    invariant every k in 0.._done {
      missed[k] < found.size
        and @pieces.has(found[missed[k]], piece_at(text, spans, stride, missed[k]))
    }

    invariant every k, number in found {
      number == tried[k] or @pieces.has(number, piece_at(text, spans, stride, k))
    }

    (start, end) = (spans[Int(i) * stride], spans[Int(i) * stride + 1])
    piece = text[start..end]
    prove piece == piece_at(text, spans, stride, i) and i < found.size
    key = if batch.heads[i] == no_key.head {
      key_of(text, start, end, @seed)
    } else {
      Key { head: batch.heads[i], tail: batch.tails[i] }
    }

    found[i] = @find_or_add(piece, key, @home_of(key))
  }
}

// The steps are taken a column at a time, so that most are vector code and none has to branch.
type Batch {
  heads: [u64; batch_size] = [0; batch_size],
  tails: [u32; batch_size] = [0; batch_size],
  sizes: [Size; batch_size] = [0; batch_size],
  homes: [Size; batch_size] = [0; batch_size],
  missed: [u8; batch_size] = [0; batch_size],
}

// No slot has this, so it sends a piece the slow way.
const no_key = Key { head: 1, tail: 1 }

inline fn Batch.load(edit self, text: [u8], spans: [Size], stride: Size, count: Size) {
  require count <= batch_size
  claim every i in 0..count { @is_loaded(i, text, spans, stride) }

  for i in 0..count {
    start = spans[i * stride]
    bytes = text[start..start + short_size]
    (@heads[i], @tails[i]) = (bytes.load_le64(0), bytes.load_le32(8))
    @sizes[i] = spans[i * stride + 1] - start
  }
}

simd fn Batch.make_keys(edit self, seed: u64, slot_count: Size) {
  claim every i in 0..batch_size { @key(i) == (old self).key_made(i) }

  for i in 0..batch_size {
    size = @sizes[i]
    is_short = (size >= 1) & (size <= short_size)
    key = short_key(@heads[i], @tails[i], size)
    @heads[i] = if is_short { key.head } else { no_key.head }
    @tails[i] = if is_short { key.tail } else { no_key.tail }
    @homes[i] = scatter(key, seed) & (slot_count - 1)
  }
}

// Numbers the pieces that are in the first slot that they try, and returns how many weren't.
fn Batch.try_homes(edit self, slots: [Slot], edit numbers: [u32]) -> Size {
  require numbers.size <= batch_size
  claim result <= batch_size and @heads == old @heads and @tails == old @tails
  claim every k in 0..result { @missed[k] < numbers.size }
  claim every i, number in numbers { @is_at_home(i, slots, number) or @missed[..result].has(i) }

  for home in @homes { slots.prefetch(home) }
  var misses: Size = 0
  for i, edit number in numbers {
    invariant misses <= i and every k in 0..misses { @missed[k] < i }

    spec listed = @missed[..misses]
    slot = slots[@homes[i]]
    number = slot.number
    @missed[misses] = u8(i)
    misses += Int(((slot.head ^ @heads[i]) | u64(slot.tail ^ @tails[i])) != 0)
    prove @missed[..misses]
      == if @is_at_home(i, slots, slot.number) { listed } else { listed + [u8(i)] }
  }

  // The search for one of those may go on into the next line of the cache.
  for i in @missed[..misses] { slots.prefetch(@homes[i] + 3) }
  misses
}

// Takes the 12 bytes that begin with a short piece. For any other size the key means nothing.
inline fn short_key(head: u64, tail: u32, size: Size) -> Key {
  head_mask = if size >= 8 { u64.max_value() } else { (u64(1) << (8 * (size & 7))) - 1 }
  tail_mask = if size >= 8 { (u64(1) << (8 * (size & 7))) - 1 } else { 0 }
  Key { head: ~head & head_mask, tail: ~tail & u32.wrap(tail_mask) }
}

inline fn Key.is_whole(self) -> Bool { u8.wrap(@head) != 1 }

inline fn key_of(text: [u8], start: Size, end: Size, seed: u64) -> Key {
  claim start <= end <= text.size and result == key_for(text[start..end], seed)

  size = end - start
  if not (1 <= size <= short_size and start + short_size <= text.size) {
    return unusual_key(text[start..end], seed)
  }

  proof loads_key(text, start, size, seed)
  short_key(text.load_le64(start), text.load_le32(start + 8), size)
}

// The piece is empty or long, or too near the end of its text to be loaded with what follows.
fn unusual_key(piece: [u8], seed: u64) -> Key {
  claim result == key_for(piece, seed)

  if not (1 <= piece.size <= short_size) {
    return Key { head: (xxh.xxh64(piece, seed) <<% 8) | 1, tail: 0 }
  }

  var padded = [u8(0xff); short_size]
  padded[..piece.size].copy_from(piece)
  Key { head: ~padded.load_le64(0), tail: ~padded.load_le32(8) }
}

inline fn scatter(key: Key, seed: u64) -> Size {
  mixed = (key.head ^ seed) *% 0x9e37_79b9_7f4a_7c15
  spread = ((mixed ^ (mixed >> 32)) +% key.tail) *% 0xd6e8_feb8_6659_fd93
  Int((spread ^ (spread >> 32)) >> 8)
}

// Returns the piece's slot, or the free one that it would take.
inline fn Numbering.find_slot(self, piece: [u8], key: Key, home: Int) -> Int {
  proved require is_clean(piece)
    and key == key_for(piece, @seed)
    and home == home_in(@slots.size, key, @seed)
  claim 0 <= result < @slots.size and is_full_between(@slots, home, result)
  claim if @slots[result].head != 0 {
    @pieces.has(@slots[result].number, piece)
  } else {
    every number in 0..@pieces.count() { @pieces.text(number) != piece }
  }

  var at = home
  while @slots[at].head != 0 {
    // The slots so far are full, and none of them has the piece.
    invariant 0 <= at < @slots.size and is_full_between(@slots, home, at)
    invariant is_not_passed(@places, @pieces, piece, home, at)

    slot = @slots[at]
    proof probes(@slots, @places, @pieces, @seed, piece, at)
    if slot.head == key.head and slot.tail == key.tail {
      if key.is_whole() or @pieces.get(slot.number) == piece { return at }
    }

    at = (at + 1) & (@slots.size - 1)
  }

  proof probes(@slots, @places, @pieces, @seed, piece, at)
  at
}

inline fn Numbering.find_or_add(edit self, piece: [u8], key: Key, home: Int) -> u32 {
  proved require is_clean(piece)
    and key == key_for(piece, @seed)
    and home == home_in(@slots.size, key, @seed)
  claim @pieces.extends(old @pieces) and @pieces.has(result, piece) and @seed == old @seed

  at = @find_slot(piece, key, home)
  if @slots[at].head != 0 { return @slots[at].number }

  number = u32(@pieces.count())
  @pieces.push(piece)
  proof takes_slot(@slots, @places, @pieces, @seed, at)
  @slots[at] = Slot { head: key.head, tail: key.tail, number }
  @places = proof_only(@places + [at])
  number
}

// The earliest pieces tend to be the commonest, so they get the first choice of slots.
fn Numbering.grow(edit self) {
  claim identical(@pieces, old @pieces) and @seed == old @seed

  size = 2 * @slots.size
  @slots = []
  @slots = List.filled(size, free)
  @places = proof_only([])
  for number in 0..@pieces.count() {
    invariant @slots.size == size
      and @places.size == number
      and is_table(@slots, @places, @pieces, @seed)

    key = key_of(@pieces.bytes, @pieces.bounds[number], @pieces.bounds[number + 1], @seed)
    var at = scatter(key, @seed) & (size - 1)
    while @slots[at].head != 0 {
      proof steps_round(at, size)
      at = (at + 1) & (size - 1)
    }

    proof takes_slot(@slots, @places, @pieces, @seed, at)
    @slots[at] = Slot { head: key.head, tail: key.tail, number: u32(number) }
    @places = proof_only(@places + [at])
  }
}
