// What the keys and the hash table in numbering.stet hold, and lemmas about them.
part of numbering

spec fn padded_byte(piece: [u8], at: Int) -> u8 { piece.get(at) else 0xff }

// Four bytes of a piece that's padded with 0xff, inverted.
spec fn quarter(piece: [u8], at: Int) -> u32 {
  ~(u32(padded_byte(piece, at))
    | (u32(padded_byte(piece, at + 1)) <<% 8)
    | (u32(padded_byte(piece, at + 2)) <<% 16)
    | (u32(padded_byte(piece, at + 3)) <<% 24))
}

spec fn key_for(piece: [u8], seed: u64) -> Key {
  opaque

  if piece.size > Size.max_items() { return Key { head: 1, tail: 0 } }
  if not (1 <= piece.size <= short_size) {
    return Key { head: (xxh.xxh64(piece, seed) <<% 8) | 1, tail: 0 }
  }

  Key { head: u64(quarter(piece, 0)) | (u64(quarter(piece, 4)) <<% 32), tail: quarter(piece, 8) }
}

proof fn loads_key(text: [u8], start: Int, size: Int, seed: u64) {
  spec piece = text[start..start + size]

  require 0 <= start, 1 <= size <= short_size, start + short_size <= text.size

  claim key_for(piece, seed) == short_key(text.load_le64(start), text.load_le32(start + 8), size)
}

// No key is taken for a free slot's or for `no_key`, and a whole one is just one piece's.
proof fn keys_tell_apart(one: [u8], other: [u8], seed: u64) {
  spec key = key_for(one, seed)

  require is_clean(one), is_clean(other)

  claim key.head != 0 and key != no_key
  claim if key.is_whole() and key == key_for(other, seed) { one == other }

  prove key.is_whole() == (1 <= one.size <= short_size)
  prove key_for(other, seed).is_whole() == (1 <= other.size <= short_size)
  if key.is_whole() and key == key_for(other, seed) {
    prove every i in 0..short_size { padded_byte(one, i) == padded_byte(other, i) }
  }
}

spec fn home_in(size: Int, key: Key, seed: u64) -> Int {
  opaque
  scatter(key, seed) & (size - 1)
}

// Whether a search that goes round from one slot to another passes this one on the way.
spec fn is_between(from: Int, at: Int, to: Int) -> Bool {
  if from <= to { from <= at < to } else { from <= at or at < to }
}

spec fn is_full_between(slots: [Slot], from: Int, to: Int) -> Bool {
  every at, slot in slots { slot.head != 0 or not is_between(from, at, to) }
}

// Whether the table has just the first pieces, at these places, where a search from home finds
// each.
spec fn is_table(slots: [Slot], places: [Size], pieces: Pieces, seed: u64) -> Bool {
  opaque

  1 <= slots.size <= Size.max_items()
    and slots.size & (slots.size - 1) == 0
    and places.size <= pieces.count()
    and (every at, slot in slots { slot.head == 0 or places.get(slot.number) == at })
    and every number, place in places {
      key = key_for(pieces.text(number), seed)
      slots.get(place) is some(slot)
        and (slot.head, slot.tail, slot.number) == (key.head, key.tail, number)
        and is_full_between(slots, home_in(slots.size, key, seed), place)
    }
}

// Whether a search that has got to `at` has yet to pass the piece, if the table has it.
spec fn is_not_passed(places: [Size], pieces: Pieces, piece: [u8], home: Int, at: Int) -> Bool {
  every number, place in places {
    pieces.text(number) != piece or not is_between(home, place, at)
  }
}

proof fn steps_round(at: Int, size: Int) {
  require 0 <= at < size <= Size.max_items(), size & (size - 1) == 0
  claim (at + 1) & (size - 1) == if at + 1 == size { 0 } else { at + 1 } by bits
}

// A slot that has a piece's whole key has that piece.
proof fn slot_has_piece(
  slots: [Slot],
  places: [Size],
  pieces: Pieces,
  seed: u64,
  piece: [u8],
  at: Int,
) {
  spec (slot, key) = (slots[at], key_for(piece, seed))

  require is_table(slots, places, pieces, seed), 0 <= at < slots.size, is_clean(piece)

  claim key.head != 0 and (slot.head, slot.tail) != (no_key.head, no_key.tail)
  claim slot.head == 0 or slot.number < pieces.count()
  claim if (slot.head, slot.tail) == (key.head, key.tail) and key.is_whole() {
    pieces.has(slot.number, piece)
  }

  keys_tell_apart(pieces.text(slot.number), piece, seed)
}

// What a search learns from one slot.
proof fn probes(slots: [Slot], places: [Size], pieces: Pieces, seed: u64, piece: [u8], at: Int) {
  spec (slot, key) = (slots[at], key_for(piece, seed))
  spec home = home_in(slots.size, key, seed)
  spec next = (at + 1) & (slots.size - 1)
  spec has_key = (slot.head, slot.tail) == (key.head, key.tail)

  require is_table(slots, places, pieces, seed), places.size == pieces.count(), is_clean(piece)
  require 0 <= at < slots.size, is_not_passed(places, pieces, piece, home, at)

  claim next == (if at + 1 == slots.size { 0 } else { at + 1 })
    and (slot.head == 0 or slot.number < pieces.count())
  claim if has_key and key.is_whole() { pieces.has(slot.number, piece) }
  claim if slot.head == 0 {
    every number in 0..pieces.count() { pieces.text(number) != piece }
  }

  claim if slot.head != 0 and not (has_key and pieces.text(slot.number) == piece) {
    is_not_passed(places, pieces, piece, home, next)
  }

  slot_has_piece(slots, places, pieces, seed, piece, at)
}

proof fn takes_slot(slots: [Slot], places: [Size], pieces: Pieces, seed: u64, at: Size) {
  spec key = key_for(pieces.text(places.size), seed)

  require is_table(slots, places, pieces, seed), places.size < pieces.count(), at < slots.size
  require slots[at].head == 0, is_full_between(slots, home_in(slots.size, key, seed), at)

  claim if places.size <= u32.max_value() {
    slot = Slot { head: key.head, tail: key.tail, number: u32(places.size) }
    is_table(slots.with_item_at(at, slot), places + [at], pieces, seed)
  }

  if places.size > u32.max_value() { return }
  prove every number, place in places { place != at } by {
    keys_tell_apart(pieces.text(number), [], seed)
  }
}

// Whether each of the pieces from `first` on has its number among those met, or its index is
// listed.
spec fn are_met_or_listed(
  met: Pieces,
  pieces: Pieces,
  first: Int,
  numbers: [u32],
  indexes: [Size],
) -> Bool {
  every at, number in numbers {
    met.has(number, pieces.text(first + at)) or indexes.has(first + at)
  }
}

spec fn are_listed(pieces: Pieces, indexes: [Size], listed: Pieces) -> Bool {
  listed.count() == indexes.size
    and every at, index in indexes { listed.text(at) == pieces.text(index) }
}

proof fn spans_have_pieces(text: [u8], edges: [Size], stride: Size, first: Int, end: Int, i: Int) {
  spec spans = edges[first * stride..(end - 1) * stride + 2]

  require 0 <= first <= i < end, (end - 1) * stride + 2 <= edges.size

  claim piece_at(text, spans, stride, i - first) == piece_at(text, edges, stride, i)
}

spec fn Batch.key(self, i: Int) -> Key {
  Key { head: @heads.get(i) else 0, tail: @tails.get(i) else 0 }
}

// Whether a lane has no size, or has a piece's size and the bytes that begin with it.
spec fn Batch.is_loaded(self, i: Int, text: [u8], spans: [Size], stride: Int) -> Bool {
  (start, end) = (spans.get(i * stride) else 0, spans.get(i * stride + 1) else 0)
  @sizes.get(i) == 0
    or @sizes.get(i) == end - start
      and start + short_size <= text.size
      and @key(i) == Key { head: text.load_le64(start), tail: text.load_le32(start + 8) }
}

spec fn Batch.key_made(self, i: Int) -> Key {
  size = @sizes.get(i) else 0
  if 1 <= size <= short_size { short_key(@key(i).head, @key(i).tail, size) } else { no_key }
}

spec fn is_whole_key(key: Key, piece: [u8], seed: u64) -> Bool {
  key == no_key or key == key_for(piece, seed) and key.is_whole()
}

proof fn makes_key(batch: Batch, i: Int, text: [u8], spans: [Size], stride: Size, seed: u64) {
  spec piece = piece_at(text, spans, stride, i)

  require 0 <= i < batch_size, batch.is_loaded(i, text, spans, stride), is_clean(text)

  claim is_whole_key(batch.key_made(i), piece, seed)

  if 1 <= batch.sizes[i] <= short_size {
    loads_key(text, spans.get(i * stride) else 0, batch.sizes[i], seed)
  }
}

// Whether the first slot that a lane tries has its key, and this number.
spec fn Batch.is_at_home(self, i: Int, slots: [Slot], number: u32) -> Bool {
  slots.get(@homes.get(i) else -1) == Slot { head: @key(i).head, tail: @key(i).tail, number }
}
