// Lemmas for the claims in postings.stet.
part of postings

// A chunk begins where the one before it ends.
proof fn places_adjoin(body: [u8], table: Table, index: Int) {
  claim if place_of(body, table, index) is some(place) {
    0 <= index < table.chunks
      and place.frame.last < table.universe
      and place.frame.last == last_in(body, table, index)
      and (index > 0 or place.rank == 0 and place.frame.base == 0)
  }

  claim if place_of(body, table, index) is some(place)
      and place_of(body, table, index - 1) is some(earlier) {
    place.rank == earlier.rank + earlier.frame.size and place.frame.base == earlier.frame.last + 1
  }
}

// Returns what `place_of` does, for a chunk that's known to be there.
spec fn known_place(body: [u8], table: Table, index: Int) -> Place {
  place_of(body, table, index)
    else Place { rank: 0, start: 0, frame: Frame { base: 0, last: 0, size: 1 } }
}

proof fn chunk_has_its_share(body: [u8], table: Table, positions: [Int], index: Int) {
  spec place = known_place(body, table, index)
  spec end = place.rank + place.frame.size

  require has_positions(body, table, positions), 0 <= index < table.chunks

  claim is_rising(positions)
    and positions.size == table.count
    and place_of(body, table, index) == place
  claim end <= positions.size and (index < table.chunks - 1 or end == positions.size)
  claim chunk.has_its_marks(body, place.start, place.frame)
  claim every i in 0..place.frame.size {
    chunk.position_at(body, place.start, place.frame, i) == positions[place.rank + i]
  }

  claim positions[end - 1] == place.frame.last

  unfold has_chunk(body, table, index, positions)
}

proof fn unpacks_to(body: [u8], table: Table, positions: [Int], chunks: Int) {
  spec place = known_place(body, table, chunks - 1)
  spec end = place.rank + place.frame.size

  require has_positions(body, table, positions), 1 <= chunks <= table.chunks
  decreases chunks

  claim end <= positions.size and unpacked(body, table, chunks) == positions[..end]
  claim if chunks == table.chunks { unpacked(body, table, chunks) == positions }

  chunk_has_its_share(body, table, positions, chunks - 1)
  places_adjoin(body, table, chunks - 1)
  if chunks > 1 { unpacks_to(body, table, positions, chunks - 1) }
}

proof fn chunk_is_sound(body: [u8], table: Table, positions: [Int], index: Int) {
  spec place = known_place(body, table, index)

  require has_positions(body, table, positions), 0 <= index < table.chunks

  claim place_of(body, table, index) == place and chunk.is_sound(body, place.start, place.frame)
  claim place.frame.last == last_in(body, table, index)
  claim if index == 0 { place.frame.base == 0 }
  claim if place.rank > 0 {
    place.rank <= positions.size and positions[place.rank - 1] == place.frame.base - 1
  }

  chunk_has_its_share(body, table, positions, index)
  places_adjoin(body, table, index)
  if index > 0 { chunk_has_its_share(body, table, positions, index - 1) }
}

proof fn is_at_rank(
  body: [u8],
  table: Table,
  positions: [Int],
  index: Int,
  rank: Int,
  reader: chunk.Reader,
) {
  require has_positions(body, table, positions), is_in_chunk(body, table, index, rank, reader)
  claim is_rising(positions) and 0 <= rank <= rank + reader.index < positions.size
  claim reader.position == positions[rank + reader.index]
  claim reader.position == chunk.position_at(body, reader.start, reader.frame, reader.index)
  claim reader.is_in_step(body) and reader.frame.last == last_in(body, table, index)

  chunk_has_its_share(body, table, positions, index)
}

// A reader that skipped nothing in its chunk skipped nothing in the list.
proof fn lands_first(
  body: [u8],
  table: Table,
  positions: [Int],
  index: Int,
  rank: Int,
  reader: chunk.Reader,
  target: Int,
) {
  require has_positions(body, table, positions), is_in_chunk(body, table, index, rank, reader)
  require reader.skipped_nothing(body, target), reader.index > 0 or reader.frame.base <= target
  claim positions.has(reader.position) and has_none_in(positions, target, reader.position)

  chunk_has_its_share(body, table, positions, index)
  chunk_is_sound(body, table, positions, index)
}

proof fn ends_with_last_chunk(body: [u8], table: Table, positions: [Int]) {
  spec last = last_in(body, table, table.chunks - 1)

  require has_positions(body, table, positions)

  claim is_rising(positions) and positions.size == table.count and positions.last() == last
  claim last < table.universe and has_none_in(positions, last + 1, finished)
}

proof fn rank_counts(positions: [Int], rank: Int, limit: Int) {
  require is_rising(positions), 0 <= rank <= positions.size
  require rank == 0 or positions[rank - 1] < limit,
    rank == positions.size or limit <= positions[rank]
  decreases limit
  claim count_below(positions, limit) == rank

  if limit <= 0 { return }
  if rank > 0 and positions[rank - 1] == limit - 1 {
    rank_counts(positions, rank - 1, limit - 1)
  } else {
    rank_counts(positions, rank, limit - 1)
  }
}

proof fn all_are_counted(body: [u8], table: Table, positions: [Int]) {
  require has_positions(body, table, positions)
  claim count_below(positions, finished) == table.count

  rank_counts(positions, positions.size, finished)
}

pub proof fn stays_on_shelf(bytes: [u8], universe: Count) {
  require is_sound(bytes, universe)
  claim every position in positions_in(bytes, universe) { position < universe }
}

// A list that has as many positions as the shelf has words has them all.
pub proof fn has_all_if_full(bytes: [u8], universe: Count) {
  spec positions = positions_in(bytes, universe)

  require is_sound(bytes, universe), count_below(positions, finished) == universe

  claim every position in 0..universe { positions.has(position) }

  stays_on_shelf(bytes, universe)
  gaps_are_missed(positions, universe, finished)
}

proof fn gaps_are_missed(positions: [Int], universe: Int, limit: Int) {
  spec end = min(limit, universe)

  require 0 <= end, every position in positions { position < universe }
  decreases limit

  claim count_below(positions, limit) <= end
  claim count_below(positions, limit) < end or every position in 0..end { positions.has(position) }

  if limit > 0 { gaps_are_missed(positions, universe, limit - 1) }
}
