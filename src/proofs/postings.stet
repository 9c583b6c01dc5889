// Lemmas for the claims in postings.stet.
part of postings

// A chunk begins where the one before it ends.
proof fn places_adjoin(body: [u8], table: Table, index: Int) {
  claim if place_of(body, table, index) is some(place) {
    0 <= index < table.chunks
      and place.frame.last < table.universe
      and place.frame.last == bits.get(body, table.last_at(index), table.last_width)
      and (index > 0 or place.rank == 0 and place.frame.base == 0)
  }

  claim if place_of(body, table, index) is some(place)
      and place_of(body, table, index - 1) is some(earlier) {
    place.rank == earlier.rank + earlier.frame.size and place.frame.base == earlier.frame.last + 1
  }

  unfold place_of(body, table, index)
  unfold place_of(body, table, index - 1)
}

// Returns what `place_of` does, for a chunk that's known to be there.
spec fn known_place(body: [u8], table: Table, index: Int) -> Place {
  place_of(body, table, index)
    else Place { rank: 0, start: 0, frame: Frame { base: 0, last: 0, size: 1 } }
}

proof fn chunk_has_its_share(body: [u8], table: Table, positions: [Int], index: Int) {
  spec place = known_place(body, table, index)
  spec end = place.rank + place.frame.size

  require has_positions(body, table, positions), 0 <= index < table.chunks

  claim is_rising(positions)
    and positions.size == table.count
    and place_of(body, table, index) == place
  claim end <= positions.size and (index < table.chunks - 1 or end == positions.size)
  claim chunk.has_its_marks(body, place.start, place.frame)
  claim every i in 0..place.frame.size {
    chunk.position_at(body, place.start, place.frame, i) == positions[place.rank + i]
  }

  claim positions[end - 1] == place.frame.last

  unfold has_positions(body, table, positions)
  unfold has_chunk(body, table, index, positions)
  prove place_of(body, table, index) == place and end <= positions.size
  share = positions[place.rank..end]
  prove chunk.decodes_to(body, place.start, place.frame, share)
  prove every i in 0..place.frame.size { share[i] == positions[place.rank + i] }
  unfold chunk.position_at(body, place.start, place.frame, place.frame.size - 1)
}

proof fn unpacks_to(body: [u8], table: Table, positions: [Int], chunks: Int) {
  spec place = known_place(body, table, chunks - 1)
  spec end = place.rank + place.frame.size

  require has_positions(body, table, positions), 1 <= chunks <= table.chunks
  decreases chunks

  claim end <= positions.size and unpacked(body, table, chunks) == positions[..end]
  claim if chunks == table.chunks { unpacked(body, table, chunks) == positions }

  chunk_has_its_share(body, table, positions, chunks - 1)
  places_adjoin(body, table, chunks - 1)
  if chunks > 1 {
    chunk_has_its_share(body, table, positions, chunks - 2)
    unpacks_to(body, table, positions, chunks - 1)
  }

  prove unpacked(body, table, chunks - 1) == positions[..place.rank]
  prove range_list(0, place.frame.size)
      .map(i => chunk.position_at(body, place.start, place.frame, i))
    == positions[place.rank..end]
}
