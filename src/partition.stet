// Chooses where to cut a list into chunks, so that each suits the density around it.
//
// It's a shortest path, in which the possible cuts are the nodes and a chunk's bits are the length
// of its edge. Cuts only fall on a grid, which makes the search linear in the list's size, and it
// finds the smallest partition among those.
import ./chunk { Frame, Position }

const grid = 16

// Returns where each chunk ends. The positions must rise, and each chunk also costs `entry_bits`
// in the skip table.
pub fn chunk_ends(positions: [Position], entry_bits: u8) -> List<Size> {
  cuts = positions.size.ceil_div(grid)

  // These have the fewest bits for all that's before a cut, and the cut before it on that path.
  var fewest_bits = List.filled(cuts + 1, 0), previous = List.filled(cuts + 1, 0)
  for cut in 1..=cuts {
    end = min(cut * grid, positions.size)
    var best = Int.max_value()
    for earlier in max(cut - chunk.max_size / grid, 0)..cut {
      total = fewest_bits[earlier] + frame(positions, earlier * grid, end).bit_size()
      if total < best { (best, previous[cut]) = (total, earlier) }
    }

    fewest_bits[cut] = best + entry_bits
  }

  var ends = List<Size>(), cut = cuts
  while cut > 0 {
    ends.push(min(cut * grid, positions.size))
    cut = previous[cut]
  }

  ends.reverse()
  ends
}

// Returns the frame of the chunk that holds `positions[start..end]`.
pub inline fn frame(positions: [Position], start: Size, end: Size) -> Frame {
  base = if start == 0 { 0 } else { positions[start - 1] + 1 }
  Frame { base, last: positions[end - 1], size: end - start }
}
