// Chooses where to cut a list into chunks, so that each suits the density around it.
//
// It's a shortest path, in which the possible cuts are the nodes and a chunk's bits are the length
// of its edge. Cuts only fall on a grid, which makes the search linear in the list's size, and it
// finds the smallest partition among those.
import masks
import ./chunk { Frame, Position }

const grid = 16

// A chunk that ends at a cut may begin at any of this many before it.
const reach = chunk.max_size / grid

// Below this position, every span and every total of bits fits in a 32-bit lane.
const narrow_limit = 1 << 29
const unreachable_bits: i32 = 3 << 29

// Returns where each chunk ends. The positions must rise, and each chunk also costs `entry_bits`
// in the skip table.
pub fn chunk_ends(positions: [Position], entry_bits: u8) -> List<Size> {
  if positions.size > 2 * grid and positions[positions.size - 1] < narrow_limit {
    narrow_chunk_ends(positions, entry_bits)
  } else {
    plain_chunk_ends(positions, entry_bits)
  }
}

fn plain_chunk_ends(positions: [Position], entry_bits: u8) -> List<Size> {
  cuts = positions.size.ceil_div(grid)

  // These have the fewest bits for all that's before a cut, and the cut before it on that path.
  var fewest_bits = List.filled(cuts + 1, 0), previous = List.filled(cuts + 1, 0)
  for cut in 1..=cuts {
    end = min(cut * grid, positions.size)
    var best = Int.max_value()
    for earlier in max(cut - reach, 0)..cut {
      total = fewest_bits[earlier] + frame(positions, earlier * grid, end).bit_size()
      if total < best { (best, previous[cut]) = (total, earlier) }
    }

    fewest_bits[cut] = best + entry_bits
  }

  trace_back(positions.size, cut => previous[cut])
}

// Chooses the same cuts, but tries all the chunks that end at a cut at once, one in each lane.
simd fn narrow_chunk_ends(positions: [Position], entry_bits: u8) -> List<Size> {
  cuts = positions.size.ceil_div(grid)

  // These begin with `reach` cuts that don't exist, so that the first real ones fill the lanes too.
  var fewest_bits = List.filled(reach + cuts + 1, unreachable_bits)
  var bases = List.filled(reach + cuts, i32(0)), strides = List.filled(cuts + 1, u8(0))
  fewest_bits[reach] = 0
  for cut in 1..cuts { bases[reach + cut] = i32(positions[cut * grid - 1] + 1) }

  for cut in 1..=cuts {
    end = min(cut * grid, positions.size)
    last = i32(positions[end - 1])
    most_stored = i32(end - 1 - (cut - reach) * grid)
    (bits_before, starts) = (fewest_bits[cut..cut + reach], bases[cut..cut + reach])

    var totals = [i32(0); reach], best = i32.max_value()
    for lane in 0..reach {
      size = chunk.narrow_bit_size(last -% starts[lane], most_stored -% i32(lane * grid))
      totals[lane] = bits_before[lane] +% size
    }

    for total in totals { best = min(best, total) }
    strides[cut] = u8(reach - masks.bitmask_x32(lane => totals[lane] == best).trailing_zeros())
    fewest_bits[reach + cut] = best + entry_bits
  }

  trace_back(positions.size, cut => cut - strides[cut])
}

inline fn trace_back(size: Size, cut_before: fn(Int) -> Int) -> List<Size> {
  var ends = List<Size>(), cut = size.ceil_div(grid)
  while cut > 0 {
    ends.push(min(cut * grid, size))
    cut = cut_before(cut)
  }

  ends.reverse()
  ends
}

// Returns the frame of the chunk that holds `positions[start..end]`.
pub inline fn frame(positions: [Position], start: Size, end: Size) -> Frame {
  base = if start == 0 { 0 } else { positions[start - 1] + 1 }
  Frame { base, last: positions[end - 1], size: end - start }
}
