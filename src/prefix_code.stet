// Huffman codes, which are written and read lowest bit first.
import ./chunk { Damaged }

// A decoder's table has an entry for each string of this many bits.
pub const max_length = 13

pub type Length = Int where 1 <= it <= max_length

// Returns the length of each symbol's code, given how often each is used.
pub fn lengths(counts: [Size]) -> List<Length> {
  require counts.size <= 1 << max_length

  // Treating the rarest symbols as less rare shortens the longest codes, until all are alike.
  var least = max(counts.sum() >> max_length, 1)
  loop {
    found = depths(counts.map(count => max(count, least)))
    if found.all(depth => depth <= max_length) { return found.map(depth => Length(max(depth, 1))) }
    least += least / 2 + 1
  }
}

// Builds Huffman's tree from two queues: the leaves in order, and the joins, which are made in
// order.
fn depths(weights: [Int]) -> List<Int> {
  leaves = weights.size
  order = weights.sorted_indexes((a, b) => a < b)
  var nodes = order.map(symbol => weights[symbol]), parents = List.filled(max(2 * leaves - 1, 0), 0)
  var next_leaf = 0, next_join = leaves
  while nodes.size < parents.size {
    var total = 0
    for _ in 0..2 {
      is_leaf =
        next_leaf < leaves and (next_join == nodes.size or nodes[next_leaf] <= nodes[next_join])
      edit lightest = if is_leaf { next_leaf } else { next_join }
      total += nodes[lightest]
      parents[lightest] = nodes.size
      lightest += 1
    }

    nodes.push(total)
  }

  var node_depths = List.filled(nodes.size, 0), found = List.filled(leaves, 0)
  for node in reverse 0..nodes.size - 1 { node_depths[node] = node_depths[parents[node]] + 1 }
  for leaf, symbol in order { found[symbol] = node_depths[leaf] }
  found
}

// Returns each symbol's code. Shorter ones come first, so the lengths are all that has to be saved.
pub fn codes(code_lengths: [Length]) -> List<u16> fails Damaged {
  // These count in units of the longest code.
  var next = [0; max_length + 2]
  for length in code_lengths { next[length + 1] += 1 << (max_length - length) }
  for length in 1..next.size { next[length] += next[length - 1] }
  if next[max_length + 1] > 1 << max_length { fail Damaged {} }

  code_lengths.map(length => {
    code = u16(next[length]).reverse_bits() >> (16 - max_length)
    next[length] += 1 << (max_length - length)
    code
  })
}
