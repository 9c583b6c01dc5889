// Turns the scans' tokens into a compressed list of positions for each word.
//
// Sending each position straight to its word would miss the cache nearly every time. So the words
// are divided into a few hundred shards, and each stretch of tokens is sorted by shard where it
// lies. A shard's positions can then be gathered, sorted by word and compressed inside the cache.
import parallel
import ./chunk { Position }
import ./postings { Count }
import ./scanning { Aside, Tokens }

part proofs/sharding

// A sorted token has its word's place in the shard, above its own place in the stretch.
const place_bits = 16
const place_mask: u32 = (1 << place_bits) - 1

type Places = Int where 1 <= it <= 1 << place_bits

// Tests pass smaller limits.
pub data Limits {
  stretch_size: Places = 1 << place_bits,
  shard_words: Places = 1 << place_bits,
  least_shard_size: Size = 1 << 14,
}

const usual_shards = 256

// The words `first..end`, which have `size` positions between them.
pub data Shard { first: Size, end: Size, size: Size }

// Where each shard's tokens begin in a stretch, and where the last one's end.
type Bounds = List<u32>

data Sorted { tokens: List<u32>, stretches: List<Bounds> }

pub type Sharding {
  pub readonly shards: List<Shard>,
  counts: List<Size>,  // for each word
  routes: List<u32>,   // for each word, its shard above its place in that
  runs: List<Sorted>,
  universe: Count,
  stretch_size: Places,
}

// Takes the number of times that each word occurs.
pub fn Sharding.new(take counts: List<Size>, limits: Limits = Limits {}) -> Sharding {
  universe = counts.sum()
  most = max(universe / usual_shards, limits.least_shard_size)
  var shards = List<Shard>(), routes = List<u32>()
  routes.reserve_exact(counts.size)
  for word, count in counts {
    fits = shards.last() is some(last)
      and last.size + count <= most
      and word - last.first < limits.shard_words
    if not fits { shards.push(Shard { first: word, end: word, size: 0 }) }

    edit shard = shards[shards.size - 1]
    routes.push(u32(((shards.size - 1) << place_bits) | (word - shard.first)))
    shard.end += 1
    shard.size += count
  }

  Sharding { shards, counts, routes, runs: [], universe, stretch_size: limits.stretch_size }
}

// Adds the next scan's tokens, given the word of each of its spellings.
pub fn Sharding.add(edit self, take tokens: Tokens, take words: List<u32>) {
  for edit word in words { word = @routes[word] }
  Tokens { packed, aside } = take tokens
  var sorted = packed
  (size, shard_count) = (@stretch_size, @shards.size)
  bounds = List.filled_by(sorted.size.ceil_div(size) + 1, index => min(index * size, sorted.size))
  stretches = parallel.map_parts(edit sorted, bounds, (index, edit stretch) => {
    sort_stretch(edit stretch, index * size, aside, words, shard_count)
  })

  @runs.push(Sorted { tokens: sorted, stretches })
}

simd fn sort_stretch(
  edit tokens: [u32],
  first: Size,
  aside: [Aside],
  routes: [u32],
  shard_count: Size,
) -> Bounds {
  spec wanted = routes_of(old tokens, first, aside, routes)
  proved require tokens.size <= 1 << place_bits
  claim is_sorted_by_shard(tokens, result, wanted, shard_count)

  // Each shard's end begins at its start, and advances as it's filled.
  var ends = List.filled(shard_count + 2, u32(0)), routed = List.filled(tokens.size, u32(0))
  spec all = by_shard(wanted, wanted.size)
  for index, packed in tokens {
    invariant routed.size == tokens.size
      and ends.size == shard_count + 2
      and ends[0] == 0
      and ends[1] == 0
    invariant every i in 0..index {
      routed[i] == wanted[i] and wanted[i] >> place_bits < shard_count
    }

    invariant every shard in 2..ends.size {
      ends[shard] == bucket(by_shard(wanted, index), shard - 2).size
    }

    scanning.fetch_ahead(tokens, index, routes)
    route = routes[scanning.unpack(packed, first + index, aside).spelling]
    prove route == wanted[index]
    routed[index] = route
    ends[Int(route >> place_bits) + 2] += 1
    proof buckets_grow(by_shard(wanted, index), sorted_entry(route, index))
  }

  for shard in 2..ends.size {
    invariant ends.size == shard_count + 2 and ends[0] == 0 and ends[1] == 0
    invariant every k in 2..shard { ends[k] == ends[k - 1] + bucket(all, k - 2).size }
    invariant every k in shard..ends.size { ends[k] == bucket(all, k - 2).size }

    ends[shard] += ends[shard - 1]
  }

  spec starts = ends[1..]
  proof nothing_is_dealt(tokens, starts, ends[1..shard_count + 1])
  for index, route in routed {
    invariant ends.size == shard_count + 2 and ends[0] == 0
    invariant is_dealt(tokens, starts, ends[1..shard_count + 1], by_shard(wanted, index))

    spec (slots, was) = (tokens, ends[1..shard_count + 1])
    edit end = ends[Int(route >> place_bits) + 1]
    tokens[end] = (route <<% place_bits) | u32.wrap(index)
    end += 1
    proof {
      token_has_both(route, index)
      deals_one(
        slots,
        was,
        tokens,
        ends[1..shard_count + 1],
        starts,
        by_shard(wanted, index),
        sorted_entry(route, index),
      )
    }
  }

  proof all_are_dealt(tokens, starts, ends[1..shard_count + 1], all)
  prove ends[..shard_count + 1] == starts by {
    prove every k in 1..=shard_count { ends[k] == starts[k] } by {
      prove ends[1..shard_count + 1][k - 1] == starts[k]
    }
  }

  ends.truncate(shard_count + 1)
  ends
}

// A shard has only a little of each stretch, so the processor wouldn't fetch it ahead by itself.
const stretches_ahead = 2
const most_prefetched: u32 = 512
const tokens_in_line = 16

// The lists of some words, end to end, and the size of each.
pub data Lists { bytes: List<u8>, sizes: List<Size> }

// Compresses one shard's lists, once every scan has been added.
pub fn Sharding.encode(self, number: Size) -> Lists {
  shard = @shards[number]
  counts = @counts[shard.first..shard.end]
  var ends = List<Size>(), start: Size = 0
  for count in counts {
    ends.push(start)
    start += count
  }

  var positions = List<Position>.filled(shard.size, 0), before: Size = 0
  for run in @runs {
    for index, bounds in run.stretches {
      first = index * @stretch_size
      if run.stretches.get(index + stretches_ahead) is some(later) {
        later_first = first + stretches_ahead * @stretch_size
        end = min(later[number + 1], later[number] + most_prefetched)
        for at in later[number]..end by tokens_in_line { run.tokens.prefetch(later_first + at) }
      }

      tokens = run.tokens[first + bounds[number]..first + bounds[number + 1]]
      gather(tokens, before + first, edit ends, edit positions)
    }

    before += run.tokens.size
  }

  var lists = Lists { bytes: [], sizes: [] }, next: Size = 0
  lists.bytes.reserve(2 * shard.size)
  for index, count in counts {
    if ends[index] != next + count { panic("a word's tokens weren't counted right") }
    size_before = lists.bytes.size
    postings.append(edit lists.bytes, positions[next..next + count], @universe)
    lists.sizes.push(lists.bytes.size - size_before)
    next += count
  }

  lists
}

fn gather(tokens: [u32], base: Position, edit ends: [Size], edit positions: [Position]) {
  if ends.size == 1 {
    edit own = positions[ends[0]..ends[0] + tokens.size]
    for index, token in tokens { own[index] = base + (token & place_mask) }
    ends[0] += tokens.size
    return
  }

  for token in tokens {
    edit end = ends[token >> place_bits]
    positions[end] = base + (token & place_mask)
    end += 1
  }
}
