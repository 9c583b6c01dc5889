// Turns the scans' tokens into a compressed list of positions for each word.
//
// Sending each position straight to its word would miss the cache nearly every time. So the words
// are divided into a few hundred shards, and each stretch of tokens is sorted by shard where it
// lies. A shard's positions can then be gathered, sorted by word and compressed inside the cache.
import parallel
import ./chunk { Position }
import ./postings { Count }
import ./scanning { Aside, Tokens }

part proofs/sharding

// A sorted token has its word's place in the shard, above its own place in the stretch.
const place_bits = 16
const place_mask: u32 = (1 << place_bits) - 1

type Places = Int where 1 <= it <= 1 << place_bits

// Tests pass smaller limits.
pub data Limits {
  stretch_size: Places = 1 << place_bits,
  shard_words: Places = 1 << place_bits,
  least_shard_size: Size = 1 << 14,
}

const usual_shards = 256

// The words `first..end`, which have `size` positions between them.
pub data Shard { first: Size, end: Size, size: Size }

// Where each shard's tokens begin in a stretch, and where the last one's end.
type Bounds = List<u32>

// One scan's tokens. For proofs, it keeps the route that each had before they were sorted.
data Sorted { tokens: List<u32>, stretches: List<Bounds>, routes: ProofOnly<List<u32>> }

pub type Sharding {
  pub readonly shards: List<Shard>,
  counts: List<Size>,  // for each word
  routes: List<u32>,   // for each word, its shard above its place in that
  runs: List<Sorted>,
  pub readonly universe: Count,
  stretch_size: Places,
  pub readonly words: ProofOnly<List<u32>>,  // the word at each position that has been added
}
  claim leads_to_shards(@routes, @shards)
  claim every run in @runs { run.is_sorted(@stretch_size, @shards.size) }
  claim have_words(@runs, @routes, @words)

// The word of each of the tokens, given that of each spelling.
pub spec fn words_of(tokens: Tokens, words: [u32]) -> [u32] {
  looked_up(tokens.packed, 0, tokens.aside, words)
}

// The positions below `end` that have a word.
pub spec fn places_of(word: Int, words: [u32], end: Int) -> [Int] {
  decreases end

  if not (0 < end <= words.size) { return [] }
  places_of(word, words, end - 1) + if words[end - 1] == word { [end - 1] } else { [] }
}

// Takes the number of times that each word occurs.
pub fn Sharding.new(take counts: List<Size>, limits: Limits = Limits {}) -> Sharding {
  claim result.words.is_empty()

  universe = counts.sum()
  most = max(universe / usual_shards, limits.least_shard_size)
  var shards = List<Shard>(), routes = List<u32>()
  routes.reserve_exact(counts.size)
  for word, count in counts {
    invariant routes.size == word and (shards.last()?.end else 0) == word
    invariant every shard in shards { shard.first <= shard.end <= word }

    fits = shards.last() is some(last)
      and last.size + count <= most
      and word - last.first < limits.shard_words
    if not fits { shards.push(Shard { first: word, end: word, size: 0 }) }

    edit shard = shards[shards.size - 1]
    routes.push(u32(((shards.size - 1) << place_bits) | (word - shard.first)))
    shard.end += 1
    shard.size += count
  }

  Sharding {
    shards,
    counts,
    routes,
    runs: [],
    universe,
    stretch_size: limits.stretch_size,
    words: proof_only([]),
  }
}

// Adds the next scan's tokens, given the word of each of its spellings.
pub fn Sharding.add(edit self, take tokens: Tokens, take words: List<u32>) {
  claim @words == old @words + words_of(tokens, words)
  claim @shards == old @shards and @universe == old @universe

  spec (added, plain) = (words_of(tokens, words), words)
  for edit word in words { word = @routes[word] }
  prove words.size == plain.size and every i, word in plain { @routes.get(word) == words[i] }
  Tokens { packed, aside } = take tokens
  var sorted = packed
  spec unsorted = sorted
  (size, shard_count) = (@stretch_size, @shards.size)
  bounds = List.filled_by(sorted.size.ceil_div(size) + 1, index => min(index * size, sorted.size))
  stretches = parallel.map_parts(edit sorted, bounds, (index, edit stretch) => {
    sort_stretch(edit stretch, index * size, aside, words, shard_count)
  })

  prove sorted.size == unsorted.size and stretches.size == sorted.size.ceil_div(size)
  prove every index in 0..stretches.size {
    is_sorted_by_shard(
      sorted[bounds[index]..bounds[index + 1]],
      stretches[index],
      looked_up(unsorted[bounds[index]..bounds[index + 1]], index * size, aside, words),
      shard_count,
    )
  }

  spec routes = looked_up(unsorted, 0, aside, words)
  run = Sorted { tokens: sorted, stretches, routes: proof_only(routes) }
  prove every index in 0..run.stretches.size { run.has_sorted(index, size, shard_count) } by {
    stretch_has_routes(unsorted, aside, words, index, size)
  }

  prove run.is_sorted(size, shard_count)
  prove every index in 0..run.stretches.size {
    are_in_table(unsorted[bounds[index]..bounds[index + 1]], index * size, aside, words)
  }

  prove every i, route in routes { @routes.get(added[i]) == route } by {
    prove 0 <= i / size < run.stretches.size
      and bounds[i / size] == i - i % size
      and i < bounds[i / size + 1]
    prove unsorted[bounds[i / size]..bounds[i / size + 1]][i % size] == unsorted[i]
    prove scanning.unpacked(unsorted[i], i, aside).spelling < words.size
  }

  proof run_adds_words(@runs, @routes, @words, run, added)
  @runs.push(run)
  @words = proof_only(@words + added)
}

simd fn sort_stretch(
  edit tokens: [u32],
  first: Size,
  aside: [Aside],
  routes: [u32],
  shard_count: Size,
) -> Bounds {
  spec wanted = looked_up(old tokens, first, aside, routes)
  proved require tokens.size <= 1 << place_bits
  claim is_sorted_by_shard(tokens, result, wanted, shard_count)
  claim are_in_table(old tokens, first, aside, routes)

  // Each shard's end begins at its start, and advances as it's filled.
  var ends = List.filled(shard_count + 2, u32(0)), routed = List.filled(tokens.size, u32(0))
  spec all = by_shard(wanted, wanted.size)
  for index, packed in tokens {
    invariant every i in 0..index {
      routed[i] == wanted[i] and wanted[i] >> place_bits < shard_count
    }

    invariant every shard in 2..ends.size {
      ends[shard] == bucket(by_shard(wanted, index), shard - 2).size
    }

    invariant every i in 0..index {
      scanning.unpacked(tokens[i], first + i, aside).spelling < routes.size
    }

    scanning.fetch_ahead(tokens, index, routes)
    route = routes[scanning.unpack(packed, first + index, aside).spelling]
    routed[index] = route
    ends[Int(route >> place_bits) + 2] += 1
    proof buckets_grow(by_shard(wanted, index), sorted_entry(route, index))
  }

  for shard in 2..ends.size {
    invariant ends.size == shard_count + 2 and ends[0] == 0 and ends[1] == 0
    invariant every k in 2..shard { ends[k] == ends[k - 1] + bucket(all, k - 2).size }
    invariant every k in shard..ends.size { ends[k] == bucket(all, k - 2).size }

    ends[shard] += ends[shard - 1]
  }

  spec starts = ends[1..]
  proof nothing_is_dealt(tokens, starts, ends[1..shard_count + 1])
  for index, route in routed {
    invariant ends.size == shard_count + 2 and ends[0] == 0

    // Each shard has its tokens so far, in their order.
    invariant is_dealt(tokens, starts, ends[1..shard_count + 1], by_shard(wanted, index))

    spec (slots, was) = (tokens, ends[1..shard_count + 1])
    edit end = ends[Int(route >> place_bits) + 1]
    tokens[end] = (route <<% place_bits) | u32.wrap(index)
    end += 1
    proof {
      token_has_both(route, index)
      deals_one(
        slots,
        was,
        tokens,
        ends[1..shard_count + 1],
        starts,
        by_shard(wanted, index),
        sorted_entry(route, index),
      )
    }
  }

  proof all_are_dealt(tokens, starts, ends[1..shard_count + 1], all)

  ends.truncate(shard_count + 1)
  ends
}

// A shard has only a little of each stretch, so the processor wouldn't fetch it ahead by itself.
const stretches_ahead = 2
const most_prefetched: u32 = 512
const tokens_in_line = 16

// The lists of some words, end to end, and the size of each.
pub data Lists { bytes: List<u8>, sizes: List<Size> }

// One of the lists.
pub spec fn Lists.get(self, index: Int) -> [u8] {
  opaque

  start = @sizes[..index.clamp(0, @sizes.size)].sum().clamp(0, @bytes.size)
  @bytes[start..min(start + (@sizes.get(index) else 0), @bytes.size)]
}

// Compresses one shard's lists, once every scan has been added.
pub fn Sharding.encode(self, number: Size) -> Lists {
  require number < @shards.size
  claim result.sizes.size == @shards[number].end - @shards[number].first
  claim result.sizes.sum() == result.bytes.size

  // Each word's list has just the positions at which that word was added.
  claim every index in 0..result.sizes.size {
    places = places_of(@shards[number].first + index, @words, @words.size)
    postings.is_list_of(result.get(index), @universe, places)
  }

  shard = @shards[number]
  counts = @counts[shard.first..shard.end]
  var ends = List<Size>(), start: Size = 0
  for index, count in counts {
    invariant ends.size == index and start == counts[..index].sum()
    invariant every i, end in ends { end == counts[..i].sum() }

    ends.push(start)
    start += count
  }

  spec starts = ends + [start]
  prove every i in 0..counts.size { starts[i + 1] == starts[i] + counts[i] }
  var positions = List<Position>.filled(shard.size, 0), before: Size = 0
  proof nothing_is_dealt(positions, starts, ends)
  for run_number, run in @runs {
    invariant before == size_of(@runs[..run_number]) and ends.size == counts.size

    // Each word has its positions in the earlier runs, in their order.
    invariant is_dealt(positions, starts, ends, by_word(@words, shard, before))

    proof run_is_covered(run, @stretch_size, @shards.size)
    for index, bounds in run.stretches {
      spec done = by_word(@words, shard, before + min(index * @stretch_size, run.tokens.size))

      first = index * @stretch_size
      if run.stretches.get(index + stretches_ahead) is some(later) {
        later_first = first + stretches_ahead * @stretch_size
        end = min(later[number + 1], later[number] + most_prefetched)
        for at in later[number]..end by tokens_in_line { run.tokens.prefetch(later_first + at) }
      }

      tokens = run.tokens[first + bounds[number]..first + bounds[number + 1]]
      proof stretch_is_gathered(self, number, run_number, index)
      gather(
        tokens,
        before + first,
        edit ends,
        edit positions,
        proof_only(Dealing { starts, done }),
      )
    }

    before += run.tokens.size
  }

  var lists = Lists { bytes: [], sizes: [] }, next: Size = 0
  lists.bytes.reserve(2 * shard.size)
  spec all = by_word(@words, shard, @words.size)
  prove before == @words.size
  proof all_are_dealt(positions, starts, ends, all)
  spec fits = every i, end in ends { end <= starts[i + 1] }
  for index, count in counts {
    invariant next == starts[index] and every i in 0..index { ends[i] == starts[i + 1] }
    invariant lists.sizes.size == index and lists.sizes.sum() == lists.bytes.size
    invariant if fits {
      every i in 0..index {
        postings.is_list_of(
          lists.get(i),
          @universe,
          places_of(shard.first + i, @words, @words.size),
        )
      }
    }

    spec earlier = lists
    if ends[index] != next + count { panic("a word's tokens weren't counted right") }
    size_before = lists.bytes.size
    postings.append(edit lists.bytes, positions[next..next + count], @universe)
    lists.sizes.push(lists.bytes.size - size_before)
    proof if fits { word_is_gathered(@words, shard, positions, next, index) }
    proof lists_grow(earlier, lists)
    next += count
  }

  lists
}

fn gather(
  tokens: [u32],
  base: Position,
  edit ends: [Size],
  edit positions: [Position],
  dealing: ProofOnly<Dealing>,
) {
  spec starts = dealing.starts
  spec done = dealing.done
  proved require is_dealt(positions, starts, ends, done)
  proved require every token in tokens { token >> place_bits < ends.size }
  claim is_dealt(positions, starts, ends, done + gathered(tokens, base))

  if ends.size == 1 {
    spec (slots, was) = (positions, ends[0])
    edit own = positions[ends[0]..ends[0] + tokens.size]
    for index, token in tokens { own[index] = base + (token & place_mask) }
    ends[0] += tokens.size
    proof deals_to_one(slots, positions, was, starts, done, gathered(tokens, base))
    return
  }

  for index, token in tokens {
    spec dealt = done + gathered(tokens, base)[..index]

    spec (slots, was) = (positions, ends)
    edit end = ends[token >> place_bits]
    positions[end] = base + (token & place_mask)
    end += 1
    spec entry = gathered(tokens, base)[index]
    proof deals_one(slots, was, positions, ends, starts, dealt, entry)
  }
}
