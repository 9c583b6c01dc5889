// Both of sharding's passes are counting sorts, which deal values into buckets that lie end to end.
part of sharding

spec data Entry { bucket: Int, value: Int }

// The values that are dealt to one bucket, in order.
spec fn bucket(entries: [Entry], number: Int) -> [Int] {
  opaque
  entries.filter(entry => entry.bucket == number).map(entry => entry.value)
}

proof fn buckets_grow(entries: [Entry], entry: Entry) {
  claim bucket(entries + [entry], entry.bucket) == bucket(entries, entry.bucket) + [entry.value]
  claim every number: Int {
    number == entry.bucket or bucket(entries + [entry], number) == bucket(entries, number)
  }
}

// Whether the entries have been dealt to slots. A bucket begins at its start, and has got as far as
// its end. If one overflows into the next, nothing is known of the slots.
spec fn is_dealt(slots: [Int], starts: [Int], ends: [Int], entries: [Entry]) -> Bool {
  opaque

  starts.size == ends.size + 1
    and (every j in 0..starts.size {
      every i in 0..j { starts[i] <= starts[j] }
    })
    and (every number, end in ends { end == starts[number] + bucket(entries, number).size })
    and if every number, end in ends { end <= starts[number + 1] } {
      every number in 0..ends.size { is_at(slots, starts[number], bucket(entries, number)) }
    }
}

spec fn is_at(slots: [Int], start: Int, values: [Int]) -> Bool {
  every i, value in values { slots.get(start + i) == value }
}

proof fn nothing_is_dealt(slots: [Int], starts: [Int], ends: [Int]) {
  require starts.size == ends.size + 1, every k, end in ends { end == starts[k] }
  require every k in 1..starts.size { starts[k - 1] <= starts[k] }
  claim is_dealt(slots, starts, ends, [])
}

proof fn deals_one(
  old_slots: [Int],
  old_ends: [Int],
  slots: [Int],
  ends: [Int],
  starts: [Int],
  entries: [Entry],
  entry: Entry,
) {
  spec (own, more) = (entry.bucket, entries + [entry])

  require is_dealt(old_slots, starts, old_ends, entries), 0 <= own < old_ends.size
  require 0 <= old_ends[own] < old_slots.size,
    slots == old_slots.with_item_at(old_ends[own], entry.value)
  require ends == old_ends.with_item_at(own, old_ends[own] + 1)

  claim is_dealt(slots, starts, ends, more)
}

// Buckets that were given just the room that they need are full.
proof fn all_are_dealt(slots: [Int], starts: [Int], ends: [Int], entries: [Entry]) {
  require is_dealt(slots, starts, ends, entries), starts.size == ends.size + 1
  claim every number, end in ends { end == starts[number] + bucket(entries, number).size }
  claim if every number, end in ends { end <= starts[number + 1] } {
    every number in 0..ends.size { is_at(slots, starts[number], bucket(entries, number)) }
  }
}

// What a table has for each of some tokens' spellings.
spec fn looked_up(packed: [u32], first: Int, aside: [Aside], routes: [u32]) -> [u32] {
  opaque

  claim result.size == packed.size
  claim every i, route in result {
    route == (routes.get(scanning.unpacked(packed[i], first + i, aside).spelling) else 0)
  }

  range_list(0, packed.size)
    .map(i => routes.get(scanning.unpacked(packed[i], first + i, aside).spelling) else 0)
}

spec fn are_in_table(packed: [u32], first: Int, aside: [Aside], table: [u32]) -> Bool {
  every i, token in packed {
    scanning.unpacked(token, first + i, aside).spelling < table.size
  }
}

// What the first pass deals for a token of a stretch.
spec fn sorted_entry(route: u32, index: Int) -> Entry {
  Entry { bucket: route >> place_bits, value: Int(route & place_mask) * (1 << place_bits) + index }
}

spec fn by_shard(routes: [u32], count: Int) -> [Entry] {
  decreases count

  if not (0 < count <= routes.size) { return [] }
  by_shard(routes, count - 1) + [sorted_entry(routes[count - 1], count - 1)]
}

proof fn token_has_both(route: u32, index: Int) {
  require 0 <= index < 1 << place_bits
  claim (route <<% place_bits) | u32.wrap(index) == sorted_entry(route, index).value
}

// Whether a stretch has each shard's tokens, in order, from that shard's bound up to the next.
spec fn is_sorted_by_shard(tokens: [u32], bounds: [u32], routes: [u32], shard_count: Int) -> Bool {
  opaque

  all = by_shard(routes, routes.size)
  bounds.size == shard_count + 1 and every shard in 0..shard_count {
    bounds[shard + 1] == bounds[shard] + bucket(all, shard).size
      and is_at(tokens, bounds[shard], bucket(all, shard))
  }
}

// Whether each word's route has the number of the one shard that has it, and its place in that.
spec fn leads_to_shards(routes: [u32], shards: [Shard]) -> Bool {
  every word, route in routes {
    route >> place_bits < shards.size
      and every number, shard in shards { leads_to(route, word, number, shard) }
  }
}

spec fn leads_to(route: u32, word: Int, number: Int, shard: Shard) -> Bool {
  if shard.first <= word < shard.end {
    route >> place_bits == number and route & place_mask == word - shard.first
  } else {
    route >> place_bits != number
  }
}

spec fn size_of(runs: [Sorted]) -> Int { runs.sum(run => run.tokens.size) }

// Whether these are the routes of the words at the positions from `first` on.
spec fn are_routes(own: [u32], routes: [u32], words: [u32], first: Int) -> Bool {
  every i, route in own {
    words.get(first + i) is some(word) and routes.get(word) == route
  }
}

// One of the stretches that some items are cut into.
spec fn stretch_of(items: [u32], index: Int, size: Int) -> [u32] {
  from = (index * size).clamp(0, items.size)
  items[from..(index * size + size).clamp(from, items.size)]
}

spec fn Sorted.has_sorted(self, index: Int, size: Int, shard_count: Int) -> Bool {
  @stretches.get(index) is some(bounds)
    and is_sorted_by_shard(
      stretch_of(@tokens, index, size),
      bounds,
      stretch_of(@routes, index, size),
      shard_count,
    )
}

spec fn Sorted.is_sorted(self, size: Places, shard_count: Int) -> Bool {
  opaque

  @routes.size == @tokens.size
    and @stretches.size == @tokens.size.ceil_div(size)
    and every index in 0..@stretches.size { @has_sorted(index, size, shard_count) }
}

proof fn stretch_has_routes(
  packed: [u32],
  aside: [Aside],
  routes: [u32],
  index: Int,
  size: Places,
) {
  spec (from, to) = (index * size, min(index * size + size, packed.size))

  require 0 <= index < packed.size.ceil_div(size)

  claim 0 <= from < to and (index + 1) * size == from + size
  claim stretch_of(looked_up(packed, 0, aside, routes), index, size)
    == looked_up(packed[from..to], from, aside, routes)
}

// Whether the runs, end to end, have the routes of just these words.
spec fn have_words(runs: [Sorted], routes: [u32], words: [u32]) -> Bool {
  opaque

  size_of(runs) == words.size and every number, run in runs {
    are_routes(run.routes, routes, words, size_of(runs[..number]))
  }
}

proof fn run_adds_words(runs: [Sorted], routes: [u32], words: [u32], run: Sorted, added: [u32]) {
  spec (all_runs, all_words) = (runs + [run], words + added)

  require have_words(runs, routes, words), run.tokens.size == run.routes.size == added.size
  require every i, route in run.routes { routes.get(added[i]) == route }

  claim have_words(all_runs, routes, all_words)
}

// What the second pass deals for the positions below `end`: each one that's the shard's, to its
// word.
spec fn by_word(words: [u32], shard: Shard, end: Int) -> [Entry] {
  decreases end

  if not (0 < end <= words.size) { return [] }
  word = words[end - 1]
  earlier = by_word(words, shard, end - 1)
  if not (shard.first <= word < shard.end) { return earlier }
  earlier + [Entry { bucket: word - shard.first, value: end - 1 }]
}

// What it deals for some sorted tokens of a stretch that begins at `base`.
spec fn gathered(tokens: [Int], base: Int) -> [Entry] {
  tokens.map(token => Entry {
    bucket: token / (1 << place_bits),
    value: base + token % (1 << place_bits),
  })
}

// Whether these are the routes of the words from `base` on, as far as one shard can tell.
spec fn lead_to(routes: [u32], words: [u32], base: Int, number: Int, shard: Shard) -> Bool {
  0 <= base <= words.size - routes.size
    and every i, route in routes { leads_to(route, words[base + i], number, shard) }
}

// What the first pass dealt to a shard is what the second has to deal.
proof fn passes_agree(
  routes: [u32],
  words: [u32],
  base: Int,
  number: Size,
  shard: Shard,
  count: Int,
) {
  spec own = bucket(by_shard(routes, count), number)

  require lead_to(routes, words, base, number, shard), 0 <= count <= routes.size <= 1 << place_bits
  decreases count

  claim by_word(words, shard, base + count) == by_word(words, shard, base) + gathered(own, base)
  claim every token in own {
    0 <= token and token / (1 << place_bits) < shard.end - shard.first
  }

  if count == 0 { return }

  entry = sorted_entry(routes[count - 1], count - 1)
  passes_agree(routes, words, base, number, shard, count - 1)
  buckets_grow(by_shard(routes, count - 1), entry)
}

proof fn stretch_is_gathered(sharding: Sharding, number: Size, run_number: Int, index: Int) {
  spec (run, shard, size) =
    (sharding.runs[run_number], sharding.shards[number], sharding.stretch_size)
  spec (bounds, first) = (run.stretches[index], index * size)
  spec before = size_of(sharding.runs[..run_number])
  spec tokens = run.tokens[first + bounds[number]..first + bounds[number + 1]]

  require number < sharding.shards.size, 0 <= run_number < sharding.runs.size
  require 0 <= index < run.stretches.size, number + 1 < bounds.size
  require bounds[number] <= bounds[number + 1] <= run.tokens.size - first

  claim first < run.tokens.size
  claim by_word(sharding.words, shard, before + min(first + size, run.tokens.size))
    == by_word(sharding.words, shard, before + first) + gathered(tokens, before + first)
  claim every token in tokens { token >> place_bits < shard.end - shard.first }

  prove 0 <= first < run.tokens.size
  routes = stretch_of(run.routes, index, size)
  prove routes.size == min(size, run.tokens.size - first)
    and run.has_sorted(index, size, sharding.shards.size)

  passes_agree(routes, sharding.words, before + first, number, shard, routes.size)
}

proof fn run_is_covered(run: Sorted, size: Places, shard_count: Int) {
  require run.is_sorted(size, shard_count)
  claim run.stretches.size * size >= run.tokens.size
}

// A word's bucket has just the places where the word is.
proof fn bucket_has_places(words: [u32], shard: Shard, place: Size, end: Int) {
  require 0 <= end <= words.size, shard.first + place < shard.end
  decreases end
  claim bucket(by_word(words, shard, end), place) == places_of(shard.first + place, words, end)

  if end == 0 { return }

  bucket_has_places(words, shard, place, end - 1)
}

proof fn places_rise(word: Int, words: [u32], end: Int) {
  spec places = places_of(word, words, end)

  decreases end

  claim every place in places { 0 <= place < end }
  claim every j in 0..places.size {
    every i in 0..j { places[i] < places[j] }
  }

  if 0 < end <= words.size { places_rise(word, words, end - 1) }
}

// Positions that were dealt to one word, and to no other, lie side by side.
proof fn deals_to_one(
  old_slots: [Int],
  slots: [Int],
  end: Int,
  starts: [Int],
  entries: [Entry],
  more: [Entry],
) {
  require is_dealt(old_slots, starts, [end], entries), slots.size == old_slots.size
  require 0 <= end <= slots.size - more.size, every i in 0..end { slots[i] == old_slots[i] }
  require every i, entry in more { entry.bucket == 0 and slots[end + i] == entry.value }
  claim is_dealt(slots, starts, [end + more.size], entries + more)
}

proof fn word_is_gathered(
  words: [u32],
  shard: Shard,
  positions: [Position],
  start: Int,
  place: Size,
) {
  spec own = bucket(by_word(words, shard, words.size), place)
  spec places = places_of(shard.first + place, words, words.size)

  require shard.first + place < shard.end,
    0 <= start <= positions.size - own.size,
    is_at(positions, start, own)

  claim positions[start..start + own.size] == places and postings.is_rising(places)

  bucket_has_places(words, shard, place, words.size)
  places_rise(shard.first + place, words, words.size)
}

// Where a shard's words start among its positions, and what has been dealt to them so far.
spec data Dealing { starts: List<Int>, done: List<Entry> }

proof fn lists_grow(earlier: Lists, lists: Lists) {
  require earlier.sizes.sum() == earlier.bytes.size, earlier.bytes.is_prefix_of(lists.bytes)
  require lists.sizes == earlier.sizes + [lists.bytes.size - earlier.bytes.size]
  claim every i in 0..earlier.sizes.size { lists.get(i) == earlier.get(i) }
  claim lists.get(earlier.sizes.size) == lists.bytes[earlier.bytes.size..]
}
