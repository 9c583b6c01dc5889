// Both of sharding's passes are counting sorts, which deal values into buckets that lie end to end.
part of sharding

spec data Entry { bucket: Int, value: Int }

// The values that are dealt to one bucket, in order.
spec fn bucket(entries: [Entry], number: Int) -> [Int] {
  opaque
  entries.filter(entry => entry.bucket == number).map(entry => entry.value)
}

proof fn buckets_grow(entries: [Entry], entry: Entry) {
  claim bucket(entries + [entry], entry.bucket) == bucket(entries, entry.bucket) + [entry.value]
  claim every number: Int {
    number == entry.bucket or bucket(entries + [entry], number) == bucket(entries, number)
  }
}

// Whether the entries have been dealt to slots. A bucket begins at its start, and has got as far as
// its end. If one overflows into the next, nothing is known of the slots.
spec fn is_dealt(slots: [Int], starts: [Int], ends: [Int], entries: [Entry]) -> Bool {
  opaque

  starts.size == ends.size + 1
    and (every j in 0..starts.size {
      every i in 0..j { starts[i] <= starts[j] }
    })
    and (every number, end in ends { end == starts[number] + bucket(entries, number).size })
    and if every number, end in ends { end <= starts[number + 1] } {
      every number in 0..ends.size { is_at(slots, starts[number], bucket(entries, number)) }
    }
}

spec fn is_at(slots: [Int], start: Int, values: [Int]) -> Bool {
  every i, value in values { slots.get(start + i) == value }
}

proof fn starts_rise(starts: [Int], i: Int, j: Int) {
  require 0 <= i <= j < starts.size, every k in 1..starts.size { starts[k - 1] <= starts[k] }
  decreases j
  claim starts[i] <= starts[j]

  if i < j { starts_rise(starts, i, j - 1) }
}

proof fn nothing_is_dealt(slots: [Int], starts: [Int], ends: [Int]) {
  require starts.size == ends.size + 1, every k, end in ends { end == starts[k] }
  require every k in 1..starts.size { starts[k - 1] <= starts[k] }
  claim is_dealt(slots, starts, ends, [])

  prove every j in 0..starts.size {
    every i in 0..j { starts[i] <= starts[j] }
  } by {
    starts_rise(starts, i, j)
  }

  prove every number in 0..ends.size { bucket([], number).size == 0 }

  unfold is_dealt(slots, starts, ends, [])
}

proof fn deals_one(
  old_slots: [Int],
  old_ends: [Int],
  slots: [Int],
  ends: [Int],
  starts: [Int],
  entries: [Entry],
  entry: Entry,
) {
  spec (own, more) = (entry.bucket, entries + [entry])

  require is_dealt(old_slots, starts, old_ends, entries), 0 <= own < old_ends.size
  require 0 <= old_ends[own] < old_slots.size,
    slots == old_slots.with_item_at(old_ends[own], entry.value)
  require ends == old_ends.with_item_at(own, old_ends[own] + 1)

  claim is_dealt(slots, starts, ends, more)

  unfold is_dealt(old_slots, starts, old_ends, entries)
  buckets_grow(entries, entry)
  prove every number, end in ends { end == starts[number] + bucket(more, number).size }
  if every number, end in ends { end <= starts[number + 1] } {
    prove every number, end in old_ends { end <= starts[number + 1] } by {
      prove ends[number] >= end
    }

    prove every number in 0..ends.size { is_at(slots, starts[number], bucket(more, number)) } by {
      prove is_at(old_slots, starts[number], bucket(entries, number))
      prove number >= own or ends[number] <= starts[number + 1] <= starts[own]
      prove number <= own or ends[own] <= starts[own + 1] <= starts[number]
    }
  }

  unfold is_dealt(slots, starts, ends, more)
}

// Buckets that were given just the room that they need are full.
proof fn all_are_dealt(slots: [Int], starts: [Int], ends: [Int], entries: [Entry]) {
  require is_dealt(slots, starts, ends, entries), starts.size == ends.size + 1
  claim every number, end in ends { end == starts[number] + bucket(entries, number).size }
  claim if every number, end in ends { end <= starts[number + 1] } {
    every number in 0..ends.size { is_at(slots, starts[number], bucket(entries, number)) }
  }

  unfold is_dealt(slots, starts, ends, entries)
}

// The route of each of some tokens, given that of each spelling.
spec fn routes_of(packed: [u32], first: Int, aside: [Aside], routes: [u32]) -> [u32] {
  opaque

  claim result.size == packed.size
  claim every i, route in result {
    route == (routes.get(scanning.unpacked(packed[i], first + i, aside).spelling) else 0)
  }

  range_list(0, packed.size)
    .map(i => routes.get(scanning.unpacked(packed[i], first + i, aside).spelling) else 0)
}

// What the first pass deals for a token of a stretch.
spec fn sorted_entry(route: u32, index: Int) -> Entry {
  Entry { bucket: route >> place_bits, value: Int(route & place_mask) * (1 << place_bits) + index }
}

spec fn by_shard(routes: [u32], count: Int) -> [Entry] {
  decreases count

  if not (0 < count <= routes.size) { return [] }
  by_shard(routes, count - 1) + [sorted_entry(routes[count - 1], count - 1)]
}

proof fn token_has_both(route: u32, index: Int) {
  require 0 <= index < 1 << place_bits
  claim (route <<% place_bits) | u32.wrap(index) == sorted_entry(route, index).value
}

// Whether a stretch has each shard's tokens, in order, from that shard's bound up to the next.
spec fn is_sorted_by_shard(tokens: [u32], bounds: [u32], routes: [u32], shard_count: Int) -> Bool {
  spec all = by_shard(routes, routes.size)
  bounds.size == shard_count + 1 and every shard in 0..shard_count {
    bounds[shard + 1] == bounds[shard] + bucket(all, shard).size
      and is_at(tokens, bounds[shard], bucket(all, shard))
  }
}
