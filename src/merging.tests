import random

type Universe = Int where 1 <= it <= 3000

// Each list has about one position in 2^n, so 0 makes a full one.
type Rarity = Int where 0 <= it <= 11
type Rarities = List<Rarity> where 1 <= it.size <= 5

test "a union has each position of its lists once, and lists overlap just if they share one" (
  seed: u32,
  universe: Universe,
  rarities: Rarities,
) {
  var rng = random.new(seed)
  all: List<Position> = List.filled_by(universe, position => position)
  drawn = rarities.map(rarity => {
    kept = rng.below(universe)
    all.filter(position => position == kept or rng.below(1 << rarity) == 0)
  })

  lists = drawn.map(positions => postings.encode(positions, universe))
  sets = drawn.map(positions => Set.of(positions))
  expect union(lists, universe)
    == postings.encode(all.filter(position => sets.any(set => set.has(position))), universe)
  for number, list in lists {
    expect overlap(lists[0], list, universe) == sets[0].has_any(sets[number])
  }
}
