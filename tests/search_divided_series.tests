// Searches past series that are divided in the map, which still knows their patterns. None of these
// would finish if dividing a series could stall a search.

import random
import repeating { Progression }
import ./fixtures { huge, map_of }

test "a search is as quick after a second division as before the first" {
  (key, step, start) =
    (Progression(0, 49_727, end: 5 * huge), 1_159_332_623_079, 4_942_351_025_984_790_511)
  var map = map_of([key])
  expect map.earliest_start(step) == start
  parts = try map.divide(key, 40)
  expect map.earliest_start(step) == start
  map.divide(parts[0], 2)
  expect map.earliest_start(step) == start
}

test "however often long series are divided, the earliest start stays the same" (seed: u64) {
  var rng = random.new(seed)
  (first, unit, count) = (rng.below(huge), 1 + rng.below(2 << rng.below(24)), 1 + rng.below(3))
  var map = map_of(Progression(first, unit, end: 5 * huge).divide(count))
  step = 1 + rng.below(2 << (30 + rng.below(20)))
  start = map.earliest_start(step)
  for _ in 0..12 {
    key = copy try rng.choice(map.keys())
    map.divide(key, 2 + rng.below(40))
    expect map.earliest_start(step) == start
  }
}

// Here it's the patterns that differ in their steps, and the first divisions that make up for it.
test "series that were divided to match each other can be divided again" {
  (key, step) = (Progression(0, 49_727, end: 5 * huge), 1_159_332_623_079)
  parts = key.divide(40)
  var map = map_of(parts[0].divide(2) + parts[1..] + [Progression(1, 41, end: 40_000)])
  start = map_of([key]).earliest_start(step)
  for part in parts[1..] { map.divide(part, 2) }
  expect map.earliest_start(step) == start
  for _ in 0..20 {
    map.divide(try map.owner(parts[1].start), 2)
    expect map.earliest_start(step) == start
  }
}
