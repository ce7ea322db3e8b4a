// Searches past a key that's broken up before it goes in, so that each part is a series of its own,
// and the map doesn't know the whole. None of these would finish if the search tried each start.

import random
import repeating { Progression }
import ./fixtures { huge, map_of }

test "a long stretch is skipped, whole or divided" {
  map = map_of(Progression(0, 1, end: huge).divide(each(1, 2, 7)))
  expect map.earliest_start(each(1, 1_000_003, huge - 1, 3 * huge + 1)) == huge + 1
}

test "a long key, whole or divided, is outlasted by a step that shares no factor with it" {
  (a, b) = each((1_000_000_007, 1_618_033_989), (86_400_000, 5_339_803))
  key = Progression(0, a, end: 5 * huge)

  // By Sylvester's theorem, this is the largest number that's no sum of multiples of a and b.
  largest_non_sum = a * b - a - b
  expect map_of(key.divide(each(1, 2))).earliest_start(b) == try key.last - largest_non_sum
}

test "a minor key doesn't slow the search past a divided one" {
  (minor, major) =
    (Progression(huge, 41, end: huge + 1_300_000_000), Progression(0, 15_572, end: huge / 1000))
  start = try map_of([minor, major]).earliest_start(312_538_337)
  expect map_of(major.divide(4) + [minor]).earliest_start(312_538_337) == start
}

// Each piece blocks a few starts in its turn, so this never finishes if the search goes through
// all of the pieces at each one.
test "chopping a key into tens of thousands of pieces leaves its earliest start in reach" {
  step = each(1, 3)
  shortest = each(1, 2)
  var rng = random.new(1), pieces = List<Progression>(), next = 0
  for _ in 0..30_000 {
    count = shortest + rng.below(4)
    pieces.push(Progression(next, step, end: next + step * (count - 1)))
    next += step * count
  }

  rng.shuffle(edit pieces)
  other_phases = List.filled_by(step - 1, at => Progression(at + 1, step))
  expect map_of(pieces + other_phases).earliest_start(step * each(100_003, huge)) == next
}

test "a key that's divided in forty is outlasted as soon as the whole one is" {
  key = Progression(0, 49_727, end: 5 * huge)
  start = try map_of([key]).earliest_start(1_159_332_623_079)
  expect map_of(key.divide(40)).earliest_start(1_159_332_623_079) == start
}

test "dividing any long key leaves its earliest start the same, and in reach" (seed: u64) {
  var rng = random.new(seed)
  key = Progression(rng.below(huge), 1 + rng.below(2 << rng.below(36)), end: 5 * huge)
  parts = 2 + rng.below(60)

  // If the new step shares a factor with the count of parts, they lie on different tracks.
  step = (1 + rng.below(2 << rng.below(50))) * parts.gcd(rng.below(12))
  expect map_of(key.divide(parts)).earliest_start(step) == map_of([key]).earliest_start(step)
}
