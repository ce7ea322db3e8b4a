// The numbers and maps that several tests start from.

import random { Rng }
import repeating { Progression, RepeatingMap, Series }

pub const top = Int.max_value()
pub const bottom = Int.min_value()

// Far too many numbers to step through, though nine times as many still fit in an Int.
pub const huge = 1_000_000_000_000_000_000

// Stores each key's position under it, and leaves out any that collides with an earlier one.
pub fn map_of(keys: [Progression]) -> RepeatingMap<Int> {
  var map = RepeatingMap<Int>()
  for at, key in keys {
    if map.first_collision(key) is none { map.insert(key, at) }
  }

  map
}

// Every 200,000 from each even number below that, which is all the even numbers from 0 on.
pub fn big_map() -> RepeatingMap<Int> {
  var map = RepeatingMap<Int>()
  for i in 0..100_000 { map.insert(Progression(2 * i, 200_000), i) }
  map
}

// Returns a map, and a step to search it for. Generated keys leave a map sparse, since they seldom
// fit together. The steps of these share a factor, so many do.
pub fn crowded_map_and_step(edit rng: Rng) -> (RepeatingMap<Int>, Int) {
  unit = 1 + rng.below(12)
  map = map_of(List.filled_by(60, _ => {
    start = rng.below(300)
    end = if rng.below(8) == 0 { none } else { some(start + rng.below(1500)) }
    Progression(start, unit * (1 + rng.below(12)), end)
  }))

  (map, (1 + rng.below(unit)) * (1 + rng.below(16)))
}

// Adds every 7 from 0, without 14 and 35.
pub fn yoga_with_holidays(edit map: RepeatingMap<Text>) -> Series {
  yoga = map.insert(Progression(0, 7), "yoga")
  map.cut(14)
  map.cut(35)
  yoga
}
