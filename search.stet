// Finds the earliest start at which a new step would fit among some keys.

import ./footprint { Footprint, Positive, reach }
import ./progression { Progression }
import ./window { Window }

must only panic explicitly

// Returns the least start from `low` on whose progression, up to `end`, meets none of the keys. It
// may be past `end` or the largest Int.
//
// If a start fits then so does the one that's a step later. So once some window of `step` starts
// has one that fits, every later window does too, and the first can be found by halving.
pub fn first_fit(keys: [Progression], step: Positive, low: Int, end: Int?) -> i128? {
  if first_in_window(keys, step, low, end) is some(start) { return start }

  // Once every key that ends has ended, waiting any longer frees nothing.
  last_end = try keys.filter_map(key => reach(key, end)).max()
  if last_end < low { return none }
  var blocked = i128(low), open = i128(last_end) + 1
  var start = try first_in_window(keys, step, open, end)
  while open - blocked > 1 {
    middle = blocked + (open - blocked) / 2
    if first_in_window(keys, step, middle, end) is some(earlier) {
      open = middle
      start = earlier
    } else {
      blocked = middle
    }
  }

  start
}

fn first_in_window(keys: [Progression], step: Positive, base: i128, end: Int?) -> i128? {
  require Int.min_value() <= base <= i128(Int.max_value()) + 1

  var window = Window(step)
  for key in keys {
    if Footprint.of(key, base, end, step) is some(blocked) { window.add(blocked) }
  }

  base + try window.first_free()
}
