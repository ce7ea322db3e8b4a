// Finds the earliest start at which a new step would fit among some keys.

part proofs/search

import ./footprint { Footprint, Positive, reach }
import ./modular { residue }
import ./progression { Integer, Progression, is_term }
import ./window { Window }

must only panic explicitly

pub spec fn is_blocked(keys: [Progression], start: Int, step: Int, end: Int?) -> Bool {
  any key in keys { key.meets(start, step, end) }
}

// Whether every start from `low` up to `high`, but not that one, is blocked.
pub spec fn are_blocked(keys: [Progression], low: Int, high: Int, step: Int, end: Int?) -> Bool {
  every start in low..high { is_blocked(keys, start, step, end) }
}

// Returns the least start from `low` on whose progression, up to `end`, meets none of the keys. It
// may be past `end` or the largest Int.
//
// If a start fits then so does the one that's a step later. So once some window of `step` starts
// has one that fits, every later window does too, and the first can be found by halving.
pub fn first_fit(keys: [Progression], step: Positive, low: Int, end: Int?) -> i128? {
  claim if result is some(start) {
    start >= low
      and not is_blocked(keys, start, step, end)
      and are_blocked(keys, low, start, step, end)
  } else {
    every start: Integer { is_blocked(keys, start.value, step, end) }
  }

  if first_in_window(keys, step, low, end) is some(start) { return start }
  proof blocked_window_spreads(keys, low, step, end)

  // Once every key that ends has ended, waiting any longer frees nothing.
  last_end = try keys.filter_map(key => reach(key, end)).max()
  if last_end < low { return none }
  var blocked = i128(low), open = i128(last_end) + 1
  proof blocked_window_spreads(keys, open, step, end)
  var start = try first_in_window(keys, step, open, end)
  while open - blocked > 1 {
    // Nothing fits up to `blocked`, and `start` is the first that fits from `open` on.
    invariant low <= blocked < open <= start and not is_blocked(keys, start, step, end)
    invariant are_blocked(keys, low, blocked + 1, step, end)
    invariant are_blocked(keys, open, start, step, end)

    middle = blocked + (open - blocked) / 2
    if first_in_window(keys, step, middle, end) is some(earlier) {
      open = middle
      start = earlier
    } else {
      proof blocked_window_spreads(keys, middle, step, end)
      blocked = middle
    }
  }

  start
}

fn first_in_window(keys: [Progression], step: Positive, base: i128, end: Int?) -> i128? {
  require Int.min_value() <= base <= i128(Int.max_value()) + 1
  claim are_blocked(keys, base, result else (base + step), step, end)
  claim if result is some(start) { start >= base and not is_blocked(keys, start, step, end) }

  window = Window(step, keys.filter_map(key => Footprint.of(key, base, end, step)))
  prove every start in base..base + step {
    window.is_blocked(start - base) == is_blocked(keys, start, step, end)
  }

  base + try window.first_free()
}
