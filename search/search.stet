// Finds the earliest start at which a new step would fit among some keys.

part proofs/search

import ../common/budget { Budget, OutOfBudget, Turn }
import ../common/modular { residue }
import ../progression { Integer, Positive, Progression, as_integer, is_term }
import ./footprint { Footprint }
import ./layout { Layout, Layouts, have_same_numbers }
import ./tally { Tally }
import ./window { Window }

must only panic explicitly

// How many numbers can be tallied in one unit of a budget.
const numbers_per_unit = 32

// What it costs to lay a key out in a window.
const units_per_key = 4

// A layout's first turn is long enough for all the windows that halving can take.
const first_turn_windows = 66

pub spec fn is_blocked(keys: [Progression], start: Int, step: Int, end: Int?) -> Bool {
  any key in keys { key.meets(start, step, end) }
}

// Whether every start from `low` up to `high`, but not that one, is blocked.
pub spec fn are_blocked(keys: [Progression], low: Int, high: Int, step: Int, end: Int?) -> Bool {
  every start in low..high { is_blocked(keys, start, step, end) }
}

// Whether it's the least start from `low` on that isn't blocked, or none if they all are.
pub spec fn is_first_fit(
  found: i128?,
  keys: [Progression],
  step: Int,
  low: Int,
  end: Int?,
) -> Bool {
  if found is some(start) {
    start >= low
      and not is_blocked(keys, start, step, end)
      and are_blocked(keys, low, start, step, end)
  } else {
    every start: Integer { is_blocked(keys, start.value, step, end) }
  }
}

// Returns the least start from `low` on whose progression, up to `end`, meets none of the keys. It
// may be past `end` or the largest Int.
//
// Skipping can get past billions of numbers at once, but is slow among many short keys. A tally's
// cost is known beforehand, so skipping is only tried until it has cost as much.
pub fn first_fit(keys: Layouts, step: Positive, low: Int, end: Int?) -> i128? {
  claim is_first_fit(result, keys.compact, step, low, end)

  numbers = Tally(keys.compact, step, low, end)
  tally_units = numbers.cost / numbers_per_unit
  by_skipping_any_layout(keys, step, low, end, tally_units) catch OutOfBudget {} {
    prove every start in low..low + step {
      numbers.blocks(as_integer(start)) == is_blocked(keys.compact, start, step, end)
    }

    proof blocked_window_spreads(keys.compact, low, step, end)
    numbers.first_fit()
  }
}

// Divisions usually make skipping harder, but they help if they give several series one step. So if
// there's a choice of layouts, they take ever longer turns. Only the compact one gets a turn as
// long as `most_units`.
fn by_skipping_any_layout(
  keys: Layouts,
  step: Positive,
  low: Int,
  end: Int?,
  most_units: Int,
) -> i128? fails OutOfBudget {
  claim if succeeds { is_first_fit(result, keys.compact, step, low, end) }

  if keys.stored is some(stored) {
    var turn = Turn { units: first_turn_windows * units_per_key * (stored.size + 1) }
    proof same_numbers_block_alike(stored, keys.compact, step, low, end)
    while turn.units < most_units {
      decreases Int.max_value() - turn.units

      answer = turn.first_answer(Layout.all, (tried, edit work) => match tried {
        :compact => by_skipping(keys.compact, step, low, end, edit work)
        :stored => by_skipping(stored, step, low, end, edit work)
        :aligned => {
          aligned = layout.aligned(keys.compact, end, stored.size)
          proof same_numbers_block_alike(aligned, keys.compact, step, low, end)
          by_skipping(aligned, step, low, end, edit work)
        }
      })

      if answer is some(start) { return start }
      turn.lengthen()
    }
  }

  var last_turn = Budget(most_units)
  by_skipping(keys.compact, step, low, end, edit last_turn)
}

// If a start fits then so does the one that's a step later. So once some window of `step` starts
// has one that fits, every later window does too, and the first can be found by halving.
fn by_skipping(keys: [Progression], step: Positive, low: Int, end: Int?, edit work: Budget) -> i128?
    fails OutOfBudget {
  claim if succeeds { is_first_fit(result, keys, step, low, end) }

  if first_in_window(keys, step, low, end, edit work) is some(start) { return start }
  proof blocked_window_spreads(keys, low, step, end)

  // Once every key that ends has ended, waiting any longer frees nothing.
  last_end = try keys.filter_map(key => key.cutoff(end)).max()
  if last_end < low { return none }
  var blocked = i128(low), open = i128(last_end) + 1
  proof blocked_window_spreads(keys, open, step, end)
  var start = try first_in_window(keys, step, open, end, edit work)
  while open - blocked > 1 {
    // Nothing fits up to `blocked`, and `start` is the first that fits from `open` on.
    invariant low <= blocked < open <= start and not is_blocked(keys, start, step, end)
    invariant are_blocked(keys, low, blocked + 1, step, end)
    invariant are_blocked(keys, open, start, step, end)

    middle = blocked + (open - blocked) / 2
    if first_in_window(keys, step, middle, end, edit work) is some(earlier) {
      open = middle
      start = earlier
    } else {
      proof blocked_window_spreads(keys, middle, step, end)
      blocked = middle
    }
  }

  start
}

fn first_in_window(
  keys: [Progression],
  step: Positive,
  base: i128,
  end: Int?,
  edit work: Budget,
) -> i128? fails OutOfBudget {
  require Int.min_value() <= base <= i128(Int.max_value()) + 1
  claim if succeeds {
    are_blocked(keys, base, result else (base + step), step, end)
  }

  claim if succeeds and result is some(start) {
    start >= base and not is_blocked(keys, start, step, end)
  }

  work.spend(units_per_key * keys.size)
  work.check()
  window = Window(step, keys.filter_map(key => Footprint.of(key, base, end, step)))
  prove every start in base..base + step {
    window.is_blocked(start - base) == is_blocked(keys, start, step, end)
  }

  base + try window.first_free(edit work)
}
