part of search

// Two endless progressions that meet once go on meeting, so starting whole steps later doesn't
// help.
proof fn later_start_meets(key: Progression, start: Int, later: Int, step: Int) {
  require key.last is none, is_term(start, step, later)
  claim if key.meets(start, step, none) { key.meets(later, step, none) }

  prove every n: Integer {
    if key.meets_at(n.value, start, step, none) { key.meets(later, step, none) }
  } by {
    progression.term_after(key.start, key.step, n.value, later - start)
  }
}

// Whether every key that ends has ended before `base`.
spec fn is_settled(keys: [Progression], base: Int, end: Int?) -> Bool {
  every key in keys {
    if key.cutoff(end) is some(last) { last < base }
  }
}

// If a whole window is blocked then so is every earlier start, and if no key has yet to end, so is
// every later one.
proof fn blocked_window_spreads(keys: [Progression], base: Int, step: Int, end: Int?) {
  require step >= 1
  claim if are_blocked(keys, base, base + step, step, end) {
    every start: Integer {
      if start.value < base or is_settled(keys, base, end) {
        is_blocked(keys, start.value, step, end)
      }
    }
  }

  if are_blocked(keys, base, base + step, step, end) {
    prove every start: Integer {
      if start.value < base or is_settled(keys, base, end) {
        is_blocked(keys, start.value, step, end)
      }
    } by {
      blocked_like_its_twin(keys, start.value, base, step, end)
    }
  }
}

// A start's twin is the one in the window that's a whole number of steps away.
proof fn blocked_like_its_twin(keys: [Progression], start: Int, base: Int, step: Int, end: Int?) {
  require step >= 1, are_blocked(keys, base, base + step, step, end)
  require start < base or is_settled(keys, base, end)
  claim is_blocked(keys, start, step, end)

  spec twin = base + residue(start - base, step)
  prove every key in keys {
    if key.meets(twin, step, end) { key.meets(start, step, end) }
  } by {
    // An earlier start runs into the same number as its twin does.
    if start >= base { later_start_meets(key, twin, start, step) }
  }
}

proof fn same_numbers_block_alike(
  a: [Progression],
  b: [Progression],
  step: Int,
  low: Int,
  end: Int?,
) {
  require have_same_numbers(a, b)
  claim every found: i128? {
    is_first_fit(found, a, step, low, end) == is_first_fit(found, b, step, low, end)
  }

  prove every start: Integer {
    is_blocked(a, start.value, step, end) == is_blocked(b, start.value, step, end)
  }
}
