part of key_set

// A term leaves the same remainder as the start, by any divisor of the step.
proof fn term_remainder(start: Int, step: Int, term: Int, divisor: Int) {
  require progression.is_term(start, step, term), divisor >= 1, step % divisor == 0
  claim residue(term, divisor) == residue(start, divisor)

  residue_repeats(start, divisor, step / divisor * ((term - start) / step))
}

// Two numbers with the same remainder are whole steps apart.
proof fn same_residue_is_term(start: Int, step: Int, n: Int) {
  require step >= 1, start <= n, residue(start, step) == residue(n, step)
  claim progression.is_term(start, step, n)
}

// Two keys of one lane share a number unless one ends before the other starts.
proof fn lane_overlap_meets(a: Progression, b: Progression) {
  require a.step == b.step, residue(a.start, a.step) == residue(b.start, b.step)
  require a.start <= reach(b), b.start <= reach(a)
  claim not are_apart(a, b)

  if a.start <= b.start {
    same_residue_is_term(a.start, a.step, b.start)
  } else {
    same_residue_is_term(b.start, a.step, a.start)
  }
}

proof fn same_slot_meets(a: Progression, b: Progression) {
  claim if slot_of(a) == slot_of(b) { not are_apart(a, b) }

  if slot_of(a) == slot_of(b) { lane_overlap_meets(a, b) }
}

// Counted from `low`, the phases of a key's numbers are the marks of a hand that goes by its step.
proof fn phase_is_mark(key: Progression, n: Int, step: Int, low: Int) {
  require key.covers(n), 1 <= step <= Int.max_value(), 0 <= low <= residue(n, step)

  spec position = residue(residue(key.start, step) - low, step)
  spec made = (n - key.start) / key.step
  spec common = step.gcd(key.step)
  claim modular.lands(position, key.step % step, step, residue(n, step) - low, made)
  claim position % common <= residue(n, step) - low
}

// The search skips no key that meets the one that it's looking for.
proof fn skipped_is_apart(key: Progression, visited: Progression, skipped: Progression) {
  require slot_of(visited) < slot_of(skipped) < next_slot(key, visited), are_apart(visited, skipped)
  claim are_apart(key, skipped)

  spec step = visited.step
  spec is_same_lane = residue(skipped.start, step) == residue(visited.start, step)
  prove skipped.step == step
  if is_same_lane {
    if skipped.start <= reach(visited) { lane_overlap_meets(visited, skipped) }
    same_residue_is_term(visited.start, step, skipped.start)
  }

  prove every n: i128 {
    if key.covers(n) and skipped.covers(n) { false }
  } by {
    term_remainder(skipped.start, step, n, step)
  }
}
