part of key_set

// A term leaves the same remainder as the start, by any divisor of the step.
proof fn term_remainder(start: Int, step: Int, term: Int, divisor: Int) {
  require progression.is_term(start, step, term), divisor >= 1, step % divisor == 0
  claim residue(term, divisor) == residue(start, divisor)

  residue_repeats(start, divisor, step / divisor * ((term - start) / step))
}

spec fn whole_part(n: Int, divisor: Int) -> Int {
  if divisor < 1 { 0 } else if n % divisor < 0 { n / divisor - 1 } else { n / divisor }
}

// Two numbers with the same remainder are whole steps apart.
proof fn same_residue_is_term(start: Int, step: Int, n: Int) {
  require step >= 1, start <= n, residue(start, step) == residue(n, step)
  claim progression.is_term(start, step, n)
}

// Two keys of one lane share a number unless one ends before the other starts.
proof fn lane_overlap_meets(a: Progression, b: Progression) {
  require a.step == b.step, residue(a.start, a.step) == residue(b.start, b.step)
  require a.start <= reach(b), b.start <= reach(a)
  claim not are_apart(a, b)

  if a.start <= b.start {
    same_residue_is_term(a.start, a.step, b.start)
  } else {
    same_residue_is_term(b.start, a.step, a.start)
  }
}

proof fn same_slot_meets(a: Progression, b: Progression) {
  claim if slot_of(a) == slot_of(b) { not are_apart(a, b) }

  if slot_of(a) == slot_of(b) { lane_overlap_meets(a, b) }
}

// Counted from `low`, the phases of a key's numbers are the marks of a hand that goes by its step.
proof fn phase_is_mark(key: Progression, n: Int, step: Int, low: Int) {
  require key.covers(n), 1 <= step <= Int.max_value(), 0 <= low <= residue(n, step)

  spec position = residue(residue(key.start, step) - low, step)
  spec made = (n - key.start) / key.step
  spec common = step.gcd(key.step)
  claim modular.lands(position, key.step % step, step, residue(n, step) - low, made)
  claim position % common <= residue(n, step) - low

  spec laps = whole_part(n, step)
    - whole_part(key.start, step)
    - whole_part(residue(key.start, step) - low, step)
  prove position + key.step * made == residue(n, step) - low + laps * step
  residue_repeats(residue(n, step) - low, step, laps)
  modular.reduced_hand(position, key.step, step, made)
  residue_repeats(position, common, key.step / common * made - step / common * laps)
}

// A later key of a lane has only numbers that an earlier one would go on to.
proof fn later_is_in_sequel(earlier: Progression, later: Progression, n: i128) {
  spec step = earlier.step

  require later.step == step, residue(later.start, step) == residue(earlier.start, step)
  require reach(earlier) < reach(later), are_apart(earlier, later), later.covers(n)

  claim n > reach(earlier) and progression.sequel(earlier) is some(rest) and rest.covers(n)

  if later.start <= reach(earlier) { lane_overlap_meets(earlier, later) }
  same_residue_is_term(earlier.start, step, later.start)
  progression.terms_are_apart(earlier.start, step, reach(earlier), later.start)
  term_remainder(later.start, step, n, step)
  term_remainder(earlier.start, step, reach(earlier), step)
  residue_repeats(reach(earlier), step, 1)
  same_residue_is_term(reach(earlier) + step, step, n)
}

// The search skips no key that meets the one that it's looking for.
proof fn skipped_is_apart(key: Progression, visited: Progression, skipped: Progression) {
  require slot_of(visited) < slot_of(skipped) < next_slot(key, visited), are_apart(visited, skipped)
  claim are_apart(key, skipped)

  spec step = visited.step
  prove skipped.step == step
  prove every n: i128 {
    if key.covers(n) and skipped.covers(n) { false }
  } by {
    term_remainder(skipped.start, step, n, step)
    if residue(skipped.start, step) == residue(visited.start, step) {
      later_is_in_sequel(visited, skipped, n)
    }
  }
}
