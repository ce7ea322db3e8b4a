part of key_set

// A term leaves the same remainder as the start, by any divisor of the step.
proof fn term_remainder(start: Int, step: Int, term: Int, divisor: Int) {
  require progression.is_term(start, step, term), divisor >= 1, step % divisor == 0
  claim residue(term, divisor) == residue(start, divisor)

  residue_repeats(start, divisor, step / divisor * ((term - start) / step))
}

spec fn whole_part(n: Int, divisor: Int) -> Int {
  if divisor < 1 { 0 } else if n % divisor < 0 { n / divisor - 1 } else { n / divisor }
}

// Two numbers with the same remainder are whole steps apart.
proof fn same_residue_is_term(start: Int, step: Int, n: Int) {
  require step >= 1, start <= n, residue(start, step) == residue(n, step)
  claim progression.is_term(start, step, n)
}

// Two keys of one lane share a number unless one ends before the other starts.
proof fn lane_overlap_meets(a: Progression, b: Progression) {
  require a.step == b.step, residue(a.start, a.step) == residue(b.start, b.step)
  require a.start <= reach(b), b.start <= reach(a)
  claim not are_apart(a, b)

  if a.start <= b.start {
    same_residue_is_term(a.start, a.step, b.start)
  } else {
    same_residue_is_term(b.start, a.step, a.start)
  }
}

proof fn same_slot_meets(a: Progression, b: Progression) {
  claim if slot_of(a) == slot_of(b) { not are_apart(a, b) }

  if slot_of(a) == slot_of(b) { lane_overlap_meets(a, b) }
}

// Keys only meet if the one's phase agrees with the other's start.
proof fn meeting_phase(key: Progression, other: Progression, n: Int, spacing: Int) {
  require key.covers(n), other.covers(n), spacing >= 1, other.step % spacing == 0
  require key.last == key.start or key.step % spacing == 0
  claim residue(residue(other.start, other.step), spacing) == residue(key.start, spacing)

  term_remainder(other.start, other.step, n, spacing)
  residue_repeats(
    residue(other.start, other.step),
    spacing,
    other.step / spacing * whole_part(other.start, other.step),
  )
}

// Less than a whole spacing on, the remainder has gone up by the distance, or has wrapped once.
proof fn residue_nearby(low: Int, high: Int, spacing: Int) {
  require spacing >= 1, low <= high < low + spacing
  claim residue(high, spacing) - residue(low, spacing) == high - low
    or residue(high, spacing) - residue(low, spacing) == high - low - spacing
}

// The search skips no key that meets the one that it's looking for.
proof fn skipped_is_apart(key: Progression, visited: Progression, skipped: Progression) {
  require slot_of(visited) < slot_of(skipped) < next_slot(key, visited), are_apart(visited, skipped)
  claim are_apart(key, skipped)

  spec spacing = phase_spacing(key, visited.step)
  spec phase = residue(visited.start, visited.step)
  spec skipped_phase = residue(skipped.start, skipped.step)
  prove skipped.step == visited.step
  if skipped_phase == phase and skipped.start <= reach(visited) {
    lane_overlap_meets(visited, skipped)
  }

  if skipped_phase < phase + spacing { residue_nearby(phase, skipped_phase, spacing) }
  prove every n: i128 {
    if key.covers(n) and skipped.covers(n) { false }
  } by {
    meeting_phase(key, skipped, n, spacing)
  }
}
