part of progression

// Whole steps from a term lead to a term.
pub proof fn term_after(start: Int, step: Int, term: Int, moves: Int) {
  require is_term(start, step, term), term + step * moves >= start
  claim is_term(start, step, term + step * moves)
}

// Two terms are a whole number of steps apart.
pub proof fn terms_are_apart(start: Int, step: Int, a: Int, b: Int) {
  require is_term(start, step, a), is_term(start, step, b)
  claim if a <= b { is_term(a, step, b) and b == a + step * ((b - a) / step) }
  claim if a < b { a + step <= b }
}

// Each number is dealt to exactly one part, and a part that's missing would have had none.
proof fn parts_cover_all(whole: Progression, pieces: [Progression], parts: Int) {
  require parts >= 1, every part, piece in pieces { whole.is_part(piece, part, parts) }
  require pieces.size == parts or not is_within(whole.start + whole.step * pieces.size, whole.last)
  claim are_all_apart(pieces)
    and every n: Integer { any_covers(pieces, n.value) == whole.covers(n.value) }

  prove every n: Integer {
    if whole.covers(n.value) { any_covers(pieces, n.value) }
  } by {
    spec part = (n.value - whole.start) / whole.step % parts
    prove part < pieces.size and pieces[part].covers(n.value)
  }
}

// Two keys differ in their starts, their second numbers, or else the number after one ends.
pub proof fn different_keys_differ(a: Progression, b: Progression) {
  require a != b
  claim any n: i128 { a.covers(n) != b.covers(n) }

  spec witness = if a.start != b.start {
    min(a.start, b.start)
  } else if a.has_one_number() or b.has_one_number() {
    a.start + max(a.step, b.step)
  } else if a.step != b.step {
    a.start + min(a.step, b.step)
  } else {
    min(a.last else Int.max_value(), b.last else Int.max_value()) + a.step
  }

  prove a.covers(witness) != b.covers(witness)
}

// Two keys that meet at all do so within one product of their steps, and that fits in an i128. So
// `meets` and `are_apart` agree.
pub proof fn meeting_comes_soon(key: Progression, start: Int, step: Int, end: Int?) {
  require start <= Int.max_value(), 1 <= step <= Int.max_value()
  claim key.meets(start, step, end) == any n: i128 { key.meets_at(n, start, step, end) }

  spec low = max(start, key.start)
  spec period = step * key.step
  prove every far: Integer {
    if key.meets_at(far.value, start, step, end) {
      any n: i128 { key.meets_at(n, start, step, end) }
    }
  } by {
    spec periods = (far.value - low) / period
    term_after(key.start, key.step, far.value, -periods * step)
  }
}

pub proof fn starts_differ(keys: [Progression]) {
  require every at in 1..keys.size {
    keys[at - 1] != keys[at] and are_apart(keys[at - 1], keys[at])
  }

  claim every at in 1..keys.size { keys[at - 1].start != keys[at].start }

  prove every key in keys { key.covers(key.start) }
}

pub proof fn part_of_single(whole: Progression, piece: Progression) {
  require every n: i128 {
    if piece.covers(n) { whole.covers(n) }
  }

  claim if whole.has_one_number() { piece.has_one_number() }

  prove piece.covers(piece.start)
  prove piece.has_one_number() or piece.covers(piece.last else (piece.start + piece.step))
}

// Keys that are apart don't meet past 128 bits either.
pub proof fn never_meet(a: Progression, b: Progression, n: Int) {
  require are_apart(a, b)
  claim not (a.covers(n) and b.covers(n))

  meeting_comes_soon(a, b.start, b.step, b.last)
}

pub proof fn moved_stay_apart(
  a: Progression,
  b: Progression,
  new_a: Progression,
  new_b: Progression,
  amount: Int,
) {
  require are_apart(a, b), a.moves_to(new_a, amount), b.moves_to(new_b, amount)
  claim are_apart(new_a, new_b)

  prove every n: i128 { not (new_a.covers(n) and new_b.covers(n)) } by {
    never_meet(a, b, n - amount)
  }
}

// Applies a split to one number.
pub proof fn split_at(whole: Progression, kept: [Progression], freed: [Progression], n: Int) {
  require whole.is_split_into(kept, freed)
  claim whole.covers(n) == (any_covers(kept, n) or any_covers(freed, n))
  claim not (any_covers(kept, n) and any_covers(freed, n))
}

pub proof fn remainder_is_kept(key: Progression, divisor: Int, n: Int) {
  require key.keeps_remainder(divisor), key.covers(n)
  claim is_term(key.start, divisor, n)
    and modular.residue(n, divisor) == modular.residue(key.start, divisor)

  if not key.has_one_number() {
    spec times = key.step / divisor * ((n - key.start) / key.step)
    modular.is_multiple(n - key.start, divisor, times)
    modular.residue_repeats(key.start, divisor, times)
  }
}
