part of progression

// Whole steps from a term lead to a term.
pub proof fn term_after(start: Int, step: Int, term: Int, moves: Int) {
  require is_term(start, step, term), term + step * moves >= start
  claim is_term(start, step, term + step * moves)

  modular.remainder_is(term + step * moves - start, step, (term - start) / step + moves, 0)
}

// Two terms are a whole number of steps apart.
pub proof fn terms_are_apart(start: Int, step: Int, a: Int, b: Int) {
  require is_term(start, step, a), is_term(start, step, b)
  claim if a <= b { is_term(a, step, b) and b == a + step * ((b - a) / step) }
  claim if a < b { a + step <= b }

  if a <= b {
    modular.remainder_is(b - a, step, (b - start) / step - (a - start) / step, 0)
  }
}

// Rounding a limit down by the remainder gives a term.
proof fn last_term(start: Int, step: Int, limit: Int) {
  require step >= 1, start <= limit
  claim is_term(start, step, limit - (limit - start) % step)

  mul_nonnegative((limit - start) / step, step)
  modular.remainder_is(limit - (limit - start) % step - start, step, (limit - start) / step, 0)
}

// The terms after one are those of the progression that starts a step later.
proof fn later_terms(start: Int, step: Int, term: Int, n: Int) {
  require is_term(start, step, term)
  claim is_term(term + step, step, n) == (is_term(start, step, n) and n > term)

  term_after(start, step, term, 1)
  if is_term(term + step, step, n) {
    term_after(start, step, term + step, (n - term - step) / step)
  }

  if is_term(start, step, n) {
    terms_are_apart(start, step, term, n)
    terms_are_apart(start, step, term + step, n)
  }
}

// The terms that are dealt to one part are a progression of their own.
proof fn dealt_terms(start: Int, step: Int, part: Int, parts: Int, n: Int) {
  require step >= 1, 0 <= part < parts
  claim is_term(start + step * part, step * parts, n)
    == (is_term(start, step, n) and (n - start) / step % parts == part)

  mul_nonnegative(step, part)
  mul_monotonic(1, parts, step)
  if is_term(start + step * part, step * parts, n) {
    spec rounds = (n - start - step * part) / (step * parts)
    modular.remainder_is(n - start, step, rounds * parts + part, 0)
    modular.remainder_is((n - start) / step, parts, rounds, part)
  }

  if is_term(start, step, n) and (n - start) / step % parts == part {
    spec rounds = (n - start) / step / parts
    multiply_both_sides((n - start) / step, rounds * parts + part, step)
    mul_nonnegative(rounds, step * parts)
    modular.remainder_is(n - start - step * part, step * parts, rounds, 0)
  }
}

// Each number is dealt to exactly one part, and a part that's missing would have had none.
proof fn parts_cover_all(whole: Progression, pieces: [Progression], parts: Int) {
  require parts >= 1, every part, piece in pieces { whole.is_part(piece, part, parts) }
  require pieces.size == parts or not is_within(whole.start + whole.step * pieces.size, whole.last)
  claim are_all_apart(pieces) and every n: i128 { any_covers(pieces, n) == whole.covers(n) }

  prove every n: i128 {
    if whole.covers(n) { any_covers(pieces, n) }
  } by {
    spec part = (n - whole.start) / whole.step % parts
    dealt_terms(whole.start, whole.step, part, parts, n)
    if part >= pieces.size { mul_monotonic(pieces.size, part, whole.step) }
    prove part < pieces.size and pieces[part].covers(n)
  }
}
