part of overlap

// A number is a multiple of two steps exactly if it's one of their least common multiple.
proof fn common_multiples(a: Int, b: Int, distance: Int) {
  require 1 <= a <= Int.max_value(), 1 <= b <= Int.max_value(), distance >= 0

  spec common = a.gcd(b)
  spec period = a / common * b
  claim period >= 1 and (distance % a == 0 and distance % b == 0) == (distance % period == 0)

  prove a == a / common * common and b == b / common * common

  if distance % a == 0 and distance % b == 0 {
    modular.product_divides(max(a, b), min(a, b), common, distance)
    modular.is_multiple(distance, period, distance * common / (a * b))
  }
}

// From one shared number on, two keys meet once in each least common multiple of their steps.
proof fn shared_terms_repeat(a: Progression, b: Progression, first: Int, n: Int) {
  require a.covers(first), b.covers(first), n >= first
  claim (is_term(a.start, a.step, n) and is_term(b.start, b.step, n))
    == is_term(first, a.step / a.step.gcd(b.step) * b.step, n)

  common_multiples(a.step, b.step, n - first)
  prove is_term(a.start, a.step, n) == is_term(first, a.step, n)
}

// A division gives the same count as trying each number.
proof fn overlap_count(a: Progression, b: Progression, both: Overlap, high: Int) {
  require high <= Int.max_value() + 1
  require every n: i128 { (a.covers(n) and b.covers(n)) == both.covers(n) }

  spec last = min(high - 1, both.end else Int.max_value())
  claim shared_below(a, b, high)
    == if last < both.first { 0 } else { (last - both.first) / both.period + 1 }

  decreases max(high - a.start, 0)

  if high > a.start {
    overlap_count(a, b, both, high - 1)
    prove shared_below(a, b, high)
      == shared_below(a, b, high - 1) + if both.covers(high - 1) { 1 } else { 0 }
  }
}

proof fn endless_passes_ints(both: Overlap) {
  require both.period <= 1 << 126
  claim if both.end is none {
    any n: i128 { n > Int.max_value() and both.covers(n) }
  }

  spec moves = if both.first > Int.max_value() {
    0
  } else {
    (Int.max_value() - both.first) / both.period + 1
  }

  progression.term_after(both.first, both.period, both.first, moves)
}
