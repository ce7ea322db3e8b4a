// All the numbers that two progressions share.

part proofs/overlap

import ../common/modular
import ../progression { Progression, is_term, is_within }

must only panic explicitly

// The numbers first, first + period and so on, up to `end`. Unlike a key's, the start and the step
// may be past the largest Int.
type Overlap { first: i128, period: i128, end: Int? }
  claim @period >= 1 and @first >= Int.min_value() and is_within(@first, @end)

spec fn Overlap.covers(self, n: Int) -> Bool { is_term(@first, @period, n) and is_within(n, @end) }

// How many numbers below `high` the two share, found by trying each.
pub spec fn shared_below(a: Progression, b: Progression, high: Int) -> Int {
  range_list(a.start, high).count(n => a.covers(n) and b.covers(n))
}

fn Overlap.of(a: Progression, b: Progression) -> Overlap? {
  claim every n: i128 {
    (a.covers(n) and b.covers(n)) == (result is some(both) and both.covers(n))
  }

  claim if result is some(both) { both.period <= 1 << 126 }

  first = try a.first_shared(b)
  period = i128(a.step / a.step.gcd(b.step)) * b.step
  end = a.cutoff(b.last)
  prove every n: i128 {
    if n >= first {
      (is_term(a.start, a.step, n) and is_term(b.start, b.step, n)) == is_term(first, period, n)
    }
  } by {
    shared_terms_repeat(a, b, first, n)
  }

  Overlap { first, period, end }
}

// Returns how many numbers the two share, or none if they go on meeting forever.
pub fn count_shared(a: Progression, b: Progression) -> i128? {
  claim (result is none) == any n: i128 { n > Int.max_value() and a.covers(n) and b.covers(n) }
  claim if result is some(count) {
    count == shared_below(a, b, Int.max_value() + 1) and 0 <= count <= 1 << 64
  }

  overlap = Overlap.of(a, b) else return 0
  proof overlap_count(a, b, overlap, Int.max_value() + 1)
  proof endless_passes_ints(overlap)
  (i128(try overlap.end) - overlap.first) / overlap.period + 1
}

// Returns the Ints that the two share, in ascending order.
pub fn list_shared(a: Progression, b: Progression) -> List<Int> {
  claim every n: Int { result.has(n) == (a.covers(n) and b.covers(n)) }
  claim every j in 0..result.size {
    every i in 0..j { result[i] < result[j] }
  }

  claim result.size == shared_below(a, b, Int.max_value() + 1)

  overlap = Overlap.of(a, b) else return []
  proof overlap_count(a, b, overlap, Int.max_value() + 1)
  var numbers = List<Int>(), next = overlap.first
  while next <= (overlap.end else Int.max_value()) {
    invariant next == overlap.first + overlap.period * numbers.size
      and is_term(overlap.first, overlap.period, next)
    invariant every n: Int { numbers.has(n) == (overlap.covers(n) and n < next) }

    numbers.push(Int(next))
    next += overlap.period
  }

  numbers
}
