// All the numbers that two progressions share.

import ./progression { Progression }

must only panic explicitly

// The numbers first, first + period and so on, up to `end`. Unlike a key's, the start and the step
// may be past the largest Int.
type Overlap { first: i128, period: i128, end: Int? }
  claim @period >= 1 and @first >= Int.min_value() and progression.is_within(@first, @end)

fn Overlap.of(a: Progression, b: Progression) -> Overlap? {
  first = try a.first_shared(b)
  period = i128(a.step / a.step.gcd(b.step)) * b.step
  end = if a.last is some(last) and not b.ends_before(last) { a.last } else { b.last }
  Overlap { first, period, end }
}

// Returns how many numbers the two share, or none if they go on meeting forever.
pub fn count_shared(a: Progression, b: Progression) -> i128? {
  overlap = Overlap.of(a, b) else return 0
  (i128(try overlap.end) - overlap.first) / overlap.period + 1
}

// Returns the Ints that the two share, in ascending order.
pub fn list_shared(a: Progression, b: Progression) -> List<Int> {
  overlap = Overlap.of(a, b) else return []
  var numbers = List<Int>(), next = overlap.first
  while next <= (overlap.end else Int.max_value()) {
    numbers.push(Int(next))
    next += overlap.period
  }

  numbers
}
