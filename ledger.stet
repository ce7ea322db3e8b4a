// What the map knows of one series, apart from its values.

import ./gaps { Gaps }
import ./merge { Merge }
import ./progression { Overflow, Progression }

must only panic explicitly

// `held` is empty until the pattern is first replaced, so that a plain insertion doesn't allocate
// it.
//
// A restored number stays in the gaps, and a walk leaves it out. So a gap never has to be searched
// for or split, which for an endless one could overflow.
pub type Ledger { pub readonly pattern: Progression, held: Map<Progression, Origin>, gaps: Gaps }

type Origin = booked | restored

pub fn Ledger.new(pattern: Progression) -> Ledger { Ledger { pattern, held: Map(), gaps: Gaps() } }

pub fn Ledger.has_one_key(self) -> Bool { @held.size <= 1 }

// Returns the keys in the order of their starts.
pub fn Ledger.keys(self) -> List<Progression> {
  if @held.is_empty() { return [@pattern] }
  @held.keys().sorted_by(key => key.start)
}

// Replaces a key with pieces of it. `freed` has the rest of its numbers.
pub fn Ledger.replace(edit self, key: Progression, pieces: [Progression], freed: [Progression]) {
  origin = @held.swap_remove(key) else :booked
  @held.reserve(pieces.size)
  for piece in pieces { @held[piece] = origin }
  if origin is :restored { return }
  for gap in freed { @gaps.add(gap, @pattern.step) }
}

// Makes one of the exceptions a key.
pub fn Ledger.restore(edit self, number: Int) { @held[Progression.single(number)] = :restored }

// The numbers of a series' pattern that it doesn't hold, in ascending order.
pub type Exceptions { ledger: read Ledger, given_up: Merge }

pub fn Ledger.exceptions(self, start: Int, end: Int?) -> Exceptions {
  Exceptions { ledger: self, given_up: @gaps.between(start, end) }
}

pub Exceptions is Iterator {
  fn next(edit self) -> Int? fails Overflow {
    loop {
      (number, _) = try @given_up.next()
      if not @ledger.held.has(Progression.single(number)) { return number }
    }
  }
}
