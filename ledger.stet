// What the map knows of one series, apart from its values.

import ./gaps { Gaps }
import ./merge { Merge }
import ./progression { Overflow, Progression }

must only panic explicitly

pub type Ledger { pub readonly pattern: Progression, held: Set<Progression>, gaps: Gaps }

pub fn Ledger.new(pattern: Progression) -> Ledger {
  Ledger { pattern, held: Set.of([pattern]), gaps: Gaps() }
}

pub fn Ledger.is_empty(self) -> Bool { @held.is_empty() }

// Returns the keys in the order of their starts.
pub fn Ledger.keys(self) -> List<Progression> { @held.keys().sorted_by(key => key.start) }

// Replaces a key with pieces of it. `freed` has the rest of its numbers.
pub fn Ledger.replace(edit self, key: Progression, pieces: [Progression], freed: [Progression]) {
  @held.swap_remove(key)
  @held.extend(pieces)
  for gap in freed { @gaps.add(gap, @pattern.step) }
}

// The numbers of a series' pattern that it doesn't hold, in ascending order.
pub type Exceptions { numbers: Merge }

pub fn Ledger.exceptions(self, start: Int, end: Int?) -> Exceptions {
  Exceptions { numbers: @gaps.between(start, end) }
}

pub Exceptions is Iterator {
  fn next(edit self) -> Int? fails Overflow { @numbers.next()?.0 }
}
