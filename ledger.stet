// What the map knows of one series, apart from its values.

import ./progression { Progression }

must only panic explicitly

pub type Ledger { pub readonly pattern: Progression, held: Set<Progression> }

pub fn Ledger.new(pattern: Progression) -> Ledger { Ledger { pattern, held: Set.of([pattern]) } }

pub fn Ledger.is_empty(self) -> Bool { @held.is_empty() }

// Returns the keys in the order of their starts.
pub fn Ledger.keys(self) -> List<Progression> { @held.keys().sorted_by(key => key.start) }

pub fn Ledger.remove(edit self, key: Progression) { @held.swap_remove(key) }

// Replaces a key with pieces of it.
pub fn Ledger.replace(edit self, key: Progression, pieces: [Progression]) {
  @held.swap_remove(key)
  @held.extend(pieces)
}
