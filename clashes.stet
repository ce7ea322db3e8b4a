// Decides which numbers a booking has to skip, and whether it may.

import ./overlap { count_shared, list_shared }
import ./progression { Overflow, Progression }

must only panic explicitly

// A number that a booking skipped, and the key that had it.
pub data Clash { number: Int, owner: Progression }

// Returns the numbers of a pattern that the owners have, in ascending order, or none if there are
// too many. It fails if what's left would need a part that starts past the largest Int.
pub fn to_skip(pattern: Progression, owners: [Progression], max_skips: Int) -> List<Clash>?
    fails Overflow {
  // Both checks come before the list, which for a booking that fails could be too large to build.
  if not can_skip(pattern, owners, max_skips) { return none }
  if pattern.last is none {
    final = progression.last_int(pattern)
    if owners.any(owner => owner.has(final)) {
      fail Overflow { number: i128(final) + pattern.step }
    }
  }

  var clashes = List<Clash>()
  for owner in owners {
    clashes.append(list_shared(pattern, owner).map(number => Clash { number, owner }))
  }

  clashes.sort_by_int(clash => clash.number)
  clashes
}

// Whether the owners have at most `max_skips` of the pattern's numbers, and not all of them.
fn can_skip(pattern: Progression, owners: [Progression], max_skips: Int) -> Bool {
  var taken = i128(0)
  for owner in owners {
    taken += count_shared(pattern, owner) else return false
    if taken > max_skips { return false }
  }

  count_shared(pattern, pattern) != taken
}
