// Decides which numbers a booking has to skip, and whether it may.

part proofs/clashes

import ../progression { Overflow, Progression, any_covers, are_all_apart }
import ./overlap { count_shared, list_shared, shared_below }

must only panic explicitly

// A number that a booking skipped, and the key that had it.
pub data Clash { number: Int, owner: Progression }

// How many of a pattern's Ints the owners have, found by trying each.
pub spec fn count_taken(pattern: Progression, owners: [Progression]) -> Int {
  taken_below(pattern, owners, Int.max_value() + 1)
}

spec fn taken_below(pattern: Progression, owners: [Progression], high: Int) -> Int {
  range_list(pattern.start, high).count(n => pattern.covers(n) and any_covers(owners, n))
}

// A clash past the largest Int is between endless keys, so there's no end of them.
pub spec fn is_bookable(pattern: Progression, owners: [Progression], max_skips: Int) -> Bool {
  count_taken(pattern, owners) <= max_skips
    and every n: i128 {
      if pattern.covers(n) and any_covers(owners, n) { n <= Int.max_value() }
    }
    and any n: i128 { pattern.covers(n) and not any_covers(owners, n) }
}

pub spec fn are_all_clashes(clashes: [Clash], pattern: Progression, owners: [Progression]) -> Bool {
  every clash in clashes {
    pattern.covers(clash.number) and owners.has(clash.owner) and clash.owner.covers(clash.number)
  }
    and every n: Int {
      if pattern.covers(n) and any_covers(owners, n) {
        any clash in clashes { clash.number == n }
      }
    }
}

pub spec fn are_ascending(clashes: [Clash]) -> Bool {
  every j in 0..clashes.size {
    every i in 0..j { clashes[i].number < clashes[j].number }
  }
}

// Returns the numbers of a pattern that the owners have, in ascending order, or none if there are
// too many. It fails if what's left would need a part that starts past the largest Int.
pub fn to_skip(pattern: Progression, owners: [Progression], max_skips: Int) -> List<Clash>?
    fails Overflow {
  proved require are_all_apart(owners), max_skips >= 0
  claim (succeeds and result is none) == not is_bookable(pattern, owners, max_skips)
  claim fails
    == (is_bookable(pattern, owners, max_skips)
      and pattern.last is none
      and any_covers(owners, progression.last_int(pattern)))
  claim if fails overflow {
    overflow.number == progression.last_int(pattern) + pattern.step
  }

  claim if succeeds and result is some(skipped) {
    skipped.size <= max_skips
      and are_all_clashes(skipped, pattern, owners)
      and are_ascending(skipped)
  }

  // Both checks come before the list, which for a booking that fails could be too large to build.
  if not can_skip(pattern, owners, max_skips) { return none }
  if pattern.last is none {
    final = progression.last_int(pattern)
    if owners.any(owner => owner.has(final)) {
      fail Overflow { number: i128(final) + pattern.step }
    }
  }

  list_clashes(pattern, owners)
}

fn list_clashes(pattern: Progression, owners: [Progression]) -> List<Clash> {
  proved require are_all_apart(owners)
  claim result.size == count_taken(pattern, owners)
  claim are_all_clashes(result, pattern, owners) and are_ascending(result)

  var clashes = List<Clash>()
  for at, owner in owners {
    invariant are_all_clashes(clashes, pattern, owners[..at])
    invariant clashes.all_distinct(clash => clash.number)

    proof counts_add_up(pattern, owners, at, Int.max_value() + 1)
    clashes.append(list_shared(pattern, owner).map(number => Clash { number, owner }))
  }

  clashes.sort_by_int(clash => clash.number)
  clashes
}

// Whether the owners have at most `max_skips` of the pattern's numbers, and not all of them.
fn can_skip(pattern: Progression, owners: [Progression], max_skips: Int) -> Bool {
  proved require are_all_apart(owners), max_skips >= 0
  claim result == is_bookable(pattern, owners, max_skips)

  var taken = i128(0)
  for at, owner in owners {
    invariant 0 <= taken <= max_skips and taken == count_taken(pattern, owners[..at])

    proof counts_add_up(pattern, owners, at, Int.max_value() + 1)
    taken += count_shared(pattern, owner) else return false
    if taken > max_skips { return false }
  }

  proof all_taken(pattern, owners, Int.max_value() + 1)
  count_shared(pattern, pattern) != taken
}
