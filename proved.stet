// Laws of the whole map. This file is only here for its proofs, and users can't import it.

import ./progression
import ./repeating { Progression, RepeatingMap }

// This holds of every map, however it was built.
pub proof fn no_number_has_two_owners(
  map: RepeatingMap<Int>,
  a: Progression,
  b: Progression,
  n: i128,
) {
  require map.has_key(a), map.has_key(b), a.covers(n), b.covers(n)
  claim a == b
}

pub proof fn get_finds_the_owners_value(map: RepeatingMap<Int>, key: Progression, n: Int) {
  claim if map.has_key(key) and key.covers(n) { map.get(n) == map.value_of(key) }
  claim (map.get(n) is none) == (map.owner(n) is none)
}

// Endless keys can first differ past the largest Int, so this compares them on every i128.
pub proof fn keys_are_equal_if_they_cover_the_same_numbers(a: Progression, b: Progression) {
  claim (a == b) == every n: i128 { a.covers(n) == b.covers(n) }

  if a != b { progression.different_keys_differ(a, b) }
}
