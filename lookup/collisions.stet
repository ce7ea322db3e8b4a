// A collision, and what every search for one promises: that it's real, and the first.
//
// Each search is for some `keys`, among the other keys for which `is_owner` is true.

import ../progression { Progression, any_covers }

must only panic explicitly

// `number` is the first that a new key would share with any other, and `owner` is the key that has
// it. It's an i128 since two endless keys may first meet past the largest Int.
pub data Collision { number: i128, owner: Progression }

Collision is Shown {
  fn text(self) -> Text { "{@number} already belongs to the key \"{@owner}\"" }
}

pub fn sooner(a: Collision?, b: Collision?) -> Collision? {
  first = a else return b
  if b is some(second) and second.number < first.number { b } else { a }
}

// Whether it's at the first number that a key shares with an owner, or none if they share none.
pub spec fn is_real_and_first(
  collision: Collision?,
  keys: [Progression],
  is_owner: fn(Progression) -> Bool,
) -> Bool {
  is_real(collision, keys, is_owner) and is_first(collision, keys, is_owner)
}

// Whether a collision, if there is one, is at a number that one of the keys shares with its owner.
pub spec fn is_real(
  collision: Collision?,
  keys: [Progression],
  is_owner: fn(Progression) -> Bool,
) -> Bool {
  found = collision else return true
  is_owner(found.owner) and found.owner.covers(found.number) and any_covers(keys, found.number)
}

// Whether there's a collision at or before each number that a key shares with an owner.
pub spec fn is_first(
  collision: Collision?,
  keys: [Progression],
  is_owner: fn(Progression) -> Bool,
) -> Bool {
  every key in keys {
    every owner: Progression {
      if is_owner(owner) { is_no_later(collision, key, owner) }
    }
  }
}

// The same, for one pair of keys.
pub spec fn is_no_later(collision: Collision?, key: Progression, other: Progression) -> Bool {
  every n: i128 {
    if key.covers(n) and other.covers(n) { collision is some(found) and found.number <= n }
  }
}
