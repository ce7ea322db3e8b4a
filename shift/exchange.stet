// Exchanges a series' keys for their shifted ones in the index, unless another key is in the way.

import ../common/budget { Budget, OutOfBudget }
import ../lookup/collisions { Collision, is_real_and_first, sooner }
import ../lookup/key_index { Index }
import ../progression { Progression, are_all_apart }
import ./sweep

must only panic explicitly

// Replaces some keys with others, unless one of those would share a number with a key that stays.
// The collision is then at the first such number, and the index keeps the keys that it had.
pub fn exchange_keys(edit index: Index, leaving: [Progression], arriving: [Progression])
    fails Collision {
  proved require are_all_apart(leaving),
    are_all_apart(arriving),
    every key in leaving { index.holds(key) }
  claim every key: Progression {
    index.holds(key)
      == if fails {
        (old index).holds(key)
      } else {
        arriving.has(key) or ((old index).holds(key) and not leaving.has(key))
      }
  }

  claim is_real_and_first(
    if fails found { some(found) } else { none },
    arriving,
    owner => (old index).holds(owner) and not leaving.has(owner),
  )

  // These go first, so that no search has to pass over them.
  index.remove_all(leaving)
  earliest = first_collision_of_any(index, arriving)
  index.add_all(if earliest is none { arriving } else { leaving })
  if earliest is some(collision) { fail collision }
}

// Returns the first number that any of the keys shares with one in the index.
//
// Searching for each in turn is usually quickest, but may visit the whole index every time. So once
// it has cost about that much, it takes ever longer turns with comparing them all at once.
fn first_collision_of_any(index: Index, keys: [Progression]) -> Collision? {
  proved require are_all_apart(keys)
  claim is_real_and_first(result, keys, owner => index.holds(owner))

  // An easy search makes a few visits, and those shouldn't set off a sweep.
  var units = index.size() + 8 * keys.size
  var earliest: Collision? = none, work = Budget(units)
  for at, key in keys {
    invariant is_real_and_first(earliest, keys[..at], owner => index.holds(owner))

    if work.is_spent() {
      units = units.saturating_mul(4)
      { return compare_at_once(index, keys, units) } catch OutOfBudget {} { work = Budget(units) }
    }

    earliest = sooner(earliest, index.search(key, edit work))
  }

  earliest
}

// Only keys that meet their hull can be in the way, and often there are none.
fn compare_at_once(index: Index, keys: [Progression], units: Int) -> Collision? fails OutOfBudget {
  proved require are_all_apart(keys)
  claim if succeeds { is_real_and_first(result, keys, owner => index.holds(owner)) }

  others = index.all_meeting(try progression.hull_of(keys))
  var sweeping = Budget(units), searching = Budget(units)
  sweep.first_collision(keys, others, edit sweeping) catch OutOfBudget {} {
    sweep.search_in_reverse(keys, others, edit searching)
  }
}
