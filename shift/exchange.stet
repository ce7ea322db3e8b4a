// Exchanges a series' keys for their shifted ones in the index, unless another key is in the way.

import ../common/budget { Turn }
import ../lookup/collisions { Collision, is_real_and_first, sooner }
import ../lookup/key_index { Index }
import ../progression { Progression, are_all_apart }
import ./sweep

must only panic explicitly

// Replaces some keys with others, unless one of those would share a number with a key that stays.
// The collision is then at the first such number, and the index keeps the keys that it had.
pub fn exchange_keys(edit index: Index, leaving: [Progression], arriving: [Progression])
    fails Collision {
  proved require are_all_apart(leaving),
    are_all_apart(arriving),
    every key in leaving { index.holds(key) }
  claim every key: Progression {
    index.holds(key)
      == if fails {
        (old index).holds(key)
      } else {
        arriving.has(key) or ((old index).holds(key) and not leaving.has(key))
      }
  }

  claim is_real_and_first(
    if fails found { some(found) } else { none },
    arriving,
    owner => (old index).holds(owner) and not leaving.has(owner),
  )

  // These go first, so that no search has to pass over them.
  index.remove_all(leaving)
  earliest = first_collision_of_any(index, arriving)
  index.add_all(if earliest is none { arriving } else { leaving })
  if earliest is some(collision) { fail collision }
}

// A search that goes well takes no more than this many units of a budget.
const units_per_easy_search = 8

// The ways to compare many keys at once, in the order that they're tried.
type BulkMethod = sweep | search_in_reverse

// Returns the first number that any of the keys shares with one in the index.
//
// Searching for one key after another is usually quickest, but may visit the whole index each time.
// So its first turn allows an easy search for each key, and one pass over the index. Whenever its
// turn is up, the bulk methods get a longer one, and if they run out too, it carries on.
fn first_collision_of_any(index: Index, keys: [Progression]) -> Collision? {
  proved require are_all_apart(keys)
  claim is_real_and_first(result, keys, owner => index.holds(owner))

  var turn = Turn { units: units_per_easy_search * keys.size + index.size() }
  var earliest: Collision? = none, key_by_key = turn.budget()
  for at, key in keys {
    invariant is_real_and_first(earliest, keys[..at], owner => index.holds(owner))

    if key_by_key.is_spent() {
      turn.lengthen()

      // Only keys that meet their hull can be in the way, and often there are none.
      others = index.all_meeting(try progression.hull_of(keys))
      answer = turn.first_answer(BulkMethod.all, (method, edit work) => match method {
        :sweep => sweep.first_collision(keys, others, edit work)
        :search_in_reverse => sweep.search_in_reverse(keys, others, edit work)
      })

      if answer is some(first) { return first }
      key_by_key = turn.budget()
    }

    earliest = sooner(earliest, index.search(key, edit key_by_key))
  }

  earliest
}
