// All of a map's keys, arranged for finding the ones that meet another.
//
// A KeySet's search visits each different step, and keys of a few numbers can have as many steps as
// there are keys. So those are kept apart and *listed* by their numbers too, and a search for a few
// numbers looks them up there.

import ../common/budget { Budget, OutOfBudget }
import ../progression { Progression, are_all_apart, are_apart }
import ../shift/sweep
import ./collisions { Collision, is_real_and_first, sooner }
import ./key_set { KeySet }

must only panic explicitly

const few_numbers = 16

// Listing takes memory for each number, which isn't worth it for a step that this many keys share.
const most_listed_per_step = 500

pub type Index { unlisted: KeySet, listed: KeySet, owners: Map<Int, Progression> }
  // No number has two owners.
  claim every a: Progression {
    every b: Progression {
      if @holds(a) and @holds(b) { a == b or are_apart(a, b) }
    }
  }
  claim every key: Progression {
    if @listed.holds(key) { is_short(key) and not @unlisted.holds(key) }
  }
  claim every key: Progression {
    every n: Int {
      (@owners.get(n) == key) == (@listed.holds(key) and key.covers(n))
    }
  }

pub spec fn Index.holds(self, key: Progression) -> Bool {
  @unlisted.holds(key) or @listed.holds(key)
}

pub fn Index.new() -> Index {
  claim every key: Progression { not result.holds(key) }

  Index { unlisted: KeySet(), listed: KeySet(), owners: Map() }
}

pub fn Index.add(edit self, key: Progression) {
  proved require every other: Progression {
    if @holds(other) { are_apart(key, other) }
  }

  claim every other: Progression { @holds(other) == (other == key or (old self).holds(other)) }

  prove key.covers(key.start) and not @holds(key)
  if numbers_if_few(key) is some(numbers)
      and numbers.size > 1
      and @listed.count_with_step(key.step) < most_listed_per_step {
    @listed.add(key)
    for at, number in numbers {
      invariant every n: Int {
        @owners.get(n) == if numbers[..at].has(n) { some(key) } else { (old @owners).get(n) }
      }

      @owners[number] = key
    }
  } else {
    @unlisted.add(key)
  }
}

pub fn Index.remove(edit self, key: Progression) {
  proved require @holds(key)
  claim every other: Progression { @holds(other) == (other != key and (old self).holds(other)) }

  prove key.covers(key.start)
  if @owners.has(key.start) and numbers_if_few(key) is some(numbers) {
    @listed.remove(key)
    for at, number in numbers {
      invariant every n: Int {
        @owners.get(n) == if numbers[..at].has(n) { none } else { (old @owners).get(n) }
      }

      @owners.swap_remove(number)
    }
  } else {
    @unlisted.remove(key)
  }
}

// Replaces some keys with others, unless one of those would share a number with a key that stays.
// The collision is then at the first such number, and the index keeps the keys that it had.
pub fn Index.exchange(edit self, leaving: [Progression], arriving: [Progression]) fails Collision {
  proved require are_all_apart(leaving),
    are_all_apart(arriving),
    every key in leaving { @holds(key) }
  claim every key: Progression {
    @holds(key)
      == if fails {
        (old self).holds(key)
      } else {
        arriving.has(key) or ((old self).holds(key) and not leaving.has(key))
      }
  }

  claim is_real_and_first(
    if fails found { some(found) } else { none },
    arriving,
    owner => (old self).holds(owner) and not leaving.has(owner),
  )

  // These go first, so that no search has to pass over them.
  for at, key in leaving {
    invariant every other: Progression {
      @holds(other) == ((old self).holds(other) and not leaving[..at].has(other))
    }

    prove key.covers(key.start) and not leaving[..at].has(key)
    @remove(key)
  }

  earliest = @first_collision_of_any(arriving)
  @add_all(if earliest is none { arriving } else { leaving })
  if earliest is some(collision) { fail collision }
}

fn Index.add_all(edit self, keys: [Progression]) {
  proved require are_all_apart(keys)
  proved require every key in keys {
    every other: Progression {
      if @holds(other) { are_apart(key, other) }
    }
  }

  claim every other: Progression {
    @holds(other) == (keys.has(other) or (old self).holds(other))
  }

  for key in keys { @add(key) }
}

// Returns the first number that `key` shares with any key of the index.
pub fn Index.first_collision(self, key: Progression) -> Collision? {
  var work = Budget()
  @search(key, edit work)
}

// Returns the first number that any of the keys shares with one in the index.
//
// Searching for each in turn is usually quickest, but may visit the whole index every time. So once
// it has cost about that much, it takes ever longer turns with comparing them all at once.
fn Index.first_collision_of_any(self, keys: [Progression]) -> Collision? {
  proved require are_all_apart(keys)
  claim is_real_and_first(result, keys, owner => @holds(owner))

  // An easy search makes a few visits, and those shouldn't set off a sweep.
  var units = @unlisted.size() + @listed.size() + 8 * keys.size
  var earliest: Collision? = none, work = Budget(units)
  for at, key in keys {
    invariant is_real_and_first(earliest, keys[..at], owner => @holds(owner))

    if work.is_spent() {
      units = units.saturating_mul(4)
      { return @compare_at_once(keys, units) } catch OutOfBudget {} { work = Budget(units) }
    }

    earliest = sooner(earliest, @search(key, edit work))
  }

  earliest
}

// Only keys that meet their hull can be in the way, and often there are none.
fn Index.compare_at_once(self, keys: [Progression], units: Int) -> Collision? fails OutOfBudget {
  proved require are_all_apart(keys)
  claim if succeeds { is_real_and_first(result, keys, owner => @holds(owner)) }

  others = @all_meeting(try progression.hull_of(keys))
  var sweeping = Budget(units), searching = Budget(units)
  sweep.first_collision(keys, others, edit sweeping) catch OutOfBudget {} {
    sweep.search_in_reverse(keys, others, edit searching)
  }
}

fn Index.search(self, key: Progression, edit work: Budget) -> Collision? {
  claim is_real_and_first(result, [key], owner => @holds(owner))

  sooner(@unlisted.first_collision(key, edit work), @search_listed(key, edit work))
}

fn Index.search_listed(self, key: Progression, edit work: Budget) -> Collision? {
  claim is_real_and_first(result, [key], owner => @listed.holds(owner))

  numbers = numbers_if_few(key) else return @listed.first_collision(key, edit work)
  number = try numbers.filter(n => @owners.has(n)).min()
  Collision { number, owner: @owners[number] }
}

// Returns the keys that share a number with `key`.
pub fn Index.all_meeting(self, key: Progression) -> List<Progression> {
  claim every other: Progression {
    result.has(other) == (@holds(other) and not are_apart(key, other))
  }

  claim are_all_apart(result)

  @unlisted.all_meeting(key) + @listed.all_meeting(key)
}

spec fn is_short(key: Progression) -> Bool {
  key.last is some(last) and (last - key.start) / key.step < few_numbers
}

fn numbers_if_few(key: Progression) -> List<Int>? {
  claim (result is not none) == is_short(key)
  claim if result is some(numbers) {
    every n: Int { numbers.has(n) == key.covers(n) }
  }

  moves = try progression.moves_of(key)
  if moves >= few_numbers { return none }
  numbers = List.filled_by(Int(moves) + 1, at => Int(key.start + i128(key.step) * at))
  prove every n: Int {
    if key.covers(n) { numbers.get((n - key.start) / key.step) == n }
  }

  numbers
}
