// All of a map's keys, arranged for finding the ones that meet another.
//
// A KeySet's search visits each different step, and keys of a few numbers can have as many steps as
// there are keys. So those are kept apart and *listed* by their numbers too, and a search for a few
// numbers looks them up there.

import ../common/budget { Budget }
import ../progression { Progression, are_all_apart, are_apart }
import ./collisions { Collision, is_real_and_first, sooner }
import ./key_set { KeySet }

must only panic explicitly

const few_numbers = 16

// Listing takes memory for each number, which isn't worth it for a step that this many keys share.
const most_listed_per_step = 500

pub type Index { unlisted: KeySet, listed: KeySet, owners: Map<Int, Progression> }
  // No number has two owners.
  claim every a: Progression {
    every b: Progression {
      if @holds(a) and @holds(b) { a == b or are_apart(a, b) }
    }
  }
  claim every key: Progression {
    if @listed.holds(key) { is_short(key) and not @unlisted.holds(key) }
  }
  claim every key: Progression {
    every n: Int {
      (@owners.get(n) == key) == (@listed.holds(key) and key.covers(n))
    }
  }

pub spec fn Index.holds(self, key: Progression) -> Bool {
  @unlisted.holds(key) or @listed.holds(key)
}

pub fn Index.new() -> Index {
  claim every key: Progression { not result.holds(key) }

  Index { unlisted: KeySet(), listed: KeySet(), owners: Map() }
}

pub fn Index.size(self) -> Int { @unlisted.size() + @listed.size() }

pub fn Index.add(edit self, key: Progression) {
  proved require every other: Progression {
    if @holds(other) { are_apart(key, other) }
  }

  claim every other: Progression { @holds(other) == (other == key or (old self).holds(other)) }

  prove key.covers(key.start) and not @holds(key)
  if numbers_if_few(key) is some(numbers)
      and numbers.size > 1
      and @listed.count_with_step(key.step) < most_listed_per_step {
    @listed.add(key)
    for at, number in numbers {
      invariant every n: Int {
        @owners.get(n) == if numbers[..at].has(n) { some(key) } else { (old @owners).get(n) }
      }

      @owners[number] = key
    }
  } else {
    @unlisted.add(key)
  }
}

pub fn Index.add_all(edit self, keys: [Progression]) {
  proved require are_all_apart(keys)
  proved require every key in keys {
    every other: Progression {
      if @holds(other) { are_apart(key, other) }
    }
  }

  claim every other: Progression {
    @holds(other) == (keys.has(other) or (old self).holds(other))
  }

  for key in keys { @add(key) }
}

pub fn Index.remove(edit self, key: Progression) {
  proved require @holds(key)
  claim every other: Progression { @holds(other) == (other != key and (old self).holds(other)) }

  prove key.covers(key.start)
  if @owners.has(key.start) and numbers_if_few(key) is some(numbers) {
    @listed.remove(key)
    for at, number in numbers {
      invariant every n: Int {
        @owners.get(n) == if numbers[..at].has(n) { none } else { (old @owners).get(n) }
      }

      @owners.swap_remove(number)
    }
  } else {
    @unlisted.remove(key)
  }
}

pub fn Index.remove_all(edit self, keys: [Progression]) {
  proved require are_all_apart(keys), every key in keys { @holds(key) }
  claim every other: Progression {
    @holds(other) == ((old self).holds(other) and not keys.has(other))
  }

  for at, key in keys {
    invariant every other: Progression {
      @holds(other) == ((old self).holds(other) and not keys[..at].has(other))
    }

    prove key.covers(key.start) and not keys[..at].has(key)
    @remove(key)
  }
}

// Returns the first number that `key` shares with any key of the index.
pub fn Index.first_collision(self, key: Progression) -> Collision? {
  var work = Budget()
  @search(key, edit work)
}

// As `first_collision`, but it also counts its work.
pub fn Index.search(self, key: Progression, edit work: Budget) -> Collision? {
  claim is_real_and_first(result, [key], owner => @holds(owner))

  sooner(@unlisted.first_collision(key, edit work), @search_listed(key, edit work))
}

fn Index.search_listed(self, key: Progression, edit work: Budget) -> Collision? {
  claim is_real_and_first(result, [key], owner => @listed.holds(owner))

  numbers = numbers_if_few(key) else return @listed.first_collision(key, edit work)
  number = try numbers.filter(n => @owners.has(n)).min()
  Collision { number, owner: @owners[number] }
}

// Returns the keys that share a number with `key`.
pub fn Index.all_meeting(self, key: Progression) -> List<Progression> {
  claim every other: Progression {
    result.has(other) == (@holds(other) and not are_apart(key, other))
  }

  claim are_all_apart(result)

  @unlisted.all_meeting(key) + @listed.all_meeting(key)
}

spec fn is_short(key: Progression) -> Bool {
  key.last is some(last) and (last - key.start) / key.step < few_numbers
}

fn numbers_if_few(key: Progression) -> List<Int>? {
  claim (result is not none) == is_short(key)
  claim if result is some(numbers) {
    every n: Int { numbers.has(n) == key.covers(n) }
  }

  moves = try progression.moves_of(key)
  if moves >= few_numbers { return none }
  numbers = List.filled_by(Int(moves) + 1, at => Int(key.start + i128(key.step) * at))
  prove every n: Int {
    if key.covers(n) { numbers.get((n - key.start) / key.step) == n }
  }

  numbers
}
