// What the map knows of one series, apart from its values.

part proofs/ledger

import ../common/merge { Merge }
import ../progression {
  Integer, Overflow, Positive, Progression, any_covers, are_all_apart, are_apart, as_integer,
  is_within, moved,
}
import ./gaps { Gaps }

must only panic explicitly

// `held` is empty until the pattern is first replaced, so that a plain insertion doesn't allocate
// it.
//
// A restored number stays in the gaps, and a walk leaves it out. So a gap never has to be searched
// for or split, which for an endless one could overflow.
//
// The gaps are kept where they'd be if the pattern started at the smallest Int. So they needn't
// move when it does, and they still fit if a shift takes exceptions past the largest Int.
pub type Ledger { pub readonly pattern: Progression, held: Held, gaps: Gaps }
  claim are_valid_keys(@held)
  claim is_balanced(@pattern, @held, @gaps)
  // A series that has given nothing up holds exactly its pattern, however far that goes.
  claim if @held.size > 0 and @gaps.is_empty() { fills(@held, @pattern) }

type Held = Map<Progression, Origin>
type Origin = booked | restored

// Whether the keys are apart, and each restored one has just one number.
spec fn are_valid_keys(held: Held) -> Bool {
  every a, _ in held {
    every b, _ in held { a == b or are_apart(a, b) }
  } and every key, origin in held { origin is :booked or key.has_one_number() }
}

// Whether the keys and the gaps have exactly the pattern's numbers between them, and share just the
// restored ones.
spec fn is_balanced(pattern: Progression, held: Held, given_up: Gaps) -> Bool {
  offset = offset_of(pattern)
  every key, origin in held {
    every place: i128 {
      if key.covers(place + offset) {
        pattern.covers(place + offset) and given_up.covers(place) == (origin is :restored)
      }
    }
  }
    and every place: i128 {
      if given_up.covers(place) { pattern.covers(place + offset) and held.size > 0 }
    }
    and every place: i128 {
      if pattern.covers(place + offset) and held.size > 0 {
        given_up.covers(place)
          or any key: Progression { held.has(key) and key.covers(place + offset) }
      }
    }
}

spec fn fills(held: Held, pattern: Progression) -> Bool {
  opaque

  every n: Integer {
    pattern.covers(n.value) == any key: Progression { held.has(key) and key.covers(n.value) }
  }
}

// How far a pattern's numbers are above their places in the gaps.
fn offset_of(pattern: Progression) -> u64 { u64(i128(pattern.start) - Int.min_value()) }

// With this conversion inside `give_up`, each caller's release would have to prove all of that.
fn step_of(pattern: Progression) -> Positive { pattern.step }

pub spec fn Ledger.has_key(self, key: Progression) -> Bool {
  if @held.size == 0 { key == @pattern } else { @held.has(key) }
}

pub spec fn Ledger.holds(self, number: Int) -> Bool {
  any key: Progression { @has_key(key) and key.covers(number) }
}

pub fn Ledger.new(pattern: Progression) -> Ledger {
  claim result.pattern == pattern
    and every key: Progression { result.has_key(key) == (key == pattern) }

  Ledger { pattern, held: Map(), gaps: Gaps() }
}

pub fn Ledger.has_one_key(self) -> Bool {
  claim every key: Progression {
    if @has_key(key) {
      result == every other: Progression { other == key or not @has_key(other) }
    }
  }

  @held.size <= 1
}

// Returns the keys in the order of their starts.
pub fn Ledger.keys(self) -> List<Progression> {
  claim result.size > 0 and every key: Progression { result.has(key) == @has_key(key) }
  claim every at in 1..result.size { result[at - 1].start < result[at].start }

  if @held.is_empty() { return [@pattern] }
  keys = @held.keys().sorted_by(key => key.start)
  proof progression.starts_differ(keys)
  keys
}

// Whether it has several keys, which still hold all of the pattern.
pub fn Ledger.is_only_divided(self) -> Bool { @held.size > 1 and @gaps.is_empty() }

// Returns the keys in any order, or just the pattern if it has only been divided.
pub fn Ledger.compact_keys(self) -> List<Progression> {
  claim every n: Integer { any_covers(result, n.value) == @holds(n.value) }

  if @held.is_empty() or @gaps.is_empty() { [@pattern] } else { @held.keys() }
}

// Replaces a key with pieces of it. `freed` has the rest of its numbers.
pub fn Ledger.replace(edit self, key: Progression, pieces: [Progression], freed: [Progression]) {
  proved require @has_key(key), key.is_split_into(pieces, freed)
  proved require pieces.size > 0 or any other: Progression { other != key and @has_key(other) }
  claim @pattern == old @pattern
  claim every other: Progression {
    @has_key(other) == (pieces.has(other) or (other != key and (old self).has_key(other)))
  }

  proof freed_numbers_were_held(self, key, pieces, freed)
  origin = replace_held(edit @held, key, pieces)

  // A restored number is in the gaps already.
  if origin is :booked { give_up(edit @gaps, @pattern, freed) }
  proof replacement_is_sound(old self, @held, @gaps, key, pieces, freed)
}

// Replaces a key with pieces that have its origin, and returns that.
fn replace_held(edit held: Held, key: Progression, pieces: [Progression]) -> Origin {
  claim result == origin_of(old held, key) and has_replaced(held, old held, key, pieces)

  origin = held.swap_remove(key) else :booked
  held.reserve(pieces.size)
  for at, piece in pieces {
    invariant has_replaced(held, old held, key, pieces[..at])

    held[piece] = origin
  }

  origin
}

// Adds some of a pattern's numbers to its gaps.
fn give_up(edit given_up: Gaps, pattern: Progression, freed: [Progression]) {
  proved require can_give_up(given_up, pattern, freed)
  claim has_given_up(given_up, old given_up, pattern, freed)

  for at, gap in freed {
    invariant has_given_up(given_up, old given_up, pattern, freed[..at])

    proof gap_has_new_places(freed, at, offset_of(pattern))
    given_up.add(moved(gap, -i128(offset_of(pattern))), step_of(pattern))
  }
}

// Makes one of the exceptions a key.
pub fn Ledger.restore(edit self, number: Int) {
  proved require @pattern.covers(number), not @holds(number)
  claim @pattern == old @pattern
  claim every key: Progression {
    @has_key(key) == (key == Progression.single(number) or (old self).has_key(key))
  }

  @held[Progression.single(number)] = :restored
}

// Adds an amount to the pattern, the keys and the exceptions.
pub fn Ledger.shift(edit self, amount: Int) {
  proved require @pattern.can_move(amount)
  proved require every key: Progression {
    if @has_key(key) { key.can_move(amount) }
  }

  claim (old @pattern).moves_to(@pattern, amount)
  claim every target: Progression {
    @has_key(target)
      == any key: Progression { (old self).has_key(key) and key.moves_to(target, amount) }
  }

  held = moved_keys(@held, amount)
  proof shift_is_sound(self, held, amount)
  @held = held
  @pattern = moved(@pattern, amount)
}

fn moved_keys(held: Held, amount: Int) -> Held {
  proved require every key, _ in held { key.can_move(amount) }
  claim come_from(result, held, amount) and every key, _ in held { result.has(moved(key, amount)) }

  var targets = Held()
  targets.reserve(held.size)
  for key, origin in held {
    invariant come_from(targets, held, amount)
    invariant every source, _ in held { _rest.has(source) or targets.has(moved(source, amount)) }

    targets[moved(key, amount)] = origin
  }

  targets
}

// The numbers of a series' pattern that it doesn't hold, in ascending order.
pub type Exceptions { ledger: read Ledger, given_up: Merge }
  claim every n: i128 {
    @given_up.visits_left(n)
      <= if @ledger.gaps.covers(n - offset_of(@ledger.pattern)) { 1 } else { 0 }
  }

// Whether the walk has yet to come to a number.
pub spec fn Exceptions.has_left(self, number: Int) -> Bool {
  @given_up.visits_left(number) > 0 and not @ledger.holds(number)
}

// Whether a number is the least that the walk has left.
pub spec fn Exceptions.is_next(self, number: Int) -> Bool {
  @has_left(number) and every n: i128 { n >= number or not @has_left(n) }
}

pub fn Ledger.exceptions(self, start: Int, end: Int?) -> Exceptions {
  claim every n: i128 {
    result.has_left(n)
      == (@pattern.covers(n) and not @holds(n) and start <= n and is_within(n, end))
  }

  Exceptions { ledger: self, given_up: @gaps.between(start, end, offset_of(@pattern)) }
}

pub Exceptions is Iterator {
  fn next(edit self) -> Int? fails Overflow {
    claim if fails overflow {
      (old self).is_next(overflow.number) and overflow.number > Int.max_value()
    }

    claim if fails {
      every n: i128 { @has_left(n) == (old self).has_left(n) }
    }

    claim if succeeds and result is none {
      every n: i128 { not @has_left(n) and not (old self).has_left(n) }
    }

    claim if succeeds and result is some(found) {
      (old self).is_next(found)
        and every n: i128 { @has_left(n) == ((old self).has_left(n) and n != found) }
    }

    claim never panics

    loop {
      invariant identical(@ledger, old @ledger)
      invariant every n: i128 { @given_up.visits_left(n) <= (old @given_up).visits_left(n) }
      invariant every n: i128 {
        @ledger.holds(n) or @given_up.visits_left(n) == (old @given_up).visits_left(n)
      }

      (number, _) = try @given_up.next()
      if not @ledger.held.has(Progression.single(number)) { return number }
    }
  }
}
