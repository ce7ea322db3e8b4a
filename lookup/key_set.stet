// A set of progressions that share no number, with an index for finding those that meet another.
//
// Keys with the same step form a *group*, and those of a group that also leave the same remainder,
// or *phase*, form a *lane*. The keys of a lane lie one after another. A search visits each group,
// but skips the lanes and the stretches of a lane that can't meet what it's looking for.

part proofs/key_set

import sorted { SortedMap }
import ../common/budget { Budget }
import ../common/modular { residue, residue_repeats }
import ../progression { Progression, are_all_apart, are_apart }
import ./collisions { Collision, is_real_and_first, sooner }

must only panic explicitly

// A key's place in the index: its step, its phase and its reach.
type Slot = (Int, Int, Int)

pub type KeySet { slots: SortedMap<Slot, Progression> }
  claim @slots.is_valid()
  claim every entry in @slots.entries() { entry.key == slot_of(entry.value) }
  // No number has two owners.
  claim every a in @slots.entries() {
    every b in @slots.entries() { a.value == b.value or are_apart(a.value, b.value) }
  }

pub spec fn KeySet.holds(self, key: Progression) -> Bool {
  any entry in @slots.entries() { entry.value == key }
}

pub fn KeySet.new() -> KeySet {
  claim every key: Progression { not result.holds(key) }

  KeySet { slots: SortedMap.new() }
}

pub fn KeySet.add(edit self, key: Progression) {
  proved require every other: Progression {
    if @holds(other) { other == key or are_apart(key, other) }
  }

  claim every other: Progression { @holds(other) == (other == key or (old self).holds(other)) }

  prove every entry in @slots.entries() { entry.value == key or entry.key != slot_of(key) } by {
    same_slot_meets(key, entry.value)
  }

  _ = @slots.put(slot_of(key), key)
}

pub fn KeySet.remove(edit self, key: Progression) {
  proved require @holds(key)
  claim every other: Progression { @holds(other) == (other != key and (old self).holds(other)) }

  _ = @slots.remove(slot_of(key))
}

pub fn KeySet.size(self) -> Size { @slots.size }

pub fn KeySet.count_with_step(self, step: Int) -> Int {
  @slots.iter().at_least((step, 0, Int.min_value())).less_than((step, step, 0)).count()
}

// Returns the first number that `key` shares with any key of the set. It counts its work, but
// finishes whatever that comes to.
pub fn KeySet.first_collision(self, key: Progression, edit work: Budget) -> Collision? {
  claim is_real_and_first(result, [key], owner => @holds(owner))

  var earliest: Collision? = none, cursor = first_slot(key)
  while @first_from(cursor) is some(other) {
    invariant is_real_and_first(earliest, [key], owner => @has_passed(owner, cursor))
    decreases @count_from(cursor)

    work.spend()
    if key.first_shared(other) is some(number) {
      earliest = sooner(earliest, Collision { number, owner: other })
    }

    @skip_past(other, key, edit cursor)
  }

  earliest
}

// Returns the keys that share a number with `key`.
pub fn KeySet.all_meeting(self, key: Progression) -> List<Progression> {
  claim every other: Progression {
    result.has(other) == (@holds(other) and not are_apart(key, other))
  }

  claim are_all_apart(result)

  var met = List<Progression>(), cursor = first_slot(key)
  while @first_from(cursor) is some(other) {
    invariant every owner: Progression {
      met.has(owner) == (@has_passed(owner, cursor) and not are_apart(key, owner))
    }

    decreases @count_from(cursor)

    if key.first_shared(other) is not none { met.push(other) }
    @skip_past(other, key, edit cursor)
  }

  met
}

// Moves a search for `key` past the key that it has just visited, and any after that which it can't
// meet. It's inline since a call would slow every lookup.
inline fn KeySet.skip_past(self, visited: Progression, key: Progression, edit cursor: Slot) {
  proved require @first_from(cursor) == visited
  claim @has_passed(visited, cursor) and @count_from(cursor) < @count_from(old cursor)
  claim every other: Progression {
    if @has_passed(other, cursor) {
      @has_passed(other, old cursor) or other == visited or are_apart(key, other)
    }
  }

  cursor = next_slot(key, visited)
  prove every entry in @slots.entries() {
    if slot_of(visited) < entry.key < cursor { are_apart(key, entry.value) }
  } by {
    skipped_is_apart(key, visited, entry.value)
  }
}

spec fn KeySet.has_passed(self, key: Progression, cursor: Slot) -> Bool {
  @holds(key) and slot_of(key) < cursor
}

spec fn KeySet.count_from(self, cursor: Slot) -> Int {
  @slots.entries().count(entry => entry.key >= cursor)
}

// Returns the first key whose slot is at or after the cursor.
fn KeySet.first_from(self, cursor: Slot) -> Progression? {
  claim if result is some(key) { @holds(key) and slot_of(key) >= cursor }
  claim every entry in @slots.entries() {
    if entry.key >= cursor {
      result is some(key) and (entry.value == key or slot_of(key) < entry.key)
    }
  }

  var rest = @slots.iter().at_least(cursor)
  rest.next()?.value
}

fn slot_of(key: Progression) -> Slot { (key.step, remainder(key.start, key.step), reach(key)) }

// `floor_mod`, with a claim that the lemmas can use.
fn remainder(n: Int, divisor: Int) -> Int {
  require divisor >= 1
  claim result == residue(n, divisor)

  n.floor_mod(divisor)
}

// The last Int that a key could cover.
fn reach(key: Progression) -> Int { key.last else Int.max_value() }

// Returns the first slot that could hold a key which meets `key`.
fn first_slot(key: Progression) -> Slot { (1, 0, key.start) }

// Returns the first slot after `visited`'s that could hold a key which meets `key`. Only lanes and
// stretches that have one of its numbers count, so a search takes a few visits for each at most.
fn next_slot(key: Progression, visited: Progression) -> Slot {
  claim result > slot_of(visited)

  (step, phase, lane_reach) = slot_of(visited)
  if lane_reach < reach(key)
      and progression.sequel(visited) is some(rest_of_lane)
      and key.first_shared(rest_of_lane) is some(number) {
    return (step, phase, Int(min(number, Int.max_value())))
  }

  (step, next_phase(key, step, phase + 1), key.start)
}

// Returns the first phase from `low` on that has one of the key's numbers, or else the step. No
// phase is that large, so its slot is past the end of the group.
fn next_phase(key: Progression, step: Int, low: Int) -> Int {
  require 1 <= low <= step
  claim low <= result <= step
  claim every n: i128 { not (key.covers(n) and low <= residue(n, step) < result) }

  position = remainder(remainder(key.start, step) - low, step)
  distance = if progression.moves_of(key) is some(moves) and moves < step {
    modular.lowest_mark(position, key.step % step, step, Int(moves))
  } else {
    position % step.gcd(key.step)
  }

  prove every n: i128 {
    if key.covers(n) and low <= residue(n, step) { distance <= residue(n, step) - low }
  } by {
    phase_is_mark(key, n, step, low)
  }

  low + min(distance, step - low)
}
