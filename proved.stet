// Laws of the whole map. This file is only here for its proofs, and users can't import it.

part proofs/proved

import ./progression
import ./repeating { Collision, Overflow, Progression, RepeatingMap, Series }

// This holds of every map, however it was built.
pub proof fn no_number_has_two_owners(
  map: RepeatingMap<Int>,
  a: Progression,
  b: Progression,
  n: i128,
) {
  require map.has_key(a), map.has_key(b), a.covers(n), b.covers(n)
  claim a == b
}

pub proof fn get_finds_the_owners_value(map: RepeatingMap<Int>, key: Progression, n: Int) {
  claim if map.has_key(key) and key.covers(n) { map.get(n) == map.value_of(key) }
  claim (map.get(n) is none) == (map.owner(n) is none)
}

// Endless keys can first differ past the largest Int, so this compares them on every i128.
pub proof fn keys_are_equal_if_they_cover_the_same_numbers(a: Progression, b: Progression) {
  claim (a == b) == every n: i128 { a.covers(n) == b.covers(n) }

  if a != b { progression.different_keys_differ(a, b) }
}

// `insert` accepts a key exactly if it `fits`. So a user is never sent to a start that's refused,
// and is never made to wait, or turned away, when an earlier start would have been accepted.
pub proof fn insert_agrees_with_the_suggested_start(
  map: RepeatingMap<Int>,
  step: Int,
  not_before: Int,
  end: Int?,
  start: Int,
) {
  require step >= 1, start >= not_before, progression.is_within(start, end)

  spec is_accepted = map.fits(Progression(start, step, end))
  spec suggestion = map.earliest_start(step, not_before, end)
  claim if suggestion returns some(found) and start <= found { is_accepted == (start == found) }
  claim if suggestion returns none { not is_accepted }
  claim if suggestion fails Overflow(overflow) { start < overflow.number and not is_accepted }

  prove every key: Progression {
    key.meets(start, step, end) != progression.are_apart(Progression(start, step, end), key)
  } by {
    progression.meeting_comes_soon(key, start, step, end)
  }

  prove is_accepted == map.has_room(progression.as_integer(start), step, end)
}

// What a caller's loop sees: each occupied number in the range, once and in ascending order, with
// its owner and its value. It only fails if the range has an occupied number past the largest Int.
pub fn walk_to_the_end(map: RepeatingMap<Int>, start: Int, end: Int?) -> List<Seen> fails Overflow {
  claim fails == any n: i128 { n > Int.max_value() and is_due(map, start, end, n) }
  claim if succeeds {
    is_faithful(map, result) and every n: Int {
      result.any(each => each.number == n) == is_due(map, start, end, n)
    }
  }

  var seen = List<Seen>()
  for found in map.walk(start, end) {
    invariant every n: i128 {
      is_due(map, start, end, n) == (_rest.has_left(n) or seen.any(each => each.number == n))
    }

    invariant every each in seen {
      every n: i128 { n > each.number or not _rest.has_left(n) }
    }

    seen.push(Seen { number: found.number, key: found.key, value: found.value })
  }

  seen
}

pub data Seen { number: Int, key: Progression, value: Int }

pub spec fn is_due(map: RepeatingMap<Int>, start: Int, end: Int?, n: Int) -> Bool {
  map.is_occupied(n) and start <= n and progression.is_within(n, end)
}

pub spec fn is_faithful(map: RepeatingMap<Int>, seen: [Seen]) -> Bool {
  every at, each in seen {
    map.owner(each.number) == each.key
      and map.get(each.number) == each.value
      and (at == 0 or seen[at - 1].number < each.number)
  }
}

// Every key belongs to exactly one series.
pub proof fn a_key_has_one_series(map: RepeatingMap<Int>, key: Progression, series: Series) {
  claim if map.has_key(key) { map.series_of(key.start) is not none }
  claim (map.keys_of(series) is some(keys) and keys.has(key))
    == (map.has_key(key) and map.series_of(key.start) == series)
}

// A series holds nothing outside its pattern, and each number in it is either held or comes up in
// the walk of its exceptions, never both.
pub proof fn a_pattern_is_held_or_excepted(map: RepeatingMap<Int>, series: Series, n: i128) {
  spec is_walked = map.exceptions(series) is some(walk) and walk.has_left(n)
  claim (map.pattern_of(series) is some(pattern) and pattern.covers(n))
    == (map.holds(series, n) or is_walked)
  claim not (map.holds(series, n) and is_walked)
}

// Each call on a series claims `differs_only_in`. So nobody else loses or gains a number by it, or
// finds another value there.
pub proof fn other_series_are_unharmed(
  before: RepeatingMap<Int>,
  after: RepeatingMap<Int>,
  series: Series,
  other: Series,
  n: Int,
) {
  require after.differs_only_in(before, series), other != series
  claim (after.series_of(n) == other) == (before.series_of(n) == other)
  claim if before.series_of(n) == other { after.get(n) == before.get(n) }
}

// A shift claims `has_shifted`. So each number takes its value along, each exception moves as far,
// and the series gains nothing else.
pub proof fn a_shift_moves_every_number(
  before: RepeatingMap<Int>,
  after: RepeatingMap<Int>,
  series: Series,
  amount: Int,
  n: progression.Integer,
) {
  require after.has_shifted(before, series, amount)
  claim after.holds(series, n.value + amount) == before.holds(series, n.value)
  claim after.is_exception(series, n.value + amount) == before.is_exception(series, n.value)
  claim every from: Int {
    every to: Int {
      if to == from + amount and before.holds(series, from) { after.get(to) == before.get(from) }
    }
  }

  prove every key: Progression {
    if before.series_of_key(key) == series {
      key.can_move(amount)
        and key.moves_to(progression.moved(key, amount), amount)
        and after.series_of_key(progression.moved(key, amount)) == series
        and after.value_of(progression.moved(key, amount)) == before.value_of(key)
    }
  }
}

// If a shift succeeds, so does the shift straight back, and every series is then as it was. The
// smallest Int is left out, since no Int is its opposite.
pub fn shift_there_and_back(edit map: RepeatingMap<Int>, series: Series, amount: Int)
    fails Collision | Overflow {
  require amount != Int.min_value()
  claim succeeds
  claim every other: Series { map.pattern_of(other) == (old map).pattern_of(other) }
  claim every key: Progression { map.agrees_on(old map, key) }
  claim every n: i128 {
    map.is_exception(series, n) == (old map).is_exception(series, n)
  }

  if (map.shift(series, amount) catch _ { none }) is none { return }
  spec there = map
  proof way_back_is_clear(old map, there, series, amount)
  map.shift(series, -amount)
  proof opposite_shifts_cancel(old map, there, map, series, amount)
}
