// A map whose keys are arithmetic progressions that never share a number, for recurring slots such
// as every sixth tick from the fourth.

pub module

part map/bookkeeping, map/definitions, map/walk, proofs/repeating

import ./common/merge { Merge }
import ./lookup/collisions
import ./lookup/key_index { Index }
import ./progression { Integer, Positive, any_covers, are_all_apart, are_apart, is_within }
import ./search/layout { Layouts }
import ./search/search
import ./series/clashes
import ./series/ledger { Ledger }
import ./shift/exchange { exchange_keys }

must only panic explicitly

pub type Progression = progression.Progression
pub type Invalid = progression.Invalid
pub type Overflow = progression.Overflow
pub type Collision = collisions.Collision
pub type Clash = clashes.Clash
pub type Exceptions = ledger.Exceptions

// A handle to everything that's left of one insertion. It only means something to the map that gave
// it out, and once the series has no key left, any call with it returns none.
pub type Series { serial: Int }

pub Series is Equal

data Entry<V> { series: Series, value: V }

pub type RepeatingMap<V: Owned> {
  index: Index,
  values: Map<Progression, Entry<V>>,
  ledgers: Map<Series, Ledger>,
  next_serial: Int,
}
  claim every key: Progression { @index.holds(key) == @values.has(key) }
  // Each key is in its own series' ledger, and in no other.
  claim every key: Progression {
    every series: Series {
      is_in_ledger(@ledgers, series, key) == (@values.get(key)?.series == series)
    }
  }
  claim every series: Series {
    if @ledgers.has(series) { series.serial < @next_serial }
  }
  // A handle stays given out, and an ended series never comes back.
  claim every pub method except [value_of, get] {
    every series: Series {
      if (old self).has_issued(series) {
        @has_issued(series)
          and (@pattern_of(series) is none or (old self).pattern_of(series) is not none)
      }
    }
  }
  // Only a shift changes a pattern.
  claim every pub method except [value_of, get, shift] {
    every series: Series {
      if (old self).has_issued(series) {
        @pattern_of(series) is none or @pattern_of(series) == (old self).pattern_of(series)
      }
    }
  }

pub fn RepeatingMap.new() -> RepeatingMap<V> {
  claim every key: Progression { not result.has_key(key) }

  RepeatingMap { index: Index(), values: Map(), ledgers: Map(), next_serial: 0 }
}

// The number of keys.
pub fn RepeatingMap.size(self) -> Size { @values.size }

// Returns the keys in the order of their starts.
pub fn RepeatingMap.keys(self) -> List<Progression> {
  claim result.size == @size() and every key: Progression { result.has(key) == @has_key(key) }
  claim every at in 1..result.size { result[at - 1].start < result[at].start }
  claim never panics

  keys = @values.keys().sorted_by(key => key.start)
  proof progression.starts_differ(keys)
  keys
}

pub fn RepeatingMap.has_key(self, key: Progression) -> Bool { @values.has(key) }

// Returns the value that's stored under exactly this key. It can be changed in place.
pub fn RepeatingMap.value_of(self, key: Progression) -> edit V? { (try @values.get(key)).value }

// Returns the key that covers a number, or none if the number is free.
pub fn RepeatingMap.owner(self, number: Int) -> Progression? {
  claim every key: Progression { (result == key) == (@has_key(key) and key.covers(number)) }

  // The package's only recursions are in common/modular.stet, and are at most 128 levels deep.
  claim never panics except ["deep recursion"]

  @index.first_collision(Progression.single(number))?.owner
}

// Returns the value of the key that covers a number. It can be changed in place, for all of that
// key's numbers.
pub fn RepeatingMap.get(self, number: Int) -> edit V? { @value_of(try @owner(number)) }

// Returns the reason why `insert` would refuse a key, or none if the key fits.
pub fn RepeatingMap.first_collision(self, key: Progression) -> Collision? {
  claim if result is some(found) { @is_first_collision(key, found) } else { @fits(key) }
  claim terminates
  claim never panics except ["deep recursion"]

  @index.first_collision(key)
}

// Stores a value under a key, unless the key shares a number with one that's already there. That
// begins a series, whose pattern is the key.
pub fn RepeatingMap.insert(edit self, key: Progression, take value: V) -> ignorable Series
    fails Collision {
  claim succeeds == (old self).fits(key)
  claim if fails found {
    @is_first_collision(key, found) and identical(self, old self)
  }

  claim if succeeds {
    @has_begun(old self, result, key) and @series_of_key(key) == result
  }

  claim if succeeds { identical(@value_of(key), some(old value)) }
  claim every other: Progression {
    other == key or identical(@value_of(other), (old self).value_of(other))
  }

  if @first_collision(key) is some(collision) { fail collision }
  series = Series { serial: @next_serial }
  @next_serial += 1
  @ledgers[series] = Ledger(key)
  @index.add(key)
  @values[key] = Entry { series, value }
  series
}

// A new series, and the numbers of its pattern that were already taken, in ascending order.
pub data Booking { series: Series, skipped: List<Clash> }

// Begins a series with all of a pattern's free numbers, in the keys that cutting out each clash
// would leave. If more than `max_skips` clash, or none is free, it's refused as `insert` would be.
pub fn RepeatingMap.insert_around<V: Owned + Copy>(
  edit self,
  pattern: Progression,
  value: V,
  max_skips: Int,
) -> ignorable Booking fails Invalid | Collision | Overflow {
  spec is_allowed = max_skips >= 0 and (old self).fits_around(pattern, max_skips)
  spec final = progression.last_int(pattern)
  claim (fails Invalid) == (max_skips < 0)
  claim if fails Invalid(reason) { reason == :allowance_negative }
  claim (fails Collision) == (max_skips >= 0 and not is_allowed)
  claim if fails Collision(found) { @is_first_collision(pattern, found) }
  claim (fails Overflow) == (is_allowed and pattern.last is none and (old self).is_occupied(final))
  claim if fails Overflow(overflow) { overflow.number == final + pattern.step }
  claim if fails { identical(self, old self) } else { @has_begun(old self, result.series, pattern) }
  claim if succeeds {
    result.skipped.size <= max_skips and (old self).are_the_clashes(pattern, result.skipped)
  }

  claim if succeeds {
    every n: i128 {
      @holds(result.series, n) == (pattern.covers(n) and not (old self).is_occupied(n))
    }
  }

  claim if succeeds {
    every key: Progression {
      if @series_of_key(key) == result.series {
        identical(@value_of(key), some(value))
          and pattern.is_run(key, result.skipped.map(clash => clash.number))
      }
    }
  }

  if max_skips < 0 { fail Invalid.allowance_negative }
  owners = @index.all_meeting(pattern)
  proof owners_stand_for_map(self, pattern, owners, max_skips)
  skipped = clashes.to_skip(pattern, owners, max_skips) else {
    fail @first_collision(pattern) else panic("a pattern is only refused for its clashes")
  }

  pieces = progression.without_each(pattern, skipped.map(clash => clash.number))
  freed = skipped.map(clash => Progression.single(clash.number))
  proof clashes.cut_frees_the_taken(pattern, owners, skipped, pieces, freed)
  Booking { series: @begin_in_pieces(pattern, value, pieces, freed), skipped }
}

// Removes exactly this key and returns its value, or returns none if it isn't in the map.
pub fn RepeatingMap.remove(edit self, key: Progression) -> V? {
  claim identical(result, (old self).value_of(key)) and not @has_key(key)
  claim every other: Progression {
    other == key or identical(@value_of(other), (old self).value_of(other))
  }

  claim if (old self).series_of_key(key) is some(series) {
    @differs_only_in(old self, series)
  } else {
    identical(self, old self)
  }

  claim every other: Progression {
    other == key or @series_of_key(other) == (old self).series_of_key(other)
  }

  claim never panics

  Entry { series, value } = try @values.swap_remove(key)
  @index.remove(key)
  record_replacement(edit @ledgers, series, key, [], freed: [key])
  value
}

// Frees one number. Its key is replaced by the parts before and after it, each with a copy of the
// value. Returns those, or none if the number was already free.
pub fn RepeatingMap.cut<V: Owned + Copy>(edit self, number: Int) -> ignorable List<Progression>?
    fails Overflow {
  claim fails
    == ((old self).owner(number) is some(key)
      and key.last is none
      and number + key.step > Int.max_value())
  claim if fails overflow {
    (old self).owner(number) is some(key) and overflow.number == number + key.step
  }

  claim if fails { identical(self, old self) } else { @get(number) is none }
  claim if (old self).owner(number) is none {
    succeeds and result is none and identical(self, old self)
  }

  claim if succeeds and (old self).owner(number) is some(key) {
    result is some(pieces)
      and key.is_cut_into(pieces, number)
      and @has_replaced(old self, key, pieces)
  }

  claim every n: Int { n == number or identical(@get(n), (old self).get(n)) }

  key = try @owner(number)
  pieces = key.without(number)
  @replace(key, pieces, freed: [Progression.single(number)])
  proof pieces_keep_values(old self, self, key, pieces)
  pieces
}

// Replaces a key with interleaved parts, as `Progression.divide` makes them, each with a copy of
// the value. Returns those, or none if the key isn't in the map.
pub fn RepeatingMap.divide<V: Owned + Copy>(
  edit self,
  key: Progression,
  parts: Int,
) -> ignorable List<Progression>? fails Invalid | Overflow {
  claim fails == ((old self).has_key(key) and key.divide(parts) fails)
  claim if fails Invalid(reason) { parts < 1 and reason == :parts_not_positive }
  claim if fails Overflow(overflow) {
    key.divide(parts) fails Overflow(cause) and overflow == cause
  }

  claim if fails { identical(self, old self) }
  claim if not (old self).has_key(key) { succeeds and result is none and identical(self, old self) }
  claim if (old self).has_key(key) and key.divide(parts) returns pieces {
    succeeds and result == pieces and @has_replaced(old self, key, pieces)
  }

  claim every n: Int { identical(@get(n), (old self).get(n)) }

  if not @has_key(key) { return none }
  pieces = key.divide(parts)
  @replace(key, pieces, freed: [])
  proof pieces_keep_values(old self, self, key, pieces)
  pieces
}

// Returns the series that holds a number, or none if the number is free.
pub fn RepeatingMap.series_of(self, number: Int) -> Series? {
  claim (result is none) == not @is_occupied(number)
  claim every series: Series { (result == series) == @holds(series, number) }

  @values.get(try @owner(number))?.series
}

// Returns the progression that a series began with, moved by any shifts since.
pub fn RepeatingMap.pattern_of(self, series: Series) -> Progression? {
  @ledgers.get(series)?.pattern
}

// Returns the keys that a series has now, in the order of their starts.
pub fn RepeatingMap.keys_of(self, series: Series) -> List<Progression>? {
  claim (result is none) == (@pattern_of(series) is none)
  claim every key: Progression {
    (result is some(keys) and keys.has(key)) == (@series_of_key(key) == series)
  }

  claim if result is some(keys) {
    keys.size > 0 and every at in 1..keys.size { keys[at - 1].start < keys[at].start }
  }

  @ledgers.get(series)?.keys()
}

// Gives each key of a series a copy of the value, and returns how many keys that is.
pub fn RepeatingMap.set_all<V: Owned + Copy>(
  edit self,
  series: Series,
  value: V,
) -> ignorable Size? {
  claim result == (old self).keys_of(series)?.size
  claim if result is none { identical(self, old self) } else { @differs_only_in(old self, series) }
  claim every key: Progression { @series_of_key(key) == (old self).series_of_key(key) }
  claim every key: Progression {
    if @series_of_key(key) == series { identical(@value_of(key), some(value)) }
  }

  keys = try @keys_of(series)
  for at, key in keys {
    invariant every other: Progression {
      identical(
        @values.get(other),
        if keys[..at].has(other) {
          some(Entry { series, value })
        } else {
          (old @values).get(other)
        },
      )
    }

    @values[key] = Entry { series, value }
  }

  keys.size
}

// Ends a series by removing all of its keys, and returns them in the order of their starts.
pub fn RepeatingMap.cancel(edit self, series: Series) -> ignorable List<Progression>? {
  claim result == (old self).keys_of(series) and @keys_of(series) is none
  claim if result is none { identical(self, old self) } else { @differs_only_in(old self, series) }

  keys = try @keys_of(series)
  for at, key in keys {
    // Other series are untouched, and this one has only the keys that are still to go.
    invariant @differs_only_in(old self, series)
    invariant every other: Progression {
      if @series_of_key(other) == series { keys[at..].has(other) }
    }

    _ = @remove(key)
  }

  // A series that hadn't ended would have a first key.
  prove if @keys_of(series) is some(left) { @series_of_key(left[0]) == series }
  keys
}

// Walks the numbers of a series' pattern that it doesn't hold now, whoever owns them. The order,
// the bounds and overflow are as in `walk`.
pub fn RepeatingMap.exceptions(
  self,
  series: Series,
  start: Int = Int.min_value(),
  end: Int? = none,
) -> Exceptions? {
  claim (result is none) == (@pattern_of(series) is none)
  claim if result is some(walk) {
    every n: i128 {
      walk.has_left(n) == (@is_exception(series, n) and start <= n and is_within(n, end))
    }
  }

  @ledgers.get(series)?.exceptions(start, end)
}

// Gives one of its exceptions back to a series, as a key of its own, which is returned.
pub fn RepeatingMap.restore(
  edit self,
  series: Series,
  number: Int,
  take value: V,
) -> ignorable Progression? fails Invalid | Collision {
  spec pattern = (old self).pattern_of(series)
  spec is_in_pattern = pattern is some(whole) and whole.covers(number)
  claim (succeeds and result is none) == (pattern is none)
  claim (fails Invalid) == (pattern is not none and not is_in_pattern)
  claim if fails Invalid(reason) { reason == :outside_pattern }
  claim (fails Collision) == (is_in_pattern and (old self).is_occupied(number))
  claim if fails Collision(found) { found.number == number and @owner(number) == found.owner }
  claim if succeeds and result is some(key) {
    key == Progression.single(number)
      and @series_of_key(key) == series
      and identical(@value_of(key), some(old value))
      and @differs_only_in(old self, series)
      and every other: Progression { other == key or @agrees_on(old self, other) }
  } else {
    identical(self, old self)
  }

  if not (try @pattern_of(series)).has(number) { fail Invalid.outside_pattern }
  key = Progression.single(number)
  if @first_collision(key) is some(collision) { fail collision }
  @ledgers[series].restore(number)
  @index.add(key)
  @values[key] = Entry { series, value }
  key
}

// Adds an amount to every number of a series, and returns its new keys in the order of their
// starts. Its pattern and its exceptions move too. It fails if the pattern or a key would start or
// end outside the Ints, or else if a key would land on another series' number.
pub fn RepeatingMap.shift(edit self, series: Series, amount: Int) -> ignorable List<Progression>?
    fails Collision | Overflow {
  spec is_in_range = (old self).can_move(series, amount)
  claim (succeeds and result is none) == ((old self).pattern_of(series) is none)
  claim (fails Overflow) == not is_in_range
  claim if fails Overflow(overflow) {
    any key: Progression {
      @is_key_or_pattern(series, key) and key.overflows_at(overflow.number, amount)
    }
  }

  claim (fails Collision)
    == (is_in_range and any n: i128 { (old self).is_in_the_way(series, amount, n) })
  claim if fails Collision(found) {
    @is_in_the_way(series, amount, found.number)
      and @has_key(found.owner)
      and found.owner.covers(found.number)
      and every n: i128 { n >= found.number or not @is_in_the_way(series, amount, n) }
  }

  claim if fails or result is none or amount == 0 { @has_contents_of(old self) }
  claim if succeeds and result is some(keys) {
    @has_shifted(old self, series, amount) and @are_the_keys(series, keys)
  }

  keys = try @keys_of(series)
  if amount == 0 { return keys }
  _ = @ledgers[series].pattern.shifted(amount)
  shifted = keys.map(key => key.shifted(amount))
  proof keys_stand_for_series(self, series, keys, shifted, amount)
  proof index_finds_what_is_in_the_way(self, series, keys, shifted, amount)
  exchange_keys(edit @index, keys, shifted)
  move_entries(edit @values, keys, shifted)
  @ledgers[series].shift(amount)
  proof ledgers_follow_values(old self, @values, @ledgers, series, keys, shifted)
  shifted
}

// Returns the earliest start, from `not_before` on, at which `Progression(start, step, end)` could
// be inserted, or none if there's no such start. It fails if the earliest is past the largest Int.
pub fn RepeatingMap.earliest_start(self, step: Int, not_before: Int = 0, end: Int? = none) -> Int?
    fails Invalid | Overflow {
  claim (fails Invalid) == (step < 1)
  claim if succeeds and result is some(start) { @is_earliest_start(start, step, not_before, end) }
  claim if succeeds and result is none {
    every start: Integer {
      start.value < not_before or not @has_room(start.value, step, end)
    }
  }

  claim if fails Overflow(overflow) {
    overflow.number > Int.max_value() and @is_earliest_start(overflow.number, step, not_before, end)
  }

  claim terminates
  claim never panics except ["deep recursion"]

  new_step = Positive.of(step) else fail Invalid.step_not_positive
  layouts = @layouts()
  proof layout_stands_for_map(self, layouts.compact, step, end)
  start = try search.first_fit(layouts, new_step, not_before, end)
  if end is some(limit) and start > limit { return none }
  progression.narrowed(start)
}
