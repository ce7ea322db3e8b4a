// A map whose keys are arithmetic progressions that never share a number, for recurring slots such
// as every sixth tick from the fourth.

pub module

import ./clashes
import ./footprint { Positive }
import ./key_set { KeySet }
import ./ledger { Ledger }
import ./merge { Merge }
import ./progression { Integer, any_covers, are_all_apart, are_apart, is_within }
import ./search

must only panic explicitly

pub type Progression = progression.Progression
pub type Invalid = progression.Invalid
pub type Overflow = progression.Overflow
pub type Collision = key_set.Collision
pub type Clash = clashes.Clash
pub type Exceptions = ledger.Exceptions

// A handle to everything that's left of one insertion. It only means something to the map that gave
// it out, and once the series has no key left, any call with it returns none.
pub type Series { serial: Int }

pub Series is Equal

data Entry<V> { series: Series, value: V }

pub type RepeatingMap<V: Owned> {
  index: KeySet,
  values: Map<Progression, Entry<V>>,
  ledgers: Map<Series, Ledger>,
  next_serial: Int,
}
  claim every key: Progression { @index.holds(key) == @values.has(key) }

pub fn RepeatingMap.new() -> RepeatingMap<V> {
  claim every key: Progression { not result.has_key(key) }

  RepeatingMap { index: KeySet(), values: Map(), ledgers: Map(), next_serial: 0 }
}

// The number of keys.
pub fn RepeatingMap.size(self) -> Size { @values.size }

// Returns the keys in the order of their starts.
pub fn RepeatingMap.keys(self) -> List<Progression> {
  claim result.size == @size() and every key: Progression { result.has(key) == @has_key(key) }
  claim every at in 1..result.size { result[at - 1].start < result[at].start }
  claim never panics

  keys = @values.keys().sorted_by(key => key.start)
  proof progression.starts_differ(keys)
  keys
}

pub fn RepeatingMap.has_key(self, key: Progression) -> Bool { @values.has(key) }

// Returns the value that's stored under exactly this key. It can be changed in place.
pub fn RepeatingMap.value_of(self, key: Progression) -> edit V? { (try @values.get(key)).value }

// Returns the key that covers a number, or none if the number is free.
pub fn RepeatingMap.owner(self, number: Int) -> Progression? {
  claim every key: Progression { (result == key) == (@has_key(key) and key.covers(number)) }

  // The package's one recursion is `first_landing`, which is at most 128 levels deep.
  claim never panics except ["deep recursion"]

  @index.first_collision(Progression.single(number))?.owner
}

// Returns the value of the key that covers a number. It can be changed in place, for all of that
// key's numbers.
pub fn RepeatingMap.get(self, number: Int) -> edit V? { @value_of(try @owner(number)) }

// Returns the reason why `insert` would refuse a key, or none if the key fits.
pub fn RepeatingMap.first_collision(self, key: Progression) -> Collision? {
  claim if result is some(found) { @is_first_collision(key, found) } else { @fits(key) }
  claim terminates
  claim never panics except ["deep recursion"]

  @index.first_collision(key)
}

// Stores a value under a key, unless the key shares a number with one that's already there. That
// begins a series, whose pattern is the key.
pub fn RepeatingMap.insert(edit self, key: Progression, take value: V) -> ignorable Series
    fails Collision {
  claim succeeds == (old self).fits(key)
  claim if fails found {
    @is_first_collision(key, found) and identical(self, old self)
  }

  claim if succeeds { identical(@value_of(key), some(old value)) }
  claim every other: Progression {
    other == key or identical(@value_of(other), (old self).value_of(other))
  }

  if @first_collision(key) is some(collision) { fail collision }
  series = Series { serial: @next_serial }
  @next_serial += 1
  @ledgers[series] = Ledger(key)
  @index.add(key)
  @values[key] = Entry { series, value }
  series
}

// A new series, and the numbers of its pattern that were already taken, in ascending order.
pub data Booking { series: Series, skipped: List<Clash> }

// Begins a series with all of a pattern's free numbers, in the keys that cutting out each clash
// would leave. If more than `max_skips` clash, or none is free, it's refused as `insert` would be.
pub fn RepeatingMap.insert_around<V: Owned + Copy>(
  edit self,
  pattern: Progression,
  value: V,
  max_skips: Int,
) -> ignorable Booking fails Invalid | Collision | Overflow {
  if max_skips < 0 { fail Invalid.allowance_negative }
  skipped = clashes.to_skip(pattern, @index.all_meeting(pattern), max_skips) else {
    fail @first_collision(pattern) else panic("a pattern is only refused for its clashes")
  }

  pieces = progression.without_each(pattern, skipped.map(clash => clash.number))
  series = Series { serial: @next_serial }
  @next_serial += 1
  var booked = Ledger(pattern)
  booked.replace(pattern, pieces, freed: skipped.map(clash => Progression.single(clash.number)))
  @ledgers[series] = booked
  for piece in pieces {
    @index.add(piece)
    @values[piece] = Entry { series, value }
  }

  Booking { series, skipped }
}

// Removes exactly this key and returns its value, or returns none if it isn't in the map.
pub fn RepeatingMap.remove(edit self, key: Progression) -> V? {
  claim identical(result, (old self).value_of(key)) and not @has_key(key)
  claim every other: Progression {
    other == key or identical(@value_of(other), (old self).value_of(other))
  }

  claim never panics

  Entry { series, value } = try @values.swap_remove(key)
  @index.remove(key)
  record_replacement(edit @ledgers, series, key, [], freed: [key])
  value
}

// Frees one number. Its key is replaced by the parts before and after it, each with a copy of the
// value. Returns those, or none if the number was already free.
pub fn RepeatingMap.cut<V: Owned + Copy>(edit self, number: Int) -> ignorable List<Progression>?
    fails Overflow {
  claim fails
    == ((old self).owner(number) is some(key)
      and key.last is none
      and number + key.step > Int.max_value())
  claim if fails overflow {
    (old self).owner(number) is some(key) and overflow.number == number + key.step
  }

  claim if fails { identical(self, old self) } else { @get(number) is none }
  claim if (old self).owner(number) is none {
    succeeds and result is none and identical(self, old self)
  }

  claim if succeeds and (old self).owner(number) is some(key) {
    result is some(pieces)
      and key.is_cut_into(pieces, number)
      and @has_replaced(old self, key, pieces)
  }

  claim every n: Int { n == number or identical(@get(n), (old self).get(n)) }

  key = try @owner(number)
  pieces = key.without(number)
  @replace(key, pieces, freed: [Progression.single(number)])
  pieces
}

// Replaces a key with interleaved parts, as `Progression.divide` makes them, each with a copy of
// the value. Returns those, or none if the key isn't in the map.
pub fn RepeatingMap.divide<V: Owned + Copy>(
  edit self,
  key: Progression,
  parts: Int,
) -> ignorable List<Progression>? fails Invalid | Overflow {
  claim fails == ((old self).has_key(key) and key.divide(parts) fails)
  claim if fails Invalid(reason) { parts < 1 and reason == :parts_not_positive }
  claim if fails Overflow(overflow) {
    key.divide(parts) fails Overflow(cause) and overflow == cause
  }

  claim if fails { identical(self, old self) }
  claim if not (old self).has_key(key) { succeeds and result is none and identical(self, old self) }
  claim if (old self).has_key(key) and key.divide(parts) returns pieces {
    succeeds and result == pieces and @has_replaced(old self, key, pieces)
  }

  claim every n: Int { identical(@get(n), (old self).get(n)) }

  if not @has_key(key) { return none }
  pieces = key.divide(parts)
  @replace(key, pieces, freed: [])
  pieces
}

// Replaces a key with pieces of it, each with a copy of its value. `freed` has its other numbers.
fn RepeatingMap.replace<V: Owned + Copy>(
  edit self,
  key: Progression,
  pieces: [Progression],
  freed: [Progression],
) {
  proved require @has_key(key), are_all_apart(pieces)
  proved require every n: i128 {
    if any_covers(pieces, n) { key.covers(n) }
  }

  claim @has_replaced(old self, key, pieces)

  Entry { series, value } = @values.swap_remove(key) else panic("the key is in the map")
  @index.remove(key)
  @values.reserve(pieces.size)
  for at, piece in pieces {
    invariant @has_replaced(old self, key, pieces[..at])

    @index.add(piece)
    @values[piece] = Entry { series, value }
  }

  record_replacement(edit @ledgers, series, key, pieces, freed)
}

// Replaces a key in its series' ledger, or ends the series if that would leave it no key.
fn record_replacement(
  edit ledgers: Map<Series, Ledger>,
  series: Series,
  key: Progression,
  pieces: [Progression],
  freed: [Progression],
) {
  edit changed = ledgers.get(series) else panic("a key's series has a ledger")
  if pieces.is_empty() and changed.has_one_key() {
    ledgers.swap_remove(series)
  } else {
    changed.replace(key, pieces, freed)
  }
}

// Returns the series that holds a number, or none if the number is free.
pub fn RepeatingMap.series_of(self, number: Int) -> Series? {
  @values.get(try @owner(number))?.series
}

// Returns the progression that a series began with.
pub fn RepeatingMap.pattern_of(self, series: Series) -> Progression? {
  @ledgers.get(series)?.pattern
}

// Returns the keys that a series has now, in the order of their starts.
pub fn RepeatingMap.keys_of(self, series: Series) -> List<Progression>? {
  @ledgers.get(series)?.keys()
}

// Gives each key of a series a copy of the value, and returns how many keys that is.
pub fn RepeatingMap.set_all<V: Owned + Copy>(
  edit self,
  series: Series,
  value: V,
) -> ignorable Size? {
  keys = try @keys_of(series)
  for key in keys { @values[key] = Entry { series, value } }
  keys.size
}

// Ends a series by removing all of its keys, and returns them in the order of their starts.
pub fn RepeatingMap.cancel(edit self, series: Series) -> ignorable List<Progression>? {
  keys = try @keys_of(series)
  for key in keys { _ = @remove(key) }
  keys
}

// Walks the numbers of a series' pattern that it doesn't hold now, whoever owns them. The order,
// the bounds and overflow are as in `walk`.
pub fn RepeatingMap.exceptions(
  self,
  series: Series,
  start: Int = Int.min_value(),
  end: Int? = none,
) -> Exceptions? {
  @ledgers.get(series)?.exceptions(start, end)
}

// Gives one of its exceptions back to a series, as a key of its own, which is returned.
pub fn RepeatingMap.restore(
  edit self,
  series: Series,
  number: Int,
  take value: V,
) -> ignorable Progression? fails Invalid | Collision {
  if not (try @pattern_of(series)).has(number) { fail Invalid.outside_pattern }
  key = Progression.single(number)
  if @first_collision(key) is some(collision) { fail collision }
  @ledgers[series].restore(number)
  @index.add(key)
  @values[key] = Entry { series, value }
  key
}

// Returns the earliest start, from `not_before` on, at which `Progression(start, step, end)` could
// be inserted, or none if there's no such start. It fails if the earliest is past the largest Int.
pub fn RepeatingMap.earliest_start(self, step: Int, not_before: Int = 0, end: Int? = none) -> Int?
    fails Invalid | Overflow {
  claim (fails Invalid) == (step < 1)
  claim if succeeds and result is some(start) { @is_earliest_start(start, step, not_before, end) }
  claim if succeeds and result is none {
    every start: Integer {
      start.value < not_before or not @has_room(start.value, step, end)
    }
  }

  claim if fails Overflow(overflow) {
    overflow.number > Int.max_value() and @is_earliest_start(overflow.number, step, not_before, end)
  }

  claim terminates
  claim never panics except ["deep recursion"]

  stride = Positive.of(step) else fail Invalid.step_not_positive
  start = try search.first_fit(@values.keys(), stride, not_before, end)
  if end is some(limit) and start > limit { return none }
  progression.narrowed(start)
}

// One occupied number, with the key that owns it and that key's value.
pub data Occurrence<V> { number: Int, key: Progression, value: read V }

pub type Walk<V: Owned> { map: read RepeatingMap<V>, numbers: Merge }
  claim every n: i128 { @numbers.visits_left(n) <= 1 }
  claim every key: Progression {
    if @numbers.draws_on(key) { @map.has_key(key) }
  }

// Walks the occupied numbers from `start` to `end` inclusive, in ascending order. If there's no
// end and a key goes on past the largest Int, the walk fails with Overflow when it gets there.
pub fn RepeatingMap.walk(self, start: Int = Int.min_value(), end: Int? = none) -> Walk<V> {
  claim result.reads_from(self)
  claim every n: i128 {
    result.has_left(n) == (@is_occupied(n) and start <= n and is_within(n, end))
  }

  claim never panics

  var numbers = Merge(end)
  for key, _ in @values {
    invariant numbers.ends_at(end)
    invariant every other: Progression {
      if numbers.draws_on(other) { @has_key(other) }
    }

    invariant every n: i128 {
      if numbers.visits_left(n) != 0 {
        numbers.visits_left(n) == 1
          and start <= n
          and is_within(n, end)
          and any owner: Progression {
            @has_key(owner) and not _rest.has(owner) and owner.covers(n)
          }
      }
    }

    invariant every owner: Progression {
      every n: i128 {
        if @has_key(owner)
            and not _rest.has(owner)
            and owner.covers(n)
            and start <= n
            and is_within(n, end) {
          numbers.visits_left(n) == 1
        }
      }
    }

    prove every other: Progression {
      if @has_key(other) and other != key { are_apart(key, other) }
    }

    numbers.add(key, start)
  }

  Walk { map: self, numbers }
}

pub Walk<V> is Iterator {
  fn next(edit self) -> Occurrence<V>? fails Overflow {
    claim identical(@map, old @map)
    claim if fails or result is none { identical(self, old self) }
    claim if fails overflow {
      @is_next(overflow.number) and overflow.number > Int.max_value()
    }

    claim if succeeds and result is none {
      every n: i128 { not @has_left(n) }
    }

    claim if succeeds and result is some(found) {
      (old self).is_next(found.number)
        and @map.owner(found.number) == found.key
        and identical(@map.get(found.number), some(found.value))
        and every n: i128 {
          @has_left(n) == ((old self).has_left(n) and n != found.number)
        }
    }

    claim never panics

    (number, key) = try @numbers.next()
    Occurrence {
      number,
      key,
      value: @map.value_of(key) else panic("the map is borrowed, so it still has the key"),
    }
  }
}

// The claims above are written in terms of these definitions, which are never compiled.

pub spec fn RepeatingMap.is_occupied(self, number: Int) -> Bool {
  any key: Progression { @has_key(key) and key.covers(number) }
}

// Whether a key shares no number with any in the map.
pub spec fn RepeatingMap.fits(self, key: Progression) -> Bool {
  every other: Progression {
    if @has_key(other) { are_apart(key, other) }
  }
}

// Whether a key shares the collision's number with its owner, and no earlier number with any key.
pub spec fn RepeatingMap.is_first_collision(self, key: Progression, found: Collision) -> Bool {
  @has_key(found.owner)
    and found.owner.covers(found.number)
    and key.covers(found.number)
    and every other: Progression {
      every n: i128 {
        if @has_key(other) and other.covers(n) and key.covers(n) { found.number <= n }
      }
    }
}

// Whether start, start + step and so on, up to `end`, are all free, and there's at least one.
pub spec fn RepeatingMap.has_room(self, start: Int, step: Int, end: Int?) -> Bool {
  is_within(start, end) and every key: Progression {
    if @has_key(key) { not key.meets(start, step, end) }
  }
}

pub spec fn RepeatingMap.is_earliest_start(
  self,
  start: Int,
  step: Int,
  not_before: Int,
  end: Int?,
) -> Bool {
  start >= not_before
    and @has_room(start, step, end)
    and every earlier in not_before..start { not @has_room(earlier, step, end) }
}

// Whether this is the map `before`, with one key's value moved to each of the pieces.
pub spec fn RepeatingMap.has_replaced(
  self,
  before: RepeatingMap<V>,
  key: Progression,
  pieces: [Progression],
) -> Bool {
  every other: Progression {
    if pieces.has(other) {
      identical(@value_of(other), before.value_of(key))
    } else if other == key {
      not @has_key(other)
    } else {
      identical(@value_of(other), before.value_of(other))
    }
  }
}

pub spec fn Walk.reads_from(self, map: RepeatingMap<V>) -> Bool { identical(@map, map) }

// Whether a walk has yet to come to a number.
pub spec fn Walk.has_left(self, number: Int) -> Bool { @numbers.visits_left(number) > 0 }

// Whether a number is the least that a walk has left.
pub spec fn Walk.is_next(self, number: Int) -> Bool {
  @has_left(number) and every n: i128 { n >= number or not @has_left(n) }
}
