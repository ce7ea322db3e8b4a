// The map's claims are written in terms of these definitions, which are never compiled.

part of repeating

pub spec fn RepeatingMap.is_occupied(self, number: Int) -> Bool {
  any key: Progression { @has_key(key) and key.covers(number) }
}

// Whether a key shares no number with any in the map.
pub spec fn RepeatingMap.fits(self, key: Progression) -> Bool {
  every other: Progression {
    if @has_key(other) { are_apart(key, other) }
  }
}

// Whether a key shares the collision's number with its owner, and no earlier number with any key.
pub spec fn RepeatingMap.is_first_collision(self, key: Progression, found: Collision) -> Bool {
  @has_key(found.owner)
    and found.owner.covers(found.number)
    and key.covers(found.number)
    and every other: Progression {
      every n: i128 {
        if @has_key(other) and other.covers(n) and key.covers(n) { found.number <= n }
      }
    }
}

// Whether start, start + step and so on, up to `end`, are all free, and there's at least one.
pub spec fn RepeatingMap.has_room(self, start: Int, step: Int, end: Int?) -> Bool {
  is_within(start, end) and every key: Progression {
    if @has_key(key) { not key.meets(start, step, end) }
  }
}

pub spec fn RepeatingMap.is_earliest_start(
  self,
  start: Int,
  step: Int,
  not_before: Int,
  end: Int?,
) -> Bool {
  start >= not_before
    and @has_room(start, step, end)
    and every earlier in not_before..start { not @has_room(earlier, step, end) }
}

// Whether this is the map `before`, with one key's value and series moved to each of the pieces.
pub spec fn RepeatingMap.has_replaced(
  self,
  before: RepeatingMap<V>,
  key: Progression,
  pieces: [Progression],
) -> Bool {
  every other: Progression {
    if pieces.has(other) {
      identical(@value_of(other), before.value_of(key))
        and @series_of_key(other) == before.series_of_key(key)
    } else if other == key {
      not @has_key(other)
    } else {
      @agrees_on(before, other)
    }
  }
}

// Whether a key has the same value and series in both maps, or is in neither.
pub spec fn RepeatingMap.agrees_on(self, before: RepeatingMap<V>, key: Progression) -> Bool {
  identical(@value_of(key), before.value_of(key))
    and @series_of_key(key) == before.series_of_key(key)
}

pub spec fn RepeatingMap.series_of_key(self, key: Progression) -> Series? {
  @values.get(key)?.series
}

spec fn is_in_ledger(ledgers: Map<Series, Ledger>, series: Series, key: Progression) -> Bool {
  ledgers.get(series) is some(found) and found.has_key(key)
}

pub spec fn RepeatingMap.holds(self, series: Series, number: Int) -> Bool {
  any key: Progression { @series_of_key(key) == series and key.covers(number) }
}

pub spec fn RepeatingMap.is_exception(self, series: Series, number: Int) -> Bool {
  @pattern_of(series) is some(pattern) and pattern.covers(number) and not @holds(series, number)
}

// Whether a handle is used up, even if its series has ended.
pub spec fn RepeatingMap.has_issued(self, series: Series) -> Bool { series.serial < @next_serial }

// Whether every other series has the pattern, the keys and the values that it had in `before`.
pub spec fn RepeatingMap.differs_only_in(self, before: RepeatingMap<V>, series: Series) -> Bool {
  every other: Series {
    other == series or @pattern_of(other) == before.pattern_of(other)
  }
    and every key: Progression {
      if (@series_of_key(key) else series) != series
          or (before.series_of_key(key) else series) != series {
        @agrees_on(before, key)
      }
    }
}

// Whether this is the map `before` with one more series, whose handle is new.
pub spec fn RepeatingMap.has_begun(
  self,
  before: RepeatingMap<V>,
  series: Series,
  pattern: Progression,
) -> Bool {
  @has_issued(series)
    and not before.has_issued(series)
    and @pattern_of(series) == pattern
    and @differs_only_in(before, series)
}

// Whether nothing differs but the inner layout of the index, which has the same keys.
pub spec fn RepeatingMap.has_contents_of(self, before: RepeatingMap<V>) -> Bool {
  identical(@values, before.values)
    and identical(@ledgers, before.ledgers)
    and @next_serial == before.next_serial
}

// Whether these are exactly a series' keys, in the order of their starts.
pub spec fn RepeatingMap.are_the_keys(self, series: Series, keys: [Progression]) -> Bool {
  every key: Progression { keys.has(key) == (@series_of_key(key) == series) }
    and every at in 1..keys.size { keys[at - 1].start < keys[at].start }
}

pub spec fn RepeatingMap.is_key_or_pattern(self, series: Series, key: Progression) -> Bool {
  @series_of_key(key) == series or @pattern_of(series) == key
}

// Whether a series' pattern and keys would all still start and end at Ints.
pub spec fn RepeatingMap.can_move(self, series: Series, amount: Int) -> Bool {
  every key: Progression {
    if @is_key_or_pattern(series, key) { key.can_move(amount) }
  }
}

// Whether a shift would put one of a series' numbers on this one, which another series holds.
pub spec fn RepeatingMap.is_in_the_way(self, series: Series, amount: Int, number: Int) -> Bool {
  @holds(series, number - amount) and any key: Progression {
    (@series_of_key(key) else series) != series and key.covers(number)
  }
}

// Whether this is the map `before`, with a series' pattern and keys moved, each key with its value.
pub spec fn RepeatingMap.has_shifted(
  self,
  before: RepeatingMap<V>,
  series: Series,
  amount: Int,
) -> Bool {
  @differs_only_in(before, series)
    and before.can_move(series, amount)
    and before.pattern_of(series) is some(was)
    and @pattern_of(series) is some(pattern)
    and was.moves_to(pattern, amount)
    and every target: Progression {
      (@series_of_key(target) == series) == any key: Progression {
        before.series_of_key(key) == series and key.moves_to(target, amount)
      }
    }
    and every key: Progression {
      every target: Progression {
        if before.series_of_key(key) == series and key.moves_to(target, amount) {
          identical(@value_of(target), before.value_of(key))
        }
      }
    }
}

// Whether at most `max_skips` of a pattern's Ints are taken, and some number of it is free. A clash
// past the largest Int is between endless keys, which go on clashing forever.
pub spec fn RepeatingMap.fits_around(self, pattern: Progression, max_skips: Int) -> Bool {
  range_list(pattern.start, Int.max_value() + 1).count(n => pattern.covers(n) and @is_occupied(n))
      <= max_skips
    and every n: i128 {
      if pattern.covers(n) and @is_occupied(n) { n <= Int.max_value() }
    }
    and any n: i128 { pattern.covers(n) and not @is_occupied(n) }
}

// Whether these are exactly a pattern's taken numbers, in ascending order and with their owners.
pub spec fn RepeatingMap.are_the_clashes(self, pattern: Progression, skipped: [Clash]) -> Bool {
  clashes.are_ascending(skipped)
    and every clash in skipped { @has_key(clash.owner) and clash.owner.covers(clash.number) }
    and every n: i128 {
      (pattern.covers(n) and @is_occupied(n)) == any clash in skipped { clash.number == n }
    }
}
