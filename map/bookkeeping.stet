// The private helpers of the map's calls, which read its index, values and ledgers and keep them in
// step.

part of repeating

// Begins a series with just some pieces of its pattern. `freed` has the other numbers.
fn RepeatingMap.begin_in_pieces<V: Owned + Copy>(
  edit self,
  pattern: Progression,
  value: V,
  pieces: [Progression],
  freed: [Progression],
) -> Series {
  proved require pieces.size > 0, pattern.is_split_into(pieces, freed)
  proved require every n: i128 { not (any_covers(pieces, n) and @is_occupied(n)) }
  claim @has_begun(old self, result, pattern)
  claim every key: Progression { (@series_of_key(key) == result) == pieces.has(key) }
  claim every piece in pieces { identical(@value_of(piece), some(value)) }
  claim every n: i128 { @holds(result, n) == any_covers(pieces, n) }

  prove every piece in pieces {
    @fits(piece) and piece.covers(piece.start) and not @has_key(piece)
  }

  series = Series { serial: @next_serial }
  @next_serial += 1
  var booked = Ledger(pattern)
  booked.replace(pattern, pieces, freed)
  @ledgers[series] = booked
  store_each(edit @index, edit @values, pieces, Entry { series, value })
  series
}

// Replaces a key with pieces of it, each with a copy of its value. `freed` has its other numbers.
fn RepeatingMap.replace<V: Owned + Copy>(
  edit self,
  key: Progression,
  pieces: [Progression],
  freed: [Progression],
) {
  proved require @has_key(key), key.is_split_into(pieces, freed)
  claim @has_replaced(old self, key, pieces) and @next_serial == old @next_serial
  claim every series: Series {
    @pattern_of(series) is none or @pattern_of(series) == (old self).pattern_of(series)
  }

  prove every piece in pieces {
    piece.covers(piece.start) and every n: i128 {
      if piece.covers(n) { key.covers(n) }
    }
  }

  prove every other: Progression {
    if @has_key(other) and other != key { are_apart(key, other) and not pieces.has(other) }
  }

  entry = @values.swap_remove(key) else panic("the key is in the map")
  @index.remove(key)
  store_each(edit @index, edit @values, pieces, entry)
  record_replacement(edit @ledgers, entry.series, key, pieces, freed)
}

// Stores a copy of an entry under each of the keys.
fn store_each<V: Owned + Copy>(
  edit index: Index,
  edit values: Map<Progression, Entry<V>>,
  keys: [Progression],
  entry: Entry<V>,
) {
  proved require are_all_apart(keys)
  proved require every key in keys {
    every other: Progression {
      if index.holds(other) { are_apart(key, other) }
    }
  }

  claim every key: Progression {
    index.holds(key) == (keys.has(key) or (old index).holds(key))
  }

  claim every key: Progression {
    identical(values.get(key), if keys.has(key) { some(entry) } else { (old values).get(key) })
  }

  values.reserve(keys.size)
  for at, key in keys {
    invariant every other: Progression {
      index.holds(other) == (keys[..at].has(other) or (old index).holds(other))
    }

    invariant every other: Progression {
      identical(
        values.get(other),
        if keys[..at].has(other) { some(entry) } else { (old values).get(other) },
      )
    }

    index.add(key)
    values[key] = entry
  }
}

// Replaces a key in its series' ledger, or ends the series if that would leave it no key.
fn record_replacement(
  edit ledgers: Map<Series, Ledger>,
  series: Series,
  key: Progression,
  pieces: [Progression],
  freed: [Progression],
) {
  proved require is_in_ledger(ledgers, series, key), key.is_split_into(pieces, freed)
  claim every other: Series {
    other == series or identical(ledgers.get(other), (old ledgers).get(other))
  }

  claim if ledgers.get(series) is some(after) {
    after.pattern == (old ledgers).get(series)?.pattern
  }

  claim every other: Progression {
    is_in_ledger(ledgers, series, other)
      == (pieces.has(other) or (other != key and is_in_ledger(old ledgers, series, other)))
  }

  edit changed = ledgers.get(series) else panic("a key's series has a ledger")
  if pieces.is_empty() and changed.has_one_key() {
    ledgers.swap_remove(series)
  } else {
    changed.replace(key, pieces, freed)
  }
}

// Moves each source's entry to the target at the same position. They're all taken out first, since
// one key's target may be another's source.
fn move_entries<V: Owned>(
  edit values: Map<Progression, Entry<V>>,
  sources: [Progression],
  targets: [Progression],
) {
  // An index relies on this, and a caller's release can't prove that from a `proved require`.
  require sources.size == targets.size
  proved require are_all_apart(sources), are_all_apart(targets)
  proved require every key in sources { values.has(key) }
  claim has_moved_entries(values, old values, sources, targets)

  var entries = List<Entry<V>>()
  for at, key in sources {
    invariant entries.size == at
      and every i in 0..at { identical(some(entries[i]), (old values).get(sources[i])) }
    invariant every other: Progression {
      if sources[..at].has(other) {
        not values.has(other)
      } else {
        identical(values.get(other), (old values).get(other))
      }
    }

    entries.push(values.swap_remove(key) else panic("the key is in the map"))
  }

  spec emptied = values
  for at, entry in take entries {
    invariant every i in 0..at {
      identical(values.get(targets[i]), (old values).get(sources[i]))
    }

    invariant every other: Progression {
      targets[..at].has(other) or identical(values.get(other), emptied.get(other))
    }

    prove targets[at].covers(targets[at].start)
    values[targets[at]] = entry
  }
}

fn RepeatingMap.layouts(self) -> Layouts {
  claim every n: Integer { any_covers(result.compact, n.value) == @is_occupied(n.value) }

  has_divisions = @ledgers.any((_, each) => each.is_only_divided())
  Layouts(@compact_keys(), stored: if has_divisions { @values.keys() } else { none })
}

// Returns the keys, with its pattern in place of the parts of each series that has only been
// divided.
fn RepeatingMap.compact_keys(self) -> List<Progression> {
  claim every n: Integer { any_covers(result, n.value) == @is_occupied(n.value) }

  var keys = List<Progression>()
  for _, each in @ledgers {
    invariant every n: Integer {
      any_covers(keys, n.value) == any key: Progression {
        @series_of_key(key) is some(series) and not _rest.has(series) and key.covers(n.value)
      }
    }

    keys.append(each.compact_keys())
  }

  keys
}
