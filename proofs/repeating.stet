part of repeating

// A booking only has to look at the keys that meet its pattern.
proof fn owners_stand_for_map<V: Owned>(
  map: RepeatingMap<V>,
  pattern: Progression,
  owners: [Progression],
  max_skips: Int,
) {
  require every key: Progression {
    owners.has(key) == (map.has_key(key) and not are_apart(pattern, key))
  }

  claim every n: i128 {
    if pattern.covers(n) { any_covers(owners, n) == map.is_occupied(n) }
  }

  claim clashes.is_bookable(pattern, owners, max_skips) == map.fits_around(pattern, max_skips)
}

// A number keeps its value when a key is replaced by pieces of it, unless they leave it out.
proof fn pieces_keep_values<V: Owned>(
  before: RepeatingMap<V>,
  after: RepeatingMap<V>,
  key: Progression,
  pieces: [Progression],
) {
  require before.has_key(key), after.has_replaced(before, key, pieces)
  claim every n: Int {
    if key.covers(n) == any_covers(pieces, n) { identical(after.get(n), before.get(n)) }
  } by {
    if after.owner(n) is some(owner) {
      prove before.owner(n) == if pieces.has(owner) { key } else { owner }
    }
  }
}

// Shifting a series' keys one by one shifts its numbers, and leaves the keys apart and in order.
proof fn keys_stand_for_series<V: Owned>(
  map: RepeatingMap<V>,
  series: Series,
  keys: [Progression],
  shifted: [Progression],
  amount: Int,
) {
  require map.are_the_keys(series, keys)
  require shifted.size == keys.size, every at, key in keys { key.moves_to(shifted[at], amount) }
  claim are_all_apart(keys) and are_all_apart(shifted)
  claim every n: i128 { any_covers(shifted, n) == map.holds(series, n - amount) }
  claim every at in 1..shifted.size { shifted[at - 1].start < shifted[at].start }
  claim every key in keys { key.can_move(amount) }
  claim every target: Progression {
    shifted.has(target) == any key: Progression {
      is_in_ledger(map.ledgers, series, key) and key.moves_to(target, amount)
    }
  }

  prove every key: Progression { is_in_ledger(map.ledgers, series, key) == keys.has(key) }

  prove every j in 0..keys.size {
    every i in 0..j { keys[i].start < keys[j].start }
  }

  prove every key in keys { map.has_key(key) }
  prove are_all_apart(keys)
  prove every j in 0..keys.size {
    every i in 0..j { are_apart(shifted[i], shifted[j]) }
  } by {
    progression.moved_stay_apart(keys[i], keys[j], shifted[i], shifted[j], amount)
  }

  prove every n: i128 {
    every at, key in keys { shifted[at].covers(n) == key.covers(n - amount) }
  }
}

// The index's first collision is at the first number that's in the way. If it finds none, then no
// other series has a key where the shifted ones land.
proof fn index_finds_what_is_in_the_way<V: Owned>(
  map: RepeatingMap<V>,
  series: Series,
  keys: [Progression],
  shifted: [Progression],
  amount: Int,
) {
  require map.are_the_keys(series, keys)
  require every n: i128 { any_covers(shifted, n) == map.holds(series, n - amount) }
  claim every found: Collision {
    if collisions.is_first(
      found,
      shifted,
      owner => map.index.holds(owner) and not keys.has(owner),
    ) {
      every n: i128 {
        n >= found.number or not map.is_in_the_way(series, amount, n)
      }
    }
  }

  claim if collisions.is_first(
    none,
    shifted,
    owner => map.index.holds(owner) and not keys.has(owner),
  ) {
    every key in shifted { keys.has(key) or not map.values.has(key) }
      and every n: i128 { not map.is_in_the_way(series, amount, n) }
  }

  prove every key in shifted { key.covers(key.start) and not are_apart(key, key) }
}

// Whether these are the entries of `before`, with each source's moved to the matching target.
spec fn has_moved_entries<V: Owned>(
  values: Map<Progression, Entry<V>>,
  before: Map<Progression, Entry<V>>,
  sources: [Progression],
  targets: [Progression],
) -> Bool {
  sources.size == targets.size
    and every at, key in targets { identical(values.get(key), before.get(sources[at])) }
    and every key: Progression {
      targets.has(key)
        or if sources.has(key) {
          not values.has(key)
        } else {
          identical(values.get(key), before.get(key))
        }
    }
}

// After a shift, each key is in its own series' ledger again, and other series have their entries.
proof fn ledgers_follow_values<V: Owned>(
  before: RepeatingMap<V>,
  values: Map<Progression, Entry<V>>,
  ledgers: Map<Series, Ledger>,
  series: Series,
  keys: [Progression],
  shifted: [Progression],
) {
  require before.are_the_keys(series, keys), has_moved_entries(values, before.values, keys, shifted)
  require every key in shifted { keys.has(key) or not before.values.has(key) }
  require every key: Progression { is_in_ledger(ledgers, series, key) == shifted.has(key) }
  require every other: Series {
    other == series or identical(ledgers.get(other), before.ledgers.get(other))
  }

  claim every key: Progression { (values.get(key)?.series == series) == shifted.has(key) }
  claim every key: Progression {
    if (values.get(key)?.series else series) != series
        or (before.series_of_key(key) else series) != series {
      identical(values.get(key), before.values.get(key))
    }
  }

  claim every key: Progression {
    every other: Series {
      is_in_ledger(ledgers, other, key) == (values.get(key)?.series == other)
    }
  }
}

// Any keys that have the map's numbers block the same starts as its own do.
proof fn layout_stands_for_map<V: Owned>(
  map: RepeatingMap<V>,
  keys: [Progression],
  step: Int,
  end: Int?,
) {
  require every n: Integer { any_covers(keys, n.value) == map.is_occupied(n.value) }
  claim every start: Integer {
    map.has_room(start.value, step, end)
      == (is_within(start.value, end) and not search.is_blocked(keys, start.value, step, end))
  }
}
