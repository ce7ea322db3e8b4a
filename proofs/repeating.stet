part of repeating

// A booking only has to look at the keys that meet its pattern.
proof fn owners_stand_for_map<V: Owned>(
  map: RepeatingMap<V>,
  pattern: Progression,
  owners: [Progression],
  max_skips: Int,
) {
  require every key: Progression {
    owners.has(key) == (map.has_key(key) and not are_apart(pattern, key))
  }

  claim every n: i128 {
    if pattern.covers(n) { any_covers(owners, n) == map.is_occupied(n) }
  }

  claim clashes.is_bookable(pattern, owners, max_skips) == map.fits_around(pattern, max_skips)
}

// Shifting a series' keys one by one shifts its numbers, and leaves the keys apart and in order.
proof fn keys_stand_for_series<V: Owned>(
  map: RepeatingMap<V>,
  series: Series,
  keys: [Progression],
  shifted: [Progression],
  amount: Int,
) {
  require map.are_the_keys(series, keys)
  require shifted.size == keys.size, every at, key in keys { key.moves_to(shifted[at], amount) }
  claim are_all_apart(keys) and are_all_apart(shifted)
  claim every n: i128 { any_covers(shifted, n) == map.holds(series, n - amount) }
  claim every at in 1..shifted.size { shifted[at - 1].start < shifted[at].start }
  claim every key in keys { key.can_move(amount) }
  claim every target: Progression {
    shifted.has(target) == any key: Progression {
      is_in_ledger(map.ledgers, series, key) and key.moves_to(target, amount)
    }
  }

  prove every key: Progression { is_in_ledger(map.ledgers, series, key) == keys.has(key) }

  prove every j in 0..keys.size {
    every i in 0..j { keys[i].start < keys[j].start }
  }

  prove every key in keys { map.has_key(key) }
  prove are_all_apart(keys)
  prove every j in 0..keys.size {
    every i in 0..j { are_apart(shifted[i], shifted[j]) }
  } by {
    progression.moved_stay_apart(keys[i], keys[j], shifted[i], shifted[j], amount)
  }

  prove every n: i128 {
    every at, key in keys { shifted[at].covers(n) == key.covers(n - amount) }
  }
}
