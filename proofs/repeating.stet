part of repeating

// A booking only has to look at the keys that meet its pattern.
proof fn owners_stand_for_map<V: Owned>(
  map: RepeatingMap<V>,
  pattern: Progression,
  owners: [Progression],
  max_skips: Int,
) {
  require every key: Progression {
    owners.has(key) == (map.has_key(key) and not are_apart(pattern, key))
  }

  claim every n: i128 {
    if pattern.covers(n) { any_covers(owners, n) == map.is_occupied(n) }
  }

  claim clashes.is_bookable(pattern, owners, max_skips) == map.fits_around(pattern, max_skips)
}
