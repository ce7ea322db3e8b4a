part of ledger

// A replacement that frees nothing leaves the keys with all of the pattern's numbers.
proof fn division_fills(
  before: Ledger,
  held: Map<Progression, Origin>,
  key: Progression,
  pieces: [Progression],
  freed: [Progression],
) {
  require before.gaps.is_empty(),
    before.has_key(key),
    freed.size == 0,
    key.is_split_into(pieces, freed)
  require every other: Progression {
    held.has(other) == (pieces.has(other) or (other != key and before.has_key(other)))
  }

  claim fills(held, before.pattern)

  prove every n: Integer { before.pattern.covers(n.value) == before.holds(n.value) }
  prove every n: Integer { key.covers(n.value) == any_covers(pieces, n.value) }
}
