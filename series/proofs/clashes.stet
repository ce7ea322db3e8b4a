part of clashes

// No number has two owners, so none is counted twice.
proof fn counts_add_up(pattern: Progression, owners: [Progression], at: Int, high: Int) {
  require are_all_apart(owners), 0 <= at < owners.size, high <= Int.max_value() + 1
  claim taken_below(pattern, owners[..at + 1], high)
    == taken_below(pattern, owners[..at], high) + shared_below(pattern, owners[at], high)
  claim taken_below(pattern, owners[..at + 1], high) <= taken_below(pattern, owners, high)
  decreases max(high - pattern.start, 0)

  if high > pattern.start {
    counts_add_up(pattern, owners, at, high - 1)
    prove not (any_covers(owners[..at], high - 1) and owners[at].covers(high - 1))
    prove any_covers(owners[..at + 1], high - 1)
      == (any_covers(owners[..at], high - 1) or owners[at].covers(high - 1))
  }
}

// As many numbers are taken as the pattern has, exactly if none is free.
proof fn all_taken(pattern: Progression, owners: [Progression], high: Int) {
  claim taken_below(pattern, owners, high) <= shared_below(pattern, pattern, high)
  claim (taken_below(pattern, owners, high) == shared_below(pattern, pattern, high))
    == every n in pattern.start..high {
      if pattern.covers(n) { any_covers(owners, n) }
    }

  decreases max(high - pattern.start, 0)

  if high > pattern.start { all_taken(pattern, owners, high - 1) }
}

// Cutting out the clashes leaves exactly the free numbers.
pub proof fn cut_frees_the_taken(
  pattern: Progression,
  owners: [Progression],
  skipped: [Clash],
  pieces: [Progression],
  freed: [Progression],
) {
  require every n: i128 {
    if pattern.covers(n) and any_covers(owners, n) { n <= Int.max_value() }
  }

  require are_all_clashes(skipped, pattern, owners), are_ascending(skipped)
  require pattern.is_cut_around(pieces, skipped.map(clash => clash.number))
  require freed.size == skipped.size,
    every at, gap in freed { gap == Progression.single(skipped[at].number) }
  claim pattern.is_split_into(pieces, freed)
  claim every n: i128 {
    any_covers(pieces, n) == (pattern.covers(n) and not any_covers(owners, n))
  }
}
