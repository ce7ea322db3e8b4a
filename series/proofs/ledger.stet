part of ledger

spec fn origin_of(held: Held, key: Progression) -> Origin { held.get(key) else :booked }

// Whether these are the keys of `before`, with one replaced by pieces that have its origin.
spec fn has_replaced(held: Held, before: Held, key: Progression, pieces: [Progression]) -> Bool {
  every other: Progression {
    held.get(other)
      == if pieces.has(other) {
        some(origin_of(before, key))
      } else if other == key {
        none
      } else {
        before.get(other)
      }
  }
}

// Whether each freed number has a place in the gaps, which isn't taken yet.
spec fn can_give_up(given_up: Gaps, pattern: Progression, freed: [Progression]) -> Bool {
  are_all_apart(freed) and every gap in freed { gap.start >= pattern.start } and every place: i128 {
    not (given_up.covers(place) and any_covers(freed, place + offset_of(pattern)))
  }
}

// Whether these are the gaps of `before`, and the freed numbers.
spec fn has_given_up(
  after: Gaps,
  before: Gaps,
  pattern: Progression,
  freed: [Progression],
) -> Bool {
  (not after.is_empty() or (freed.size == 0 and before.is_empty())) and every place: i128 {
    after.covers(place) == (before.covers(place) or any_covers(freed, place + offset_of(pattern)))
  }
}

// Whether each target is one of the sources, moved by the amount, with the same origin.
spec fn come_from(targets: Held, sources: Held, amount: Int) -> Bool {
  every target, origin in targets {
    any source: Progression {
      sources.get(source) == origin and source.moves_to(target, amount)
    }
  }
}

// A booked key's numbers are in the pattern, and not in the gaps.
proof fn freed_numbers_were_held(
  before: Ledger,
  key: Progression,
  pieces: [Progression],
  freed: [Progression],
) {
  require before.has_key(key), key.is_split_into(pieces, freed)
  claim if origin_of(before.held, key) is :booked {
    can_give_up(before.gaps, before.pattern, freed)
  }

  prove every gap in freed { gap.covers(as_integer(gap.start)) and key.covers(gap.start) }
}

// A gap moves to the places of its numbers, which no earlier one has.
proof fn gap_has_new_places(freed: [Progression], at: Int, offset: u64) {
  require are_all_apart(freed), 0 <= at < freed.size, freed[at].can_move(-offset)
  claim every place: i128 {
    moved(freed[at], -i128(offset)).covers(place) == freed[at].covers(place + offset)
  }

  claim every place: i128 {
    every i in 0..at {
      not (freed[i].covers(place + offset) and freed[at].covers(place + offset))
    }
  } by {
    progression.never_meet(freed[i], freed[at], place + offset)
  }
}

// Replacing a key keeps a ledger's claims.
proof fn replacement_is_sound(
  before: Ledger,
  held: Held,
  given_up: Gaps,
  key: Progression,
  pieces: [Progression],
  freed: [Progression],
) {
  spec origin = origin_of(before.held, key)

  require before.has_key(key), key.is_split_into(pieces, freed)
  require has_replaced(held, before.held, key, pieces), held.size > 0
  require if origin is :booked {
    has_given_up(given_up, before.gaps, before.pattern, freed)
  } else {
    identical(given_up, before.gaps)
  }

  claim are_valid_keys(held) and is_balanced(before.pattern, held, given_up)
  claim if given_up.is_empty() { fills(held, before.pattern) }

  prove every piece in pieces { not key.has_one_number() or piece.has_one_number() } by {
    progression.part_of_single(key, piece)
  }

  prove every other: Progression {
    held.has(other) == (pieces.has(other) or (other != key and before.has_key(other)))
  }

  prove every other: Progression {
    if before.held.has(other) and other != key { are_apart(key, other) }
  }

  prove every a: Progression {
    every b: Progression {
      if held.has(a) and held.has(b) and a != b { are_apart(a, b) }
    }
  }

  spec offset = offset_of(before.pattern)
  prove every place: i128 {
    key.covers(place + offset)
        == (any_covers(pieces, place + offset) or any_covers(freed, place + offset))
      and not (any_covers(pieces, place + offset) and any_covers(freed, place + offset))
  } by {
    progression.split_at(key, pieces, freed, place + offset)
  }

  prove every place: i128 {
    if key.covers(place + offset) {
      before.pattern.covers(place + offset) and before.gaps.covers(place) == (origin is :restored)
    }
  }

  prove every other: Progression {
    every place: i128 {
      if before.held.has(other) and other != key {
        not (key.covers(place + offset) and other.covers(place + offset))
      }
    }
  } by {
    progression.never_meet(key, other, place + offset)
  }

  prove every other, its_origin in held {
    every place: i128 {
      if other.covers(place + offset) {
        before.pattern.covers(place + offset)
          and before.gaps.covers(place) == (its_origin is :restored)
          and not any_covers(freed, place + offset)
      }
    }
  }

  if given_up.is_empty() {
    prove key.covers(key.start - offset + offset) and origin is :booked
    division_fills(before, held, key, pieces, freed)
  }
}

// A replacement that frees nothing leaves the keys with all of the pattern's numbers.
proof fn division_fills(
  before: Ledger,
  held: Held,
  key: Progression,
  pieces: [Progression],
  freed: [Progression],
) {
  require before.gaps.is_empty(),
    before.has_key(key),
    freed.size == 0,
    key.is_split_into(pieces, freed)
  require every other: Progression {
    held.has(other) == (pieces.has(other) or (other != key and before.has_key(other)))
  }

  claim fills(held, before.pattern)

  prove every n: Integer { before.pattern.covers(n.value) == before.holds(n.value) }
  prove every n: Integer { key.covers(n.value) == any_covers(pieces, n.value) }
}

// Moving the pattern and the keys together keeps a ledger's claims, with the same gaps.
proof fn shift_is_sound(before: Ledger, held: Held, amount: Int) {
  require Int.min_value() <= amount <= Int.max_value(), before.pattern.can_move(amount)
  require come_from(held, before.held, amount)
  require every key, _ in before.held { key.can_move(amount) and held.has(moved(key, amount)) }

  spec pattern = moved(before.pattern, amount)
  claim are_valid_keys(held) and is_balanced(pattern, held, before.gaps)
  claim if fills(before.held, before.pattern) { fills(held, pattern) }

  prove every a, _ in before.held {
    every b, _ in before.held { a == b or are_apart(moved(a, amount), moved(b, amount)) }
  } by {
    if a != b {
      progression.moved_stay_apart(a, b, moved(a, amount), moved(b, amount), amount)
    }
  }

  if fills(before.held, before.pattern) {
    prove every n: Integer {
      pattern.covers(n.value) == any key: Progression { held.has(key) and key.covers(n.value) }
    } by {
      spec source = as_integer(n.value - amount)
      prove before.pattern.covers(source)
        == any key: Progression { before.held.has(key) and key.covers(source) }
      prove every key, _ in before.held {
        held.has(moved(key, amount)) and moved(key, amount).covers(n.value) == key.covers(source)
      }
    }
  }
}
