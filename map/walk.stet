// The walk of a map's occupied numbers.

part of repeating

// One occupied number, with the key that owns it and that key's value.
pub data Occurrence<V> { number: Int, key: Progression, value: read V }

pub type Walk<V: Owned> { map: read RepeatingMap<V>, numbers: Merge }
  claim @numbers.offset == 0 and every n: i128 { @numbers.visits_left(n) <= 1 }
  claim every key: Progression {
    if @numbers.draws_on(key) { @map.has_key(key) }
  }

// Walks the occupied numbers from `start` to `end` inclusive, in ascending order. If there's no
// end and a key goes on past the largest Int, the walk fails with Overflow when it gets there.
pub fn RepeatingMap.walk(self, start: Int = Int.min_value(), end: Int? = none) -> Walk<V> {
  claim result.reads_from(self)
  claim every n: i128 {
    result.has_left(n) == (@is_occupied(n) and start <= n and is_within(n, end))
  }

  claim never panics

  var numbers = Merge(end)
  for key, _ in @values {
    invariant numbers.ends_at(end) and numbers.offset == 0
    invariant every other: Progression {
      if numbers.draws_on(other) { @has_key(other) }
    }

    invariant every n: i128 {
      if numbers.visits_left(n) != 0 {
        numbers.visits_left(n) == 1
          and start <= n
          and is_within(n, end)
          and any owner: Progression {
            @has_key(owner) and not _rest.has(owner) and owner.covers(n)
          }
      }
    }

    invariant every owner: Progression {
      every n: i128 {
        if @has_key(owner)
            and not _rest.has(owner)
            and owner.covers(n)
            and start <= n
            and is_within(n, end) {
          numbers.visits_left(n) == 1
        }
      }
    }

    prove every other: Progression {
      if @has_key(other) and other != key { are_apart(key, other) }
    }

    numbers.add(key, start)
  }

  Walk { map: self, numbers }
}

pub Walk<V> is Iterator {
  fn next(edit self) -> Occurrence<V>? fails Overflow {
    claim identical(@map, old @map)
    claim if fails or result is none { identical(self, old self) }
    claim if fails overflow {
      @is_next(overflow.number) and overflow.number > Int.max_value()
    }

    claim if succeeds and result is none {
      every n: i128 { not @has_left(n) }
    }

    claim if succeeds and result is some(found) {
      (old self).is_next(found.number)
        and @map.owner(found.number) == found.key
        and identical(@map.get(found.number), some(found.value))
        and every n: i128 {
          @has_left(n) == ((old self).has_left(n) and n != found.number)
        }
    }

    claim never panics

    (number, key) = try @numbers.next()
    Occurrence {
      number,
      key,
      value: @map.value_of(key) else panic("the map is borrowed, so it still has the key"),
    }
  }
}

pub spec fn Walk.reads_from(self, map: RepeatingMap<V>) -> Bool { identical(@map, map) }

// Whether a walk has yet to come to a number.
pub spec fn Walk.has_left(self, number: Int) -> Bool { @numbers.visits_left(number) > 0 }

// Whether a number is the least that a walk has left.
pub spec fn Walk.is_next(self, number: Int) -> Bool {
  @has_left(number) and every n: i128 { n >= number or not @has_left(n) }
}
