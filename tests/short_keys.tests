// None of these would finish if a short key were compared with most of the map's keys.

import random
import repeating { Collision, Progression, RepeatingMap }
import ./fixtures { big_map, map_of }

test "short keys go in before all of the big map's numbers" {
  var map = big_map()
  for i in 1..=20_000 { map.insert(Progression(-10 * i, 1, end: -10 * i + 1), i) }
  expect map.size() == 120_000
  expect map.insert(Progression(199_999, 1, end: 200_000), 0) fails Collision { number, owner }
    and number == 200_000
    and owner == Progression(0, 200_000)
}

test "short keys go in between the big map's numbers" {
  var map = big_map()
  for i in 0..20_000 { map.insert(Progression(4 * i + 1, 2, end: 4 * i + 3), i) }
  expect map.owner(79_999) == Progression(79_997, 2, end: 79_999) and map.owner(80_001) is none
}

type Crowd = many_phases | ended_phases | single_numbers | pieces_of_one_key

fn Crowd.map(self) -> RepeatingMap<Int> {
  map_of(List.filled_by(50_000, i => match self {
    :many_phases => Progression(20 * i, 1_000_000)
    :ended_phases => Progression(i - 2_000_000, 50_000, end: -1)
    :single_numbers => Progression.single(100 * i)
    :pieces_of_one_key => Progression(300 * i, 20, end: 300 * i + 260)
  }))
}

// Inserts a key, and expects the answer that looking up each of its numbers gives.
fn expect_as_singly(edit map: RepeatingMap<Int>, start: Int, step: Int, count: Int) {
  numbers = List.filled_by(count, at => start + step * at)
  key = Progression(start, step, numbers.last())
  if numbers.first_where(n => map.owner(n) is not none) is some(taken) {
    expect map.insert(key, 0) fails Collision { number, owner }
      and number == taken
      and map.owner(taken) == owner
  } else {
    map.insert(key, 0)
    expect numbers.all(n => map.owner(n) == key)
  }
}

test "in any crowd, and wherever it lies, a short key fares as its numbers would singly" {
  var map = each(Crowd.all).map(), rng = random.new(1)
  for _ in 0..20_000 {
    step = try rng.choice([1, 7, 20, 999_999, 5_000_003])
    expect_as_singly(edit map, rng.below(8_000_000) - 4_000_000, step, 2 + rng.below(20))
  }
}

test "keys of a few numbers don't slow each other down by having different steps" {
  var map = RepeatingMap<Int>(), rng = random.new(1)
  for step in 1..=50_000 {
    expect_as_singly(edit map, rng.below(10_000_000), step, 2 + rng.below(7))
  }
}
