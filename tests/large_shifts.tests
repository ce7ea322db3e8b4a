// None of these would finish if each of a series' keys were compared with most of the map's.

import repeating { Collision, Progression, RepeatingMap }
import ./fixtures { big_map, map_of }

test "a much-cut series is shifted before all of the big map's numbers" {
  var map = big_map()
  series = map.insert(Progression(-1_000_000, 7, end: -100), 0)
  for i in 1..=20_000 { map.cut(-1_000_000 + 35 * i) }
  keys = try map.shift(series, 1)
  expect keys.size == 20_001 and keys.first() == Progression(-999_999, 7, end: -999_971)
  expect keys.last() == Progression(-299_992, 7, end: -105)
  expect (try map.exceptions(series)).list().first_items(2) == [-999_964, -999_929]
}

test "a much-cut series is shifted after many keys have ended" {
  var map = map_of(List.filled_by(86_400, i => Progression(i, 86_400, end: 2_591_999)))
  series = map.insert(Progression(2_592_000, 7), 0)
  for i in 1..=20_000 { map.cut(2_592_000 + 700 * i) }
  keys = try map.shift(series, 1)
  expect keys.size == 20_001 and keys.first() == Progression(2_592_001, 7, end: 2_592_694)
  expect keys.last() == Progression(16_592_008, 7)
}

test "a much-divided series is shifted among single numbers, or refused" {
  var map = map_of(List.filled_by(100_000, i => Progression.single(2 * i)))
  series = map.insert(Progression(3, 2), 0)
  map.divide(Progression(3, 2), 20_000)
  expect map.shift(series, 2) == List.filled_by(20_000, i => Progression(5 + 2 * i, 40_000))
  expect map.shift(series, 1) fails Collision { number: 6, owner }
    and owner == Progression.single(6)
  expect map.pattern_of(series) == Progression(5, 2)
}

test "a much-divided series is shifted among single numbers that are far apart" {
  var map = map_of(List.filled_by(100_000, i => Progression.single(20_000 * i)))
  series = map.insert(Progression(3, 2), 0)
  map.divide(Progression(3, 2), 20_000)
  expect map.shift(series, 2) == List.filled_by(20_000, i => Progression(5 + 2 * i, 40_000))
}

const many = 20_000

// A multiple of 3 that's large enough for every piece and part below to be a long key.
const era = 3_000_000_000_000_000

type Breaking = cut | divided | cut_and_divided | restored

// Turns a key into `many` or so, in one series.
fn break_up(edit map: RepeatingMap<Int>, key: Progression, how: Breaking, parts: Int) {
  series = map.series_of(key.start) else panic("the key is in the map")
  marks = List.filled_by(many - 1, i => key.start + era / many * (i + 1))
  match how {
    :cut => for n in marks { map.cut(n) }
    :divided => { map.divide(key, parts) }
    :cut_and_divided => {
      map.divide(key, parts)
      for n in marks { map.cut(n) }
    }
    :restored => {
      map.cut(key.start + 2 * key.step)
      _ = map.remove(Progression(key.start + 3 * key.step, key.step, key.last))
      for n in marks { map.restore(series, n, 0) }
    }
  }
}

// Here the other series lies wholly within the shifted one's pattern, so that tells nothing.
test "however two series are broken up, one is shifted around the other, or refused" {
  var map = RepeatingMap<Int>()
  series = map.insert(Progression(0, 1), 0)
  thirds = try map.divide(Progression(0, 1), 3)
  _ = map.remove(thirds[1])
  map.insert(thirds[1], 1)
  break_up(edit map, thirds[0], each(Breaking.all), many)
  break_up(edit map, thirds[1], each(Breaking.all), many + 1)

  keys = try map.keys_of(series)
  expect map.shift(series, 3) == keys.map(key => key.shifted(3))
  expect map.shift(series, 1) fails Collision { number: 4, owner } and map.owner(4) == owner
}

test "however two series are broken up, one is shifted while the other fills a pause in it" {
  var map = RepeatingMap<Int>()
  series = map.insert(Progression(0, 3), 0)
  for n in [era, 3 * era] { map.cut(n) }
  _ = map.remove(Progression(era + 3, 3, end: 3 * era - 3))
  other = Progression(era + 3, 1, end: 2 * era)
  map.insert(other, 1)
  break_up(edit map, Progression(0, 3, end: era - 3), each(Breaking.all), many)
  break_up(edit map, other, each(Breaking.all), many + 3)

  keys = try map.keys_of(series)
  expect map.shift(series, 3) == keys.map(key => key.shifted(3))
  expect map.shift(series, era) fails Collision { number, .. } and number == era + 3
}

test "a shift is refused though every pair of keys would meet, and only far off" {
  step = 1_000_000
  var map = map_of(List.filled_by(many, i => Progression(i + 1, step + 1, end: era)))
  series = map.insert(Progression(2 * era, step), 0)
  map.divide(Progression(2 * era, step), many)
  expect map.shift(series, -2 * era) fails Collision { number, owner }
    and number == many + (step + 1) * (step - many)
    and owner.start == many
}

test "a series whose parts have many different steps is shifted in the big map, or refused" {
  var map = big_map()
  series = map.insert(Progression(1_000_001, 2), 0)
  for at, part in try map.divide(Progression(1_000_001, 2), 301) { map.divide(part, at + 1) }
  expect map.shift(series, 2)?.size == 301 * 302 / 2
  expect map.shift(series, 1) fails Collision { number: 1_000_004, owner }
    and owner == Progression(4, 200_000)
}

test "a series that was booked around keys with many different steps is shifted back among them" {
  var map = map_of(List.filled_by(3000, i => {
    step = 30_000 * (i + 3000)
    Progression(10 * i, step, end: 10 * i + 50 * step)
  }))

  series = map.insert_around(Progression(0, 1), 0, max_skips: 1_000_000).series
  keys = map.keys_of(series)
  map.shift(series, era)
  expect map.shift(series, -era) == keys
}
