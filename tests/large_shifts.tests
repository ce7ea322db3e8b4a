// None of these would finish if each of a series' keys were compared with most of the map's.

import repeating { Collision, Progression }
import ./model { big_map, map_of }

test "a much-cut series is shifted before all of the big map's numbers" {
  var map = big_map()
  series = map.insert(Progression(-1_000_000, 7, end: -100), 0)
  for i in 1..=20_000 { map.cut(-1_000_000 + 35 * i) }
  keys = try map.shift(series, 1)
  expect keys.size == 20_001 and keys.first() == Progression(-999_999, 7, end: -999_971)
  expect keys.last() == Progression(-299_992, 7, end: -105)
  expect (try map.exceptions(series)).list().first_items(2) == [-999_964, -999_929]
}

test "a much-cut series is shifted after many keys have ended" {
  var map = map_of(List.filled_by(86_400, i => Progression(i, 86_400, end: 2_591_999)))
  series = map.insert(Progression(2_592_000, 7), 0)
  for i in 1..=20_000 { map.cut(2_592_000 + 700 * i) }
  keys = try map.shift(series, 1)
  expect keys.size == 20_001 and keys.first() == Progression(2_592_001, 7, end: 2_592_694)
  expect keys.last() == Progression(16_592_008, 7)
}

test "a much-divided series is shifted among single numbers, or refused" {
  var map = map_of(List.filled_by(100_000, i => Progression.single(2 * i)))
  series = map.insert(Progression(3, 2), 0)
  map.divide(Progression(3, 2), 20_000)
  expect map.shift(series, 2) == List.filled_by(20_000, i => Progression(5 + 2 * i, 40_000))
  expect map.shift(series, 1) fails Collision { number: 6, owner }
    and owner == Progression.single(6)
  expect map.pattern_of(series) == Progression(5, 2)
}

test "a much-divided series is shifted among single numbers that are far apart" {
  var map = map_of(List.filled_by(100_000, i => Progression.single(20_000 * i)))
  series = map.insert(Progression(3, 2), 0)
  map.divide(Progression(3, 2), 20_000)
  expect map.shift(series, 2) == List.filled_by(20_000, i => Progression(5 + 2 * i, 40_000))
}
