import repeating { Clash, Collision, Invalid, Overflow, Progression, RepeatingMap }
import ./fixtures { bottom, huge, map_of, top }

test "a booking skips its clashes, if it's allowed that many and something is free" {
  block = Progression(10, 1, end: 20)
  var map = map_of([block, Progression.single(35)])
  term = Progression(0, 7, end: 49)
  expect map.insert_around(term, 9, -1) fails Invalid.allowance_negative
  expect map.insert_around(term, 9, 0) fails Collision { number: 14, .. }
  expect map.insert_around(term, 9, 1) fails Collision { number: 14, .. }
  expect map.size() == 2

  booking = map.insert_around(term, 9, 2)
  expect booking.skipped
    == [Clash { number: 14, owner: block }, Clash { number: 35, owner: Progression.single(35) }]
  expect map.keys_of(booking.series)
    == [Progression(0, 7, end: 7), Progression(21, 7, end: 28), Progression(42, 7, end: 49)]
  expect map.pattern_of(booking.series) == term and map.get(49) == 9 and map.get(14) == 0
  expect map.insert_around(Progression(12, 4, end: 20), 9, 3) fails Collision { number: 12, .. }
}

test "endless keys that meet are refused at once, whatever the allowance" {
  var map = map_of([Progression(4, 6)])
  expect map.insert_around(Progression(1, 9), 9, top) fails Collision { number: 10, .. }
  booking = map.insert_around(Progression(1, 9, end: 50), 9, 3)
  expect booking.skipped.map(clash => clash.number) == [10, 28, 46]
  expect map.keys_of(booking.series) == [1, 19, 37].map(Progression.single)
}

test "endless keys that first meet past the largest Int are refused too" {
  var map = map_of([Progression(0, top)])
  expect map.insert_around(Progression(-1, top - 1), 9, top) fails Collision { number, .. }
    and number == i128(top) * (top - 2)
}

test "a distant clash is skipped at once, and found again after a division" {
  var map = map_of([Progression.single(huge)])
  series = map.insert_around(Progression(0, 1), 9, 1).series
  expect map.keys_of(series) == [Progression(0, 1, end: huge - 1), Progression(huge + 1, 1)]
  map.divide(Progression(0, 1, end: huge - 1), 3)
  expect (try map.exceptions(series)).list() == [huge]
}

test "a booking whose rest would start past the largest Int changes nothing" {
  var map = map_of([Progression.single(top)])
  pattern = Progression(each(0, top), 1)
  expect map.insert_around(pattern, 9, 1) fails Overflow { number: 0x8000_0000_0000_0000 }
  expect map.insert_around(pattern, 9, 0) fails Collision { .. }
  expect map.keys() == [Progression.single(top)]
  expect map.insert_around(Progression(0, 1, end: top), 9, 1).skipped.size == 1
}

test "a booking fails at once, even with too many clashes to list" {
  var map = map_of([Progression(1, 2, end: top), Progression(2, 2, end: top)])
  expect map.insert_around(Progression(0, 1), 9, top - 1) fails Collision { number: 1, .. }
  expect map.insert_around(Progression(0, 1), 9, top) fails Overflow { .. }
  expect map.insert_around(Progression(5, 1, end: huge), 9, top) fails Collision { number: 5, .. }

  map.insert(Progression(bottom, 1, end: -1), 2)
  expect map.insert_around(Progression(bottom, 1, end: top), 9, top) fails Collision { .. }
}
