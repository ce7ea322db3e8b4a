import repeating { Collision, Invalid, Overflow, Progression, RepeatingMap }
import ./fixtures { bottom, huge, top, yoga_with_holidays }

test "a shifted series keeps its handle and frees its old numbers" {
  var map = RepeatingMap<Text>()
  yoga = map.insert(Progression(0, 7, end: 77), "yoga")
  expect map.shift(yoga, 1) == [Progression(1, 7, end: 78)]
  expect map.pattern_of(yoga) == Progression(1, 7, end: 78)
  expect [1, 78].all(n => map.get(n) == "yoga" and map.series_of(n) == yoga)
  expect map.get(0) is none and map.get(77) is none
}

test "each key takes its own value along, and restoring goes by the shifted pattern" {
  var map = RepeatingMap<Text>()
  yoga = yoga_with_holidays(edit map)
  map.insert(Progression.single(14), "party")
  map.restore(yoga, 35, "extra")
  expect map.shift(yoga, 2) == [
    Progression(2, 7, end: 9),
    Progression(23, 7, end: 30),
    Progression.single(37),
    Progression(44, 7),
  ]
  expect (try map.exceptions(yoga)).list() == [16]
  expect map.get(37) == "extra" and map.get(44) == "yoga" and map.get(14) == "party"
  expect map.restore(yoga, 21, "extra") fails Invalid.outside_pattern
  expect map.restore(yoga, 16, "extra") == Progression.single(16)
  expect (try map.exceptions(yoga)).count() == 0
}

test "a series can move onto its own numbers" {
  var map = RepeatingMap<Text>()
  yoga = map.insert(Progression(0, 7, end: 28), "yoga")
  map.cut(14)
  expect map.shift(yoga, 7) == [Progression(7, 7, end: 14), Progression(28, 7, end: 35)]
  expect map.pattern_of(yoga) == Progression(7, 7, end: 35)
  expect (try map.exceptions(yoga)).list() == [21] and map.get(0) is none
}

test "a key can take the very place of another, in either direction" {
  var map = RepeatingMap<Int>()
  rota = map.insert(Progression(0, 1, end: 2), 0)
  map.divide(Progression(0, 1, end: 2), 3)
  for n in 0..3 {
    if edit map.get(n) is some(value) { value = n }
  }

  amount = each(-1, 1)
  map.shift(rota, amount)
  expect map.walk().map(slot => (slot.number - amount, slot.value)) == [(0, 0), (1, 1), (2, 2)]
}

// The index also lists a key by its numbers once it has no more than 16.
test "a key that's cut short and shifted collides at its new numbers only" {
  var map = RepeatingMap<Int>()
  rota = map.insert(Progression(0, 3, end: 48), 0)
  map.cut(48)
  expect map.shift(rota, 1) == [Progression(1, 3, end: 46)]
  expect map.owner(45) is none
  expect map.insert(Progression(46, 5), 1) fails Collision { number: 46, owner }
    and owner == Progression(1, 3, end: 46)
  map.restore(rota, 49, 0)
  expect map.insert(Progression(47, 2), 1) fails Collision { number: 49, owner: restored }
    and restored == Progression.single(49)
}

test "a removed part's exceptions move there and back" {
  var map = RepeatingMap<Text>()
  rota = map.insert(Progression(0, 2), "rota")
  map.divide(Progression(0, 2), 3)
  _ = map.remove(Progression(2, 6))
  expect map.shift(rota, -5) == [Progression(-5, 6), Progression(-1, 6)]
  expect map.pattern_of(rota) == Progression(-5, 2)
  expect (try map.exceptions(rota, end: 10)).list() == [-3, 3, 9]
  expect map.shift(rota, 5) == [Progression(0, 6), Progression(4, 6)]
  expect (try map.exceptions(rota, end: 10)).list() == [2, 8]
}

test "a shift by 0 changes nothing, and nor does one of an ended series" {
  var map = RepeatingMap<Text>()
  key = Progression(1, 3, end: 10)
  first = map.insert(key, "first")
  expect map.shift(first, 0) == [key]
  map.cancel(first)
  second = map.insert(key, "second")
  expect map.shift(first, each(0, 1, top)) is none
  expect map.keys() == [key] and [1, 4, 7, 10].all(n => map.series_of(n) == second)
}

test "a shift doesn't step through the numbers" {
  var map = RepeatingMap<Text>()
  all = map.insert(Progression(0, 1, end: huge), "all")
  map.cut(5)
  expect map.shift(all, 2 * huge)
    == [Progression(2 * huge, 1, end: 2 * huge + 4), Progression(2 * huge + 6, 1, end: 3 * huge)]
  expect (try map.exceptions(all)).list() == [2 * huge + 5]
}

test "each of many series is shifted without visiting the others" {
  set_time_limit(120s)
  count = 100_000
  var map = RepeatingMap<Int>()
  handles = List.filled_by(count, i => map.insert(Progression(2 * i, 2 * count), i))
  for series in handles { map.shift(series, 1) }
  expect map.size() == count
  for i in 0..count { expect map.get(2 * i + 1) == i and map.get(2 * i) is none }
}

test "a series' keys aren't compared with each other" {
  set_time_limit(120s)
  count = 50_000
  var map = RepeatingMap<Int>()
  rota = map.insert(Progression(0, 1), 0)
  map.divide(Progression(0, 1), count)
  for n in count..2 * count { map.cut(n) }

  // Each endless part now moves to where it spans all the single numbers that the cuts left.
  expect map.shift(rota, -2 * count)?.size == 2 * count
}

test "a shift is refused at the first number that any key would share, and changes nothing" {
  var map = RepeatingMap<Text>()
  rota = map.insert(Progression(0, 10), "rota")
  map.divide(Progression(0, 10), 2)
  map.cut(40)
  map.insert(Progression.single(61), "later")
  map.insert(Progression(31, 1, end: 32), "sooner")
  map.insert(Progression.single(1001), "latest")
  map.cut(10)
  keys = map.keys()
  expect map.shift(rota, 1) fails Collision { number: 31, owner }
    and owner == Progression(31, 1, end: 32)
  expect map.keys() == keys and map.pattern_of(rota) == Progression(0, 10)
  expect map.get(30) == "rota" and map.get(31) == "sooner" and map.get(1) is none
  expect (try map.exceptions(rota)).list() == [10, 40]
}

test "an exception can land on another series' number" {
  var map = RepeatingMap<Text>()
  yoga = map.insert(Progression(0, 7), "yoga")
  map.cut(14)
  map.insert(Progression.single(15), "party")
  map.shift(yoga, 1)
  expect map.get(15) == "party" and (try map.exceptions(yoga)).list() == [15]
}

test "a shift is refused for a collision past the largest Int" {
  var map = RepeatingMap<Text>()
  map.insert(Progression(0, top - 1), "even")
  odd = map.insert(Progression(1, top - 3), "odd")
  expect map.shift(odd, 5) fails Collision { number, .. } and number > top
}

test "a shift overflows if a key wouldn't fit, even where it would also collide" {
  var map = RepeatingMap<Text>()
  yoga = map.insert(Progression(0, 7), "yoga")
  map.cut(7)
  map.insert(Progression.single(top - 13), "party")
  expect map.shift(yoga, top - 13) fails Overflow { number: 0x8000_0000_0000_0000 }
  expect map.pattern_of(yoga) == Progression(0, 7) and map.get(0) == "yoga"
  expect map.shift(yoga, top - 14) == [Progression.single(top - 14), Progression(top, 7)]
}

test "a shift overflows if the pattern wouldn't fit, though its keys would" {
  var map = RepeatingMap<Text>()
  term = map.insert(Progression(-7, 7, end: 7), "yoga")
  map.cut(-7)
  map.cut(7)
  expect map.shift(term, top) fails Overflow { number } and number == i128(top) + 7
  expect map.shift(term, bottom) fails Overflow { number: low } and low == i128(bottom) - 7
  expect map.keys() == [Progression.single(0)] and (try map.exceptions(term)).list() == [-7, 7]
}

test "an overflow names the pattern's end before any key's, and then the earliest key's" {
  is_endless = each(false, true)
  var map = RepeatingMap<Text>()
  yoga = map.insert(Progression(0, 7, end: if is_endless { none } else { 70 }), "yoga")
  map.cut(7)
  map.cut(35)
  expect map.shift(yoga, top) fails Overflow { number }
    and number == i128(top) + if is_endless { 14 } else { 70 }
}

test "an endless series' exceptions can move past the largest Int, and back" {
  var map = RepeatingMap<Text>()
  all = map.insert(Progression(0, 1), "all")
  map.divide(Progression(0, 1), 2)
  map.cut(10)
  _ = map.remove(Progression(12, 2))
  expect map.shift(all, top - 8) == [Progression(top - 8, 2, end: top), Progression(top - 7, 2)]
  expect (try map.exceptions(all, end: top)).count() == 0
  expect (try map.exceptions(all)).list() fails Overflow { number } and number == i128(top) + 2
  map.shift(all, 8 - top)
  expect (try map.exceptions(all, end: 14)).list() == [10, 12, 14]
}

test "numbers that come from past the largest Int can be cut and restored" {
  var map = RepeatingMap<Text>()
  all = map.insert(Progression(top, 1), "all")
  map.shift(all, bottom)
  expect map.shift(all, -top) == [Progression(bottom, 1)]
  for n in [bottom, 0, top - 1] { map.cut(n) }
  map.restore(all, 0, "extra")
  expect (try map.exceptions(all)).list() == [bottom, top - 1]
}
