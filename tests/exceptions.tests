import repeating { Collision, Invalid, Overflow, Progression, RepeatingMap }
import ./fixtures { bottom, top, yoga_with_holidays }

test "a series has no exceptions at first, and lists them in order however they were cut" {
  var map = RepeatingMap<Text>()
  yoga = map.insert(Progression(0, 7), "yoga")
  expect (try map.exceptions(yoga)).count() == 0
  map.cut(35)
  map.cut(14)
  expect (try map.exceptions(yoga)).list() == [14, 35]
}

test "a series' holidays are its exceptions, whoever owns them since" {
  var map = RepeatingMap<Text>()
  yoga = yoga_with_holidays(edit map)
  map.insert(Progression.single(14), "party")
  expect (try map.exceptions(yoga, 14, 35)).list() == [14, 35]
  expect (try map.exceptions(yoga, 15, 34)).count() == 0
  expect (try map.exceptions(yoga, 35, 14)).count() == 0
}

test "a removed part's numbers are exceptions, even past the largest Int" {
  var map = RepeatingMap<Text>()
  rota = map.insert(Progression(0, 2), "rota")
  map.divide(Progression(0, 2), 3)
  _ = map.remove(Progression(2, 6))
  expect (try map.exceptions(rota, end: 20)).list() == [2, 8, 14, 20]
  map.restore(rota, 8, "extra")
  expect (try map.exceptions(rota, end: 20)).list() == [2, 14, 20]
  expect (try map.exceptions(rota, top - 6, top)).list() == [top - 5]

  var rest = try map.exceptions(rota, top - 6)
  expect rest.next() == top - 5
  expect rest.next() fails Overflow { number: 0x8000_0000_0000_0000 }
}

test "the smallest and the largest Int can be exceptions" {
  var map = RepeatingMap<Text>()
  all = map.insert(Progression(bottom, 1, end: top), "all")
  for n in 0..20 {
    map.cut(bottom + n)
    map.cut(top - n)
  }

  expect (try map.exceptions(all)).list()
    == List.filled_by(20, n => bottom + n) + List.filled_by(20, n => top - 19 + n)
}

test "the exceptions of one part in many are found without passing the others" {
  var map = RepeatingMap<Int>()
  rota = map.insert(Progression(0, 1), 0)
  map.divide(Progression(0, 1), 20_000)
  _ = map.remove(Progression(7, 20_000))
  expect (try map.exceptions(rota, end: 20_000 * 100_000)).count() == 100_000
}

test "a series is walked and cancelled without visiting the others" {
  set_time_limit(120s)
  count = 100_000
  var map = RepeatingMap<Int>()
  handles = List.filled_by(count, i => map.insert(Progression(i, count), i))
  for i in 0..count { map.cut(i + 2 * count) }
  for i, series in handles {
    expect (try map.exceptions(series)).list() == [i + 2 * count]
    map.cancel(series)
  }

  expect map.size() == 0
}

test "only a free number of the pattern can be restored" {
  var map = RepeatingMap<Text>()
  yoga = yoga_with_holidays(edit map)
  map.insert(Progression.single(14), "party")
  expect map.restore(yoga, 14, "extra") fails Collision { number: 14, owner }
    and owner == Progression.single(14)
  expect map.restore(yoga, 21, "extra") fails Collision { number: 21, owner: own }
    and own == Progression(21, 7, end: 28)
  expect map.restore(yoga, 36, "extra") fails Invalid.outside_pattern
  expect map.restore(yoga, 35, "extra") == Progression.single(35)
  expect map.keys_of(yoga)?.size == 4 and map.series_of(35) == yoga
  expect map.get(35) == "extra" and map.get(42) == "yoga"
  expect (try map.exceptions(yoga)).list() == [14]
}

test "restoring a cut number doesn't join the keys around it" {
  var map = RepeatingMap<Text>()
  term = Progression(0, 7, end: 28)
  yoga = map.insert(term, "yoga")
  map.cut(14)
  map.restore(yoga, 14, "yoga")
  keys: List<Progression> = [
    Progression(0, 7, end: 7),
    Progression.single(14),
    Progression(21, 7, end: 28),
  ]
  expect (try map.exceptions(yoga)).count() == 0 and map.keys_of(yoga) == keys
  expect map.remove(term) is none and map.keys() == keys
}

test "a restored number that's given up again is an exception just once" {
  var map = RepeatingMap<Text>()
  yoga = map.insert(Progression(0, 7), "yoga")
  map.cut(14)
  extra = try map.restore(yoga, 14, "extra")
  if each(false, true) { map.divide(extra, 2) }
  expect (try map.exceptions(yoga)).count() == 0
  if each(false, true) { _ = map.cut(14) } else { _ = map.remove(extra) }
  expect (try map.exceptions(yoga)).list() == [14]
}

test "an endless part's last Int can be restored, and its exceptions still go on" {
  var map = RepeatingMap<Text>()
  rota = map.insert(Progression(0, 1), "rota")
  map.divide(Progression(0, 1), 2)
  _ = map.remove(Progression(1, 2))
  expect map.restore(rota, top, "last") == Progression.single(top)
  expect (try map.exceptions(rota, top - 2, top)).list() == [top - 2]
  expect (try map.exceptions(rota, top)).list() fails Overflow { number: 0x8000_0000_0000_0001 }
}
