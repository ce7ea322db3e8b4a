import bytes
import repeating { Collision, Progression, RepeatingMap, Series }
import ./fixtures { yoga_with_holidays }

test "the parts of a cut key stay in its series" {
  var map = RepeatingMap<Text>()
  yoga = yoga_with_holidays(edit map)
  expect map.series_of(7) == yoga and map.series_of(700) == yoga and map.series_of(14) is none
  expect map.pattern_of(yoga) == Progression(0, 7)
  expect map.keys_of(yoga)
    == [Progression(0, 7, end: 7), Progression(21, 7, end: 28), Progression(42, 7)]
}

test "a divided series lasts until its last part is removed" {
  var map = RepeatingMap<Text>()
  rota = map.insert(Progression(0, 2), "rota")
  map.divide(Progression(0, 2), 2)
  expect map.keys_of(rota) == [Progression(0, 4), Progression(2, 4)]
  _ = map.remove(Progression(0, 4))
  expect map.series_of(2) == rota and map.pattern_of(rota) == Progression(0, 2)
  _ = map.remove(Progression(2, 4))
  expect map.pattern_of(rota) is none and map.keys_of(rota) is none
}

test "an ended series' handle isn't given out again, and no call accepts it" {
  var map = RepeatingMap<Text>()
  first = map.insert(Progression.single(5), "first")
  map.cut(5)
  second = map.insert(Progression.single(5), "second")
  expect first != second
  expect map.pattern_of(first) is none and map.keys_of(first) is none
  expect map.set_all(first, "third") is none and map.cancel(first) is none
  expect map.exceptions(first) is none
  expect map.restore(first, 5, "third") is none and map.restore(first, 6, "third") is none
  expect map.series_of(5) == second and map.get(5) == "second"
}

test "a caller can keep its own data under a handle" {
  var map = RepeatingMap<Text>(), teachers = Map<Series, Text>()
  teachers[yoga_with_holidays(edit map)] = "Ada"
  expect teachers.get(try map.series_of(700)) == "Ada"
}

test "setting and cancelling a series leave alone one that's in its holiday" {
  var map = RepeatingMap<Text>()
  yoga = yoga_with_holidays(edit map)
  party = map.insert(Progression.single(14), "party")
  expect map.set_all(yoga, "pilates") == 3
  expect [0, 21, 700].all(n => map.get(n) == "pilates") and map.get(14) == "party"
  expect map.cancel(yoga)
    == [Progression(0, 7, end: 7), Progression(21, 7, end: 28), Progression(42, 7)]
  expect map.keys() == [Progression.single(14)] and map.series_of(14) == party
  expect map.pattern_of(yoga) is none and map.cancel(yoga) is none
}

unique type Ticket { seat: Int }

test "a value that can't be copied can still be stored" {
  var map = RepeatingMap<Ticket>()
  series = map.insert(Progression(0, 7), Ticket { seat: 1 })
  map.insert(Progression(1, 7), Ticket { seat: 2 })
  expect map.get(7)?.seat == 1 and map.walk(0, 7).map(slot => slot.value.seat) == [1, 2, 1]
  expect map.remove(Progression(1, 7))?.seat == 2
  expect map.restore(series, 7, Ticket { seat: 3 }) fails Collision { number: 7, .. }
  expect map.shift(series, 2) == [Progression(2, 7)] and map.get(9)?.seat == 1
  expect map.shift(series, -2) == [Progression(0, 7)]
  expect map.cancel(series) == [Progression(0, 7)] and map.size() == 0
}

test "a value that's none is still a value" {
  var map = RepeatingMap<Int?>()
  map.insert(Progression(0, 7), none)
  map.cut(0)
  expect map.get(7) is some(none) and map.remove(Progression(7, 7)) is some(none)
}

test "neither passing occurrences nor ended series use up memory" {
  var map = RepeatingMap<Int>()
  map.insert(Progression(0, 7), 0)
  for week in 0..10_000 {
    map.cut(7 * week)
    map.cancel(map.insert(Progression(7 * week + 1, 7), 1))
    map.insert(Progression.single(7 * week), 2)
    map.cut(7 * week)
  }

  expect try bytes.memory_size(map) < 2000
}

test "a copy of a map takes the same handles, and changes without the original" {
  var original = RepeatingMap<Text>()
  yoga = original.insert(Progression(0, 7), "yoga")
  original.cut(14)
  var copied = copy original
  copied.shift(yoga, 1)
  copied.set_all(yoga, "pilates")
  expect (try copied.exceptions(yoga)).list() == [15]
  expect copied.get(8) == "pilates" and copied.get(7) is none
  expect (try original.exceptions(yoga)).list() == [14]
  expect original.get(7) == "yoga" and original.get(8) is none
}

test "a series that's divided into single numbers lasts until the last is cut" {
  var map = RepeatingMap<Text>()
  term = Progression(0, 7, end: 14)
  yoga = map.insert(term, "yoga")
  expect map.divide(term, 5) == [0, 7, 14].map(Progression.single)
  expect map.set_all(yoga, "pilates") == 3
  map.cut(0)
  map.cut(14)
  expect map.pattern_of(yoga) == term and (try map.exceptions(yoga)).list() == [0, 14]
  map.cut(7)
  expect map.pattern_of(yoga) is none and map.restore(yoga, 7, "yoga") is none
}
