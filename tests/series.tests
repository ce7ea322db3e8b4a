import repeating { Progression, RepeatingMap, Series }

fn yoga_with_holidays(edit map: RepeatingMap<Text>) -> Series {
  yoga = map.insert(Progression(0, 7), "yoga")
  map.cut(14)
  map.cut(35)
  yoga
}

test "the parts of a cut key stay in its series" {
  var map = RepeatingMap<Text>()
  yoga = yoga_with_holidays(edit map)
  expect map.series_of(7) == yoga and map.series_of(700) == yoga and map.series_of(14) is none
  expect map.pattern_of(yoga) == Progression(0, 7)
  expect map.keys_of(yoga)
    == [Progression(0, 7, end: 7), Progression(21, 7, end: 28), Progression(42, 7)]
}

test "a divided series lasts until its last part is removed" {
  var map = RepeatingMap<Text>()
  rota = map.insert(Progression(0, 2), "rota")
  map.divide(Progression(0, 2), 2)
  expect map.keys_of(rota) == [Progression(0, 4), Progression(2, 4)]
  _ = map.remove(Progression(0, 4))
  expect map.series_of(2) == rota and map.pattern_of(rota) == Progression(0, 2)
  _ = map.remove(Progression(2, 4))
  expect map.pattern_of(rota) is none and map.keys_of(rota) is none
}

test "an ended series' handle isn't given out again, and no call accepts it" {
  var map = RepeatingMap<Text>()
  first = map.insert(Progression.single(5), "first")
  map.cut(5)
  second = map.insert(Progression.single(5), "second")
  expect first != second
  expect map.pattern_of(first) is none and map.keys_of(first) is none
  expect map.series_of(5) == second and map.get(5) == "second"
}

test "a caller can keep its own data under a handle" {
  var map = RepeatingMap<Text>(), teachers = Map<Series, Text>()
  teachers[yoga_with_holidays(edit map)] = "Ada"
  expect teachers.get(try map.series_of(700)) == "Ada"
}
