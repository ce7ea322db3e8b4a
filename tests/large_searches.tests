// None of these would finish if the search tried each start.

import repeating { Progression, RepeatingMap }
import ./fixtures { huge, map_of, top }

test "keys that take everything between them leave no start" {
  expect map_of([Progression(0, 2), Progression(1, 2)]).earliest_start(huge) is none
}

test "one free start in 2^60 is found" {
  end = each(none, some(top))
  map = map_of(List.filled_by(60, level => Progression((1 << level) - 1, 2 << level, end)))
  expect map.earliest_start(1 << 60) == (1 << 60) - 1
}

test "a sparse key doesn't hide a long stretch" {
  map = map_of([Progression(0, 1_000_000_000), Progression(1, 1, end: 999_999_999)])
  expect map.earliest_start(huge) == 1_000_000_001
}

test "single numbers far in the future hold a start back" {
  expect map_of([Progression.single(huge), Progression.single(huge + 1)]).earliest_start(2)
    == huge + 2
}

test "a start is found after years of bookings that follow one another" {
  map = map_of(List.filled_by(50_000, n => Progression(1800 * n, 1, end: 1800 * n + 1799)))
  expect map.earliest_start(365 * 86_400) == 1800 * 50_000
}

test "a thousand jobs with different steps are placed" {
  set_time_limit(120s)
  end = 2_592_000
  var map = RepeatingMap<Int>(), starts = List<Int>()
  for step in 10_000..11_000 {
    start = try map.earliest_start(step, end: end)
    map.insert(Progression(start, step, end), step)
    starts.push(start)
  }

  expect starts[..4] == [0, 1, 2, 3] and starts[299] == 2960 and starts[999] == 1_066_189
  expect starts.sum() == 627_489_491
}
