import random
import repeating { Invalid, Overflow, Progression, RepeatingMap }
import ./model { Plain, Small, counted, map_of }

const top = Int.max_value()
const bottom = Int.min_value()
const huge = 1_000_000_000_000_000_000

test "the earliest start depends on the step, and on when keys end" {
  map = map_of([Progression(0, 6), Progression(1, 6, end: 100)])
  expect map.earliest_start(6) == 2 and map.earliest_start(6, not_before: 6) == 8
  expect map.earliest_start(2) == 99
  expect map.earliest_start(5) is none
  expect map.earliest_start(5, end: 14) == 4
  expect map.earliest_start(6, not_before: 6, end: 7) is none
  expect map.earliest_start(6, not_before: 9, end: 8) is none
  expect map.earliest_start(each(0, -1)) fails Invalid.step_not_positive
}

type NewStep = Int where 1 <= it <= 24

test "the earliest start is the first that counting finds free" (
  plains: List<Plain>,
  step: NewStep,
  low: Small,
  end: Small?,
) {
  map = map_of(plains.map(plain => plain.key()))
  taken =
    Set.of(plains.filter(plain => map.has_key(plain.key())).flat_map(plain => plain.numbers()))

  // Every key that ends has ended a whole step before 120.
  first = counted(low, 1, end else 120)
    .first_where(start => { not counted(start, step, end).any(n => taken.has(n)) })

  expect map.earliest_start(step, low, end) == first
}

// Generated maps are too sparse to make the search skip and divide much, so these are crowded.
test "in crowded maps, the earliest start is the first that insertion accepts" {
  var rng = random.new(1)
  for _ in 0..400 {
    unit = 1 + rng.below(12)
    map = map_of(List.filled_by(60, _ => {
      start = rng.below(300)
      end = if rng.below(8) == 0 { none } else { some(start + rng.below(1500)) }
      Progression(start, unit * (1 + rng.below(12)), end)
    }))

    step = (1 + rng.below(unit)) * (1 + rng.below(16))
    end = if rng.below(4) == 0 { some(rng.below(2000)) } else { none }
    first = List
      .filled_by((end else 2000) + 1, start => start)
      .first_where(start => { map.first_collision(Progression(start, step, end)) is none })

    expect map.earliest_start(step, 0, end) == first
  }
}

test "a start past the largest Int is reported, unless the new key would have ended" {
  map = map_of([Progression(bottom, 1, end: top)])
  expect map.earliest_start(each(1, 7, top), bottom) fails Overflow {
    number: 0x8000_0000_0000_0000,
  }

  expect map.earliest_start(7, end: top) is none
  expect map_of([Progression(bottom, 1, end: top - 1)]).earliest_start(top, bottom) == top
}

fn positive(n: Int) -> Int {
  max(if n < 0 { -(n + 1) } else { n }, 1)
}

test "for numbers of any size, the start fits and the one before it doesn't" (
  a: Int,
  b: Int,
  is_endless: Bool,
  key_step: Int,
  step: Int,
  low: Int,
) {
  key = Progression(min(a, b), positive(key_step), if is_endless { none } else { max(a, b) })
  map = map_of([key])
  new_step = positive(step)
  found = map.earliest_start(new_step, low) catch Overflow(_) { none }
  if found is some(start) {
    expect map.first_collision(Progression(start, new_step)) is none
  }

  if found != low {
    blocked = found.map(start => start - 1) else top
    expect map.first_collision(Progression(blocked, new_step)) is not none
  }
}

// None of the tests below would finish if the search tried each start.

test "keys that take everything between them leave no start" {
  expect map_of([Progression(0, 2), Progression(1, 2)]).earliest_start(huge) is none
}

test "one free start in 2^60 is found" {
  end = each(none, some(top))
  map = map_of(List.filled_by(60, level => Progression((1 << level) - 1, 2 << level, end)))
  expect map.earliest_start(1 << 60) == (1 << 60) - 1
}

test "a long stretch is skipped, whole or divided" {
  map = map_of(Progression(0, 1, end: huge).divide(each(1, 2, 7)))
  expect map.earliest_start(each(1, 1_000_003, huge - 1, 3 * huge + 1)) == huge + 1
}

test "a sparse key doesn't hide a long stretch" {
  map = map_of([Progression(0, 1_000_000_000), Progression(1, 1, end: 999_999_999)])
  expect map.earliest_start(huge) == 1_000_000_001
}

test "single numbers far in the future hold a start back" {
  expect map_of([Progression.single(huge), Progression.single(huge + 1)]).earliest_start(2)
    == huge + 2
}

test "a long key, whole or divided, is outlasted by a step that shares no factor with it" {
  (a, b) = each((1_000_000_007, 1_618_033_989), (86_400_000, 5_339_803))
  key = Progression(0, a, end: 5 * huge)

  // By Sylvester's theorem, this is the largest number that's no sum of multiples of a and b.
  largest_gap = a * b - a - b
  expect map_of(key.divide(each(1, 2))).earliest_start(b) == try key.last - largest_gap
}

test "a minor key doesn't slow the search past a divided one" {
  (minor, major) =
    (Progression(huge, 41, end: huge + 1_300_000_000), Progression(0, 15_572, end: huge / 1000))
  start = try map_of([minor, major]).earliest_start(312_538_337)
  expect map_of(major.divide(4) + [minor]).earliest_start(312_538_337) == start
}
