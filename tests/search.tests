// Checks the answers of `earliest_start`, whichever method finds them.

import random
import repeating { Invalid, Overflow, Progression, RepeatingMap }
import ./fixtures { bottom, crowded_map_and_step, map_of, top }
import ./model { Plain, Small, counted }

test "the earliest start depends on the step, and on when keys end" {
  map = map_of([Progression(0, 6), Progression(1, 6, end: 100)])
  expect map.earliest_start(6) == 2 and map.earliest_start(6, not_before: 6) == 8
  expect map.earliest_start(2) == 99
  expect map.earliest_start(5) is none
  expect map.earliest_start(5, end: 14) == 4
  expect map.earliest_start(6, not_before: 6, end: 7) is none
  expect map.earliest_start(6, not_before: 9, end: 8) is none
  expect map.earliest_start(each(0, -1)) fails Invalid.step_not_positive
}

test "with an end, a start only needs room for the numbers up to it, even just one" {
  map = map_of([Progression(0, 1, end: 76)])
  expect map.earliest_start(7, 0, end: 77) == 77 and map.earliest_start(7, 0, end: 76) is none
  expect map.earliest_start(7, -10, end: -1) == -10 and map.earliest_start(7, -10) == 77
}

test "the earliest start follows a divided series as it's shifted, cut and restored" {
  var map = RepeatingMap<Int>()
  key = Progression(0, 2, end: 100)
  rota = map.insert(key, 0)
  map.divide(key, 3)
  map.shift(rota, 1)
  expect map.earliest_start(1) == 102
  map.cut(101)
  expect map.earliest_start(1) == 100
  map.restore(rota, 101, 0)
  expect map.earliest_start(1) == 102
}

type NewStep = Int where 1 <= it <= 24

test "the earliest start is the first that counting finds free" (
  plains: List<Plain>,
  step: NewStep,
  low: Small,
  end: Small?,
) {
  map = map_of(plains.map(plain => plain.key()))
  taken =
    Set.of(plains.filter(plain => map.has_key(plain.key())).flat_map(plain => plain.numbers()))

  // Every key that ends has ended a whole step before 120.
  first = counted(low, 1, end else 120)
    .first_where(start => { not counted(start, step, end).any(n => taken.has(n)) })

  expect map.earliest_start(step, low, end) == first
}

test "in crowded maps, the earliest start is the first that insertion accepts" {
  var rng = random.new(1)
  for _ in 0..400 {
    (map, step) = crowded_map_and_step(edit rng)
    end = if rng.below(4) == 0 { some(rng.below(2000)) } else { none }
    first = List
      .filled_by((end else 2000) + 1, start => start)
      .first_where(start => { map.first_collision(Progression(start, step, end)) is none })

    expect map.earliest_start(step, 0, end) == first
  }
}

test "a start past the largest Int is reported, unless the new key would have ended" {
  map = map_of([Progression(bottom, 1, end: top)])
  expect map.earliest_start(each(1, 7, top), bottom) fails Overflow {
    number: 0x8000_0000_0000_0000,
  }

  expect map.earliest_start(7, end: top) is none
  expect map_of([Progression(bottom, 1, end: top - 1)]).earliest_start(top, bottom) == top
}

fn positive(n: Int) -> Int {
  max(if n < 0 { -(n + 1) } else { n }, 1)
}

test "for numbers of any size, the start fits and the one before it doesn't" (
  a: Int,
  b: Int,
  is_endless: Bool,
  key_step: Int,
  step: Int,
  low: Int,
) {
  key = Progression(min(a, b), positive(key_step), if is_endless { none } else { max(a, b) })
  map = map_of([key])
  new_step = positive(step)
  found = map.earliest_start(new_step, low) catch Overflow(_) { none }
  if found is some(start) {
    expect map.first_collision(Progression(start, new_step)) is none
  }

  if found != low {
    blocked = found.map(start => start - 1) else top
    expect map.first_collision(Progression(blocked, new_step)) is not none
  }
}

// A key whose numbers can be of any size.
data Large { a: Int, b: Int, step: Int, is_endless: Bool }

type FewLarge = List<Large> where it.size <= 6

fn Large.key(self) -> Progression {
  Progression(min(@a, @b), positive(@step), if @is_endless { none } else { max(@a, @b) })
}

fn is_accepted(map: RepeatingMap<Int>, start: Int, step: Int, end: Int?) -> Bool {
  map.first_collision(Progression(start, step, end)) is none
}

// Returns the first of low, low + step and so on that insertion accepts. It can be found by
// halving, since starting a step later only leaves a number out.
fn first_accepted_in_phase(map: RepeatingMap<Int>, low: i128, step: Int, end: Int?) -> Int? {
  if low > (end else top) { return none }
  count = ((end else top) - low) / step + 1
  var refused = i128(-1), accepted = count
  while accepted - refused > 1 {
    middle = (refused + accepted) / 2
    if is_accepted(map, Int(low + middle * step), step, end) {
      accepted = middle
    } else {
      refused = middle
    }
  }

  if accepted == count { none } else { Int(low + accepted * step) }
}

// A step of up to 32 has all of its phases tried, which gives the exact answer. A larger one has
// the first 32, the suggestion's own and its neighbors, and those of `others`.
fn expect_earliest(map: RepeatingMap<Int>, step: Int, low: Int, end: Int?, others: [Int]) {
  found = map.earliest_start(step, low, end) catch Overflow(overflow) {
    expect end is none and overflow.number > top
    none
  }

  near_found = List.filled_by(9, at => i128(found else top) - low - 4 + at)
  distances = List.filled_by(32, at => i128(at)) + near_found + others.map(n => i128(n))
  phases = Set.of(distances.map(distance => Int(distance.floor_mod(step))))
  expect found
    == phases.filter_map(phase => first_accepted_in_phase(map, i128(low) + phase, step, end)).min()
}

test "among several keys of any size, insertion accepts the start and none before it" (
  keys: FewLarge,
  step: Int,
  low: Int,
  end: Int?,
  others: [Int; 4],
) {
  expect_earliest(map_of(keys.map(key => key.key())), positive(step), low, end, others)
}

// Generated large keys seldom fit together, or block only some starts. These share a huge unit.
test "in crowded maps of huge keys, insertion accepts the start and none before it" (seed: u64) {
  var rng = random.new(seed)
  unit = (1 + rng.below(12)) << rng.below(50)
  map = map_of(List.filled_by(12, _ => {
    start = rng.below(top) - rng.below(top)
    last = if rng.below(8) == 0 { none } else { some(start.saturating_add(rng.below(top))) }
    Progression(start, unit * (1 + rng.below(12)), last)
  }))

  step = (1 + rng.below(32)) * if rng.below(2) == 0 { 1 } else { unit + rng.below(2) }
  end = if rng.below(2) == 0 { some(rng.below(top)) } else { none }
  expect_earliest(map, step, -rng.below(top), end, List.filled_by(8, _ => rng.below(step)))
}

test "moving a small map to either end of the Ints moves its earliest start with it" (
  plains: List<Plain>,
  step: NewStep,
  low: Small,
  end: Small?,
) {
  near_zero = map_of(plains.map(plain => plain.key()))
  numbers =
    near_zero.keys().flat_map(key => [key.start, key.last else key.start]) + [low, end else low]
  shift = each(i128(top) - try numbers.max(), i128(bottom) - try numbers.min())
  moved = map_of(near_zero.keys().map(key => {
    Progression(Int(key.start + shift), key.step, key.last.map(last => Int(last + shift)))
  }))

  found = moved.earliest_start(step, Int(low + shift), end.map(n => Int(n + shift)))
      .map(n => i128(n)) catch Overflow(overflow) {
    some(overflow.number)
  }

  expect found == near_zero.earliest_start(step, low, end).map(start => start + shift)
}
