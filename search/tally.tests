import ../tests/fixtures { bottom, top }
import ../tests/model { Plain, Small, counted }

type NewStep = Int where 1 <= it <= 24

test "in passes of any width, a tally finds the start that counting does" (
  plains: List<Plain>,
  step: NewStep,
  low: Small,
  end: Small?,
  width: NewStep,
) {
  taken = Set.of(plains.flat_map(plain => plain.numbers()))

  // Every key that ends has ended a whole step before 120.
  first =
    counted(low, 1, 120).first_where(start => not counted(start, step, end).any(n => taken.has(n)))
  tally = Tally(plains.map(plain => plain.key()), step, low, end)
  expect tally.first_fit() == first.map(start => i128(start))
  expect Tally { ..tally, width }.first_fit() == tally.first_fit()
}

test "however long a key is, a tally visits at most one of its numbers for each phase" {
  tally = Tally([Progression(bottom, 2), Progression(bottom + 1, 2, end: top)], 10, bottom, none)
  expect tally.cost == 10 and tally.first_fit() == i128(top) + 2
}
