// A search of a small map is nearly always a tally, so these try skipping by itself too.

import random
import ./tests/fixtures { map_of }
import ./tests/model { Plain, Small }

fn expect_agreement(keys: [Progression], step: Positive, low: Int, end: Int?) {
  expect by_skipping(keys, step, low, end, Int.max_value())
    == Tally(keys, step, low, end).first_fit()
}

type NewStep = Int where 1 <= it <= 200

test "skipping and a tally agree on small keys" (
  plains: List<Plain>,
  step: NewStep,
  low: Small,
  end: Small?,
) {
  expect_agreement(plains.map(plain => plain.key()), step, low, end)
}

test "they agree on keys of any size" (
  keys: List<Progression>,
  step: NewStep,
  low: Int,
  end: Int?,
) {
  expect_agreement(keys, step, low, end)
}

test "they agree in crowded maps, where the search divides its runs" (seed: u64) {
  var rng = random.new(seed)
  unit = 1 + rng.below(12)
  map = map_of(List.filled_by(60, _ => {
    start = rng.below(300)
    end = if rng.below(8) == 0 { none } else { some(start + rng.below(1500)) }
    Progression(start, unit * (1 + rng.below(12)), end)
  }))

  step = (1 + rng.below(unit)) * (1 + rng.below(16))
  expect_agreement(map.keys(), step, 0, each(none, some(rng.below(2000))))
}
