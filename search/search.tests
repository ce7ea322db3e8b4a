// A search of a small map is nearly always a tally, so these try skipping by itself too.

import random
import ../tests/fixtures { crowded_map_and_step }
import ../tests/model { Plain, Small }

fn expect_agreement(keys: [Progression], step: Positive, low: Int, end: Int?) {
  var work = Budget()
  expect by_skipping(keys, step, low, end, edit work) == Tally(keys, step, low, end).first_fit()
}

type NewStep = Int where 1 <= it <= 200

test "skipping and a tally agree on small keys" (
  plains: List<Plain>,
  step: NewStep,
  low: Small,
  end: Small?,
) {
  expect_agreement(plains.map(plain => plain.key()), step, low, end)
}

test "they agree on keys of any size" (
  keys: List<Progression>,
  step: NewStep,
  low: Int,
  end: Int?,
) {
  expect_agreement(keys, step, low, end)
}

test "they agree in crowded maps, where the search divides its runs" (seed: u64) {
  var rng = random.new(seed)
  (map, step) = crowded_map_and_step(edit rng)
  expect_agreement(map.keys(), step, 0, each(none, some(rng.below(2000))))
}
