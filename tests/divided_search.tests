// None of these would finish if dividing a series could stall a search.

import repeating { Progression }
import ./model { map_of }

const far = 5_000_000_000_000_000_000

test "a search is as quick after a second division as before the first" {
  (key, step, start) =
    (Progression(0, 49_727, end: far), 1_159_332_623_079, 4_942_351_025_984_790_511)
  var map = map_of([key])
  expect map.earliest_start(step) == start
  parts = try map.divide(key, 40)
  expect map.earliest_start(step) == start
  map.divide(parts[0], 2)
  expect map.earliest_start(step) == start
}
