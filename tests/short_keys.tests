// None of these would finish if a short key were compared with most of the map's keys.

import repeating { Collision, Progression }
import ./model { big_map }

test "short keys go in before all of the big map's numbers" {
  var map = big_map()
  for i in 1..=20_000 { map.insert(Progression(-10 * i, 1, end: -10 * i + 1), i) }
  expect map.size() == 120_000
  expect map.insert(Progression(199_999, 1, end: 200_000), 0) fails Collision { number, owner }
    and number == 200_000
    and owner == Progression(0, 200_000)
}

test "short keys go in between the big map's numbers" {
  var map = big_map()
  for i in 0..20_000 { map.insert(Progression(4 * i + 1, 2, end: 4 * i + 3), i) }
  expect map.owner(79_999) == Progression(79_997, 2, end: 79_999) and map.owner(80_001) is none
}
