import random
import ../tests/fixtures { map_of }
import ../tests/model { Plain }

fn expect_as_every_pair(arriving: [Progression], staying: [Progression]) {
  collisions = arriving.flat_map(key => {
    staying.filter_map(owner => Collision { number: try key.first_shared(owner), owner })
  })

  var work = Budget()
  first = collisions.min_by(found => found.number)
  expect first_collision(arriving, staying, edit work) == first
  expect search_in_reverse(arriving, staying, edit work) == first
}

test "a sweep finds the collision that comparing every pair finds" (
  arriving: List<Plain>,
  staying: List<Plain>,
) {
  expect_as_every_pair(
    map_of(arriving.map(plain => plain.key())).keys(),
    map_of(staying.map(plain => plain.key())).keys(),
  )
}

test "so does a sweep of keys of any size" (
  arriving: List<Progression>,
  staying: List<Progression>,
) {
  expect_as_every_pair(map_of(arriving).keys(), map_of(staying).keys())
}

// Two generated sides usually collide at once. These are apart but for one key.
test "so does a sweep that gets far before it finds one" (seed: u64) {
  var rng = random.new(seed)
  drawn = List.filled_by(200, _ => {
    start = rng.below(2000) - 1000
    Progression(start, (1 + rng.below(4)) * 10, end: start + rng.below(200))
  })

  keys = map_of(drawn).keys()
  arriving = keys.filter(_ => rng.below(2) == 0)
  staying = map_of(keys.filter(key => not arriving.has(key)) + drawn.last_items(1)).keys()
  expect_as_every_pair(arriving, staying)
}

test "a sweep gives up when its budget is spent" {
  var work = Budget(10)
  expect first_collision(
    Progression(0, 2).divide(20),
    [Progression(100, 3)],
    edit work,
  ) fails OutOfBudget {}
}
