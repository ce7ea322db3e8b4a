import repeating { Collision, Invalid, Overflow, Progression, RepeatingMap }
import ./fixtures { bottom, map_of, top }
import ./model { Plain, Small, SmallStep, horizon, numbers_of }

test "a refusal names the first number shared with any key, and changes nothing" {
  var map = RepeatingMap<Text>()
  map.insert(Progression(4, 6), "backup")
  map.insert(Progression(3, 12), "report")
  expect map.insert(Progression(0, 5), "ping") fails Collision { number: 10, .. }
  expect map.insert(Progression(15, 5), "ping") fails Collision { number: 15, .. }
  expect map.keys() == [Progression(3, 12), Progression(4, 6)] and map.get(0) is none
  expect "{try map.first_collision(Progression(0, 5))}"
    == "10 already belongs to the key \"every 6 from 4\""
}

test "a key can't be inserted twice" {
  var map = RepeatingMap<Text>()
  map.insert(Progression(4, 6), "first")
  expect map.insert(Progression(4, 6), "second") fails Collision { number: 4, .. }
  expect map.get(4) == "first"
}

test "endless keys that first meet past the largest Int collide, and bounded ones don't" {
  var map = RepeatingMap<Int>()
  map.insert(Progression(0, top), 1)
  expect map.first_collision(Progression(-1, top - 1))?.number == i128(top) * (top - 2)
  expect map.insert(Progression(-1, top - 1), 2) fails Collision { .. }
  map.insert(Progression(-1, top - 1, end: top), 2)
  expect map.get(top) == 1 and map.get(top - 2) == 2
}

test "the smallest and the largest Int can be owned" {
  var map = RepeatingMap<Text>()
  map.insert(Progression(bottom, 2), "even")
  map.insert(Progression(bottom + 1, 2, end: top), "odd")
  expect map.get(bottom) == "even" and map.get(top - 1) == "even" and map.get(top) == "odd"
}

test "a value can be changed in place" {
  var map = RepeatingMap<Int>()
  map.insert(Progression(4, 6), 1)
  if edit map.get(10) is some(value) { value += 1 }
  if edit map.value_of(Progression(4, 6)) is some(value) { value *= 10 }
  expect map.get(4) == 20
}

test "only a whole key can be removed" {
  var map = RepeatingMap<Int>()
  map.insert(Progression(4, 6), 1)
  expect map.remove(Progression(4, 12)) is none and map.size() == 1
  expect map.remove(Progression(4, 6)) == 1 and map.size() == 0
}

test "a cut frees one number, which another key can then take" {
  var map = RepeatingMap<Text>()
  map.insert(Progression(4, 6), "backup")
  expect map.cut(16) == [Progression(4, 6, end: 10), Progression(22, 6)]
  expect map.cut(16) is none
  map.insert(Progression.single(16), "repair")
  expect map.get(10) == "backup" and map.get(16) == "repair" and map.get(22) == "backup"
  expect map.cut(16) == [] and map.size() == 2
}

test "a cut returns the numbers before and after it, which replace just its own key" (
  plains: List<Plain>,
  number: Small,
) {
  var map = map_of(plains.map(plain => plain.key()))
  keys = map.keys()
  key = keys.first_where(each => numbers_of(each).has(number)) else {
    expect map.cut(number) is none and map.keys() == keys
    return
  }

  sides = [numbers_of(key).filter(n => n < number), numbers_of(key).filter(n => n > number)]
  pieces = try map.cut(number)
  expect pieces.map(numbers_of) == sides.filter(side => not side.is_empty())
  expect map.keys() == (keys.filter(each => each != key) + pieces).sorted_by(each => each.start)
}

test "a cut whose rest would start past the largest Int is refused" {
  var map = RepeatingMap<Int>()
  map.insert(Progression(top - 10, 6), 1)
  expect map.cut(top - 4) fails Overflow { number: 0x8000_0000_0000_0001 }
  expect map.keys() == [Progression(top - 10, 6)]

  map.insert(Progression(top - 6, 6, end: top), 2)
  expect map.cut(top) == [Progression.single(top - 6)]
}

test "the parts of a divided key can go their own ways" {
  var map = RepeatingMap<Text>()
  map.insert(Progression(4, 6), "Ada")
  expect map.divide(Progression(4, 6), 2) == [Progression(4, 12), Progression(10, 12)]
  expect map.divide(Progression(4, 6), 2) is none
  if edit map.get(10) is some(name) { name = "Bo" }
  expect map.get(16) == "Ada" and map.get(22) == "Bo"
}

test "a refused division changes nothing" {
  var map = RepeatingMap<Int>()
  key = Progression(0, top / 2)
  map.insert(key, 1)
  expect map.divide(key, 3) fails Overflow { .. }
  expect map.divide(key, 0) fails Invalid.parts_not_positive
  expect map.keys() == [key]
}

test "a count of parts only matters for a key in the map, but an allowance always does" {
  var map = map_of([Progression(0, 7)])
  expect map.divide(Progression(0, 14), 0) is none
  expect map.divide(Progression(0, 7), 0) fails Invalid.parts_not_positive
  expect map.insert_around(Progression(1, 7), 1, -1) fails Invalid.allowance_negative
  expect map.keys() == [Progression(0, 7)]
}

type Action = insert(Plain) | remove(Small) | cut(Small) | divide(Small, SmallStep)

test "the map agrees with a table of every number's value" (actions: List<Action>) {
  expect_agreement(actions)
}

test "a key that's divided until its step overflows keeps its numbers" {
  var actions: List<Action> = [:insert(Plain { start: 0, step: 3, length: none })]
  actions.grow_by(30, :divide(3, 5))
  expect_agreement(actions)
}

fn expect_agreement(actions: [Action]) {
  var map = RepeatingMap<Int>(), table = Map<Int, Int>()
  for id, action in actions {
    match action {
      :insert(plain) => if plain.numbers().first_where(n => table.has(n)) is some(first) {
        owner = map.owner(first) else panic("a number in the table has an owner")
        expect map.first_collision(plain.key()) == Collision { number: first, owner }
        expect map.insert(plain.key(), id) fails Collision { .. }
      } else {
        map.insert(plain.key(), id)
        for n in plain.numbers() { table[n] = id }
      }
      :remove(number) => if map.owner(number) is some(key) {
        expect map.remove(key) == table.get(number)
        for n in numbers_of(key) { table.swap_remove(n) }
      }
      :cut(number) => expect (map.cut(number) is none) == (table.swap_remove(number) is none)
      :divide(number, parts) => if map.owner(number) is some(key) {
        if i128(key.step) * parts > top {
          expect map.divide(key, parts) fails Overflow { .. }
        } else {
          map.divide(key, parts)
        }
      }
    }
  }

  for n in -30..=horizon { expect map.get(n) == table.get(n) }
  expect map.walk(end: horizon).map(slot => (slot.number, copy slot.value))
    == table.map((n, id) => (n, id)).sorted()
}
