import repeating { Overflow, Progression, RepeatingMap }
import ./fixtures { map_of, top }
import ./model { Plain, Small, counted }

test "a walk interleaves the keys, and includes both of its ends" {
  var map = RepeatingMap<Text>()
  map.insert(Progression(4, 6), "backup")
  map.insert(Progression(-3, 12, end: 21), "report")
  expect map.walk(9, 34).map(slot => "{slot.number} {slot.value}").join(", ")
    == "9 report, 10 backup, 16 backup, 21 report, 22 backup, 28 backup, 34 backup"
  expect map.walk().first()?.key == Progression(-3, 12, end: 21)
  expect map.walk(11, 15).count() == 0 and map.walk(10, 9).count() == 0
}

test "a walk gives each number in its range with the key and the value that were stored" (
  plains: List<Plain>,
  start: Small,
  end: Small,
) {
  map = map_of(plains.map(plain => plain.key()))
  expected = counted(start, 1, end).filter_map(n => {
    at = try plains.find_where(plain => map.has_key(plain.key()) and plain.numbers().has(n))
    (n, plains[at].key(), Int(at))
  })

  expect map.walk(start, end).map(slot => (slot.number, slot.key, copy slot.value)) == expected
}

test "an empty map has nothing to walk" { expect RepeatingMap<Int>().walk().count() == 0 }

test "an endless walk reports that it has run out of Ints, after giving them all" {
  var map = RepeatingMap<Int>()
  map.insert(Progression(top - 7, 6), 1)
  map.insert(Progression.single(top), 2)
  expect map.walk(end: top).map(slot => slot.number) == [top - 7, top - 1, top]

  var walk = map.walk(top - 1)
  expect walk.next()?.number == top - 1
  expect walk.next()?.number == top
  expect walk.next() fails Overflow { number: 0x8000_0000_0000_0004 }
}
