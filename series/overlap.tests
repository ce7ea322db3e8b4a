import ../tests/fixtures { bottom, top }
import ../tests/model { Plain }

test "two keys share the numbers that counting finds in both" (a: Plain, b: Plain) {
  numbers = b.numbers()
  both = a.numbers().filter(n => numbers.has(n))
  if a.length is none and b.length is none and not both.is_empty() {
    expect count_shared(a.key(), b.key()) is none
  } else {
    expect count_shared(a.key(), b.key()) == i128(both.size)
    expect list_shared(a.key(), b.key()) == both
  }
}

test "neither the count nor the distance between shared numbers has to fit in an Int" {
  every_int = Progression(bottom, 1, end: top)
  expect count_shared(every_int, every_int) == i128(1) << 64
  expect list_shared(Progression(bottom, 3), Progression(bottom, 1 << 62, end: top))
    == [bottom, 1 << 62]
  expect list_shared(Progression(0, top), Progression(0, top - 1, end: top)) == [0]
}
