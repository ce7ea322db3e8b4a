import repeating { Invalid, Overflow, Progression }
import ./fixtures { bottom, top }
import ./model { Plain, Small, SmallStep, numbers_of }

expect Progression(4, 0) fails :step_not_positive
expect Progression(4, -6) fails :step_not_positive
expect Progression(4, 6, end: 3) fails :ends_before_start

expect Progression(4, 6, end: 21) == Progression(4, 6, end: 16)
expect Progression(4, 6, end: 9) == Progression.single(4)
expect Progression(bottom, top, end: top).last == top - 1

expect "{Progression(4, 6)}" == "every 6 from 4"
expect "{Progression(4, 6, end: 21)}" == "every 6 from 4 to 16"
expect "{Progression.single(-4)}" == "only -4"

expect "{Invalid.step_not_positive}" == "a step has to be at least 1"
expect "{Invalid.ends_before_start}" == "a progression can't end before it starts"
expect "{Invalid.parts_not_positive}" == "a progression has to be divided into at least 1 part"
expect "{Invalid.outside_pattern}" == "only a number of a series' pattern can be restored to it"
expect "{Invalid.allowance_negative}" == "a booking can't be allowed fewer than 0 skips"
expect "{Overflow { number: i128(top) + 1 }}" == "9223372036854775808 is too large for an Int"
expect "{Overflow { number: i128(bottom) - 1 }}" == "-9223372036854775809 is too small for an Int"

test "a progression has the numbers that counting gives" (plain: Plain, number: Small) {
  key = plain.key()
  expect numbers_of(key) == plain.numbers()
  expect key.has(number) == plain.numbers().has(number)
  expect key.first_from(number) == plain.numbers().first_where(n => n >= number).map(n => i128(n))
}

test "two keys are equal exactly when counting gives them the same numbers" {
  length = each(0..=12)
  a = Plain { start: 0, step: each(1..=4), length }
  b = Plain { start: each(0, 1), step: each(1..=4), length: each(none, some(0), some(length + 1)) }
  expect (a.key() == b.key()) == (a.numbers() == b.numbers())
}

test "the first shared number is the one that counting finds" (a: Plain, b: Plain) {
  others = Set.of(b.numbers())
  first = a.numbers().first_where(n => others.has(n))
  expect a.key().first_shared(b.key()) == first.map(n => i128(n))
}

test "a collision far in the future is found at once" {
  a = Progression(0, 1_000_000_007)
  expect a.first_shared(Progression(1, 1_000_000_009)) == 500_000_007_500_000_028
  expect a.first_shared(Progression(1, 1_000_000_009, end: 500_000_000_000_000_000)) is none
}

test "a collision past the largest Int is named exactly" {
  first = Progression(0, top).first_shared(Progression(-1, top - 1))
  expect first == i128(top) * (top - 2)
}

test "a cut leaves every other number, in order" (plain: Plain, number: Small) {
  expect plain.key().without(number).flat_map(numbers_of)
    == plain.numbers().filter(n => n != number)
}

test "a division deals the numbers out in turn" (plain: Plain, parts: SmallStep) {
  var hands = List<List<Int>>()
  for at, number in plain.numbers() {
    if at < parts { hands.push([]) }
    hands[at % parts].push(number)
  }

  expect plain.key().divide(parts).map(numbers_of) == hands
}

test "a division overflows only if a part needs a start or a step that's too large" {
  expect Progression(top - 1, 1).divide(2) == [Progression(top - 1, 2), Progression(top, 2)]
  expect Progression(top - 1, 1).divide(3) fails Overflow { number: 0x8000_0000_0000_0000 }
  expect Progression(2, 1).divide(top) fails Overflow { number: 0x8000_0000_0000_0000 }

  wide = Progression(bottom, top, end: top)
  expect wide.divide(2) fails Overflow { number: 0xffff_ffff_ffff_fffe }
  expect wide.divide(each(3, top)) == [bottom, -1, top - 1].map(n => Progression.single(n))
}

test "a shift adds the amount to each number" (plain: Plain, amount: Small) {
  expect plain.key().shifted(amount)
    == Progression(plain.start + amount, plain.step, plain.end().map(end => end + amount))
}

test "a shift overflows only if the start or the last number wouldn't fit" {
  expect Progression(0, 7).shifted(top) == Progression(top, 7)
  expect Progression(1, 7).shifted(top) fails Overflow { number: 0x8000_0000_0000_0000 }
  expect Progression(-7, 7, end: 6).shifted(top) == Progression(top - 7, 7, end: top)
  expect Progression(-6, 7, end: 1).shifted(top) fails Overflow { number: 0x8000_0000_0000_0000 }
  expect Progression(0, 7).shifted(bottom) == Progression(bottom, 7)
  expect Progression(-1, 7).shifted(bottom) fails Overflow { number } and number == i128(bottom) - 1
}
