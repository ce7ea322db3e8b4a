test "numbers that are given up as they pass take no more room as time goes on" {
  var gaps = Gaps()
  for week in 0..10_000 {
    // Every third week was given up in advance, as a holiday.
    if week % 3 == 0 { gaps.add(Progression.single(7 * (week + 6)), 7) }
    if week % 3 != 0 or week < 6 { gaps.add(Progression.single(7 * week), 7) }
    expect gaps.pieces.size <= 16
  }
}

type Week = Int where 0 <= it < 40

test "joining keeps the same numbers, whatever order they came in" (
  kept: List<Week>,
  stride: Week,
) {
  // 41 is prime, so this shuffles the weeks.
  weeks =
    List.filled_by(41, n => n * (stride + 1) % 41).filter(n => not kept.any(week => week == n))
  var gaps = Gaps()
  for week in weeks { gaps.add(Progression.single(7 * week), 7) }

  var numbers = gaps.between(0, none)
  for week in weeks.sorted() { expect numbers.next()?.0 == 7 * week }
  expect numbers.next() is none
}

test "an offset moves the numbers, but not the bounds" {
  var gaps = Gaps()
  gaps.add(Progression(Int.min_value(), 7), 7)
  var near = gaps.between(1, 14, offset: 1 << 63)
  expect near.next()?.0 == 7 and near.next()?.0 == 14 and near.next() is none

  var far = gaps.between(Int.min_value(), none, offset: u64.max_value())
  expect far.next()?.0 == Int.max_value()
  expect far.next() fails progression.Overflow { number: 0x8000_0000_0000_0006 }
}
