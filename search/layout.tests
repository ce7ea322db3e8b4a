test "the longest keys get one step, as far as the limit on their parts allows" {
  (long, shorter, minor) =
    (Progression(0, 4, end: 1000), Progression(1, 6, end: 1000), Progression(2, 40, end: 200))
  keys = [minor, shorter, long]
  expect aligned(keys, none, 4) == [long, shorter, minor]
  expect aligned(keys, none, 5) == long.divide(3) + shorter.divide(2) + [minor]
}

test "a key whose parts would overflow stays whole" {
  keys = [Progression(0, 4), Progression(Int.max_value(), 2)]
  expect aligned(keys, none, 10) == keys
}
