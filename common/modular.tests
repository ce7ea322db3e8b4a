test "the first landing on every small dial is where counting finds it" {
  for size in 1..=16 {
    for position in 0..size {
      for step in 0..size {
        for arc in 0..=size {
          counted = List
            .filled_by(size, moves => (position + step * moves) % size)
            .find_where(mark => mark <= arc)
          expect first_landing(position, step, size, arc) == counted
        }
      }
    }
  }
}

test "the largest Fibonacci numbers, which take Euclid's algorithm longest, don't overflow" {
  step = 4_660_046_610_375_530_309
  size = 7_540_113_804_746_346_429

  // The step's square is 1 more than a multiple of the size.
  expect first_landing(size - 1, step, size, 0) == step
}

test "the lowest mark is the one that counting finds, on every small dial" {
  for size in 1..=16 {
    for position in 0..size {
      for step in 0..size {
        var lowest = position
        for moves in 0..=2 * size {
          lowest = min(lowest, (position + step * moves) % size)
          expect lowest_mark(position, step, size, moves) == lowest
        }
      }
    }
  }
}

test "on a dial of any size, the hand gets to its lowest mark in time, and to none below" (
  a: Int,
  b: Int,
  c: Int,
  d: Int,
) {
  size = a.floor_mod(Int.max_value()) + 1
  (position, step, moves) = (b.floor_mod(size), c.floor_mod(size), d.floor_mod(size))
  lowest = lowest_mark(position, step, size, moves)
  expect first_landing(position, step, size, lowest) is some(made) and made <= moves
  expect lowest == 0 or (first_landing(position, step, size, lowest - 1) else size) > moves
}
