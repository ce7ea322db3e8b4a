test "the first landing on every small dial is where counting finds it" {
  for size in 1..=16 {
    for position in 0..size {
      for step in 0..size {
        for arc in 0..=size {
          counted = List
            .filled_by(size, moves => (position + step * moves) % size)
            .find_where(mark => mark <= arc)
          expect first_landing(position, step, size, arc) == counted
        }
      }
    }
  }
}

test "the largest Fibonacci numbers, which take Euclid's algorithm longest, don't overflow" {
  step = 4_660_046_610_375_530_309
  size = 7_540_113_804_746_346_429

  // The step's square is 1 more than a multiple of the size.
  expect first_landing(size - 1, step, size, 0) == step
}
