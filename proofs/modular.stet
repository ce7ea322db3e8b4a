part of modular

// A division that's written out gives the remainder.
pub proof fn remainder_is(n: Int, divisor: Int, quotient: Int, remainder: Int) {
  require 0 <= n, 0 <= remainder < divisor, n == quotient * divisor + remainder
  claim n % divisor == remainder and n / divisor == quotient

  division_is_unique(n, divisor, quotient, remainder)
}

// Reducing the position and the step doesn't change where the hand is.
pub proof fn reduced_hand(position: Int, step: Int, size: Int, moves: Int) {
  require 0 <= position, 0 <= step, 0 < size, 0 <= moves
  claim (position % size + step % size * moves) % size == (position + step * moves) % size

  spec reduced = position % size + step % size * moves
  mul_nonnegative(step % size, moves)
  mul_nonnegative(step, moves)
  multiply_both_sides(step, step / size * size + step % size, moves)
  remainder_is(
    position + step * moves,
    size,
    position / size + step / size * moves + reduced / size,
    reduced % size,
  )
}

// If the hand lands, then the smaller dial's hand lands on the number of that lap.
proof fn landing_has_lap(position: Int, step: Int, size: Int, arc: Int, moves: Int) {
  require 0 <= arc < position < size, 0 < step < size, 0 <= moves
  require lands(position, step, size, arc, moves)

  spec lap = (position + step * moves) / size - 1
  claim 0 <= lap <= moves and size * (lap + 1) - position <= step * moves
  claim lands((size - position + arc) % step, size % step, step, arc, lap)

  mul_nonnegative(step, moves)
  mul_monotonic(step, size, moves)
  quotient_bound(position + step * moves, size, moves + 1)
  spec slack = arc - (position + step * moves) % size
  prove lap >= 0
  mul_nonnegative(size, lap)
  reduced_hand(size - position + arc, size, step, lap)
  remainder_is(size - position + arc + size * lap, step, moves + slack / step, slack % step)
}

// If the smaller dial's hand lands on the number of a lap, then the first move past mark 0 on that
// lap lands.
proof fn lap_has_landing(position: Int, step: Int, size: Int, arc: Int, lap: Int, moves: Int) {
  require 0 <= arc < position < size, 0 < step < size, 0 <= lap < step
  require lands((size - position + arc) % step, size % step, step, arc, lap)
  require moves == (size * (lap + 1) - position + step - 1) / step
  claim 0 <= moves < size and lands(position, step, size, arc, moves)
  claim step * (moves - 1) < size * (lap + 1) - position

  mul_nonnegative(size, lap)
  reduced_hand(size - position + arc, size, step, lap)
  spec distance = size * (lap + 1) - position
  spec most = (distance + arc) / step
  prove distance <= step * most <= distance + arc
  quotient_bound(distance + step - 1, step, most + 1)
  mul_monotonic(moves, most, step)
  remainder_is(position + step * moves, size, lap + 1, step * moves - distance)
  mul_monotonic(lap + 1, step, size)
  quotient_bound(distance + step - 1, step, size + 1)
  if moves == size { remainder_is(position + step * moves, size, step, position) }
}

// Each round at least halves the product of the two numbers.
proof fn euclid_halves(larger: Int, smaller: Int, bits: Int) {
  require 0 <= smaller < larger, 0 <= bits, larger * smaller < pow2(bits)
  claim euclid_rounds(larger, smaller) <= bits + 1
  decreases bits

  if smaller > 0 {
    mul_monotonic(1, smaller, larger)
    mul_monotonic(1, larger / smaller, smaller)
    mul_monotonic(2 * (larger % smaller), larger, smaller)
    euclid_halves(smaller, larger % smaller, bits - 1)
  }
}

// `first_landing` has fewer rounds left at each level, so this bounds its depth.
pub proof fn euclid_is_short(larger: Int, smaller: Int) {
  require 0 <= smaller < larger <= Int.max_value()
  claim euclid_rounds(larger, smaller) <= 128

  product_grows(larger, smaller, Int.max_value(), Int.max_value())
  euclid_halves(larger, smaller, 127)
}
