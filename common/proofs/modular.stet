part of modular

pub proof fn residue_repeats(n: Int, divisor: Int, times: Int) {
  require divisor >= 1
  claim residue(n + times * divisor, divisor) == residue(n, divisor)
}

pub proof fn is_multiple(n: Int, divisor: Int, times: Int) {
  require divisor >= 1, n == divisor * times
  claim n % divisor == 0 and n / divisor == times
}

pub proof fn same_remainder(a: Int, b: Int, divisor: Int) {
  require a >= 0, b >= 0, divisor >= 1
  claim ((a - b) % divisor == 0) == (a % divisor == b % divisor)
  claim if a % divisor == b % divisor { (a - b) / divisor == a / divisor - b / divisor }
}

// Reducing the position and the step doesn't change where the hand is.
pub proof fn reduced_hand(position: Int, step: Int, size: Int, moves: Int) {
  require 0 <= position, 0 <= step, 0 < size, 0 <= moves
  claim (position % size + step % size * moves) % size == (position + step * moves) % size
}

// If the hand lands, then the smaller dial's hand lands on the number of that lap.
proof fn landing_has_lap(position: Int, step: Int, size: Int, arc: Int, moves: Int) {
  require 0 <= arc < position < size, 0 < step < size, 0 <= moves
  require lands(position, step, size, arc, moves)

  spec lap = (position + step * moves) / size - 1
  claim 0 <= lap <= moves and size * (lap + 1) - position <= step * moves
  claim lands((size - position + arc) % step, size % step, step, arc, lap)

  reduced_hand(size - position + arc, size, step, lap)
}

// If the smaller dial's hand lands on the number of a lap, then the first move past mark 0 on that
// lap lands.
proof fn lap_has_landing(position: Int, step: Int, size: Int, arc: Int, lap: Int, moves: Int) {
  require 0 <= arc < position < size, 0 < step < size, 0 <= lap < step
  require lands((size - position + arc) % step, size % step, step, arc, lap)
  require moves == (size * (lap + 1) - position + step - 1) / step
  claim 0 <= moves < size and lands(position, step, size, arc, moves)
  claim step * (moves - 1) < size * (lap + 1) - position

  reduced_hand(size - position + arc, size, step, lap)
}

// Each round at least halves the product of the two numbers.
proof fn euclid_halves(larger: Int, smaller: Int, bits: Int) {
  require 0 <= smaller < larger, 0 <= bits, larger * smaller < pow2(bits)
  claim euclid_rounds(larger, smaller) <= bits + 1
  decreases bits

  if smaller > 0 { euclid_halves(smaller, larger % smaller, bits - 1) }
}

// `first_landing` has fewer rounds left at each level, so this bounds its depth.
pub proof fn euclid_is_short(larger: Int, smaller: Int) {
  require 0 <= smaller < larger <= Int.max_value()
  claim euclid_rounds(larger, smaller) <= 128

  euclid_halves(larger, smaller, 127)
}

// A divisor of two numbers that's also `larger * x + smaller * y`.
spec data Bezout { divisor: Int, x: Int, y: Int }

spec fn bezout(larger: Int, smaller: Int) -> Bezout {
  decreases max(smaller, 0)

  if smaller <= 0 or larger <= 0 { return Bezout { divisor: larger, x: 1, y: 0 } }
  inner = bezout(smaller, larger % smaller)
  Bezout { divisor: inner.divisor, x: inner.y, y: inner.x - larger / smaller * inner.y }
}

proof fn bezout_identity(larger: Int, smaller: Int) {
  require 0 <= smaller < larger

  spec found = bezout(larger, smaller)
  claim found.divisor >= 1 and larger % found.divisor == 0 and smaller % found.divisor == 0
  claim found.divisor == larger * found.x + smaller * found.y

  decreases smaller

  if smaller > 0 { bezout_identity(smaller, larger % smaller) }
}

// Once a step and a size are divided by their gcd, some number of moves goes on by exactly one
// mark.
pub proof fn inverse_exists(step: Int, size: Int) {
  require 0 <= step < size <= Int.max_value()

  spec common = size.gcd(step)
  spec cycle = size / common
  claim any moves: i128 {
    moves >= 0 and lands(cycle - 1, step / common % cycle, cycle, 0, moves)
  }

  spec found = bezout(size, step)
  bezout_identity(size, step)
  spec unit = step / common
  spec scale = common / found.divisor
  prove common == found.divisor * scale and size == common * cycle and step == common * unit
  prove cycle * found.x * scale + unit * found.y * scale == 1
  spec inverse = residue(found.y * scale, cycle)
  prove lands(cycle - 1, unit % cycle, cycle, 0, inverse)
}

// A common multiple of two numbers, times their gcd, is a multiple of their product.
pub proof fn product_divides(larger: Int, smaller: Int, common: Int, multiple: Int) {
  require 1 <= smaller <= larger <= Int.max_value(), multiple % larger == 0, multiple % smaller == 0
  require every d: Int {
    if d > 0 and larger % d == 0 and smaller % d == 0 { common % d == 0 }
  }

  claim multiple * common % (larger * smaller) == 0

  spec found = if smaller < larger {
    bezout(larger, smaller)
  } else {
    Bezout { divisor: larger, x: 1, y: 0 }
  }

  if smaller < larger { bezout_identity(larger, smaller) }
  prove common % found.divisor == 0

  // Multiplying Bezout's identity by the multiple puts both numbers in each of its terms.
  spec times = multiple / smaller * found.x + multiple / larger * found.y
  prove multiple * found.divisor == larger * smaller * times
  is_multiple(multiple * common, larger * smaller, times * (common / found.divisor))
}

proof fn backward_stays(mark: Int, position: Int, step: Int, size: Int, moves: Int) {
  require 0 <= position < size, 0 < step < size, 0 <= moves
  require stays_from(mark, (position + step * moves) % size, size - step, size, moves)
  claim stays_from(mark, position, step, size, moves)

  spec end = (position + step * moves) % size
  prove every made in 0..=moves { not lands(position, step, size, mark - 1, made) } by {
    prove not lands(end, size - step, size, mark - 1, moves - made)
    residue_repeats(position + step * made, size, moves - made - (position + step * moves) / size)
  }
}

// A hand that has finished a lap is no lower than it was at the start of the lap that it's on.
proof fn laps_stay(
  mark: Int,
  position: Int,
  step: Int,
  size: Int,
  moves: Int,
  first: Int,
  drift: Int,
) {
  require 0 <= position < size, 0 < step < size, 0 <= moves
  require first == residue(position - size, step), drift == residue(-size, step)
  require stays_from(mark, first, drift, step, (position + step * moves) / size - 1)
  claim stays_from(min(position, mark), position, step, size, moves)

  spec first_steps = (first - position + size) / step
  spec lap_steps = (drift + size) / step
  prove first == position - size + step * first_steps
  prove drift == step * lap_steps - size
  prove every made in 0..=moves {
    not lands(position, step, size, min(position, mark) - 1, made)
  } by {
    spec laps = (position + step * made) / size
    spec at = (position + step * made) % size
    if laps > 0 {
      prove laps <= (position + step * moves) / size
      prove not lands(first, drift, step, mark - 1, laps - 1)
      spec times = first_steps + lap_steps * (laps - 1) - made
      prove at == position + step * made - size * laps
      prove drift * (laps - 1) == (step * lap_steps - size) * (laps - 1)
      prove first + drift * (laps - 1) == at + times * step
      residue_repeats(at, step, times)
    }
  }
}
