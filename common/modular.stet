// The number theory that the package needs: when a hand that moves round a dial in equal steps
// first lands in a given arc, and how low it gets.

part proofs/modular

must only panic explicitly

// The remainder that's never negative.
pub spec fn residue(n: Int, divisor: Int) -> Int {
  if divisor < 1 { 0 } else if n % divisor < 0 { n % divisor + divisor } else { n % divisor }
}

// Whether a hand that starts at `position`, on a dial with `size` marks, is on one of the marks
// from 0 to `arc` after `moves` steps.
pub spec fn lands(position: Int, step: Int, size: Int, arc: Int, moves: Int) -> Bool {
  size > 0 and (position + step * moves) % size <= arc
}

// How many rounds Euclid's algorithm takes.
pub spec fn euclid_rounds(larger: Int, smaller: Int) -> Int {
  claim result >= 1
  decreases max(smaller, 0)

  if smaller <= 0 or larger <= 0 { 1 } else { 1 + euclid_rounds(smaller, larger % smaller) }
}

// Returns the fewest moves after which the hand is on one of the marks from 0 to `arc`, or none if
// it never is. With an arc of 0, that solves a linear congruence.
//
// Each lap round the dial offsets the hand by `size % step` against its own steps, so finding the
// lap on which it lands is the same problem on a dial with `step` marks. The sizes shrink as they
// do in Euclid's algorithm, so the recursion is shallow.
pub fn first_landing(position: Int, step: Int, size: Int, arc: Int) -> Int? {
  require 0 <= position < size, 0 <= step < size, 0 <= arc
  claim if result is some(moves) {
    0 <= moves < size and lands(position, step, size, arc, moves)
  }

  claim every moves: i128 {
    if moves >= 0 and lands(position, step, size, arc, moves) {
      result is some(fewest) and fewest <= moves
    }
  }

  claim terminates
  decreases euclid_rounds(size, step)

  if position <= arc { return 0 }
  if step == 0 { return none }

  lap_position = (size - position + arc) % step

  // allow(deep-input): `euclid_is_short` proves that there are at most 128 levels.
  extra_laps = first_landing(lap_position, size % step, step, arc)
  prove every moves: i128 {
    if moves >= 0 and lands(position, step, size, arc, moves) {
      extra_laps is some(laps) and size * (laps + 1) - position <= step * moves
    }
  } by {
    landing_has_lap(position, step, size, arc, moves)
  }

  laps = try extra_laps + 1
  distance = i128(size) * laps - position
  moves = (distance + step - 1) / step
  proof lap_has_landing(position, step, size, arc, laps - 1, moves)
  Int(moves)
}

// Whether a hand is never below a mark, from where it starts until it has made `moves` moves.
pub spec fn stays_from(mark: Int, position: Int, step: Int, size: Int, moves: Int) -> Bool {
  every made in 0..=moves { not lands(position, step, size, mark - 1, made) }
}

// Returns the lowest mark that a hand is on, from where it starts until it has made `moves` moves.
//
// That's the first mark of some lap, and those are the marks of a hand on a dial with `step` marks.
pub fn lowest_mark(position: Int, step: Int, size: Int, moves: Int) -> Int {
  require 0 <= position < size, 0 <= step < size, 0 <= moves
  claim result >= 0 and stays_from(result, position, step, size, moves)
  claim terminates
  decreases (size, step)

  distance = position + i128(step) * moves
  if distance < size { return position }

  // Running the hand backward gives the same marks, and a step of at most half the dial.
  if step > size - step {
    // allow(deep-input): the size is halved at every other level, so there are at most 128.
    backward = lowest_mark(Int(distance % size), size - step, size, moves)
    proof backward_stays(backward, position, step, size, moves)
    return backward
  }

  laps = Int(distance / size)
  (first, drift) = ((position - size).floor_mod(step), (-size).floor_mod(step))

  // allow(deep-input): as above.
  later = lowest_mark(first, drift, step, laps - 1)
  proof laps_stay(later, position, step, size, moves, first, drift)
  min(position, later)
}
