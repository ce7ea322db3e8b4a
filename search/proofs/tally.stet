part of tally

spec fn Tally.phase(self, number: Int) -> Int { (number - @low) % @step }

spec fn Tally.is_in_phases(self, start: Int, first_phase: Int, count: Int) -> Bool {
  start >= @low and first_phase <= @phase(start) < first_phase + count
}

spec fn Tally.are_in_their_phases(self, lasts: [i128], first_phase: Int) -> Bool {
  every at, last in lasts {
    last == forever_taken
      or (last < forever_taken
        and last + @step >= @low
        and @phase(last + @step) == first_phase + at)
  }
}

// Whether a start would run into the last number of its phase.
spec fn Tally.is_taken(self, lasts: [i128], first_phase: Int, start: Int) -> Bool {
  lasts.get(@phase(start) - first_phase) is some(last) and (last == forever_taken or start <= last)
}

proof fn cycle_returns(key_step: Int, step: Positive) {
  require 1 <= key_step <= Int.max_value()
  claim key_step * (step / step.gcd(key_step)) % step == 0

  spec common = step.gcd(key_step)
  prove step == common * (step / common) and key_step == common * (key_step / common)
  modular.is_multiple(key_step * (step / common), step, key_step / common)
}

// What one of a tail's numbers blocks, and where the next one lies.
proof fn number_has_phase(tally: Tally, tail: Tail, at: Int) {
  spec number = tail.number(at)
  spec moved = tally.phase(number) + tail.step % tally.step

  require tail.is_in_range(tally.low), 0 <= at < tail.count

  claim number >= tally.low and (tail.is_endless or number <= Int.max_value())
  claim tally.phase(number + tally.step) == tally.phase(number)
  claim tally.phase(tail.number(at + 1))
    == if moved < tally.step { moved } else { moved - tally.step }
  claim every start: Integer {
    if start.value >= tally.low {
      ((number - start.value) % tally.step == 0)
        == (tally.phase(start.value) == tally.phase(number))
    }
  }

  prove number >= tally.low and tail.number(at + 1) == number + tail.step
  remainder_of_sum(number - tally.low, tail.step, tally.step)
  prove every start: Integer {
    if start.value >= tally.low {
      ((number - start.value) % tally.step == 0)
        == (tally.phase(start.value) == tally.phase(number))
    }
  } by {
    modular.same_remainder(number - tally.low, start.value - tally.low, tally.step)
  }
}

proof fn remainder_of_sum(a: Int, b: Int, divisor: Int) {
  require a >= 0, b >= 0, divisor >= 1

  spec sum = a % divisor + b % divisor
  claim (a + b) % divisor == if sum < divisor { sum } else { sum - divisor }

  modular.residue_repeats(sum, divisor, a / divisor + b / divisor)
}

// Each of the key's numbers is whole cycles from one in the tail, and so is in the same phase.
proof fn tail_is_exact(
  tail: Tail,
  key: Progression,
  step: Positive,
  low: Int,
  end: Int?,
  numbers: progression.Portion,
  cycle: Int,
  start: Int,
) {
  spec first = numbers.first
  spec passed = max((numbers.count else 0) - cycle, 0)

  require start >= low, key.is_portion(numbers, low, end)
  require cycle >= 1, key.step * cycle % step == 0, tail.step == key.step
  require tail.is_endless == (numbers.count is none), tail.first == first + key.step * passed
  require tail.count == min(numbers.count else cycle, cycle)

  claim key.meets(start, step, end) == tail.blocks(start, step)

  spec laps = key.step * cycle / step
  prove key.step * cycle == step * laps and laps >= 1
  prove every n: Integer {
    if key.meets_at(n.value, start, step, end) { tail.blocks(start, step) }
  } by {
    progression.terms_are_apart(key.start, key.step, first, n.value)
    spec moves = (n.value - first) / key.step - passed
    spec at = modular.residue(moves, cycle)
    spec cycles = (at - moves) / cycle
    prove n.value == tail.number(moves) and at == moves + cycle * cycles
    prove tail.is_endless or (moves < tail.count and moves <= at)
    prove at < tail.count
    prove tail.number(at) == n.value + laps * cycles * step
    modular.residue_repeats(n.value - start, step, laps * cycles)
    prove tail.blocks_at(at, start, step)
  }

  prove every at in 0..tail.count {
    if tail.blocks_at(at, start, step) { key.meets(start, step, end) }
  } by {
    spec cycles = max(start - tail.number(at), 0)
    spec number = first + key.step * (passed + at + cycle * cycles)
    prove number == tail.number(at) + laps * cycles * step and number >= start
    progression.term_after(key.start, key.step, first, passed + at + cycle * cycles)
    modular.residue_repeats(tail.number(at) - start, step, laps * cycles)
    prove is_within(number, key.cutoff(end))
    prove key.meets_at(as_integer(number), start, step, end)
  }
}
