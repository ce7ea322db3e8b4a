// Finds the earliest start for a step by going through the keys' numbers, and keeping the last in
// each *phase*: each of the starts from `low` up to a step later, with those that are whole steps
// after it. A phase's first free start is a step past its last number.

part proofs/tally

import ../common/modular
import ../progression { Integer, Positive, Progression, as_integer, is_term, is_within }

must only panic explicitly

// More phases than this are tallied in several passes, which keeps a tally within 128 MB.
const most_phases = 1 << 23

// Stands for the last number of a phase that an endless key keeps coming back to.
const forever_taken: i128 = 1 << 64

// The numbers of a key that can be the last in their phases.
data Tail { first: i128, step: Positive, count: Positive, is_endless: Bool }
  where Int.min_value() <= first < forever_taken

spec fn Tail.number(self, at: Int) -> Int { @first + @step * at }

spec fn Tail.blocks_at(self, at: Int, start: Int, step: Positive) -> Bool {
  (@number(at) - start) % step == 0 and (@is_endless or start <= @number(at))
}

spec fn Tail.blocks(self, start: Int, step: Positive) -> Bool {
  any at in 0..@count { @blocks_at(at, start, step) }
}

spec fn Tail.is_in_range(self, low: Int) -> Bool {
  low <= @first and (@is_endless or @number(@count - 1) <= Int.max_value())
}

// Returns none if the key has no number from `low` to `end`.
fn Tail.of(key: Progression, step: Positive, low: Int, end: Int?) -> Tail? {
  claim if result is some(tail) { tail.is_in_range(low) }
  claim every start: Integer {
    if start.value >= low {
      key.meets(start.value, step, end) == (result is some(tail) and tail.blocks(start.value, step))
    }
  }

  numbers = try key.portion(low, end)

  // After this many numbers, the key is back in the same phase.
  cycle = step / step.gcd(key.step)
  proof cycle_returns(key.step, step)
  tail = if numbers.count is some(count) {
    passed = max(count - cycle, 0)
    Tail {
      first: numbers.first + key.step * passed,
      step: key.step,
      count: Int(min(count, cycle)),
      is_endless: false,
    }
  } else {
    Tail { first: numbers.first, step: key.step, count: cycle, is_endless: true }
  }

  prove every start: Integer {
    if start.value >= low {
      key.meets(start.value, step, end) == tail.blocks(start.value, step)
    }
  } by {
    tail_is_exact(tail, key, step, low, end, numbers, cycle, start.value)
  }

  tail
}

// `width` is how many phases it tallies in a pass, and `cost` about how many numbers it visits in
// all.
pub type Tally {
  tails: List<Tail>,
  pub readonly step: Positive,
  pub readonly low: Int,
  width: Int,
  pub readonly cost: Int,
} where 1 <= width <= most_phases
  claim every tail in @tails { tail.is_in_range(@low) }

pub spec fn Tally.blocks(self, start: Int) -> Bool {
  any tail in @tails { tail.blocks(start, @step) }
}

// This only visits the keys, so a caller can look at the cost before going on.
pub fn Tally.new(keys: [Progression], step: Positive, low: Int, end: Int?) -> Tally {
  claim result.step == step and result.low == low
  claim every start: Integer {
    if start.value >= low {
      result.blocks(start.value) == any key in keys { key.meets(start.value, step, end) }
    }
  }

  tails = keys.filter_map(key => Tail.of(key, step, low, end))
  var numbers = 0
  for tail in tails { numbers = numbers.saturating_add(tail.count) }

  // Among more phases than numbers, one is free from the first.
  phases = min(numbers, step - 1) + 1
  width = min(phases, most_phases)
  Tally { tails, step, low, width, cost: numbers.saturating_mul(phases.ceil_div(width)) }
}

// Returns the least start from `low` on that isn't blocked.
pub fn Tally.first_fit(self) -> i128? {
  claim if result is some(found) { found >= @low and not @blocks(found) }
  claim every start: Integer {
    start.value < @low or @blocks(start.value) or (result is some(found) and found <= start.value)
  }

  var earliest: i128? = none, done = 0
  while done < @step {
    invariant done >= 0
      and if earliest is some(found) { found >= @low and not @blocks(found) } else { true }
    invariant every start: Integer {
      if @is_in_phases(start.value, 0, done) {
        @blocks(start.value) or (earliest is some(found) and found <= start.value)
      }
    }

    decreases @step - done

    // The other phases all begin later.
    if earliest is some(found) and found < i128(@low) + done { break }
    lasts = @last_numbers(done)
    least = lasts.min() else panic("a pass has at least one phase")
    if least < forever_taken {
      prove not @blocks(as_integer(least + @step))
      earliest = min(least + @step, earliest else (least + @step))
    }

    done += lasts.size
  }

  earliest
}

// Returns the last number of each phase in the pass that begins with this one. A phase that has
// none gets the number that's a step before its first start.
fn Tally.last_numbers(self, first_phase: Int) -> List<i128> {
  require 0 <= first_phase < @step
  claim 1 <= result.size <= @step - first_phase and @are_in_their_phases(result, first_phase)
  claim every start: Integer {
    if @is_in_phases(start.value, first_phase, result.size) {
      @blocks(start.value) == @is_taken(result, first_phase, start.value)
    }
  }

  var lasts =
    List.filled_by(min(@width, @step - first_phase), at => i128(@low) + first_phase + at - @step)
  spec width = lasts.size
  prove every at in 0..width { @phase(lasts[at] + @step) == first_phase + at }
  for at, tail in @tails {
    invariant lasts.size == width and @are_in_their_phases(lasts, first_phase)
    invariant every start: Integer {
      if @is_in_phases(start.value, first_phase, width) {
        @is_taken(lasts, first_phase, start.value)
          == any each in @tails[..at] { each.blocks(start.value, @step) }
      }
    }

    @record(tail, edit lasts, first_phase)
  }

  lasts
}

fn Tally.record(self, tail: Tail, edit lasts: [i128], first_phase: Int) {
  require first_phase >= 0
  proved require tail.is_in_range(@low), @are_in_their_phases(lasts, first_phase)
  claim @are_in_their_phases(lasts, first_phase)
  claim every start: Integer {
    if @is_in_phases(start.value, first_phase, lasts.size) {
      @is_taken(lasts, first_phase, start.value)
        == (@is_taken(old lasts, first_phase, start.value) or tail.blocks(start.value, @step))
    }
  }

  // The phase is carried along, since dividing for each number would take most of the time.
  phase_step = tail.step % @step
  var phase = Int((tail.first - @low).floor_mod(@step))
  for at in 0..tail.count {
    invariant 0 <= phase < @step
    invariant phase == @phase(tail.number(at)) and @are_in_their_phases(lasts, first_phase)
    invariant every start: Integer {
      if @is_in_phases(start.value, first_phase, lasts.size) {
        @is_taken(lasts, first_phase, start.value)
          == (@is_taken(old lasts, first_phase, start.value)
            or any i in 0..at { tail.blocks_at(i, start.value, @step) })
      }
    }

    proof number_has_phase(self, tail, at)
    if edit lasts.get(phase - first_phase) is some(last) {
      last =
        max(last, if tail.is_endless { forever_taken } else { tail.first + i128(tail.step) * at })
    }

    phase = if phase < @step - phase_step {
      phase + phase_step
    } else {
      phase - (@step - phase_step)
    }
  }
}
