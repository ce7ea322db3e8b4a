// The offsets that one key blocks in a window of starts.
//
// A window is `size` starts in a row from `base`, where `size` is the step that we want to fit. The
// start `base + offset` is blocked if a key has a number, at or after `base`, that's a multiple of
// `size` further on. So a key's footprint is its numbers wrapped round a dial with `size` marks.

part proofs/footprint

import ../common/modular { is_multiple, residue, residue_repeats, same_remainder }
import ../progression { Integer, Positive, Progression, is_within }
import ./dial { Arc }

must only panic explicitly

// The key's numbers land `spacing` apart, on `cycle` offsets in all before they repeat. They start
// at `first` and block `count` of those, which is all of them if the key lasts long enough.
pub type Footprint {
  first: Int,
  spacing: Positive,
  // If an offset is blocked, then the one that's this much further on usually is too.
  pub readonly period: Positive,
  pub readonly count: Positive,
  cycle: Positive,
  // How many of the key's steps it takes to land one `spacing` further on.
  steps_per_spacing: Int,
} where 0 <= first, count <= cycle, 0 <= steps_per_spacing < cycle

// What a footprint means. `Footprint.of` ties this to the key's own numbers.
pub spec fn Footprint.covers(self, offset: Int) -> Bool {
  (offset - @first) % @spacing == 0 and @steps_to_land(offset - @first) < @count
}

// How many of the key's steps it takes to land `distance` further on, for a multiple of `spacing`.
spec fn Footprint.steps_to_land(self, distance: Int) -> Int {
  residue(distance / @spacing * @steps_per_spacing, @cycle)
}

// Returns none if the key has no number from `base` to `end`.
pub fn Footprint.of(key: Progression, base: i128, end: Int?, size: Positive) -> Footprint? {
  require Int.min_value() <= base <= i128(Int.max_value()) + 1
  claim every offset in 0..size {
    key.meets(base + offset, size, end) == (result is some(found) and found.covers(offset))
  }

  numbers = try key.portion(base, end)
  numbers_left = numbers.count else size
  dial_step = if numbers_left == 1 { 0 } else { key.step % size }
  spacing = size.gcd(dial_step)
  cycle = size / spacing
  proof modular.inverse_exists(dial_step, size)
  inverse = modular.first_landing(cycle - 1, dial_step / spacing % cycle, cycle, 0)
  count = Int(min(numbers_left, cycle))
  found = Footprint {
    first: Int((numbers.first - base) % size),
    spacing,
    period: if count == cycle { spacing } else { near_return(size, dial_step, spacing, count) },
    cycle,
    count,
    steps_per_spacing: inverse else panic("dividing by their gcd leaves two numbers coprime"),
  }

  proof inverse_undoes(found, size, dial_step)
  prove every offset in 0..size { key.meets(base + offset, size, end) == found.covers(offset) } by {
    is_exact(found, key, base, end, size, numbers, dial_step, offset)
  }

  found
}

// Returns a short distance at which the key lands again after only a few of its steps, forward or
// back. Euclid's remainders are the candidates: each is shorter than the last, but takes more
// steps.
fn near_return(size: Positive, dial_step: Int, spacing: Positive, count: Int) -> Positive {
  require 0 <= dial_step < size
  claim never panics

  var best = size, least_work = i128.max_value()
  var longer: Int = size, distance = dial_step, fewer_steps = 0, steps = 1
  while distance > 0 and steps < count {
    invariant 0 <= distance < longer and fewer_steps >= 0 and steps >= 0
    invariant longer * steps + distance * fewer_steps == size
    decreases distance

    // A search would follow `distance` runs, which cross the footprint this often between them.
    work = distance + i128(spacing) * steps
    if work < least_work { (best, least_work) = (distance, work) }
    more_steps =
      Int.of(fewer_steps + i128(longer / distance) * steps) else panic("a cycle's steps fit")
    (fewer_steps, steps) = (steps, more_steps)
    (longer, distance) = (distance, longer % distance)
  }

  best
}

// The offsets that a key would land on if it never ended, numbered as the marks of a smaller dial
// in the order that it lands on them. Keys with the same step and remainder share a track, and each
// one's footprint is an arc of it.
pub data Track { spacing: Positive, remainder: Int, cycle: Positive, steps_per_spacing: Int }
  where 0 <= steps_per_spacing

pub spec fn Track.has(self, offset: Int) -> Bool { offset % @spacing == @remainder }

pub spec fn Track.mark_at(self, offset: Int) -> Int {
  offset / @spacing * @steps_per_spacing % @cycle
}

pub fn Track.mark(self, offset: Int) -> Int {
  require offset >= 0
  claim result == @mark_at(offset) and 0 <= result < @cycle

  Int(i128(offset / @spacing) * @steps_per_spacing % @cycle)
}

pub fn Footprint.track(self) -> Track {
  Track {
    spacing: @spacing,
    remainder: @first % @spacing,
    cycle: @cycle,
    steps_per_spacing: @steps_per_spacing,
  }
}

// The marks of its track that it blocks.
pub fn Footprint.arc(self) -> Arc {
  claim result.first < @cycle and result.last < @cycle
  claim every offset: Int {
    if offset >= 0 { @is_arc_at(result, offset) }
  }

  first = @track().mark(@first)
  arc = Arc { first, last: Int((i128(first) + @count - 1) % @cycle) }
  prove every offset: Int {
    if offset >= 0 { @is_arc_at(arc, offset) }
  } by {
    arc_is_exact(self, arc, offset)
  }

  arc
}

pub spec fn Footprint.is_arc_at(self, arc: Arc, offset: Int) -> Bool {
  @covers(offset) == (@track().has(offset) and arc.has(@track().mark_at(offset)))
}
