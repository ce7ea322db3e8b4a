part of footprint

// Whether it describes a hand that moves by `dial_step` on a dial with `size` marks.
spec fn Footprint.follows(self, size: Int, dial_step: Int) -> Bool {
  size == @spacing * @cycle
    and dial_step % @spacing == 0
    and (dial_step / @spacing * @steps_per_spacing - 1) % @cycle == 0
}

proof fn inverse_undoes(found: Footprint, size: Int, dial_step: Int) {
  spec cycle = found.cycle

  require size % found.spacing == 0,
    cycle == size / found.spacing,
    dial_step >= 0,
    dial_step % found.spacing == 0
  require modular.lands(
    cycle - 1,
    dial_step / found.spacing % cycle,
    cycle,
    0,
    found.steps_per_spacing,
  )

  claim found.follows(size, dial_step)
}

// If some steps take the hand a distance round the dial, then `steps_to_land` is no more than that.
proof fn landing_is_counted(
  found: Footprint,
  size: Int,
  dial_step: Int,
  distance: Int,
  steps: Int,
  laps: Int,
) {
  require found.follows(size, dial_step), steps >= 0, dial_step * steps == distance + size * laps
  claim distance % found.spacing == 0 and found.steps_to_land(distance) <= steps

  spec unit = dial_step / found.spacing
  spec inverse = found.steps_per_spacing
  spec spare = (unit * inverse - 1) / found.cycle
  spec marks = unit * steps - found.cycle * laps
  is_multiple(distance, found.spacing, marks)
  residue_repeats(steps, found.cycle, spare * steps - laps * inverse)
}

// And `steps_to_land` steps do take it that distance.
proof fn counted_is_landing(found: Footprint, size: Int, dial_step: Int, distance: Int) {
  require size >= 1, found.follows(size, dial_step), distance % found.spacing == 0
  claim (dial_step * found.steps_to_land(distance) - distance) % size == 0
}

// The values that `Footprint.of` works out give the footprint exactly the offsets that meet the
// key.
proof fn is_exact(
  found: Footprint,
  key: Progression,
  base: Int,
  end: Int?,
  size: Int,
  numbers: progression.Portion,
  dial_step: Int,
  offset: Int,
) {
  spec next = numbers.first
  spec numbers_left = numbers.count else size

  require 0 <= offset < size, key.is_portion(numbers, base, end), found.follows(size, dial_step)
  require numbers_left >= 1, found.count == min(numbers_left, found.cycle)
  require dial_step == if numbers_left == 1 { 0 } else { key.step % size }
  require found.first == (next - base) % size

  claim key.meets(base + offset, size, end) == found.covers(offset)

  spec distance = offset - found.first
  spec first_laps = (next - base) / size
  spec step_laps = key.step / size
  prove every n: Integer {
    if key.meets_at(n.value, base + offset, size, end) { found.covers(offset) }
  } by {
    progression.terms_are_apart(key.start, key.step, next, n.value)
    spec steps = (n.value - next) / key.step
    spec laps = (n.value - base - offset) / size - first_laps - step_laps * steps
    landing_is_counted(found, size, dial_step, distance, steps, laps)
  }

  if found.covers(offset) {
    spec steps = found.steps_to_land(distance)
    spec number = next + key.step * steps
    counted_is_landing(found, size, dial_step, distance)
    prove key.step * steps == dial_step * steps + size * step_laps * steps
    spec laps = (dial_step * steps - distance) / size + first_laps + step_laps * steps
    is_multiple(number - base - offset, size, laps)
    progression.term_after(key.start, key.step, next, steps)
    prove is_within(number, key.cutoff(end))
  }
}

proof fn residue_of_difference(a: Int, b: Int, divisor: Int) {
  require a >= 0, b >= 0, divisor >= 1
  claim residue(a - b, divisor)
    == a % divisor - b % divisor + if a % divisor < b % divisor { divisor } else { 0 }
}

// An offset's mark is as far past the arc's first as the key takes steps to land there.
proof fn arc_is_exact(found: Footprint, arc: Arc, offset: Int) {
  require offset >= 0, arc.first == found.track().mark_at(found.first)
  require arc.last == (arc.first + found.count - 1) % found.cycle
  claim found.is_arc_at(arc, offset)

  same_remainder(offset, found.first, found.spacing)
  residue_of_difference(
    offset / found.spacing * found.steps_per_spacing,
    found.first / found.spacing * found.steps_per_spacing,
    found.cycle,
  )
}

// Whether some strides from an offset stay on the track, and each moves on by the stride's mark.
pub spec fn Track.advances_evenly(self, offset: Int, stride: Int, strides: Int) -> Bool {
  @has(offset + stride * strides)
    and @mark_at(offset + stride * strides)
      == (@mark_at(offset) + @mark_at(stride) * strides) % @cycle
}

pub proof fn strides_advance_evenly(track: Track, offset: Int, stride: Int, strides: Int) {
  require track.has(offset), offset >= 0, stride >= 0, stride % track.spacing == 0, strides >= 0
  claim track.advances_evenly(offset, stride, strides)

  same_remainder(offset + stride * strides, offset, track.spacing)
}
