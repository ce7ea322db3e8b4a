// Finds the first offset in a window of starts that no key's footprint blocks.
//
// Trying each offset would do, but a window can be 2^63 wide. So the search keeps the offsets that
// are left as progressions, called runs, and skips along a run for as long as one key blocks it.
// Keys that only block a run between them can't be skipped like that, so the run is divided into
// interleaved ones that each key blocks alone. When and how it's divided only affects the speed.

import ./footprint { Footprint, Positive }

must only panic explicitly

pub type Window {
  size: Positive,
  // Filed by their spacing, and then by their remainder.
  footprints: Map<Positive, Map<Int, List<Footprint>>>,
  // Roughly how many offsets are blocked by the footprints that have each period.
  coverage: Map<Positive, Int>,
}

type Offset = Int where it >= 0
type Outcome = free(Offset) | all_blocked | blocked_before(Offset)

// The offsets from `next` on, `stride` apart. `tries` counts the blocked ones that it has met.
data Run { next: Offset, stride: Positive, tries: Int = 0 } where 0 <= tries <= next

pub fn Window.new(size: Positive) -> Window { Window { size, footprints: Map(), coverage: Map() } }

pub fn Window.add(edit self, added: Footprint) {
  edit alike =
    @footprints.get_or_insert(added.spacing, Map()).get_or_insert(added.first % added.spacing, [])

  // A full footprint blocks all that the others in its list could.
  if alike.first() is some(first) and first.is_full() { return }
  if added.is_full() { alike.clear() }
  alike.push(added)
  edit coverage = @coverage.get_or_insert(added.period, 0)
  coverage = coverage.saturating_add(added.count)
}

// Dividing a run to suit a minor key can spoil it for the keys that really cover the window. So a
// search that takes long starts afresh from where it has got to, with runs that suit those.
pub fn Window.first_free(self) -> Int? {
  var low: Offset = 0, budget = 8
  loop {
    match @search(low, @main_period(budget / 4), budget) {
      :free(offset) => return offset
      :all_blocked => return none
      :blocked_before(offset) => low = offset
    }

    budget = budget.saturating_mul(2)
  }
}

// Of the periods up to `most`, returns the one whose footprints block the most offsets.
fn Window.main_period(self, most: Int) -> Positive {
  var best: Positive = 1, best_coverage = 0
  for period, coverage in @coverage {
    if period <= most and coverage > best_coverage { (best, best_coverage) = (period, coverage) }
  }

  best
}

// Tries up to `budget` offsets from `low` on, starting with `stride` interleaved runs.
fn Window.search(self, low: Offset, stride: Positive, budget: Int) -> Outcome {
  // Every free offset is in one of the runs, so the first free one to come up is the least.
  var runs = Heap<Run>()
  @divide(edit runs, Run { next: low, stride: 1 }, stride)
  for _ in 0..budget {
    run = runs.pop(is_sooner) else break
    blockers = @blockers(run.next)
    if blockers.is_empty() { return :free(run.next) }

    next = @skip(run, blockers) else continue
    rest = Run { ..run, next, tries: run.tries + 1 }
    if @parts_for(run, blockers) is some(parts) {
      @divide(edit runs, rest, parts)
    } else {
      runs.push(rest, is_sooner)
    }
  }

  if runs.peek() is some(run) { :blocked_before(run.next) } else { :all_blocked }
}

fn Window.divide(self, edit runs: Heap<Run>, run: Run, parts: Positive) {
  require i128(run.stride) * parts <= Int.max_value()

  for part in 0..parts {
    next = @advance(run.next, part, run.stride) else break
    runs.push(Run { next, stride: run.stride * parts }, is_sooner)
  }
}

fn is_sooner(a: Run, b: Run) -> Bool { a.next < b.next }

fn Window.blockers(self, offset: Offset) -> List<Footprint> {
  var blockers = List<Footprint>()
  for spacing, by_remainder in @footprints {
    alike = by_remainder.get(offset % spacing) else continue
    blockers.append(alike.filter(each => each.blocks(offset)))
  }

  blockers
}

// Returns the run's first offset that's past what any one blocker rules out, or none if that's all.
fn Window.skip(self, run: Run, blockers: [Footprint]) -> Int? {
  claim if result is some(next) { next > run.next }

  var strides = 1
  for blocker in blockers {
    strides = max(strides, try blocker.strides_to_clear(run.next, run.stride))
  }

  @advance(run.next, strides, run.stride)
}

// Returns how many parts to divide a run into, so that one of its blockers can be skipped.
//
// Dividing too soon would be ruinous: a billion parts would each have to find a gap that the whole
// run could reach in one skip. So a run is never divided into more parts than it has had tries.
fn Window.parts_for(self, run: Run, blockers: [Footprint]) -> Positive? {
  claim if result is some(parts) { run.stride * parts < @size }

  blockers
    .filter_map(blocker => {
      parts = try Positive.of(blocker.period / blocker.period.gcd(run.stride))
      again = try @advance(run.next, parts, run.stride)
      if 1 < parts <= run.tries and blocker.blocks(again) { parts } else { none }
    })
    .min()
}

// Returns the offset that's some strides further on, or none if that's outside the window.
fn Window.advance(self, offset: Offset, strides: Int, stride: Positive) -> Int? {
  require strides >= 0
  claim if result is some(next) { next >= offset + strides }
  claim if offset + strides * stride < @size {
    result == offset + strides * stride
  } else {
    result is none
  }

  next = offset + i128(strides) * stride
  if next < @size { Int(next) } else { none }
}
