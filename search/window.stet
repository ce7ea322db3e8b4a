// Finds the first offset in a window of starts that no key's footprint blocks.
//
// Trying each offset would do, but a window can be 2^63 wide. So the search keeps the offsets that
// are left as progressions, called runs, and skips along a run for as long as one overlay blocks
// it. Overlays that only block a run between them can't be skipped like that, so the run is divided
// into interleaved ones that each blocks alone. When and how it's divided only affects the speed.

part proofs/window

import ../common/budget { Budget, OutOfBudget }
import ../progression { Positive, is_term }
import ./footprint { Footprint }
import ./overlay { Overlay }

must only panic explicitly

// How many overlays can be checked for an offset in one unit of a budget.
const checks_per_unit = 8

pub type Window {
  pub readonly size: Positive,
  // Filed by their spacing, and then by their remainder.
  overlays: Map<Positive, Map<Int, List<Overlay>>>,
  // Roughly how many offsets are blocked by the footprints that have each period.
  coverage: Map<Positive, Int>,
}
  claim every spacing, by_remainder in @overlays {
    every remainder, alike in by_remainder {
      every each in alike {
        each.track.spacing == spacing and each.track.remainder == remainder
      }
    }
  }

type Offset = Int where it >= 0
type Outcome = free(Offset) | all_blocked | blocked_before(Offset)

// The offsets from `next` on, `stride` apart. `tries` counts the blocked ones that it has met.
data Run { next: Offset, stride: Positive, tries: Int = 0 } where 0 <= tries <= next

spec fn Run.has(self, offset: Int) -> Bool { is_term(@next, @stride, offset) }

pub spec fn Window.is_blocked(self, offset: Int) -> Bool {
  any each: Overlay { @holds(each) and each.covers(offset) }
}

spec fn Window.holds(self, wanted: Overlay) -> Bool {
  @overlays.get(wanted.track.spacing) is some(by_remainder)
    and by_remainder.get(wanted.track.remainder) is some(alike)
    and alike.has(wanted)
}

pub spec fn Window.is_blocked_before(self, limit: Int) -> Bool {
  every offset in 0..limit { @is_blocked(offset) }
}

pub fn Window.new(size: Positive, footprints: [Footprint]) -> Window {
  claim result.size == size
  claim every offset in 0..size {
    result.is_blocked(offset) == any each in footprints { each.covers(offset) }
  }

  var window = Window { size, overlays: Map(), coverage: Map() }
  by_track = footprints.group_by(each => each.track())
  for track, alike in by_track {
    invariant every offset in 0..size {
      window.is_blocked(offset)
        == any each in footprints { each.covers(offset) and not _rest.has(each.track()) }
    }

    added = Overlay(track, alike)
    prove every each in alike { footprints.has(each) and each.track() == track }
    prove every offset in 0..size {
      added.covers(offset)
        == any each in footprints { each.covers(offset) and each.track() == track }
    }

    window.add(added)
  }

  window
}

fn Window.add(edit self, take added: Overlay) {
  claim @size == old @size
  claim every offset in 0..@size {
    @is_blocked(offset) == ((old self).is_blocked(offset) or (old added).covers(offset))
  }

  edit coverage = @coverage.get_or_insert(added.period, 0)
  coverage = coverage.saturating_add(added.count)
  track = added.track
  @overlays.get_or_insert(track.spacing, Map()).get_or_insert(track.remainder, []).push(added)
}

// Dividing a run to suit a minor key can spoil it for the keys that really cover the window. So a
// search that takes long starts afresh from where it has got to, with runs that suit those.
pub fn Window.first_free(self, edit work: Budget) -> Int? fails OutOfBudget {
  claim if succeeds { @is_blocked_before(result else @size) }
  claim if succeeds and result is some(offset) { 0 <= offset < @size and not @is_blocked(offset) }

  var low: Offset = 0, most_tries = 8
  loop {
    // Each search picks up where the last one stopped.
    invariant @is_blocked_before(low)
    decreases @size - low

    match @search(low, @main_period(most_tries / 4), most_tries, edit work) {
      :free(offset) => return offset
      :all_blocked => return none
      :blocked_before(offset) => low = offset
    }

    work.check()
    most_tries = most_tries.saturating_mul(2)
  }
}

// Of the periods up to `most`, returns the one whose footprints block the most offsets.
fn Window.main_period(self, most: Int) -> Positive {
  var best: Positive = 1, best_coverage = 0
  for period, coverage in @coverage {
    if period <= most and coverage > best_coverage { (best, best_coverage) = (period, coverage) }
  }

  best
}

// Tries up to `most_tries` offsets from `low` on, starting with `stride` interleaved runs. It stops
// sooner if the budget is spent.
fn Window.search(
  self,
  low: Offset,
  stride: Positive,
  most_tries: Int,
  edit work: Budget,
) -> Outcome {
  proved require @is_blocked_before(low), most_tries >= 1
  claim match result {
    :free(offset) => offset < @size and @is_blocked_before(offset) and not @is_blocked(offset)
    :all_blocked => @is_blocked_before(@size)
    :blocked_before(offset) => low < offset < @size and @is_blocked_before(offset)
  }

  var runs = Heap<Run>()
  @divide(edit runs, Run { next: low, stride: 1 }, stride)
  for tried in 0..most_tries {
    // The first try gets past `low`, so each search makes some progress.
    invariant runs_up_to(runs, low) <= if tried == 0 { 1 } else { 0 }
    invariant is_heap(runs.items(), is_sooner)
      and every run in runs.items() { low <= run.next < @size }

    // Every free offset is in one of the runs, so the first free one to come up is the least.
    invariant every offset in 0..@size { @is_blocked(offset) or is_queued(runs, offset) }

    if tried > 0 and work.is_spent() { break }
    run = runs.pop(is_sooner) else break
    prove runs_up_to(runs, low) == 0
    blockers = @blockers(run.next, edit work)
    if blockers.is_empty() { return :free(run.next) }

    next = @skip(run, blockers, edit work) else continue
    rest = Run { ..run, next, tries: run.tries + 1 }
    if @parts_for(run, blockers) is some(parts) {
      @divide(edit runs, rest, parts)
    } else {
      runs.push(rest, is_sooner)
    }
  }

  if runs.peek() is some(run) { :blocked_before(run.next) } else { :all_blocked }
}

fn Window.divide(self, edit runs: Heap<Run>, run: Run, parts: Positive) {
  require i128(run.stride) * parts <= Int.max_value()
  proved require is_heap(runs.items(), is_sooner)
  claim is_heap(runs.items(), is_sooner)
  claim every limit in 0..=run.next {
    runs_up_to(runs, limit) <= runs_up_to(old runs, limit) + if limit == run.next { 1 } else { 0 }
  }

  claim every each in runs.items() {
    (old runs).items().has(each) or run.next <= each.next < @size
  }

  claim every offset in 0..@size {
    if is_queued(old runs, offset) or run.has(offset) { is_queued(runs, offset) }
  }

  prove every offset in 0..@size {
    if run.has(offset) {
      is_term(run.next + run.part_of(offset, parts) * run.stride, run.stride * parts, offset)
        and 0 <= run.part_of(offset, parts) < parts
    }
  }

  for part in 0..parts {
    invariant every limit in 0..=run.next {
      runs_up_to(runs, limit)
        <= runs_up_to(old runs, limit) + if limit == run.next and part > 0 { 1 } else { 0 }
    }

    invariant every offset in 0..@size {
      if is_queued(old runs, offset) or (run.has(offset) and run.part_of(offset, parts) < part) {
        is_queued(runs, offset)
      }
    }

    next = @advance(run.next, part, run.stride) else break
    runs.push(Run { next, stride: run.stride * parts }, is_sooner)
  }
}

fn is_sooner(a: Run, b: Run) -> Bool { a.next < b.next }

fn Window.blockers(self, offset: Offset, edit work: Budget) -> List<Overlay> {
  claim every each: Overlay { result.has(each) == (@holds(each) and each.covers(offset)) }

  work.spend(1 + @overlays.size / checks_per_unit)
  var blockers = List<Overlay>()
  for spacing, by_remainder in @overlays {
    invariant every each: Overlay {
      blockers.has(each)
        == (@holds(each) and each.covers(offset) and not _rest.has(each.track.spacing))
    }

    alike = by_remainder.get(offset % spacing) else continue
    work.spend(1 + alike.size / checks_per_unit)
    blockers.append(alike.filter(each => each.blocks(offset)))
  }

  blockers
}

// Returns the run's first offset that's past what any one blocker rules out, or none if that's all.
fn Window.skip(self, run: Run, blockers: [Overlay], edit work: Budget) -> Int? {
  proved require every each in blockers { @holds(each) and each.covers(run.next) }
  proved require not blockers.is_empty()
  claim if result is some(next) { run.next < next < @size }
  claim every offset in 0..@size {
    if run.has(offset) and not @is_blocked(offset) {
      result is some(next) and is_term(next, run.stride, offset)
    }
  }

  var strides = 1
  for blocker in blockers {
    // The skip always moves on, but never past a free offset.
    invariant strides >= 1
    invariant every offset in 0..@size {
      if run.has(offset) and not @is_blocked(offset) { strides <= run.strides_to(offset) }
    }

    prove every offset in 0..@size {
      if run.has(offset) and not @is_blocked(offset) {
        0 <= run.strides_to(offset) <= offset
          and not blocker.covers(run.next + run.stride * run.strides_to(offset))
      }
    }

    strides = max(strides, try blocker.strides_to_clear(run.next, run.stride, edit work))
  }

  @advance(run.next, strides, run.stride)
}

// Returns how many parts to divide a run into, so that one of its blockers can be skipped.
//
// Dividing too soon would be ruinous: a billion parts would each have to find an offset that the
// whole run could skip to. So a run is never divided into more parts than it has had tries.
fn Window.parts_for(self, run: Run, blockers: [Overlay]) -> Positive? {
  claim if result is some(parts) { run.stride * parts < @size }

  blockers
    .filter_map(blocker => {
      @parts_by(run, blocker, blocker.track.spacing) else @parts_by(run, blocker, blocker.period)
    })
    .min()
}

// Returns the parts that would make a run's stride a multiple of `period`, if that's worth doing.
fn Window.parts_by(self, run: Run, blocker: Overlay, period: Positive) -> Positive? {
  claim if result is some(parts) { run.stride * parts < @size }

  parts = try Positive.of(period / period.gcd(run.stride))
  again = try @advance(run.next, parts, run.stride)
  if 1 < parts <= run.tries and blocker.blocks(again) { parts } else { none }
}

// Returns the offset that's some strides further on, or none if that's outside the window.
fn Window.advance(self, offset: Offset, strides: Int, stride: Positive) -> Int? {
  require strides >= 0
  claim if result is some(next) { next >= offset + strides }
  claim if offset + strides * stride < @size {
    result == offset + strides * stride
  } else {
    result is none
  }

  next = offset + i128(strides) * stride
  if next < @size { Int(next) } else { none }
}
