// Finds the first offset in a window of starts that no key's footprint blocks.
//
// Trying each offset would do, but a window can be 2^63 wide. So the search keeps the offsets that
// are left as progressions, called runs, and skips along a run for as long as one key blocks it.
// Keys that only block a run between them can't be skipped like that, so the run is divided into
// interleaved ones that each key blocks alone. When and how it's divided only affects the speed.

import ./footprint { Footprint, Positive }

must only panic explicitly

// The footprints are filed by their spacing, and then by their remainder.
pub type Window { size: Positive, footprints: Map<Positive, Map<Int, List<Footprint>>> }

// The offsets from `next` on, `stride` apart. `tries` counts the blocked ones that it has met.
data Run { next: Int, stride: Positive, tries: Int = 0 } where 0 <= tries <= next

pub fn Window.new(size: Positive) -> Window { Window { size, footprints: Map() } }

pub fn Window.add(edit self, added: Footprint) {
  edit alike =
    @footprints.get_or_insert(added.spacing, Map()).get_or_insert(added.first % added.spacing, [])

  // A full footprint blocks all that the others in its list could.
  if alike.first() is some(first) and first.is_full() { return }
  if added.is_full() { alike.clear() }
  alike.push(added)
}

pub fn Window.first_free(self) -> Int? {
  // Every free offset is in one of the runs, so the first free one to come up is the least.
  var runs = Heap<Run>()
  runs.push(Run { next: 0, stride: 1 }, is_sooner)
  while runs.pop(is_sooner) is some(run) {
    blockers = @blockers(run.next)
    if blockers.is_empty() { return run.next }

    next = @skip(run, blockers) else continue
    if @parts_for(run, blockers) is some(parts) {
      for part in 0..parts {
        first = @advance(next, part, run.stride) else break
        runs.push(Run { next: first, stride: run.stride * parts }, is_sooner)
      }
    } else {
      runs.push(Run { ..run, next, tries: run.tries + 1 }, is_sooner)
    }
  }

  none
}

fn is_sooner(a: Run, b: Run) -> Bool { a.next < b.next }

fn Window.blockers(self, offset: Int) -> List<Footprint> {
  require offset >= 0

  var blockers = List<Footprint>()
  for spacing, by_remainder in @footprints {
    alike = by_remainder.get(offset % spacing) else continue
    blockers.append(alike.filter(each => each.blocks(offset)))
  }

  blockers
}

// Returns the run's first offset that's past what any one blocker rules out, or none if that's all.
fn Window.skip(self, run: Run, blockers: [Footprint]) -> Int? {
  claim if result is some(next) { next > run.next }

  var strides = 1
  for blocker in blockers {
    strides = max(strides, try blocker.strides_to_clear(run.next, run.stride))
  }

  @advance(run.next, strides, run.stride)
}

// Returns how many parts to divide a run into, so that one of its blockers can be skipped.
//
// Dividing too soon would be ruinous: a billion parts would each have to find a gap that the whole
// run could reach in one skip. So a run is never divided into more parts than it has had tries.
fn Window.parts_for(self, run: Run, blockers: [Footprint]) -> Positive? {
  blockers
    .filter_map(blocker => {
      parts = try Positive.of(blocker.period / blocker.period.gcd(run.stride))
      again = try @advance(run.next, parts, run.stride)
      if 1 < parts <= run.tries and blocker.blocks(again) { parts } else { none }
    })
    .min()
}

// Returns the offset that's some strides further on, or none if that's outside the window.
fn Window.advance(self, offset: Int, strides: Int, stride: Positive) -> Int? {
  require offset >= 0, strides >= 0
  claim if result is some(next) { next >= offset + strides }

  next = offset + i128(strides) * stride
  if next < @size { Int(next) } else { none }
}
