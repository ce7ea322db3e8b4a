part of window

proof fn same_remainder(a: Int, b: Int, divisor: Int) {
  require a >= 0, b >= 0, divisor >= 1
  claim ((a - b) % divisor == 0) == (a % divisor == b % divisor)
}

spec fn is_hidden_by(inner: Footprint, outer: Footprint) -> Bool {
  every offset: Offset {
    if inner.covers(offset) { outer.covers(offset) }
  }
}

proof fn full_hides_alike(full: Footprint, other: Footprint) {
  require full.spacing == other.spacing, full.first % full.spacing == other.first % other.spacing
  claim if full.is_full() { is_hidden_by(other, full) }
}

spec fn Run.strides_to(self, offset: Int) -> Int { (offset - @next) / @stride }

// Which part gets an offset, when the run is divided.
spec fn Run.part_of(self, offset: Int, parts: Positive) -> Int { @strides_to(offset) % parts }

spec fn is_queued(runs: Heap<Run>, offset: Int) -> Bool {
  any run in runs.items() { run.has(offset) }
}

// How many runs have yet to get past an offset.
spec fn runs_up_to(runs: Heap<Run>, limit: Int) -> Int {
  runs.items().count(run => run.next <= limit)
}
