part of window

spec fn Run.strides_to(self, offset: Int) -> Int { (offset - @next) / @stride }

// Which part gets an offset, when the run is divided.
spec fn Run.part_of(self, offset: Int, parts: Positive) -> Int { @strides_to(offset) % parts }

spec fn is_queued(runs: Heap<Run>, offset: Int) -> Bool {
  any run in runs.items() { run.has(offset) }
}

// How many runs have yet to get past an offset.
spec fn runs_up_to(runs: Heap<Run>, limit: Int) -> Int {
  runs.items().count(run => run.next <= limit)
}
