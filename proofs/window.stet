part of window

proof fn same_remainder(a: Int, b: Int, divisor: Int) {
  require a >= 0, b >= 0, divisor >= 1
  claim ((a - b) % divisor == 0) == (a % divisor == b % divisor)

  modular.residue_repeats(b, divisor, (a - b) / divisor)
  if a % divisor == b % divisor {
    modular.is_multiple(a - b, divisor, a / divisor - b / divisor)
  }
}

spec fn is_hidden_by(inner: Footprint, outer: Footprint) -> Bool {
  every offset: Offset {
    if inner.covers(offset) { outer.covers(offset) }
  }
}

proof fn full_hides_alike(full: Footprint, other: Footprint) {
  require full.spacing == other.spacing, full.first % full.spacing == other.first % other.spacing
  claim if full.is_full() { is_hidden_by(other, full) }

  prove every offset: Offset {
    if other.covers(offset) { (offset - full.first) % full.spacing == 0 }
  } by {
    same_remainder(offset, full.first, full.spacing)
    same_remainder(offset, other.first, full.spacing)
  }
}

spec fn Run.strides_to(self, offset: Int) -> Int { (offset - @next) / @stride }

// Which part gets an offset, when the run is divided.
spec fn Run.part_of(self, offset: Int, parts: Positive) -> Int { @strides_to(offset) % parts }

proof fn is_in_its_part(run: Run, offset: Int, parts: Positive) {
  spec part = run.part_of(offset, parts)

  require run.has(offset)

  claim 0 <= part < parts and is_term(run.next + part * run.stride, run.stride * parts, offset)

  modular.is_multiple(
    offset - run.next - part * run.stride,
    run.stride * parts,
    run.strides_to(offset) / parts,
  )
}

proof fn stays_in_run(run: Run, offset: Int, strides: Int) {
  require run.has(offset), strides <= run.strides_to(offset)
  claim is_term(run.next + strides * run.stride, run.stride, offset)

  modular.is_multiple(
    offset - run.next - strides * run.stride,
    run.stride,
    run.strides_to(offset) - strides,
  )
}
