// A dial on which some arcs are blocked, and how soon a hand that moves round it can get clear.

import ../common/budget { Budget }
import ../common/modular

must only panic explicitly

type Mark = Int where it >= 0

// The marks from `first` to `last` inclusive. If `last` is the smaller, they go round past 0.
pub data Arc { first: Mark, last: Mark }

pub spec fn Arc.has(self, mark: Int) -> Bool {
  if @last < @first { mark >= @first or mark <= @last } else { @first <= mark <= @last }
}

fn Arc.wraps(self) -> Bool { @last < @first }

// It keeps the arcs that aren't blocked, in order. They're frozen since a search copies the dial at
// each offset that it tries.
pub type Dial { pub readonly size: Int, gaps: Frozen<List<Arc>> }
  claim every gap in @gaps.value { gap.first <= gap.last < @size }
  claim every j in 0..@gaps.size {
    every i in 0..j { @gaps.value[i].last < @gaps.value[j].first }
  }

pub spec fn Dial.is_clear(self, mark: Int) -> Bool {
  any gap in @gaps.value { gap.has(mark) }
}

// The blocked arcs may overlap, and be in any order.
pub fn Dial.new(size: Int, blocked: [Arc]) -> Dial {
  proved require every arc in blocked { arc.first < size and arc.last < size }
  claim result.size == size
  claim every mark in 0..size {
    result.is_clear(mark) != any arc in blocked { arc.has(mark) }
  }

  in_order = blocked.sorted_by(arc => arc.first)
  wrapped = blocked.map(arc => if arc.wraps() { arc.last + 1 } else { 0 }).max() else 0
  var gaps = List<Arc>(), next = wrapped
  for at, arc in in_order {
    // The marks before `next` are settled, and no arc so far blocks a later one.
    invariant wrapped <= next and every gap in gaps { gap.first <= gap.last < min(next, size) }
    invariant every mark in 0..next {
      (any gap in gaps { gap.has(mark) }) != any each in in_order { each.has(mark) }
    }

    invariant every each in in_order[..at] {
      if each.wraps() { size <= next } else { each.last < next }
    }

    if next < arc.first { gaps.push(Arc { first: next, last: arc.first - 1 }) }
    next = max(next, if arc.wraps() { size } else { arc.last + 1 })
  }

  if next < size { gaps.push(Arc { first: next, last: size - 1 }) }
  Dial { size, gaps: Frozen.of(gaps) }
}

pub fn Dial.blocks(self, mark: Int) -> Bool {
  claim result != @is_clear(mark)

  gap = @gaps.get(@gaps_before(mark)) else return true
  mark < gap.first
}

// Whether a hand isn't clear before that many moves. None means that it never is.
pub spec fn Dial.is_blocked_until(self, position: Int, step: Int, limit: Int?) -> Bool {
  every moves: Int {
    if @clears(position, step, moves) { limit is some(fewest) and fewest <= moves }
  }
}

pub spec fn Dial.clears(self, position: Int, step: Int, moves: Int) -> Bool {
  @size > 0 and moves >= 0 and @is_clear((position + step * moves) % @size)
}

// Returns the fewest moves after which a hand is on a clear mark, or none if it never is.
pub fn Dial.moves_to_clear(self, position: Int, step: Int, edit work: Budget) -> Int? {
  proved require 0 <= position < @size, 0 <= step < @size
  claim if result is some(moves) { @clears(position, step, moves) }
  claim @is_blocked_until(position, step, result)

  // Leaving one blocked stretch after another usually gets there soon, but can take billions of
  // turns. So that's only tried until it has cost as much as solving for every gap does.
  var taken = 0, mark = position
  for _ in 0..@gaps.size {
    invariant taken >= 0 and mark == (position + step * taken) % @size
    invariant @is_blocked_until(position, step, taken)

    work.spend()
    further = @moves_to_leave(mark, step)
    prove every moves: Int {
      if @clears(position, step, moves) { further is some(fewest) and taken + fewest <= moves }
    } by {
      prove @clears(mark, step, moves - taken)
    }

    // The hand repeats itself after `size` moves, so if this overflows then it never gets clear.
    taken = try taken.checked_add(try further)
    mark = Int((position + i128(step) * taken) % @size)
    if not @blocks(mark) { return taken }
  }

  work.spend(@gaps.size)
  @moves_to_any_gap(position, step)
}

fn Dial.moves_to_any_gap(self, position: Int, step: Int) -> Int? {
  proved require 0 <= position < @size, 0 <= step < @size
  claim if result is some(moves) { @clears(position, step, moves) }
  claim @is_blocked_until(position, step, result)

  var fewest: Int? = none
  for gap in @gaps.value {
    if @moves_to(gap, position, step) is some(moves) { fewest = min(moves, fewest else moves) }
  }

  fewest
}

// Returns how many moves it takes a hand to leave the blocked stretch that it's in, or none if it
// never does.
fn Dial.moves_to_leave(self, position: Int, step: Int) -> Int? {
  proved require 0 <= position < @size, 0 <= step < @size
  claim if result is some(moves) { moves >= 0 }
  claim @is_blocked_until(position, step, result)

  at = @gaps_before(position)
  ahead = try (@gaps.get(at) else @gaps.first())
  behind = try (@gaps.get(at - 1) else @gaps.last())
  @moves_to(Arc { first: ahead.first, last: behind.last }, position, step)
}

fn Dial.gaps_before(self, mark: Int) -> Int {
  claim 0 <= result <= @gaps.size
  claim every at, gap in @gaps.value { (at < result) == (gap.last < mark) }

  @gaps.partition_point(gap => gap.last < mark)
}

fn Dial.moves_to(self, arc: Arc, position: Int, step: Int) -> Int? {
  proved require 0 <= position < @size, 0 <= step < @size, arc.first < @size, arc.last < @size
  claim if result is some(moves) { moves >= 0 and arc.has((position + step * moves) % @size) }
  claim every moves: Int {
    if moves >= 0 and arc.has((position + step * moves) % @size) {
      result is some(fewest) and fewest <= moves
    }
  }

  // Turning the dial makes the arc start at 0.
  turned = (position - arc.first).floor_mod(@size)
  last = (arc.last - arc.first).floor_mod(@size)
  modular.first_landing(turned, step, @size, last)
}
