// A dial on which some arcs are blocked, and how soon a hand that moves round it can get clear.

import ../common/budget { Budget }
import ../common/modular

must only panic explicitly

type Mark = Int where it >= 0

// The marks from `first` to `last` inclusive. If `last` is the smaller, they go round past 0.
pub data Arc { first: Mark, last: Mark }

pub spec fn Arc.has(self, mark: Int) -> Bool {
  if @last < @first { mark >= @first or mark <= @last } else { @first <= mark <= @last }
}

fn Arc.wraps(self) -> Bool { @last < @first }

// Its *openings* are the arcs that aren't blocked, in order. They're frozen since a search copies
// the dial at each offset that it tries.
pub type Dial { pub readonly size: Int, openings: Frozen<List<Arc>> }
  claim every opening in @openings.value { opening.first <= opening.last < @size }
  claim every j in 0..@openings.size {
    every i in 0..j { @openings.value[i].last < @openings.value[j].first }
  }

pub spec fn Dial.is_clear(self, mark: Int) -> Bool {
  any opening in @openings.value { opening.has(mark) }
}

// The blocked arcs may overlap, and be in any order.
pub fn Dial.new(size: Int, blocked: [Arc]) -> Dial {
  proved require every arc in blocked { arc.first < size and arc.last < size }
  claim result.size == size
  claim every mark in 0..size {
    result.is_clear(mark) != any arc in blocked { arc.has(mark) }
  }

  in_order = blocked.sorted_by(arc => arc.first)
  wrapped = blocked.map(arc => if arc.wraps() { arc.last + 1 } else { 0 }).max() else 0
  var openings = List<Arc>(), next = wrapped
  for at, arc in in_order {
    // The marks before `next` are settled, and no arc so far blocks a later one.
    invariant wrapped <= next
      and every opening in openings { opening.first <= opening.last < min(next, size) }
    invariant every mark in 0..next {
      (any opening in openings { opening.has(mark) }) != any each in in_order { each.has(mark) }
    }

    invariant every each in in_order[..at] {
      if each.wraps() { size <= next } else { each.last < next }
    }

    if next < arc.first { openings.push(Arc { first: next, last: arc.first - 1 }) }
    next = max(next, if arc.wraps() { size } else { arc.last + 1 })
  }

  if next < size { openings.push(Arc { first: next, last: size - 1 }) }
  Dial { size, openings: Frozen.of(openings) }
}

pub fn Dial.blocks(self, mark: Int) -> Bool {
  claim result != @is_clear(mark)

  opening = @openings.get(@openings_before(mark)) else return true
  mark < opening.first
}

// Whether a hand isn't clear before that many moves. None means that it never is.
pub spec fn Dial.is_blocked_until(self, position: Int, step: Int, limit: Int?) -> Bool {
  every moves: Int {
    if @clears(position, step, moves) { limit is some(fewest) and fewest <= moves }
  }
}

pub spec fn Dial.clears(self, position: Int, step: Int, moves: Int) -> Bool {
  @size > 0 and moves >= 0 and @is_clear((position + step * moves) % @size)
}

// Returns the fewest moves after which a hand is on a clear mark, or none if it never is.
pub fn Dial.moves_to_clear(self, position: Int, step: Int, edit work: Budget) -> Int? {
  proved require 0 <= position < @size, 0 <= step < @size
  claim if result is some(moves) { @clears(position, step, moves) }
  claim @is_blocked_until(position, step, result)

  // Leaving one blocked stretch after another usually gets there soon, but can take billions of
  // rounds. So that's only tried until it has cost as much as solving for every opening does.
  var taken = 0, mark = position
  for _ in 0..@openings.size {
    invariant taken >= 0 and mark == (position + step * taken) % @size
    invariant @is_blocked_until(position, step, taken)

    work.spend()
    further = @moves_to_leave(mark, step)
    prove every moves: Int {
      if @clears(position, step, moves) { further is some(fewest) and taken + fewest <= moves }
    } by {
      prove @clears(mark, step, moves - taken)
    }

    // The hand repeats itself after `size` moves, so if this overflows then it never gets clear.
    taken = try taken.checked_add(try further)
    mark = Int((position + i128(step) * taken) % @size)
    if not @blocks(mark) { return taken }
  }

  work.spend(@openings.size)
  @moves_to_any_opening(position, step)
}

fn Dial.moves_to_any_opening(self, position: Int, step: Int) -> Int? {
  proved require 0 <= position < @size, 0 <= step < @size
  claim if result is some(moves) { @clears(position, step, moves) }
  claim @is_blocked_until(position, step, result)

  var fewest: Int? = none
  for opening in @openings.value {
    if @moves_to(opening, position, step) is some(moves) { fewest = min(moves, fewest else moves) }
  }

  fewest
}

// Returns how many moves it takes a hand to leave the blocked stretch that it's in, or none if it
// never does.
fn Dial.moves_to_leave(self, position: Int, step: Int) -> Int? {
  proved require 0 <= position < @size, 0 <= step < @size
  claim if result is some(moves) { moves >= 0 }
  claim @is_blocked_until(position, step, result)

  at = @openings_before(position)
  ahead = try (@openings.get(at) else @openings.first())
  behind = try (@openings.get(at - 1) else @openings.last())
  @moves_to(Arc { first: ahead.first, last: behind.last }, position, step)
}

fn Dial.openings_before(self, mark: Int) -> Int {
  claim 0 <= result <= @openings.size
  claim every at, opening in @openings.value { (at < result) == (opening.last < mark) }

  @openings.partition_point(opening => opening.last < mark)
}

fn Dial.moves_to(self, arc: Arc, position: Int, step: Int) -> Int? {
  proved require 0 <= position < @size, 0 <= step < @size, arc.first < @size, arc.last < @size
  claim if result is some(moves) { moves >= 0 and arc.has((position + step * moves) % @size) }
  claim every moves: Int {
    if moves >= 0 and arc.has((position + step * moves) % @size) {
      result is some(fewest) and fewest <= moves
    }
  }

  // Rotating the dial makes the arc start at 0.
  rotated = (position - arc.first).floor_mod(@size)
  last = (arc.last - arc.first).floor_mod(@size)
  modular.first_landing(rotated, step, @size, last)
}
