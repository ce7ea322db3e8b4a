// The numbers that a series has given up, kept as progressions that share no number.

import ../common/merge { Merge }
import ../progression { Positive, Progression, is_within }

must only panic explicitly

// `joined_size` is how many pieces were left when neighbors were last joined.
pub type Gaps { pieces: List<Progression>, joined_size: Size }
  claim every n: i128 { times_covered(@pieces, n) <= 1 }

spec fn times_covered(pieces: [Progression], n: Int) -> Int {
  pieces.count(piece => piece.covers(n))
}

pub spec fn Gaps.covers(self, n: Int) -> Bool { times_covered(@pieces, n) > 0 }

pub fn Gaps.is_empty(self) -> Bool {
  claim if result {
    every n: i128 { not @covers(n) }
  }

  @pieces.is_empty()
}

pub fn Gaps.new() -> Gaps {
  claim every n: i128 { not result.covers(n) }

  Gaps { pieces: [], joined_size: 0 }
}

// Adds some numbers of a pattern that has this step.
pub fn Gaps.add(edit self, gap: Progression, step: Positive) {
  proved require every n: i128 { not (@covers(n) and gap.covers(n)) }
  claim every n: i128 { @covers(n) == ((old self).covers(n) or gap.covers(n)) }
  claim not @is_empty()
  claim never panics

  prove gap.covers(gap.start)
  @pieces.push(gap)

  // Joining keeps a run of cuts from filling memory. It sorts the list, so it waits until that has
  // doubled.
  if @pieces.size > 2 * @joined_size + 8 {
    @pieces.sort_by_int(piece => piece.start)
    @pieces = with_neighbors_joined(@pieces, step)
    @joined_size = @pieces.size
  }
}

fn with_neighbors_joined(pieces: [Progression], step: Positive) -> List<Progression> {
  claim every n: i128 { times_covered(result, n) == times_covered(pieces, n) }

  var runs = List<Progression>()
  for piece in pieces {
    if runs.last() is some(previous) and progression.joined(previous, piece, step) is some(run) {
      runs[runs.size - 1] = run
    } else {
      runs.push(piece)
    }
  }

  runs
}

// Adds `offset` to each number, and returns the sums from `start` to `end` inclusive, as an
// ascending stream.
pub fn Gaps.between(self, start: Int, end: Int?, offset: u64 = 0) -> Merge {
  claim every n: i128 {
    result.visits_left(n)
      == if @covers(n - offset) and start <= n and is_within(n, end) { 1 } else { 0 }
  }

  var numbers = Merge(end, offset)
  for at, piece in @pieces {
    invariant every n: i128 {
      numbers.visits_left(n)
        == if start <= n and is_within(n, end) {
          times_covered(@pieces[..at], n - offset)
        } else {
          0
        }
    }

    numbers.add(piece, start)
  }

  numbers
}
