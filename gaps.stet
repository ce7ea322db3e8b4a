// The numbers that a series has given up, kept as progressions that share no number.

import ./footprint { Positive }
import ./merge { Merge }
import ./progression { Progression }

must only panic explicitly

// `joined_size` is how many pieces were left when neighbors were last joined.
pub type Gaps { pieces: List<Progression>, joined_size: Size }

pub fn Gaps.new() -> Gaps { Gaps { pieces: [], joined_size: 0 } }

// Adds some numbers of a pattern that has this step.
pub fn Gaps.add(edit self, gap: Progression, step: Positive) {
  @pieces.push(gap)

  // Joining keeps a run of cuts from filling memory. It sorts the list, so it waits until that has
  // doubled.
  if @pieces.size > 2 * @joined_size + 8 {
    @pieces.sort_by_int(piece => piece.start)
    @pieces = with_neighbors_joined(@pieces, step)
    @joined_size = @pieces.size
  }
}

fn with_neighbors_joined(pieces: [Progression], step: Positive) -> List<Progression> {
  var runs = List<Progression>()
  for piece in pieces {
    if runs.last() is some(previous) and progression.joined(previous, piece, step) is some(run) {
      runs[runs.size - 1] = run
    } else {
      runs.push(piece)
    }
  }

  runs
}

// Returns the numbers from `start` to `end` inclusive, as an ascending stream.
pub fn Gaps.between(self, start: Int, end: Int?) -> Merge {
  var numbers = Merge(end)
  for piece in @pieces { numbers.add(piece, start) }
  numbers
}
