part of sweep

// Whether a collision is the known one, or a real one that's no later.
spec fn improves(
  collision: Collision?,
  known: Collision?,
  arriving: [Progression],
  staying: [Progression],
) -> Bool {
  (collision == known or is_real(collision, arriving, staying))
    and if known is some(was) {
      collision is some(found) and found.number <= was.number
    } else {
      true
    }
}

// Whether the turns are in order, and any two keys that meet have turns, none of which is later.
spec fn are_turns(turns: [Turn], arriving: [Progression], staying: [Progression]) -> Bool {
  every j in 0..turns.size {
    every i in 0..j { turns[i].from <= turns[j].from }
  }
    and every turn in turns {
      turn.key.start <= turn.from
        and if turn.is_arriving {
          arriving.has(turn.key) and turn.from == turn.key.start
        } else {
          staying.has(turn.key) and every n: i128 {
            not (n < turn.from and turn.key.covers(n) and any_covers(arriving, n))
          }
        }
    }
    and every key in arriving {
      any turn in turns { turn.is_arriving and turn.key == key }
    }
    and every other in staying {
      (any turn in turns { not turn.is_arriving and turn.key == other })
        or every key in arriving { are_apart(key, other) }
    }
}

proof fn classes_are_apart(a: Progression, b: Progression, divisor: Positive) {
  require a.keeps_remainder(divisor), b.keeps_remainder(divisor)
  claim a.start.floor_mod(divisor) == b.start.floor_mod(divisor) or are_apart(a, b)

  prove every n: i128 {
    if a.covers(n) and b.covers(n) { a.start.floor_mod(divisor) == b.start.floor_mod(divisor) }
  } by {
    progression.remainder_is_kept(a, divisor, n)
    progression.remainder_is_kept(b, divisor, n)
  }
}
