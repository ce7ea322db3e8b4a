part of sweep

// Whether a collision is the known one, or a real one that's no later.
spec fn improves(
  collision: Collision?,
  known: Collision?,
  arriving: [Progression],
  staying: [Progression],
) -> Bool {
  (collision == known or is_real(collision, arriving, owner => staying.has(owner)))
    and if known is some(was) {
      collision is some(found) and found.number <= was.number
    } else {
      true
    }
}

// Whether it's the sooner of the known collision and the first between the two sides.
spec fn is_known_or_first(
  collision: Collision?,
  known: Collision?,
  arriving: [Progression],
  staying: [Progression],
) -> Bool {
  improves(collision, known, arriving, staying)
    and is_first(collision, arriving, owner => staying.has(owner))
}

// Whether the events are in order, and any two keys that meet have events, none of which is later.
spec fn are_events(events: [Event], arriving: [Progression], staying: [Progression]) -> Bool {
  every j in 0..events.size {
    every i in 0..j { events[i].from <= events[j].from }
  }
    and every event in events {
      event.key.start <= event.from
        and if event.is_arriving {
          arriving.has(event.key) and event.from == event.key.start
        } else {
          staying.has(event.key) and every n: i128 {
            not (n < event.from and event.key.covers(n) and any_covers(arriving, n))
          }
        }
    }
    and every key in arriving {
      any event in events { event.is_arriving and event.key == key }
    }
    and every other in staying {
      (any event in events { not event.is_arriving and event.key == other })
        or every key in arriving { are_apart(key, other) }
    }
}

proof fn classes_are_apart(a: Progression, b: Progression, divisor: Positive) {
  require a.keeps_remainder(divisor), b.keeps_remainder(divisor)
  claim a.start.floor_mod(divisor) == b.start.floor_mod(divisor) or are_apart(a, b)

  prove every n: i128 {
    if a.covers(n) and b.covers(n) { a.start.floor_mod(divisor) == b.start.floor_mod(divisor) }
  } by {
    progression.remainder_is_kept(a, divisor, n)
    progression.remainder_is_kept(b, divisor, n)
  }
}
