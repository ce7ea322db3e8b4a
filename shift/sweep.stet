// Finds the first number that many arriving keys share with many staying ones, without comparing
// every pair.
//
// Two keys can only meet if they leave the same remainder by their steps' common divisor, so the
// keys are first sorted into such classes. Each class is then swept in ascending order. As a key
// comes up, it's searched for among just those of the other side that have begun and not yet ended.

part proofs/sweep

import sorted { SortedMap }
import ../common/budget { Budget, OutOfBudget }
import ../lookup/collisions { Collision, is_first, is_no_later, is_real, is_real_and_first, sooner }
import ../lookup/key_set { KeySet }
import ../progression { Positive, Progression, any_covers, are_apart }

must only panic explicitly

// Unlike `are_all_apart`, this lets a key be repeated.
pub spec fn have_one_owner(keys: [Progression]) -> Bool {
  every a in keys {
    every b in keys { a == b or are_apart(a, b) }
  }
}

pub fn first_collision(
  arriving: [Progression],
  staying: [Progression],
  edit work: Budget,
) -> Collision? fails OutOfBudget {
  proved require have_one_owner(arriving), have_one_owner(staying)
  claim if succeeds {
    is_real_and_first(result, arriving, owner => staying.has(owner))
  }

  meetings = hull_meetings(arriving, staying)
  var earliest: Collision? = none
  by_step = arriving.group_by(key => Positive(key.step))
  for step, alike in by_step {
    invariant is_real(earliest, arriving, owner => staying.has(owner))
    invariant every key in arriving {
      _rest.has(key.step) or every other in staying { is_no_later(earliest, key, other) }
    }

    prove every key in alike { arriving.has(key) and key.step == step }
    prove every key in arriving { key.step != step or alike.has(key) }

    // There may be many steps, so leave out the keys that can't beat the collision so far.
    others = meetings.filter(met => sooner(earliest, met) != earliest).map(met => met.owner)
    prove every other in staying {
      others.has(other) or every key in arriving { is_no_later(earliest, key, other) }
    }

    earliest = sweep_classes(alike, others, step, earliest, edit work)
  }

  earliest
}

// Gives the same answer by searching for each staying key among all the arriving ones. That's
// quicker than a sweep if the staying keys have many different steps.
pub fn search_in_reverse(
  arriving: [Progression],
  staying: [Progression],
  edit work: Budget,
) -> Collision? fails OutOfBudget {
  proved require have_one_owner(arriving)
  claim if succeeds {
    is_real_and_first(result, arriving, owner => staying.has(owner))
  }

  var arrived = KeySet(), earliest: Collision? = none
  for at, key in arriving {
    invariant every other: Progression { arrived.holds(other) == arriving[..at].has(other) }

    arrived.add(key)
  }

  for at, owner in staying {
    invariant is_real_and_first(earliest, arriving, other => staying[..at].has(other))

    work.check()
    if arrived.first_collision(owner, edit work) is some(met) {
      earliest = sooner(earliest, Collision { number: met.number, owner })
    }
  }

  earliest
}

// Returns where each staying key first meets the arriving ones' hull, if it does. It can't collide
// any sooner, and often collides just there.
fn hull_meetings(arriving: [Progression], staying: [Progression]) -> List<Collision> {
  claim every met in result {
    staying.has(met.owner) and met.owner.start <= met.number and every n: i128 {
      not (n < met.number and met.owner.covers(n) and any_covers(arriving, n))
    }
  }

  claim every other in staying {
    (any met in result { met.owner == other }) or every key in arriving { are_apart(key, other) }
  }

  hull = progression.hull_of(arriving) else return []
  staying.filter_map(owner => Collision { number: try owner.first_shared(hull), owner })
}

// Returns the sooner of `known` and the first collision of some arriving keys that have one step.
fn sweep_classes(
  arriving: [Progression],
  staying: [Progression],
  step: Positive,
  known: Collision?,
  edit work: Budget,
) -> Collision? fails OutOfBudget {
  proved require have_one_owner(arriving), have_one_owner(staying)
  proved require every key in arriving { key.step == step }
  claim if succeeds { is_known_or_first(result, known, arriving, staying) }

  work.spend(staying.size)
  var earliest = known
  by_divisor = staying.group_by(other => common_divisor(other, step))
  for divisor, others in by_divisor {
    invariant improves(earliest, known, arriving, staying)
    invariant every other in staying {
      _rest.has(common_divisor(other, step))
        or every key in arriving { is_no_later(earliest, key, other) }
    }

    prove every other in others {
      staying.has(other) and common_divisor(other, step) == divisor
    }

    prove every other in staying { common_divisor(other, step) != divisor or others.has(other) }
    prove common_divisor(others[0], step) == divisor
    earliest = sweep_remainders(arriving, others, divisor, earliest, edit work)
  }

  earliest
}

// Returns a divisor of `step` by which all of a key's numbers leave the same remainder.
fn common_divisor(key: Progression, step: Int) -> Positive {
  require step >= 1
  claim step % result == 0 and key.keeps_remainder(result)

  step.gcd(key.step_or_zero())
}

// As `sweep_classes`, for keys whose numbers each leave one remainder by the divisor.
fn sweep_remainders(
  arriving: [Progression],
  staying: [Progression],
  divisor: Positive,
  known: Collision?,
  edit work: Budget,
) -> Collision? fails OutOfBudget {
  proved require have_one_owner(arriving), have_one_owner(staying)
  proved require every key in arriving { key.keeps_remainder(divisor) }
  proved require every key in staying { key.keeps_remainder(divisor) }
  claim if succeeds { is_known_or_first(result, known, arriving, staying) }

  work.spend(arriving.size)
  work.check()
  prove every key in arriving {
    every other in staying {
      key.start.floor_mod(divisor) == other.start.floor_mod(divisor) or are_apart(key, other)
    }
  } by {
    classes_are_apart(key, other, divisor)
  }

  var earliest = known
  arriving_classes = arriving.group_by(key => key.start.floor_mod(divisor))
  staying_classes = staying.group_by(key => key.start.floor_mod(divisor))
  for remainder, others in staying_classes {
    invariant improves(earliest, known, arriving, staying)
    invariant every other in staying {
      _rest.has(other.start.floor_mod(divisor))
        or every key in arriving { is_no_later(earliest, key, other) }
    }

    keys = arriving_classes.get(remainder) else continue
    prove every key in keys { arriving.has(key) }
    prove every other in others { staying.has(other) }
    prove every key in arriving { key.start.floor_mod(divisor) != remainder or keys.has(key) }
    prove every other in staying {
      other.start.floor_mod(divisor) != remainder or others.has(other)
    }

    earliest = sweep(keys, others, earliest, edit work)
  }

  earliest
}

// A key coming up in a sweep. It shares no number before `from` with the other side.
data Event { from: i128, key: Progression, is_arriving: Bool }

fn events_of(arriving: [Progression], staying: [Progression]) -> List<Event> {
  claim are_events(result, arriving, staying)

  meetings = hull_meetings(arriving, staying)
  events = arriving.map(key => Event { from: key.start, key, is_arriving: true })
    + meetings.map(met => Event { from: met.number, key: met.owner, is_arriving: false })
  events.sorted_by(event => event.from)
}

// Returns the sooner of `known` and the first collision.
fn sweep(
  arriving: [Progression],
  staying: [Progression],
  known: Collision?,
  edit work: Budget,
) -> Collision? fails OutOfBudget {
  proved require have_one_owner(arriving), have_one_owner(staying)
  claim if succeeds { is_known_or_first(result, known, arriving, staying) }

  events = events_of(arriving, staying)
  var earliest = known, arrived = Ongoing(), stayed = Ongoing()
  for at, event in events {
    invariant improves(earliest, known, arriving, staying)
    invariant every key: Progression {
      if arrived.holds(key) { arriving.has(key) }
    }

    invariant every key: Progression {
      if stayed.holds(key) { staying.has(key) }
    }

    // A key that has come up is ongoing, unless it has ended before all that are to come.
    invariant every i in 0..at {
      (if events[i].is_arriving {
        arrived.holds(events[i].key)
      } else {
        stayed.holds(events[i].key)
      }) or events[i].key.ends_before(events[at - 1].from)
    }

    // No two of those keys have an earlier collision.
    invariant every i in 0..at {
      every j in 0..at {
        if events[i].is_arriving and not events[j].is_arriving {
          is_no_later(earliest, events[i].key, events[j].key)
        }
      }
    }

    if earliest is some(found) and found.number <= event.from { break }
    work.spend()
    work.check()
    arrived.drop_ended(event.from)
    stayed.drop_ended(event.from)

    // Only its numbers up to the earliest collision matter, and fewer are quicker to search for.
    wanted = if earliest is some(found) {
      progression.up_to(event.key, found.number)
    } else {
      event.key
    }

    if event.is_arriving {
      earliest = sooner(earliest, stayed.keys.first_collision(wanted, edit work))
      arrived.add(event.key)
    } else {
      if arrived.keys.first_collision(wanted, edit work) is some(met) {
        earliest = sooner(earliest, Collision { number: met.number, owner: event.key })
      }

      stayed.add(event.key)
    }
  }

  earliest
}

// One side's keys that have begun and not yet ended. Those with an end are also filed under it.
type Ongoing { keys: KeySet, by_last: SortedMap<Int, Progression> }
  claim @by_last.is_valid()
  claim every entry in @by_last.entries() {
    @keys.holds(entry.value) and entry.value.last == entry.key
  }

spec fn Ongoing.holds(self, key: Progression) -> Bool { @keys.holds(key) }

fn Ongoing.new() -> Ongoing {
  claim every key: Progression { not result.holds(key) }

  Ongoing { keys: KeySet(), by_last: SortedMap.new() }
}

fn Ongoing.add(edit self, key: Progression) {
  proved require every other: Progression {
    if @holds(other) { other == key or are_apart(key, other) }
  }

  claim every other: Progression { @holds(other) == (other == key or (old self).holds(other)) }

  @keys.add(key)
  if key.last is some(last) { _ = @by_last.put(last, key) }
}

fn Ongoing.drop_ended(edit self, now: i128) {
  claim every key: Progression {
    @holds(key) == (old self).holds(key) or (not @holds(key) and key.ends_before(now))
  }

  while @by_last.first() is some(first) and first.key < now {
    invariant every key: Progression {
      @holds(key) == (old self).holds(key) or (not @holds(key) and key.ends_before(now))
    }

    decreases @by_last.size

    (last, ended) = (first.key, first.value)
    _ = @by_last.remove(last)
    @keys.remove(ended)
  }
}
