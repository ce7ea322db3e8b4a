// Asking for the earliest start is never much slower than working it out from a walk. This is a
// script since a test's clock is simulated.

import random { Rng }
import repeating { Progression, RepeatingMap }

// Asking is usually the quicker of the two, so this leaves plenty of room for a busy machine.
const most_times_slower = 4

type Crowd = many_steps | few_steps | scattered | single_numbers

fn Crowd.keys(self, edit rng: Rng) -> List<Progression> {
  match self {
    :many_steps => List.filled_by(3000, _ => job(edit rng, steps: 50_000))
    :few_steps => List.filled_by(3000, _ => job(edit rng, steps: 100))
    :scattered => List.filled_by(30_000, _ => {
      start = rng.below(1 << 61)
      Progression(start, 7, end: start + 7)
    })
    :single_numbers => List.filled_by(100_000, n => Progression.single(n))
  }
}

fn job(edit rng: Rng, steps: Int) -> Progression {
  Progression(rng.below(50_000), 50_000 + rng.below(steps), end: 10_000_000)
}

// What a user would do by hand: walk every number, and start a step past the last in some phase.
fn found_by_walking(map: RepeatingMap<Int>, step: Int, low: Int, end: Int?) -> Int? {
  var starts = List.filled_by(step, phase => low + phase)
  for slot in map.walk(low, end) { starts[(slot.number - low) % step] = slot.number + step }
  starts.filter(start => start <= (end else start)).min()
}

// Returns an answer, and the least time that it took in three runs.
fn timed<E>(find: fn() -> Int? fails E) -> (Int?, Duration) {
  runs = List.filled_by(3, _ => {
    began = Clock.monotonic()
    (find(), Clock.monotonic() - began)
  })

  runs.min_by(run => run.1) else panic("there are three runs")
}

// Returns whether every search gave the walk's answer, and in good time.
fn keeps_up(crowd: Crowd) -> Bool {
  var rng = random.new(1), map = RepeatingMap<Int>(), is_good = true
  for key in crowd.keys(edit rng) {
    if map.first_collision(key) is none { map.insert(key, 0) }
  }

  // The same crowd on the even numbers, among a key that's too long to walk.
  var doubled = RepeatingMap<Int>()
  doubled.insert(Progression(1, 2), 0)
  for key in map.keys() {
    doubled.insert(Progression(2 * key.start, 2 * key.step, key.last.map(n => 2 * n)), 0)
  }

  for end in [none, some(9_000_000)] {
    (step, low) = (2000 + rng.below(2000), rng.below(1000))
    (expected, walking) = timed(() => found_by_walking(map, step, low, end))
    (start, asking) = timed(() => map.earliest_start(step, low, end))
    (twice, asking_doubled) =
      timed(() => doubled.earliest_start(2 * step, 2 * low, end.map(n => 2 * n)))
    is_right = start == expected and twice == expected.map(n => 2 * n)
    Console.print(
      "{crowd}: walking {walking}, asking {asking} and {asking_doubled}, right: {is_right}"
    )
    if not is_right or max(asking, asking_doubled) > walking * most_times_slower + 20ms {
      is_good = false
    }
  }

  is_good
}

fn main() -> u8 {
  if Crowd.all.count(crowd => not keeps_up(crowd)) == 0 { 0 } else { 1 }
}
