// Times the map at a large size, and checks the answers that it gets.

import random
import repeating { Progression, RepeatingMap }

fn timed<E>(label: Str, work: fn() -> Bool fails E) {
  began = Clock.monotonic()
  if not work() { panic("wrong answer") }
  Console.print("{label}: {(Clock.monotonic() - began).ms()} ms")
  _ = Stdout.flush()
}

fn shuffled(count: Int) -> List<Int> {
  var numbers = List.filled_by(count, n => n), rng = random.new(1)
  rng.shuffle(edit numbers)
  numbers
}

fn one_step(count: Int) {
  var map = RepeatingMap<Int>()
  phases = shuffled(count)
  timed("insert {count} keys with one step", () => {
    for phase in phases { map.insert(Progression(phase, count + 1), phase) }
    map.size() == count
  })

  timed(
    "look up as many numbers",
    () => phases.all(phase => map.get(phase + 7 * (count + 1)) == phase),
  )
  timed("walk five rounds", () => map.walk(end: 5 * (count + 1)).count() == 5 * count + 1)
  timed("find the one free start", () => map.earliest_start(count + 1) == count)
}

fn many_cuts(count: Int) {
  var map = RepeatingMap<Int>()
  map.insert(Progression(0, 1), 0)
  timed(
    "cut {count} numbers out of one key",
    () => shuffled(count).all(n => map.cut(3 * n + 2) is not none),
  )
  timed("find a start among the pieces", () => map.earliest_start(3, end: 3 * count) == 2)
  timed(
    "find a start for a long step",
    () => map.earliest_start(1_000_003, end: 3 * count - 1) == 2,
  )
}

fn many_steps(count: Int) {
  var map = RepeatingMap<Int>()
  timed("insert {count} keys with different steps", () => {
    for phase in shuffled(count) { map.insert(Progression(phase, count * (phase + 1)), phase) }
    map.size() == count
  })

  timed("look up as many numbers", () => shuffled(count).all(phase => map.get(phase) == phase))
  timed("find a start among them", () => map.earliest_start(count * 720_720) == count + 1)
}

fn short_keys(count: Int) {
  var map = RepeatingMap<Int>()
  for n in 0..count { map.insert(Progression(2 * n, 1, end: 2 * n + 1), n) }
  timed("find a start past {count} short keys", () => map.earliest_start(1_000_003) == 2 * count)
}

fn divided(a: Int, b: Int) {
  var map = RepeatingMap<Int>()
  key = Progression(0, a, end: 5_000_000_000_000_000_000)
  map.insert(key, 0)
  whole = map.earliest_start(b)
  map.divide(key, 2)
  timed("find a start for {b} past a divided {a}", () => map.earliest_start(b) == whole)
}

fn many_series(count: Int) {
  var map = RepeatingMap<Int>()
  handles = List.filled_by(count, phase => map.insert(Progression(phase, count), phase))
  timed("shift {count} series", () => handles.all(series => map.shift(series, -count)?.size == 1))
  timed("cut, walk and cancel {count} series", () => {
    for phase in 0..count { map.cut(phase + 2 * count) }
    handles.all(series => map.exceptions(series)?.count() == 1 and map.cancel(series)?.size == 2)
  })
}

fn many_clashes(count: Int) {
  var map = RepeatingMap<Int>()
  other = map.insert(Progression(500, 1000, end: 1000 * count), 0)
  timed(
    "book around {count} clashes",
    () => map.insert_around(Progression(0, 1), 1, count).skipped.size == count,
  )

  series = map.series_of(0) else panic("it was booked")
  map.cancel(other)
  timed("walk those exceptions", () => map.exceptions(series)?.count() == count)
  timed(
    "restore them",
    () => shuffled(count).all(n => map.restore(series, 1000 * n + 500, 2) is not none),
  )
  timed("shift the series", () => map.shift(series, 1)?.size == 2 * count + 1)
  timed("set the series' value", () => map.set_all(series, 3) == 2 * count + 1)
  timed("cancel it", () => map.cancel(series) is not none and map.size() == 0)
}

fn main() {
  one_step(1_000_000)
  many_cuts(300_000)
  many_steps(5_000)
  short_keys(20_000)
  divided(1_000_000_007, 1_618_033_989)
  many_series(100_000)
  many_clashes(1_000_000)
}
