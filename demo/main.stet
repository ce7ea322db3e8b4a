// A program that uses the package. Jobs share one machine, which can run one of them at each tick.

import repeating { Progression, RepeatingMap }

fn book(edit jobs: RepeatingMap<Text>, ticks: Progression, job: Str) {
  jobs.insert(ticks, job) catch collision {
    Console.print("Can't book {job} ({ticks}): {collision}.")
    return
  }

  Console.print("Booked {job} ({ticks}).")
}

fn main() {
  var jobs = RepeatingMap<Text>()
  book(edit jobs, Progression(4, 6), "backup")
  book(edit jobs, Progression(0, 12, end: 1000), "report")

  // Tick 1 is free, but a later one isn't. So ask where that step would fit.
  book(edit jobs, Progression(1, 9), "sweep")
  if jobs.earliest_start(9) is some(start) { book(edit jobs, Progression(start, 9), "sweep") }

  // Every other backup goes off site.
  if jobs.divide(Progression(4, 6), 2) is some(parts)
      and edit jobs.value_of(parts[1]) is some(job) {
    job = "off-site backup"
  }

  // One backup gives way to a repair.
  jobs.cut(16)
  book(edit jobs, Progression.single(16), "repair")

  for slot in jobs.walk(0, 24) { Console.print("{slot.number}: {slot.value}") }
  Console.print("Tick 1,000,000,000,000 is for {jobs.get(1_000_000_000_000) else "nothing"}.")
}
