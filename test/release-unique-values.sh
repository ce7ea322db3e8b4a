#!/bin/sh
# A caller whose values can't be copied can be released too.
set -eu

sh test/helpers/release-caller.sh '1 has ticket 1
15 has ticket 3' <<'END'
import local/repeating { Progression, RepeatingMap }

unique type Ticket { id: Int }

fn main() {
  var map = RepeatingMap<Ticket>()
  first = map.insert(Progression.single(0), Ticket { id: 1 })
  second = map.insert(Progression(7, 7), Ticket { id: 2 })
  map.shift(first, 1)
  map.cancel(second)
  map.restore(second, 7, Ticket { id: 2 })
  map.insert(Progression(15, 7), Ticket { id: 3 })
  for slot in map.walk(0, 20) { Console.print("{slot.number} has ticket {slot.value.id}") }
}
END
