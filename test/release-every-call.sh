#!/bin/sh
# No call of the package stops a caller's release.
set -eu

program=$(cat <<'END'
import local/repeating { Progression, RepeatingMap }

fn use_keys() {
  key = Progression.new(4, 6, end: 16)
  Console.print("{key.has(10)} {key.ends_before(17)} {key.first_from(5) == 10}")
  Console.print("{key.first_shared(Progression.single(16)) == 16} {key.shifted(1)}")
  Console.print("{key.without(10).size} {key.divide(3).size}")
  _ = key.divide(0) catch invalid { Console.print("{invalid}") }
  _ = key.shifted(Int.max_value()) catch overflow { Console.print("{overflow}") }
}

fn use_map() {
  var map = RepeatingMap<Text>.new()
  key = Progression(4, 6)
  map.insert(key, "backup")
  if map.first_collision(key) is some(collision) { Console.print("{collision}") }
  Console.print("{map.has_key(key)} {map.owner(10) == key} {map.value_of(key) == map.get(10)}")
  map.divide(key, 2)
  map.cut(4)
  Console.print("{map.size()} {map.keys().size} {map.earliest_start(6, 10) == 11}")
  Console.print(map.remove(Progression(10, 12)) else "nothing")
  for slot in map.walk(0, 16) { Console.print("{slot.number} {slot.value}") }
}

fn use_series() {
  var map = RepeatingMap<Text>()
  map.insert(Progression.single(7), "fair")
  yoga = map.insert_around(Progression(0, 7), "yoga", max_skips: 1).series
  map.shift(yoga, 1)
  if map.exceptions(yoga) is some(days) { Console.print("{days.list()}") }
  map.restore(yoga, 8, "yoga")
  Console.print("{map.series_of(8) == yoga} {map.pattern_of(yoga) == Progression(1, 7)}")
  keys = map.keys_of(yoga)
  Console.print("{map.set_all(yoga, "pilates") == 3} {map.cancel(yoga) == keys}")
}

fn main() {
  use_keys()
  use_map()
  use_series()
}
END
)

# A call that's added to the package has to be added to the program too.
for call in $(sed -nE 's/^pub fn (RepeatingMap|Progression)\.([a-z_0-9]+).*/\2/p' ./*.stet map/*.stet); do
  case $program in
    *".$call("*) ;;
    *) echo "The program doesn't call $call."; exit 1 ;;
  esac
done

printf '%s\n' "$program" | sh test/helpers/release-caller.sh 'true true true
true every 6 from 5 to 17
2 3
a progression has to be divided into at least 1 part
9223372036854775811 is too large for an Int
4 already belongs to the key "every 6 from 4"
true true true
2 2 true
backup
16 backup
[8]
true true
true true'
