# repeating
This Stet package keeps track of recurring slots, such as jobs that share a machine or classes that
share a hall. It's a map whose keys are arithmetic progressions, such as every sixth tick from the
fourth. It refuses a key that would ever share a number with another, however far in the future, and
it can find the earliest start at which a new one would fit.

Add it to your program with `stet add PATH_TO_THIS_FOLDER local/repeating`. This example books a
backup, finds room for a second job that would collide with it, and prints the schedule:

```stet
import local/repeating { Progression, RepeatingMap }

fn main() {
  var jobs = RepeatingMap<Text>()
  jobs.insert(Progression(4, 6), "backup")  // 4, 10, 16 and so on
  jobs.insert(Progression(1, 9, end: 500), "sweep") catch collision {
    Console.print("{collision}")  // 10 already belongs to the key "every 6 from 4"
  }

  if jobs.earliest_start(9) is some(start) { jobs.insert(Progression(start, 9), "sweep") }
  jobs.cut(10)  // Skip one backup.

  // 0 sweep, 4 backup, 9 sweep, 16 backup
  for slot in jobs.walk(0, 16) { Console.print("{slot.number} {slot.value}") }
}
```
There's a longer example in demo/main.stet.

## Keys
`Progression(start, step, end)` takes any Int as its start, and a step of at least 1. The end is
optional, and is included. `Progression.single(n)` is one number. Two keys are equal if they cover
the same numbers, so a key's `last` is its end rounded down to one of them, and a key with one
number has a `step` of 1. Keys also work without a map: see `has`, `first_from`, `first_shared`,
`without` and `divide` in progression.stet.

## The map
| Call | What it does |
|-|-|
| `insert(key, value)` | Stores a value and returns its new `Series`, or fails with a `Collision` that has the first shared `number` and its `owner`. |
| `first_collision(key)` | Returns that collision, if there is one, without inserting. |
| `owner(number)`, `get(number)` | Return the key that covers a number, or its value, which you can change in place. |
| `has_key(key)`, `value_of(key)`, `remove(key)` | Work on exactly that key. |
| `size()`, `keys()` | Count the keys, or list them by their starts. |
| `walk(start, end)` | Gives each occupied `number` in order, with its `key` and `value`. Both bounds are optional. |
| `earliest_start(step, not_before, end)` | Returns the first start at which that key would fit, or none if it never would. By default it looks from 0, for an endless key. |
| `cut(number)` | Frees one number. Its key becomes the parts before and after, which are returned. |
| `divide(key, parts)` | Replaces a key with that many interleaved ones, which are returned. |

After a cut or a division, each part is a key of its own with a copy of the value. A call that
fails changes nothing. A step or a count of parts below 1, or an end before a key's start, fails
with `Invalid`. But dividing a key that isn't in the map returns none, whatever the count.

**Overflow.** A key with no end goes on past the largest Int. So a collision's number is an i128,
which always holds it exactly, and two endless keys collide even if they first meet out there. If a
cut, a division, a booking, a shift, a walk or a search needs a start, a step or a number that an
Int can't hold, it fails with `Overflow`.

## Series
Each insertion begins a *series*, whose *pattern* is the inserted progression. The parts that cuts
and divisions make stay in it. Its *exceptions* are the numbers of its pattern that it doesn't hold
now, whether they were cut, skipped or in a removed part, and whoever owns them since.

Here is a term's class with holidays, where the numbers are days:

```stet
import local/repeating { Progression, RepeatingMap }

fn main() {
  var hall = RepeatingMap<Text>()
  hall.insert(Progression(33, 1, end: 37), "half-term fair")

  // Book twelve weeks, as long as no more than two are taken.
  booking = hall.insert_around(Progression(0, 7, end: 77), "yoga", max_skips: 2)
  for clash in booking.skipped { Console.print("No class on day {clash.number}") }  // 35

  yoga = booking.series
  for holiday in [14, 56] { hall.cut(holiday) }
  hall.restore(yoga, 56, "yoga")  // That holiday was called off.

  if hall.exceptions(yoga) is some(days) { Console.print("Off: {days.list()}") }  // [14, 35]

  hall.shift(yoga, 1)  // The class moves to the next day, and so do its weeks off.
  if hall.exceptions(yoga) is some(days) { Console.print("Off: {days.list()}") }  // [15, 36]

  hall.set_all(yoga, "pilates")
  hall.cancel(yoga)  // Only the fair is left.
}
```

| Call | What it does |
|-|-|
| `insert_around(pattern, value, max_skips)` | Begins a series with all the pattern's free numbers, in the keys that cutting out each clash would leave. Returns a `Booking` with the `series`, and each `skipped` `number` with its `owner`, in ascending order. |
| `series_of(number)` | Returns the series that holds a number, or none if it's free. |
| `pattern_of(series)`, `keys_of(series)` | Return its pattern, or its present keys by their starts. |
| `set_all(series, value)` | Gives each of its keys a copy of the value, and returns how many that is. |
| `cancel(series)` | Removes all its keys, and returns them by their starts. |
| `exceptions(series, start, end)` | Walks its exceptions, which may be endless. The order, the optional bounds and overflow are as in `walk`. |
| `restore(series, number, value)` | Makes an exception a one-number key of the series, which is returned. It fails with `Invalid` outside the pattern, and otherwise with a `Collision` if any key owns the number. |
| `shift(series, amount)` | Adds any Int to each of its numbers, so a negative amount moves it earlier. Returns its new keys by their starts. |

If more than `max_skips` numbers clash, or none is free, `insert_around` fails with the `Collision`
that `insert` would. Two endless keys that meet clash forever, so no allowance covers that. A
negative one is `Invalid`, even if nothing clashes.

A shift moves a series' pattern, keys and exceptions together, and it's the only call that changes a
pattern. The series keeps its handle, and each key keeps its step and its value. It fails with
`Overflow` if the pattern or a key would start or end outside the Ints. Otherwise, if a key would
land on another series' number, it fails with a `Collision` that has the first such `number` and its
`owner`. A series may move onto its own old numbers, and its exceptions may land on anyone's.

A `Series` is a handle that you can ignore, keep, compare or use as a Map's key. A map never gives
out the same one twice. A series ends when it has no key left. Any call with its handle then returns
none and changes nothing.

**Only use a handle with the map that gave it out.** Another map won't notice the mistake. There the
handle may name an unrelated series, which the call would then read, change or cancel. Going back to
a saved copy of a map, as an undo does, may reuse handles too. So discard any that it gave out after
the copy was saved.

Only `cut`, `divide`, `insert_around` and `set_all` need values that can be copied.

**A value that can't be copied is dropped if `insert` or `restore` doesn't store it,** whether the
call fails or the series has ended. To keep the value, check first. `insert` succeeds if
`first_collision(key)` is none. `restore` does if `pattern_of(series)` gives a pattern that `has` the
number, and `owner(number)` is none.

## Speed and memory
A key takes no more room for being long or endless, so costs depend mostly on how many keys there
are, and how many different steps they have. These times are for an optimized build. To measure your
own machine, build and run bench/main.stet.

| Call | What it costs |
|-|-|
| `owner`, `get` | A lookup does a little work for each *different* step in the map. That's about 1 µs among a million keys with one step, and 0.3 ms among 5,000 different steps. |
| `insert`, `first_collision` | These cost at most about a lookup for each of the key's numbers. A long or endless key takes a short calculation for each key that it could meet. At worst that's every key, as when it goes in among many single numbers. |
| `insert_around` | It searches as `insert` does, and a refusal comes at once however many numbers clash. Otherwise each skip takes about 1 µs and 300 bytes. |
| `divide` | Each part takes about 200 bytes. |
| `walk` | Even a short walk starts by visiting every key. It then takes a heap operation for each number. |
| `exceptions` | It starts by visiting each stretch or part that the series has given up. It then takes a heap operation for each exception or restored number. |
| `keys_of`, `set_all`, `cancel` | These visit only that series' keys. |
| `shift` | It removes and adds each of the series' keys, however many numbers or exceptions it has, and usually makes at most a few passes over the other keys. Shifting 20,000 keys among 100,000 takes under 0.1 s. |
| `earliest_start` | It usually takes from one to 65 passes over the keys, and is never much slower than walking every occupied number. It may use a table of up to 128 MB. |

A key with up to 16 numbers takes about 100 more bytes for each. In return, its step doesn't slow
down lookups or other such keys, until more than 500 of them share it.

An ended series takes no memory, though the map's tables keep their capacity for later use. Cutting
each occurrence of an undivided series as it passes takes no more as time goes on.

### What can be slow or run out of memory
- **A division has no limit on its count of parts,** so a count in the billions runs out of memory.
  Likewise, only your allowance limits a booking's skips.
- **A divided series may grow with each cut,** even if you only cut its occurrences as they pass.
- **A shift can take seconds if many other keys cross the shifted pattern.** For instance, it takes
  8 s with 100,000 keys in the exceptions of a series whose parts have 200 different steps.
- **`earliest_start` has no time limit,** and no method is known that's always fast for its problem.
  It can take minutes or far longer if the new step is in the billions or more, and keys with
  *different* steps and billions of numbers only just cover it between them. Those can be separate
  series, or the parts of one that was divided unevenly and has also given up a number, by a cut, a
  skip or a removal. Dividing a series doesn't cause that by itself.

## What's proved
Stet's prover checks these rules for every input, within the limits at the end of this section.

**Keys and collisions**
- No number has two owners, and `owner` and `get` find the one that it has.
- Two keys are equal exactly when they cover the same numbers, counting those past the largest Int.
- An insertion is refused exactly when it would share a number. The refusal names the first such
  number and its owner, and changes nothing. Inserting or removing a key leaves the others alone.
- Two keys' first shared number is exact, even past the largest Int, and takes at most 128 rounds of
  arithmetic to find. The map's search for a collision always ends.
- `keys` lists each key once, in the order of their starts, and `size` counts them.
- No arithmetic overflows unreported. A bad key or count of parts gets the `Invalid` that says why.

**Cuts and divisions**
- A cut frees just that number. It returns the part before and then the part after, leaving out one
  that would be empty. A division deals out exactly the key's numbers, in turn.
- After either, the parts that were returned replace the key, each with its value, and every other
  key is left alone. Cutting a free number, or dividing a key that isn't there, returns none and
  changes nothing.
- With valid arguments, they fail only if a part needs a start or a step that an Int can't hold. The
  `Overflow` names it.

**Walks and searches**
- A walk gives each occupied Int in its range once, in ascending order, with the key that owns it
  and that key's value. It then fails if, and only if, the range has an occupied number past the
  largest Int.
- A walk of a series' exceptions gives each one in its range once, in ascending order. It fails only
  if the next is past the largest Int, and names that number.
- `insert` accepts the start that `earliest_start` suggests, and refuses every earlier one from
  `not_before` on. None means that no start would ever fit. An `Overflow` names the earliest start,
  which is past the largest Int. The search always ends.

**Series**
- Every key belongs to exactly one series, and the parts of a cut or a division stay in it. Each
  number of a pattern is either held by its series or one of its exceptions, never both, and the
  series holds nothing else. `series_of` finds the holder, and `keys_of` lists its keys in order.
- Nothing done to one series, including booking it, changes another's numbers or values.
- One map never gives out a handle twice. But if you go back to a saved copy of it, as an undo does,
  the handles given out since the save will be given out again.
- A series ends exactly when it has no key left, and stays ended. Calls with its handle then return
  none and change nothing.
- `set_all` sets each of a series' values, and `cancel` removes and returns all its keys. `restore`
  adds just the one key, and fails exactly if the number is outside the pattern or owned.
- `insert_around` skips exactly the numbers that were taken, never more than allowed, and lists them
  in order with their owners. The new series holds all the rest, in keys that break only at a skip.
  It fails only if the allowance is negative, too many numbers clash, none is free, or a key would
  start past the largest Int. It then changes nothing.

**Shifts**
- After a shift, a series holds exactly its old numbers plus the amount, each with its value. Its
  pattern, its exceptions and each key have moved as far, and the new keys are returned in order.
  Nothing else changes a pattern.
- A shift fails exactly when its pattern or a key would start or end outside the Ints, or a key
  would land on another series' number. An `Overflow` names such a start or end, and a `Collision`
  names the first shared number and its owner. A shift that fails, or is by 0, changes no key, value
  or series.
- Shifting straight back is never refused, and gives back the pattern, keys, values and exceptions.
  That leaves out a shift by the smallest Int, whose opposite isn't an Int.

**Where the proofs stop**
- The map's proofs are checked with Int values.
- They don't say how long a call takes or, unless a rule above says so, that it ends at all. They
  don't cover running out of memory.
- These are proved not to panic, unless the stack runs out: `owner`, `first_collision`,
  `earliest_start`, `keys`, `remove`, `walk`, and a key's own `without` and `divide`. For any other
  call, the rules above hold if it doesn't panic. It could panic at 2^48 keys, after 2^63
  insertions, or if a check of the map's own bookkeeping fails. That those checks pass is only
  tested.

## What's only tested
- No speed is proved. The tests have cases that would run out of time unless:
  - a distant collision is found at once;
  - `earliest_start` skips long blocked stretches, even of a key that's in many pieces;
  - a booking, a walk of exceptions and a shift don't step through a series' numbers;
  - listing or cancelling a series, or walking its exceptions, doesn't visit the other series;
  - shifting one of many series that all have the same step doesn't visit the others;
  - shifting a series of many keys doesn't compare each of them with most of the map's;
  - a short key isn't compared with most of the map's keys;
  - dividing a series, however often, doesn't stall a search.
- The script test/search_speed.stet checks that a search keeps up with a walk.
- The other scripts in test/ check that a program which calls the package can be released. They
  release and run this page's examples, a program that makes every call, and one whose values can't
  be copied.
- A test checks that neither ended series nor an undivided series' passing cuts use up memory.
- Tests also cover values other than Ints, edits in place, copies of a map, the defaults of optional
  arguments, the messages, and which number a shift's `Overflow` names if several wouldn't fit.
