# Reviews
The bugs below have since been mended, and the owner has settled the questions.

## 2027-01-08, after `shift` was added
One bug, a stall. No wrong answer, lost value or panic was seen.

### Bug: shifting a much-cut series takes minutes among keys that are nowhere near it
**Input.**
1. Build the map of the shift ticket's case 7: `Progression(2 * i, 200_000)` for i from 0 to 99,999.
2. Insert `Progression(-1_000_000, 7, end: -100)`. It ends before any of those keys starts.
3. Cut `-1_000_000 + 35 * i` for i from 1 to 20,000.
4. Shift that series by 1.

**Right answer.** Its 20,001 moved keys, within a second or so. The ticket asks for `shift` in place
of cancelling a series and building it again. Doing that here (`cancel`, `insert` and the 20,000
cuts) leaves the same keys in 45 ms. Before the cuts, the same shift takes 6 ms.

**What it did.** It gave the right keys after **118 s**, in an optimized build. With 2,000 cuts it
took 13 s. README.md's costs allow this, since it says that each key is searched for as an
insertion's is. But it's minutes for a job that the other calls do 2,600 times as fast.

Two more inputs that stall:
- Insert `Progression(i, 86_400, end: 2_591_999)` for i from 0 to 86,399, and then
  `Progression(2_592_000, 7)`, which starts after they have all ended. Cut `2_592_000 + 700 * i` for
  i from 1 to 20,000. Shifting it by 1 took **139 s**, and building it again took 38 ms.
- Insert the single numbers 0, 2, … 199,998, and `Progression(3, 2)`. Divide that in 20,000.
  Shifting it by 2 took **105 s**. A shift before the division took 6 ms, and the division 4 ms.

### For the owner to decide
README.md or NOTES.md allows each of these, but each could hurt a user.
1. **Should `earliest_start` be able to give up?** Insert `Progression(0, 49_727, end: 5 * 10^18)`
   and divide it in 40. `earliest_start(1_159_332_623_079)` answers in under 1 ms. Divide the first
   part in 2, and the same call was still running when it was stopped at 60 s.
2. **Is it acceptable that a short key is slow to insert far from all the others?** In case 7's map,
   inserting `Progression(-10 * i, 1, end: -10 * i + 1)` for i from 1 to 20,000 took 106 s.
3. **Should a handle stay dead after going back to a saved copy of the map?** Save a copy, insert
   "yoga", put the copy back as an undo would, and insert "party". Cancelling with yoga's handle
   then cancels the party. This follows from the ruling that a map needn't notice another's handles.
4. **Should memory stay flat for a divided series too?** Divide `Progression(0, 1)` in 2, remove the
   odd part, and cut each even number as it passes. The map has one key, but the program peaked at
   75 MB after 1.5 million cuts, and 246 MB after 6 million. With both parts kept, it doesn't grow.

### What was tried
All from a separate program that imports the package.
- 360,000 random calls with Text values, against a brute-force model written for this review. Two
  thirds of the maps spanned the Ints, reaching the smallest or the largest. Each result and message
  was compared, as were the keys, values, patterns and exceptions after it, and a copy made before
  it was checked to be unchanged. Of 75,800 shifts, 6,835 collided and 4,054 overflowed. All agreed.
- Shifts of values that can't be copied, and of optional, empty and 40 MB ones. Handles and keys in
  a Set. Keys that differ only in their high bits. Both of README.md's examples. All were fine.
- `earliest_start` on 9,000 calendar-like maps with cuts and divisions, in seconds, milliseconds and
  microseconds. Every suggestion fitted, and the slowest took 1.8 s.
- A slip planted in a scratch copy of each of `set_all`, `cancel`, `shift` and the code that begins
  a booking. Each broke a proof that passes without it.

Not tried: a division into billions of parts, which README.md says runs out of memory.

## 2027-01-08, a second look at the same code
Two more bugs, a refused release and a stall. No wrong answer or panic was seen.

### Bug: a program that calls `shift` can't be released
**Input.** Make a project with `stet new DIR tool`, and empty its src/ and test/. Add the package as
README.md says, save README.md's second example as src/main.stet, and run `stet release`.

**Right answer.** A release. SPEC.md asks for a package that other programs import, and that's the
command that ships one. Without its `hall.shift` line, the same example is released.

**What it did.** It built nothing:
```
deps/local.repeating/repeating.stet:631:12: error: unproved: This index may be out of range, and
`must only panic explicitly` covers it. This is in package `local/repeating`. Its author needs to
fix it.
```
One insertion and one shift fail the same way, with Int, Text, List or record values. Nothing fails
sooner: the caller's `stet run` and `stet prove --thorough` pass, and so do this package's gate and
its own `stet release`.

### Bug: placing 1,000 jobs with `earliest_start` takes nine minutes
**Input.** Give each job a slot about every three hours for 30 days, in seconds. For each step from
10,000 to 10,999, ask for `earliest_start(step)`, and insert
`Progression(start, step, end: 2_592_000)` there. The map ends with just 189,195 occupied numbers.

**Right answer.** The 1,000 starts, within seconds. A caller gets them in **7 s** by brute force:
for each job, walk every occupied number, keep the last for each remainder of the step, and take the
least start that's past it. README.md only warns of keys with billions of numbers and a huge step.
Its usual cost, 65 passes at a second for a million keys, comes to at most 65 ms a call here.

**What it did.** It took **519 s** in an optimized build, with the later calls at about 1 s each.
The starts add up to 627,489,491 either way. On a map built the same way, with the 4,000 steps from
86,400 and the end 31,536,000, the one call `earliest_start(90_400)` took 31 s, and the walk 0.15 s.

### For the owner to decide
1. **Should a refused value be handed back?** If `insert` or `restore` is refused, or `restore` is
   given an ended series, a value that can't be copied is dropped and its cleanup runs. So the
   caller can't try it at another start, unless they checked first. README.md doesn't say so.
2. **Should a short walk be quick?** README.md says that a walk starts by visiting every key, and a
   walk can't go on after a cut. In the shift ticket's case 7 map, taking `walk().first()` and
   cutting it, 100,000 times, took 70 s. Listing those numbers first and then cutting took 84 ms.
3. **Should `earliest_start` take a least count of numbers?** With 0 to 76 taken,
   `earliest_start(7, end: 77)` suggests 77, a weekly class that meets once. NOTES.md allows that.
4. **Is this "about their speed", as the series ticket asked?** Insert 500,000 keys, divide each in
   2, cut each once and remove them all. Since series were added, the removals take 2.5 s in place
   of 1.3 s, and the program peaks at 830 MB in place of 471 MB. Adding `shift` changed neither.

### What was tried
All from separate programs that import the package.
- Releasing callers. One that uses the map's other editing calls, but not `shift`, is released.
  `stet prove deps` passes.
- 100,000 random calls with huge steps, near 2^53 and both ends of the Ints. The native, JavaScript
  and WebAssembly builds gave the same results and messages.
- `earliest_start` before and after up to 24 nested divisions. All 44,778 endless keys, and 2,331 of
  2,382 bounded ones, kept their answers. The other 51 were stopped at 2 s, as in the first
  review's first question.
- Values with cleanups, each of which ran exactly once. Maps as values, edits in place after a cut
  or a division, and passing a map its own value in `set_all`, `restore` and `insert_around`.
- Cutting 3 million occurrences as they pass, among restores, shifts, bookings and cancellations.
  Memory stayed under 1 MB.
