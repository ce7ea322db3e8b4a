# Reviews

## 2027-01-08, after `shift` was added
One bug, a stall. No wrong answer, lost value or panic was seen.

### Bug: shifting a much-cut series takes minutes among keys that are nowhere near it
**Input.**
1. Build the map of the shift ticket's case 7: `Progression(2 * i, 200_000)` for i from 0 to 99,999.
2. Insert `Progression(-1_000_000, 7, end: -100)`. It ends before any of those keys starts.
3. Cut `-1_000_000 + 35 * i` for i from 1 to 20,000.
4. Shift that series by 1.

**Right answer.** Its 20,001 moved keys, within a second or so. The ticket asks for `shift` in place
of cancelling a series and building it again. Doing that here (`cancel`, `insert` and the 20,000
cuts) leaves the same keys in 45 ms. Before the cuts, the same shift takes 6 ms.

**What it did.** It gave the right keys after **118 s**, in an optimized build. With 2,000 cuts it
took 13 s. README.md's costs allow this, since it says that each key is searched for as an
insertion's is. But it's minutes for a job that the other calls do 2,600 times as fast.

Two more inputs that stall:
- Insert `Progression(i, 86_400, end: 2_591_999)` for i from 0 to 86,399, and then
  `Progression(2_592_000, 7)`, which starts after they have all ended. Cut `2_592_000 + 700 * i` for
  i from 1 to 20,000. Shifting it by 1 took **139 s**, and building it again took 38 ms.
- Insert the single numbers 0, 2, … 199,998, and `Progression(3, 2)`. Divide that in 20,000.
  Shifting it by 2 took **105 s**. A shift before the division took 6 ms, and the division 4 ms.

### For the owner to decide
README.md or NOTES.md allows each of these, but each could hurt a user.
1. **Should `earliest_start` be able to give up?** Insert `Progression(0, 49_727, end: 5 * 10^18)`
   and divide it in 40. `earliest_start(1_159_332_623_079)` answers in under 1 ms. Divide the first
   part in 2, and the same call was still running when it was stopped at 60 s.
2. **Is it acceptable that a short key is slow to insert far from all the others?** In case 7's map,
   inserting `Progression(-10 * i, 1, end: -10 * i + 1)` for i from 1 to 20,000 took 106 s.
3. **Should a handle stay dead after going back to a saved copy of the map?** Save a copy, insert
   "yoga", put the copy back as an undo would, and insert "party". Cancelling with yoga's handle
   then cancels the party. This follows from the ruling that a map needn't notice another's handles.
4. **Should memory stay flat for a divided series too?** Divide `Progression(0, 1)` in 2, remove the
   odd part, and cut each even number as it passes. The map has one key, but the program peaked at
   75 MB after 1.5 million cuts, and 246 MB after 6 million. With both parts kept, it doesn't grow.

### What was tried
All from a separate program that imports the package.
- 360,000 random calls with Text values, against a brute-force model written for this review. Two
  thirds of the maps spanned the Ints, reaching the smallest or the largest. Each result and message
  was compared, as were the keys, values, patterns and exceptions after it, and a copy made before
  it was checked to be unchanged. Of 75,800 shifts, 6,835 collided and 4,054 overflowed. All agreed.
- Shifts of values that can't be copied, and of optional, empty and 40 MB ones. Handles and keys in
  a Set. Keys that differ only in their high bits. Both of README.md's examples. All were fine.
- `earliest_start` on 9,000 calendar-like maps with cuts and divisions, in seconds, milliseconds and
  microseconds. Every suggestion fitted, and the slowest took 1.8 s.
- A slip planted in a scratch copy of each of `set_all`, `cancel`, `shift` and the code that begins
  a booking. Each broke a proof that passes without it.

Not tried: a division into billions of parts, which README.md says runs out of memory.
