# Notes

## Open questions about the spec
- **Do two endless keys collide if they first meet past the largest Int?** We say yes, since a key
  with no end goes on forever. The insertion is refused, and names the exact number as an i128. A
  user who only cares about Ints can give a key the end `Int.max_value()`.
- **Does an exception stay part of its key?** We say no, since the spec's keys are plain
  progressions. Cutting a number out leaves up to two keys, each with a copy of the value.
- **Is a key's end included?** We say yes.
- **May `earliest_start` give up?** We say no, so its answer is always exact, but a few keys can keep
  it busy for over a minute. For example, divide `Progression(0, 49_727, end: 5 * 10^18)` in 40,
  divide the first part in 2, and ask for the step 1,159,332,623,079. The alternative is a limit on
  its work, with a failure of its own. A program that takes keys from strangers would need that.
- **Should a division limit its count of parts?** We say no, since the spec gives no limit. Ten
  million parts take 1.4 GB, so a count in the billions runs out of memory and doesn't fail. The
  alternative is an optional limit.

## Rules that must always hold
1. No number ever has two owners.
2. A key is refused only if it would share a number. The refusal names the first such number, and
   changes nothing.
3. A collision is found without walking the progressions, however far away it is.
4. Dividing a key keeps exactly the numbers that it covered, and a cut frees just the one number.
5. Looking a number up finds its owner, and a walk gives each occupied number once, in order.
6. A suggested start fits, and no earlier one does.
7. Overflow is reported. No number wraps around, or is silently dropped.
8. Two keys are equal exactly when they cover the same numbers.

## Other rules
- Cutting out a key's only number removes the key, and drops its value.
- Parts are never joined again. Removing one part of a cut or divided key leaves the others.
- A key that has fewer numbers than the parts asked for is divided into one part for each number.
- Removing a key that isn't in the map returns none.
- With an end, `earliest_start` accepts a start that leaves room for just one number.
