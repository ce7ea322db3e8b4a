# Notes

## Rules that must always hold
1. No number ever has two owners.
2. A key is refused only if it would share a number, and the refusal names the first such number.
3. A call that fails changes nothing.
4. Overflow is reported. No number wraps around, or is silently dropped.
5. Two keys are equal exactly when they cover the same numbers.
6. Dividing a key keeps exactly the numbers that it covered, and a cut frees just the one number.
7. Looking a number up finds its owner, and a walk gives each occupied number once, in order.
8. A suggested start fits, and no earlier one does.
9. Every key belongs to exactly one series. Every number of a series' pattern is either held by it
   or one of its exceptions, never both, and it holds nothing else.
10. Nothing done to one series, including booking it, changes another's numbers or values.
11. Booking around clashes skips exactly the numbers that were taken, and never more than allowed.
12. A map never gives out the same handle twice. A series ends when it has no key left, and any call
    with its handle then returns none and changes nothing.
13. A shift moves a series' pattern, keys and exceptions by exactly the amount, and each number
    keeps its value, so shifting straight back undoes it. Nothing else changes a pattern.
14. No long or endless key is walked to find a collision, a booking's clashes or a series'
    exceptions, however far away they are, or to shift it.
15. A key with a few numbers goes in, or is refused, about as fast as those numbers would singly.
16. Listing, setting or cancelling a series doesn't visit other series.
17. Asking for the earliest start is never much slower than walking every occupied number, and a
    series that has only been divided never makes a quick search stall.
18. An ended series takes no memory, and cutting each occurrence of an undivided series as it passes
    takes no more as time goes on.
19. No call of the package stops a caller's release.

## Other rules
- Cutting out a key's only number removes the key, and drops its value.
- Parts are never joined again. Removing one part of a cut or divided key leaves the others.
- A key that has fewer numbers than the parts asked for is divided into one part for each number.
- Removing a key that isn't in the map returns none.
- With an end, `earliest_start` accepts a start that leaves room for just one number.
- An endless pattern's numbers past the largest Int count as free, unless an endless key has them.
  So if bounded keys have all of its Ints, and the allowance covers those, booking it overflows.
- A copy of a map has the same series, under the same handles.
- A shift's overflow names the first start or last number that doesn't fit, looking at the pattern
  and then at the keys by their starts.
