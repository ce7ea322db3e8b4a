// Merges progressions into one ascending stream of numbers.

import ../progression { Overflow, Progression, is_within }

must only panic explicitly

// The heap has each key's next number, which for an endless key may be past the largest Int. The
// stream adds `offset` to each number that it gives, and its bounds apply to those sums.
pub type Merge { pending: Heap<Pending>, end: Int?, pub readonly offset: u64 }
  claim is_heap(@pending.items(), is_sooner)
  claim every item in @pending.items() { item.key.covers(item.number) and item.number < 1 << 64 }

data Pending { number: i128, key: Progression }

fn is_sooner(a: Pending, b: Pending) -> Bool { a.number < b.number }

spec fn Pending.has_left(self, n: Int) -> Bool { @key.covers(n) and n >= @number }

// How many more times the stream will give a number.
pub spec fn Merge.visits_left(self, n: Int) -> Int {
  if is_within(n, @end) { @pending.items().count(item => item.has_left(n - @offset)) } else { 0 }
}

// Whether the stream may still give one of this key's numbers.
pub spec fn Merge.draws_on(self, key: Progression) -> Bool {
  any item in @pending.items() { item.key == key }
}

// An empty stream, which will leave out any number that's past `end`.
pub fn Merge.new(end: Int?, offset: u64 = 0) -> Merge {
  claim result.ends_at(end)
    and result.offset == offset
    and every n: i128 { result.visits_left(n) == 0 }
  claim every key: Progression { not result.draws_on(key) }

  Merge { pending: Heap(), end, offset }
}

pub spec fn Merge.ends_at(self, end: Int?) -> Bool { @end == end }

// Adds a key's numbers from `low` on.
pub fn Merge.add(edit self, key: Progression, low: Int) {
  claim @end == old @end and @offset == old @offset
  claim every other: Progression {
    if @draws_on(other) { other == key or (old self).draws_on(other) }
  }

  claim every n: i128 {
    @visits_left(n)
      == (old self).visits_left(n)
        + if key.covers(n - @offset) and low <= n and is_within(n, @end) { 1 } else { 0 }
  }

  lowest = Int(max(i128(low) - @offset, Int.min_value()))
  if key.first_from(lowest) is some(number) { @pending.push(Pending { number, key }, is_sooner) }
}

// Returns the least number that's left, with its key. It fails if that's past the largest Int.
pub fn Merge.next(edit self) -> (Int, Progression)? fails Overflow {
  claim @offset == old @offset
  claim every key: Progression {
    if @draws_on(key) { (old self).draws_on(key) }
  }

  claim if fails {
    identical(self, old self) and every n: Int { @visits_left(n) == 0 }
  }

  claim if fails overflow {
    @visits_left(overflow.number) > 0
      and every n: i128 { n >= overflow.number or @visits_left(n) == 0 }
  }

  claim if succeeds and result is none {
    identical(self, old self) and every n: i128 { (old self).visits_left(n) == 0 }
  }

  claim if succeeds and result is some((number, key)) {
    (old self).draws_on(key) and key.covers(number - @offset) and every n: i128 {
      (n >= number or (old self).visits_left(n) == 0)
        and @visits_left(n) == (old self).visits_left(n) - if n == number { 1 } else { 0 }
    }
  }

  soonest = copy try @pending.peek()
  if @end is some(end) and soonest.number + @offset > end { return none }
  number = progression.narrowed(soonest.number + @offset)
  key = soonest.key
  following = soonest.number + key.step
  prove every n: i128 {
    if key.covers(n) and n > soonest.number { n >= following }
  }

  if key.ends_before(following) {
    @pending.pop(is_sooner)
  } else {
    @pending.replace_first(Pending { number: following, key }, is_sooner)
  }

  (number, key)
}
