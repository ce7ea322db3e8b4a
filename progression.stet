// Arithmetic progressions, and the arithmetic on them. Nothing here walks one.

part proofs/progression

import ./common/modular

must only panic explicitly

// The numbers start, start + step, start + 2 * step and so on, up to `last`. If `last` is none they
// go on forever, even past the largest Int.
//
// A set of numbers has just one spelling, so two progressions are equal if they cover the same
// numbers. That's why `last` is always one of them, and a single number has a step of 1.
pub type Progression { pub readonly start: Int, pub readonly step: Int, pub readonly last: Int? }
  claim @step >= 1
  claim if @last is some(last) { last >= @start and (last - @start) % @step == 0 }
  claim if @last == @start { @step == 1 }

Progression is Equal

pub type Positive = Int where it >= 1

pub type Invalid =
  | step_not_positive
  | ends_before_start
  | parts_not_positive
  | outside_pattern
  | allowance_negative

Invalid is Shown {
  fn text(self) -> Text {
    match self {
      :step_not_positive => "a step has to be at least 1"
      :ends_before_start => "a progression can't end before it starts"
      :parts_not_positive => "a progression has to be divided into at least 1 part"
      :outside_pattern => "only a number of a series' pattern can be restored to it"
      :allowance_negative => "a booking can't be allowed fewer than 0 skips"
    }
  }
}

// An answer needs a number that's past the largest Int or, after a shift, below the smallest.
pub data Overflow { number: i128 }

Overflow is Shown {
  fn text(self) -> Text {
    "{@number} is too {if @number < 0 { "small" } else { "large" }} for an Int"
  }
}

pub fn narrowed(number: i128) -> Int fails Overflow { Int.of(number) else fail Overflow { number } }

// What a progression means. The package's claims are all in terms of this.
pub spec fn Progression.covers(self, number: Int) -> Bool {
  is_term(@start, @step, number) and is_within(number, @last)
}

pub spec fn is_term(start: Int, step: Int, number: Int) -> Bool {
  step >= 1 and number >= start and (number - start) % step == 0
}

pub spec fn is_within(number: Int, end: Int?) -> Bool { end is none or number <= (end else 0) }

internal spec fn Progression.has_one_number(self) -> Bool { @last == @start }

pub spec fn are_apart(a: Progression, b: Progression) -> Bool {
  every n: i128 { not (a.covers(n) and b.covers(n)) }
}

// Any integer at all, where `any n: i128` would stop at 128 bits.
pub spec data Integer { value: Int }

// The number itself. The prover only tries an `every n: Integer` or an `any n: Integer` on Integers
// that the proof mentions, so a step uses this to have it try a plain number.
pub spec fn as_integer(number: Int) -> Int { Integer { value: number }.value }

// Whether it shares a number with start, start + step and so on, up to `end`. Unlike a key's, that
// start may be past the largest Int.
pub spec fn Progression.meets(self, start: Int, step: Int, end: Int?) -> Bool {
  any n: Integer { @meets_at(n.value, start, step, end) }
}

pub spec fn Progression.meets_at(self, number: Int, start: Int, step: Int, end: Int?) -> Bool {
  @covers(number) and is_term(start, step, number) and is_within(number, end)
}

pub spec fn are_all_apart(pieces: [Progression]) -> Bool {
  every j in 0..pieces.size {
    every i in 0..j { are_apart(pieces[i], pieces[j]) }
  }
}

pub spec fn any_covers(pieces: [Progression], number: Int) -> Bool {
  any piece in pieces { piece.covers(number) }
}

// Whether each of its numbers is in just one of `kept` and `freed`, which have no others. That
// has to hold past 128 bits too, since a shift can bring those numbers down.
pub spec fn Progression.is_split_into(self, kept: [Progression], freed: [Progression]) -> Bool {
  are_all_apart(kept) and are_all_apart(freed) and every n: Integer {
    @covers(n.value) == (any_covers(kept, n.value) or any_covers(freed, n.value))
      and not (any_covers(kept, n.value) and any_covers(freed, n.value))
  }
}

// Whether a number goes to this part, when a progression's numbers are dealt to the parts in turn.
pub spec fn Progression.deals(self, number: Int, part: Int, parts: Int) -> Bool {
  parts >= 1 and @covers(number) and (number - @start) / @step % parts == part
}

// The end is included, and needn't be one of the progression's numbers.
pub fn Progression.new(start: Int, step: Int, end: Int? = none) -> Progression fails Invalid {
  claim fails == (step < 1 or not is_within(start, end))
  claim if fails reason {
    reason == if step < 1 { :step_not_positive } else { :ends_before_start }
  }

  claim if succeeds {
    every n: i128 {
      result.covers(n) == (is_term(start, step, n) and is_within(n, end))
    }
  }

  if step < 1 { fail :step_not_positive }
  if end is some(limit) and limit < start { fail :ends_before_start }
  spanning(start, step, end)
}

pub fn Progression.single(number: Int) -> Progression {
  claim every n: i128 { result.covers(n) == (n == number) }

  Progression { start: number, step: 1, last: number }
}

// Makes the one spelling of a progression whose parts are known to be valid.
fn spanning(start: Int, step: Int, end: Int?) -> Progression {
  proved require step >= 1, is_within(start, end)
  claim result.start == start
  claim every n: Integer {
    result.covers(n.value) == (is_term(start, step, n.value) and is_within(n.value, end))
  }

  limit = end else return Progression { start, step, last: none }
  last = Int(limit - (i128(limit) - start) % step)

  Progression { start, step: if last == start { 1 } else { step }, last }
}

pub fn Progression.has(self, number: Int) -> Bool {
  claim result == @covers(number)

  number >= @start and not @ends_before(number) and (i128(number) - @start) % @step == 0
}

pub fn Progression.ends_before(self, number: i128) -> Bool { @last is some(last) and last < number }

// Returns the earlier of its last number and `end`, or none if there's neither.
internal fn Progression.cutoff(self, end: Int?) -> Int? {
  last = @last else return end
  min(last, end else last)
}

fn Progression.is_single(self) -> Bool {
  claim result == @has_one_number()

  @last == @start
}

// The distance between its numbers. Any step suits a single number, so there it's 0, which is a
// multiple of every step.
internal fn Progression.step_or_zero(self) -> Int {
  if @is_single() { 0 } else { @step }
}

fn Progression.goes_by(self, step: Int) -> Bool { @step_or_zero() == step or @step_or_zero() == 0 }

// Returns the first of its numbers that's at least `low`, or none if it has ended by then.
pub fn Progression.first_from(self, low: Int) -> i128? {
  claim if result is some(first) { @covers(first) and low <= first < max(low, @start) + @step }
  claim every n: i128 {
    if @covers(n) and n >= low { result is some(first) and first <= n }
  }

  // This saves a hot path from testing the end.
  if low <= @start { return @start }
  first = @first_term_from(low)
  if @ends_before(first) { none } else { first }
}

// Returns what `first_from` would if the progression didn't end.
fn Progression.first_term_from(self, low: i128) -> i128 {
  require low <= i128(Int.max_value()) + 1
  claim @is_first_term(result, low) and result < max(low, @start) + @step

  if low <= @start { return @start }
  behind = low - 1 - @start
  low - 1 - behind % @step + @step
}

internal spec fn Progression.is_first_term(self, term: Int, low: Int) -> Bool {
  is_term(@start, @step, term) and term >= low and every n: Integer {
    if @covers(n.value) and n.value >= low { n.value >= term }
  }
}

// A key's numbers between two bounds. The count is none if they go on forever.
pub data Portion { first: i128, count: i128? }

// Returns its numbers from `low` to `end`, or none if it has none there.
internal fn Progression.portion(self, low: i128, end: Int?) -> Portion? {
  require low <= i128(Int.max_value()) + 1
  claim if result is some(found) {
    @is_portion(found, low, end) and found.first < max(low, @start) + @step
  } else {
    every n: Integer {
      not (@covers(n.value) and n.value >= low and is_within(n.value, end))
    }
  }

  first = @first_term_from(low)
  last = @cutoff(end) else return Portion { first, count: none }
  if last < first { none } else { Portion { first, count: (last - first) / @step + 1 } }
}

internal spec fn Progression.is_portion(self, found: Portion, low: Int, end: Int?) -> Bool {
  @is_first_term(found.first, low)
    and if @cutoff(end) is some(last) {
      last >= found.first
        and found.count is some(count)
        and count == (last - found.first) / @step + 1
    } else {
      found.count is none
    }
}

// Returns the first number that both cover, or none if they never meet. Two large steps may first
// meet far past the largest Int, but never past the largest i128.
pub fn Progression.first_shared(self, other: Progression) -> i128? {
  claim if result is some(first) { @covers(first) and other.covers(first) }
  claim every n: i128 {
    if @covers(n) and other.covers(n) { result is some(first) and first <= n }
  }

  claim terminates

  base = try @first_from(other.start)
  position = Int((base - other.start) % other.step)
  landing = modular.first_landing(position, @step % other.step, other.step, 0)
  prove every n: i128 {
    if @covers(n) and other.covers(n) { landing is some(moves) and base + @step * moves <= n }
  } by {
    terms_are_apart(@start, @step, base, n)
    spec taken = (n - base) / @step
    prove 0 <= taken <= n - base
    modular.reduced_hand(base - other.start, @step, other.step, taken)
    prove modular.lands(position, @step % other.step, other.step, 0, taken)
    mul_monotonic(landing else 0, taken, @step)
  }

  moves = try landing
  first = base + i128(@step) * moves
  if @ends_before(first) or other.ends_before(first) { none } else { first }
}

// Adds an amount to each of its numbers. It fails if the start or the last wouldn't fit in an Int.
pub fn Progression.shifted(self, amount: Int) -> Progression fails Overflow {
  claim succeeds == @can_move(amount)
  claim if fails overflow { @overflows_at(overflow.number, amount) }
  claim if succeeds { @moves_to(result, amount) }

  _ = narrowed(i128(@start) + amount)
  if @last is some(last) { _ = narrowed(i128(last) + amount) }
  moved(self, amount)
}

pub spec fn Progression.can_move(self, amount: Int) -> Bool {
  @start + amount >= Int.min_value() and (@last else @start) + amount <= Int.max_value()
}

// Whether a number is the start or the last plus the amount, and doesn't fit in an Int.
pub spec fn Progression.overflows_at(self, number: Int, amount: Int) -> Bool {
  not (Int.min_value() <= number <= Int.max_value())
    and (number - amount == @start or number - amount == (@last else @start))
}

pub spec fn Progression.moves_to(self, target: Progression, amount: Int) -> Bool {
  target.start == @start + amount
    and target.step == @step
    and (target.last is none) == (@last is none)
    and (target.last else target.start) == (@last else @start) + amount
}

// Adds an amount to each number of a key that's known to fit there.
pub fn moved(key: Progression, amount: i128) -> Progression {
  proved require key.can_move(amount)
  claim key.moves_to(result, amount)

  last = key.last.map(last => Int(last + amount))
  Progression { start: Int(key.start + amount), step: key.step, last }
}

// Returns what's left when one of its numbers is cut out: the part before, if there is one, and
// then the part after. It fails if that would have to start past the largest Int.
pub fn Progression.without(self, number: Int) -> List<Progression> fails Overflow {
  claim fails == (@covers(number) and @last is none and number + @step > Int.max_value())
  claim if fails overflow { overflow.number == number + @step }
  claim if succeeds {
    if @covers(number) { @is_cut_into(result, number) } else { result == [self] }
  }

  claim if succeeds {
    are_all_apart(result) and every n: Integer {
      any_covers(result, n.value) == (@covers(n.value) and n.value != number)
    }
  }

  claim if succeeds {
    every piece in result { @is_run(piece, [number]) }
  }

  claim never panics

  if not @has(number) { return [self] }
  var pieces = List<Progression>()
  if number > @start { pieces.push(spanning(@start, @step, number - 1)) }

  next = i128(number) + @step
  proof term_after(@start, @step, number, 1)

  if not @ends_before(next) { pieces.push(spanning(narrowed(next), @step, @last)) }
  pieces
}

// Whether the pieces are its numbers before `number`, if it has any, and then those after, if it
// has any.
pub spec fn Progression.is_cut_into(self, pieces: [Progression], number: Int) -> Bool {
  earlier = if number == @start { 0 } else { 1 }
  later = if @last == number { 0 } else { 1 }
  pieces.size == earlier + later and every at, piece in pieces {
    every n: i128 {
      piece.covers(n) == (@covers(n) and if at < earlier { n < number } else { n > number })
    }
  }
}

// Returns what's left when some of its numbers, which are in ascending order, are cut out.
pub fn without_each(whole: Progression, numbers: [Int]) -> List<Progression> fails Overflow {
  proved require every number in numbers { whole.covers(number) }
  proved require every j in 0..numbers.size {
    every i in 0..j { numbers[i] < numbers[j] }
  }

  claim if fails {
    whole.last is none and any number in numbers { number + whole.step > Int.max_value() }
  }

  claim if succeeds { whole.is_cut_around(result, numbers) }

  var pieces: List<Progression> = [whole]
  for at, number in numbers {
    invariant whole.is_cut_around(pieces, numbers[..at])
    invariant every n: Integer {
      if whole.covers(n.value) and (at == 0 or n.value > numbers[at - 1]) {
        pieces.size > 0 and pieces[pieces.size - 1].covers(n.value)
      }
    }

    rest = pieces.pop() else panic("the last piece has the numbers that are still to be cut")
    pieces.append(rest.without(number))
  }

  pieces
}

// Whether the pieces have all of its numbers but those, and each is as long as it can be.
pub spec fn Progression.is_cut_around(self, pieces: [Progression], numbers: [Int]) -> Bool {
  are_all_apart(pieces)
    and every n: Integer {
      any_covers(pieces, n.value) == (@covers(n.value) and not is_among(n.value, numbers))
    }
    and every piece in pieces { @is_run(piece, numbers) }
}

// Whether a piece goes by the same step, and stops only at an end or at one of those numbers.
pub spec fn Progression.is_run(self, piece: Progression, numbers: [Int]) -> Bool {
  (piece.step == @step or piece.has_one_number())
    and (piece.start == @start or is_among(piece.start - @step, numbers))
    and (piece.last == @last or (piece.last is some(last) and is_among(last + @step, numbers)))
}

pub spec fn is_among(n: Int, numbers: [Int]) -> Bool {
  any number in numbers { number == n }
}

// Returns the largest Int that a key covers.
pub fn last_int(key: Progression) -> Int {
  claim key.covers(result) and (key.last == result or result + key.step > Int.max_value())
  claim every n: Int {
    if key.covers(n) and n != result { n + key.step <= result }
  }

  key.last else Int(Int.max_value() - (i128(Int.max_value()) - key.start) % key.step)
}

// How many steps lead from a key's start to its last number, or none if it has no end.
pub fn moves_of(key: Progression) -> i128? {
  claim (result is none) == (key.last is none)
  claim if result is some(moves) { moves >= 0 and key.last == key.start + key.step * moves }

  (i128(try key.last) - key.start) / key.step
}

// Returns the numbers that a key would go on to if it didn't end, or none if no Int is among them.
pub fn sequel(key: Progression) -> Progression? {
  Progression { start: try (try key.last).checked_add(key.step), step: key.step, last: none }
}

// Leaves out a key's numbers past `limit`, if that's an Int.
pub fn up_to(key: Progression, limit: i128) -> Progression {
  proved require key.start <= limit
  claim every n: i128 {
    if result.covers(n) { key.covers(n) } else { n > limit or not key.covers(n) }
  }

  end = Int.of(limit) else return key
  if key.ends_before(end) { key } else { spanning(key.start, key.step, end) }
}

// Whether all of its numbers leave the same remainder.
pub spec fn Progression.keeps_remainder(self, divisor: Int) -> Bool {
  divisor >= 1 and (@has_one_number() or @step % divisor == 0)
}

// Returns a *hull* of the keys, if there are any: a progression that has all of their numbers, and
// no more others than its step and its ends call for.
pub fn hull_of(keys: [Progression]) -> Progression? {
  claim (result is none) == keys.is_empty()
  claim every n: i128 {
    if any_covers(keys, n) { result is some(hull) and hull.covers(n) }
  }

  var hull = copy try keys.first()
  for at, key in keys {
    invariant every n: i128 {
      if any_covers(keys[..at], n) { hull.covers(n) }
    }

    hull = hull_of_two(hull, key)
  }

  hull
}

fn hull_of_two(a: Progression, b: Progression) -> Progression {
  claim every n: i128 {
    if a.covers(n) or b.covers(n) { result.covers(n) }
  }

  start = min(a.start, b.start)

  // Starts that are further apart than any step are still a multiple of 1 apart.
  distance = max(a.start, b.start).checked_sub(start) else 1
  step = max(distance.gcd(a.step_or_zero().gcd(b.step_or_zero())), 1)
  prove a.keeps_remainder(step) and b.keeps_remainder(step)
  prove is_term(start, step, a.start) and is_term(start, step, b.start)
  prove every n: i128 {
    if a.covers(n) or b.covers(n) { is_term(start, step, n) }
  } by {
    remainder_is_kept(if a.covers(n) { a } else { b }, step, n)
  }

  spanning(
    start,
    step,
    if a.last is some(one) and b.last is some(other) { max(one, other) } else { none },
  )
}

// Returns one progression for the numbers of both, if each goes by `step` and `later` carries on
// where `earlier` stops.
pub fn joined(earlier: Progression, later: Progression, step: Int) -> Progression? {
  require step >= 1
  claim if result is some(both) {
    are_apart(earlier, later)
      and every n: i128 { both.covers(n) == (earlier.covers(n) or later.covers(n)) }
  }

  if i128(try earlier.last) + step != later.start { return none }
  if not (earlier.goes_by(step) and later.goes_by(step)) { return none }
  spanning(earlier.start, step, later.last)
}

// Deals its numbers out in turn to interleaved parts, whose step is `parts` times its own. If it
// has fewer numbers than that, each gets a part to itself. It fails if a part's start or step
// wouldn't fit in an Int.
pub fn Progression.divide(self, parts: Int) -> List<Progression> fails Invalid | Overflow {
  spec wide_step = @step * parts
  spec last_start = @start + @step * (parts - 1)
  claim fails
    == (parts < 1
      or (wide_step > Int.max_value() and is_within(@start + wide_step, @last))
      or (last_start > Int.max_value() and @last is none))
  claim (fails Invalid.parts_not_positive) == (parts < 1)
  claim if fails and parts >= 1 { fails Overflow }
  claim if fails Overflow(overflow) {
    overflow.number > Int.max_value()
      and (overflow.number == wide_step or (overflow.number == last_start and @last is none))
  }

  claim if succeeds {
    result.size <= parts and every part, piece in result { @is_part(piece, part, parts) }
  }

  claim if succeeds {
    are_all_apart(result) and every n: Integer { any_covers(result, n.value) == @covers(n.value) }
  }

  claim terminates
  claim never panics

  if parts < 1 { fail Invalid.parts_not_positive }

  // Checking this first saves building a huge list only to fail at its end.
  proof product_grows(@step, parts - 1, Int.max_value(), Int.max_value())
  if @last is none { _ = narrowed(@start + i128(@step) * (parts - 1)) }

  var pieces = List<Progression>()
  while pieces.size < parts {
    // Each piece so far has exactly the numbers that are dealt to it.
    invariant pieces.size <= parts and every part, piece in pieces { @is_part(piece, part, parts) }
    invariant pieces.size == 0
      or wide_step <= Int.max_value()
      or not is_within(@start + wide_step, @last)

    if @ends_before(@start + i128(@step) * pieces.size) { break }
    pieces.push(@part(pieces.size, parts))
  }

  proof parts_cover_all(self, pieces, parts)
  pieces
}

pub spec fn Progression.is_part(self, piece: Progression, part: Int, parts: Int) -> Bool {
  every n: Integer { piece.covers(n.value) == @deals(n.value, part, parts) }
}

fn Progression.part(self, part: Int, parts: Int) -> Progression fails Overflow {
  proved require 0 <= part < parts, is_within(@start + @step * part, @last)
  proved require @start + @step * part <= Int.max_value()
  claim fails
    == (@step * parts > Int.max_value() and is_within(@start + @step * part + @step * parts, @last))
  claim if succeeds { @is_part(result, part, parts) }

  start = Int(@start + i128(@step) * part)
  step = i128(@step) * parts
  prove every n: Integer {
    @deals(n.value, part, parts) == (is_term(start, step, n.value) and is_within(n.value, @last))
  }

  // A part with one number has no use for the step, so it doesn't matter if that would overflow.
  if @ends_before(start + step) { return Progression.single(start) }
  spanning(start, narrowed(step), @last)
}

Progression is Shown {
  fn text(self) -> Text {
    last = @last else return "every {@step} from {@start}"
    if @is_single() { "only {@start}" } else { "every {@step} from {@start} to {last}" }
  }
}
