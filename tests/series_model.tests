// Compares the calls on series with a table of who has each number.

import repeating { Clash, Collision, Invalid, Overflow, Progression, RepeatingMap, Series }
import ./fixtures { map_of }
import ./model { Plain, Small, SmallStep, horizon, numbers_of }

// Which of the series so far an action is for, whether or not it has ended.
type Pick = Int where 0 <= it <= 5
type Allowance = Int where -1 <= it <= 45

type Action =
  | insert(Plain)
  | insert_around(Plain, Allowance)
  | remove(Small)
  | cut(Small, SmallStep)
  | divide(Small, SmallStep)
  | set_all(Pick)
  | cancel(Pick)
  | restore(Pick, Small, SmallStep)
  | shift_to(Pick, Small)

data Cell { series: Series, value: Int }

type Both {
  map: RepeatingMap<Int> = RepeatingMap(),
  cells: Map<Int, Cell> = Map(),
  patterns: Map<Series, Plain> = Map(),
}

test "series agree with a table of every number's series and value" (actions: List<Action>) {
  var both = Both {}
  for value, action in actions { both.act(action, value) }
  for n in -30..=horizon {
    expect both.map.get(n) == both.cells.get(n)?.value
    expect both.map.series_of(n) == both.cells.get(n)?.series
  }

  for series, pattern in both.patterns { both.expect_agreement(series, pattern) }
}

// Cuts and restorations come in runs, so that gaps get long enough to be joined.
fn Both.act(edit self, action: Action, value: Int) {
  match action {
    :insert(plain) => if @map.first_collision(plain.key()) is none {
      @begin(@map.insert(plain.key(), value), plain, value)
    }
    :insert_around(plain, allowance) => @insert_around(plain, value, allowance)
    :remove(number) => if @map.owner(number) is some(key) {
      _ = @map.remove(key)
      for n in numbers_of(key) { @cells.swap_remove(n) }
    }
    :cut(first, count) => for n in first..first + count {
      @map.cut(n)
      @cells.swap_remove(n)
    }
    :divide(number, parts) => if @map.owner(number) is some(key) {
      // The horizon is only far enough for small steps that divide 840.
      if 120 % (key.step * parts) == 0 { @map.divide(key, parts) }
    }
    :set_all(pick) => if @picked(pick) is some(series) {
      expect (@map.set_all(series, value) is none) == @held(series).is_empty()
      for n in @held(series) { @cells[n] = Cell { series, value } }
    }
    :cancel(pick) => if @picked(pick) is some(series) {
      @expect_agreement(series, @patterns[series])
      keys = @map.keys_of(series)
      expect @map.cancel(series) == keys
      @cells.retain((_, cell) => cell.series != series)
    }
    :restore(pick, first, count) => if @picked(pick) is some(series) {
      for n in first..first + count { @restore(series, n, value) }
    }
    :shift_to(pick, start) => if @picked(pick) is some(series) { @shift_to(series, start) }
  }
}

fn Both.picked(self, pick: Pick) -> Series? {
  if @patterns.is_empty() { none } else { @patterns.key_at(pick % @patterns.size) }
}

fn Both.held(self, series: Series) -> List<Int> {
  @cells.filter((_, cell) => cell.series == series).keys().sorted()
}

fn Both.begin(edit self, series: Series, plain: Plain, value: Int) {
  expect @patterns.put(series, plain) is none
  for n in plain.numbers() {
    if not @cells.has(n) { @cells[n] = Cell { series, value } }
  }
}

fn Both.insert_around(edit self, plain: Plain, value: Int, allowance: Int) {
  pattern = plain.key()
  taken = plain.numbers().filter(n => @cells.has(n))

  // No end is past 110, even after shifts, so a later clash is between endless keys.
  is_forever = taken.any(n => n > 110)
  if allowance < 0 {
    expect @map.insert_around(pattern, value, allowance) fails Invalid.allowance_negative
  } else if is_forever or taken.size > allowance or taken == plain.numbers() {
    expect @map.insert_around(pattern, value, allowance) fails Collision { number, owner }
      and number == taken[0]
      and @map.owner(taken[0]) == owner
  } else {
    booking = @map.insert_around(pattern, value, allowance)
    expect booking.skipped.map(clash => clash.number) == taken
    expect booking.skipped.all(clash => @map.owner(clash.number) == clash.owner)
    var alone = map_of([pattern])
    for n in reverse taken { alone.cut(n) }
    expect @map.keys_of(booking.series) == alone.keys()
    @begin(booking.series, plain, value)
  }
}

fn Both.restore(edit self, series: Series, number: Int, value: Int) {
  if not @cells.any((_, cell) => cell.series == series) {
    expect @map.restore(series, number, value) is none
  } else if not @patterns[series].numbers().has(number) {
    expect @map.restore(series, number, value) fails Invalid.outside_pattern
  } else if @cells.has(number) {
    expect @map.restore(series, number, value) fails Collision { number: shared, owner }
      and shared == number
      and @map.owner(number) == owner
  } else {
    expect @map.restore(series, number, value) == Progression.single(number)
    @cells[number] = Cell { series, value }
  }
}

// Choosing the pattern's new start, and not the amount, keeps a run of shifts among small numbers.
fn Both.shift_to(edit self, series: Series, start: Small) {
  amount = start - @patterns[series].start
  if @held(series).is_empty() {
    expect @map.shift(series, amount) is none
    return
  }

  var arriving = Map<Int, Cell>()
  for n in start..=horizon {
    // Past the horizon, the table would repeat every 840 numbers.
    source = if n - amount > horizon { n - amount - 840 } else { n - amount }
    if @cells.get(source) is some(cell) and cell.series == series { arriving[n] = cell }
  }

  if arriving.keys().first_where(n => (@cells.get(n)?.series else series) != series)
      is some(taken) {
    expect @map.shift(series, amount) fails Collision { number, owner }
      and number == taken
      and @map.owner(taken) == owner
    return
  }

  keys = @map.keys_of(series) else panic("the series hasn't ended")
  expect @map.shift(series, amount)
    == keys.map(key => Progression(key.start + amount, key.step, key.last.map(n => n + amount)))

  var undone = Both { ..self }
  expect undone.map.shift(series, -amount) == keys
  undone.expect_agreement(series, @patterns[series])
  expect @held(series).all(n => undone.map.get(n) == @cells[n].value)

  @cells.retain((_, cell) => cell.series != series)
  for n, cell in arriving { @cells[n] = cell }
  @patterns[series].start = start
}

fn Both.expect_agreement(self, series: Series, pattern: Plain) {
  held = @held(series)
  if held.is_empty() {
    expect @map.pattern_of(series) is none and @map.keys_of(series) is none
    expect @map.exceptions(series) is none
    return
  }

  expect @map.pattern_of(series) == pattern.key()
  keys = @map.keys_of(series) else panic("the series hasn't ended")
  expect keys == @map.keys().filter(key => @cells.get(key.start)?.series == series)
  expect keys.flat_map(numbers_of).sorted() == held
  exceptions = @map.exceptions(series, end: horizon) else panic("the series hasn't ended")
  expect exceptions.list() == pattern.numbers().filter(n => @cells.get(n)?.series != series)
}
