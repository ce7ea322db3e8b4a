part of proved

// No other series has taken the numbers that a shift has just left.
proof fn way_back_is_clear(
  before: RepeatingMap<Int>,
  after: RepeatingMap<Int>,
  series: Series,
  amount: Int,
) {
  require after.has_shifted(before, series, amount)
  claim after.can_move(series, -amount)
  claim every n: i128 { not after.is_in_the_way(series, -amount, n) }

  prove every n: i128 { after.holds(series, n + amount) == before.holds(series, n) } by {
    a_shift_moves_every_number(before, after, series, amount, progression.Integer { value: n })
  }

  prove every n: i128 { not after.is_in_the_way(series, -amount, n) } by {
    prove every key: Progression {
      if (after.series_of_key(key) else series) != series and key.covers(n) {
        not before.holds(series, n)
      }
    } by {
      prove before.series_of_key(key) == after.series_of_key(key) and before.has_key(key)
    }
  }
}

// Each key comes back to its own place, with its value.
proof fn opposite_shifts_cancel(
  before: RepeatingMap<Int>,
  there: RepeatingMap<Int>,
  back: RepeatingMap<Int>,
  series: Series,
  amount: Int,
) {
  require there.has_shifted(before, series, amount), back.has_shifted(there, series, -amount)
  claim every other: Series { back.pattern_of(other) == before.pattern_of(other) }
  claim every key: Progression { back.agrees_on(before, key) }
  claim every n: i128 { back.holds(series, n) == before.holds(series, n) }

  prove every key: Progression {
    if before.series_of_key(key) == series { back.agrees_on(before, key) }
  } by {
    spec target = progression.moved(key, amount)
    prove key.moves_to(target, amount) and target.moves_to(key, -amount)
  }

  prove every key: Progression {
    if back.series_of_key(key) == series { before.series_of_key(key) == series }
  }
}
