// A slow, plain reading of the spec for the tests to compare with. It finds everything by counting,
// and only uses the package to make a key or to read its fields.

import repeating { Progression }

// The steps' least common multiple is 840, and no end is past 80. So anything that ever happens
// among small keys has happened by the horizon.
pub const horizon = 1000

pub type Small = Int where -20 <= it <= 40
pub type SmallStep = Int where 1 <= it <= 8
pub type Length = Int where 0 <= it <= 40

pub data Plain { start: Small, step: SmallStep, length: Length? }

pub fn Plain.end(self) -> Int? { @length.map(length => @start + length) }

pub fn Plain.key(self) -> Progression { Progression(@start, @step, @end()) }

pub fn Plain.numbers(self) -> List<Int> { counted(@start, @step, @end()) }

// The numbers that a key's public fields describe.
pub fn numbers_of(key: Progression) -> List<Int> { counted(key.start, key.step, key.last) }

pub fn counted(start: Int, step: Int, end: Int?) -> List<Int> {
  var numbers = List<Int>(), number = start
  while number <= min(end else horizon, horizon) {
    numbers.push(number)
    number += step
  }

  numbers
}
