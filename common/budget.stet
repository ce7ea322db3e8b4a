// Where two methods give the same answer, and either may be far slower than the other, each is
// tried with a budget of work. That only affects the speed.

must only panic explicitly

// A unit is about one search of an index, or one run of Euclid's algorithm.
pub type Budget { left: Int }

pub data OutOfBudget {}

pub fn Budget.new(units: Int = Int.max_value()) -> Budget { Budget { left: units } }

pub fn Budget.spend(edit self, units: Int = 1) { @left = @left.saturating_sub(units) }

pub fn Budget.is_spent(self) -> Bool { @left < 0 }

pub fn Budget.check(self) fails OutOfBudget {
  if @is_spent() { fail OutOfBudget {} }
}
