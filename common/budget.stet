// Where several methods give the same answer, and any may be far slower than the others, each is
// tried with a budget of work. That only affects the speed.

must only panic explicitly

// A unit is about one search of an index, or one run of Euclid's algorithm.
pub type Budget { left: Int }

pub data OutOfBudget {}

pub fn Budget.new(units: Int = Int.max_value()) -> Budget { Budget { left: units } }

pub fn Budget.spend(edit self, units: Int = 1) { @left = @left.saturating_sub(units) }

pub fn Budget.is_spent(self) -> Bool { @left < 0 }

pub fn Budget.check(self) fails OutOfBudget {
  if @is_spent() { fail OutOfBudget {} }
}

// With this growth, all of a method's earlier turns cost at most a third as much as its last.
const turn_growth = 4

// How much work a method may do before it gives way to another. If none finishes, each starts again
// with a longer turn, so the total stays in proportion to what the quickest method needs.
pub data Turn { units: Int }

pub fn Turn.budget(self) -> Budget { Budget(@units) }

pub fn Turn.lengthen(edit self) { @units = @units.saturating_mul(turn_growth) }

// Gives the methods a turn each, in order, until one answers. Returns none if they all run out.
pub fn Turn.first_answer<Method, Answer>(
  self,
  methods: [Method],
  run: fn(Method, edit Budget) -> Answer fails OutOfBudget,
) -> Answer? {
  for method in methods {
    var work = @budget()
    answer = run(method, edit work) catch OutOfBudget {} { continue }
    return some(answer)
  }

  none
}
