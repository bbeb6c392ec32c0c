// For the tests of what a call costs.

// No two steps are alike. If the workers take turns, their log is 0, 1, 2 and so on.
pub fn distinct_steps(workers: Size, steps: Size) -> List<List<Int>> {
  List.filled_by(workers, worker => List.filled_by(steps, step => step * workers + worker))
}

// The least budget that settles a case, to within a tenth, or the limit if that's less.
pub fn budget_needed(limit: Size, is_settled_by: fn(Size) -> Bool) -> Size {
  var budget: Size = 10
  while budget < limit and not is_settled_by(budget) { budget += budget / 10 }
  min(budget, limit)
}

// A test can list a port's calls, which a pure closure couldn't count for itself.
pub port Matcher {
  matches(item: Int, step: Int) pure -> Bool
}

pub data SameOrZero {}

pub SameOrZero is Matcher {
  fn matches(self, item: Int, step: Int) -> Bool { item == step or item == 0 }
}
