// The work that a search may still do. A unit is about one call of the matching function, or a
// word or two of memory, so the same budget bounds both time and space.

// The words of memory that a search keeps for a move, besides one for each script.
pub const move_overhead = 16

pub type Budget { pub readonly left: Size }

pub data OutOfBudget {}

pub fn Budget.new(units: Size) -> Budget { Budget { left: units } }

pub spec fn Budget.spent_since(self, earlier: Budget) -> Int { earlier.left - @left }

// Call this before the work that it pays for.
pub fn Budget.spend(edit self, units: Size) fails OutOfBudget {
  claim if succeeds { @left == old @left - units } else { @left == old @left < units }

  if units > @left { fail OutOfBudget {} }
  @left -= units
}
