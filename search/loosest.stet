// Prunes the goals of the walk back in ties.stet, so that it follows only one choice of the copies
// in a repeated block.

import ./budget { Budget }
import ./position { Position }
import ./proofs/goal { behind_covers }

// Leaves out each goal that covers another, since whatever covers it covers that one too.
internal fn loosest_of(take goals: List<Position>, edit budget: Budget) -> List<Position> {
  spec sources = if (old goals).first() is some(first) { first.steps_done.size } else { 0 }
  proved require every goal in goals { goal.is_level_with(goals[0]) }
  claim if succeeds { stand_for(result, old goals) }
  claim Position.covers.calls.size * sources <= budget.spent_since(old budget)
  claim if (old goals).is_empty() { Position.covers.calls.size == 0 }

  goals.sort_by(goal => -goal.faults())
  spec sorted = goals
  var kept = List<Position>()
  for index, goal in take goals {
    invariant Position.covers.calls.size * sources <= budget.spent_since(old budget)
    invariant stand_for(kept, sorted[..index])

    proof behind_covers(goal.goal(), goal.goal())
    if not covers_one_of(goal, kept, edit budget) { kept.push(goal) }
  }

  kept
}

// A goal can only cover those with more faults, and they come first.
fn covers_one_of(goal: Position, others: [Position], edit budget: Budget) -> Bool {
  proved require every other in others { goal.is_level_with(other) }
  claim if succeeds and result {
    any other in others { goal.goal().covers(other.goal()) }
  }

  claim Position.covers.calls.size * goal.steps_done.size <= budget.spent_since(old budget)

  for other in others {
    if other.faults() <= goal.faults() { break }
    budget.spend(goal.steps_done.size)
    if goal.covers(other) { return true }
  }

  false
}

// Whether each goal is kept, or covers one that is.
pub spec fn stand_for(kept: [Position], goals: [Position]) -> Bool {
  (every goal in kept { goals.has(goal) }) and every goal in goals {
    any looser in kept { goal.goal().covers(looser.goal()) }
  }
}
