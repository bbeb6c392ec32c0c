// A reading, in the form that a caller gets it.

import ../../damage_rules { StepId }
import ../../rules { Owner }
import ../budget { Budget }

// The words of memory that it takes to name a lost step. The items have been paid for already.
const lost_step_price = 2

// A reading of a list's first owners.size items.
pub data Reading {
  owners: List<Owner>,
  matched: List<StepId?>,  // For each item, the step that it matched, or none if it's a stray.
  lost: List<StepId>,      // In order of source and then step.
  steps_done: List<Size>,  // For each script, how many of its steps were seen or lost.
}

internal fn Reading.new(
  take matched: List<StepId?>,
  take steps_done: List<Size>,
  edit budget: Budget,
) -> Reading {
  seen = Set.of(matched)
  var lost = List<StepId>()
  for source, done in steps_done {
    for step in 0..done {
      id = StepId { source, step }
      if seen.has(id) { continue }
      budget.spend(lost_step_price)
      lost.push(id)
    }
  }

  Reading { owners: matched.map(owner_of), matched, lost, steps_done }
}

fn owner_of(matched: StepId?) -> Owner {
  if matched is some(id) { :source(id.source) } else { :stray }
}
