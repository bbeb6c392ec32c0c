// A reading, in the form that a caller gets it.

import ../answer_rules { are_steps_in_order }
import ../damage_rules { StepId, is_seen }
import ../rules { Owner }
import ./budget { Budget }

// The words of memory that it takes to name a lost step. The items have been paid for already.
const lost_step_price = 2

// A reading of a list's first owners.size items.
pub data Reading {
  owners: List<Owner>,
  matched: List<StepId?>,  // For each item, the step that it matched, or none if it's a stray.
  lost: List<StepId>,      // In order of source and then step.
  steps_done: List<Size>,  // For each script, how many of its steps were seen or lost.
}

internal fn Reading.new(
  take matched: List<StepId?>,
  take steps_done: List<Size>,
  edit budget: Budget,
) -> Reading {
  claim budget.left <= old budget.left
  claim if succeeds {
    result.matched == old matched
      and result.owners == result.matched.map(damage_rules.owner_of)
      and result.steps_done == old steps_done
      and are_lost_before(result.lost, result.matched, result.steps_done, result.steps_done.size, 0)
  }

  seen = Set.of(matched)
  var lost = List<StepId>()
  for source, done in steps_done {
    for step in 0..done {
      invariant are_lost_before(lost, matched, steps_done, source, step)

      id = StepId { source, step }
      if seen.has(id) { continue }
      budget.spend(lost_step_price)
      lost.push(id)
    }
  }

  Reading { owners: matched.map(owner_of), matched, lost, steps_done }
}

fn owner_of(matched: StepId?) -> Owner {
  if matched is some(id) { :source(id.source) } else { :stray }
}

// Whether these are the lost steps, in order, up to a step of a source.
pub spec fn are_lost_before(
  lost: [StepId],
  matched: [StepId?],
  steps_done: [Size],
  source: Int,
  step: Int,
) -> Bool {
  are_steps_in_order(lost) and every id: StepId {
    lost.has(id)
      == ((id.source < source or (id.source == source and id.step < step))
        and id.source < steps_done.size
        and id.step < steps_done[id.source]
        and not is_seen(matched, id.source, id.step))
  }
}
