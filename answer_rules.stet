// What the package's claims mean by a true answer, in terms of the readings that rules.stet and
// damage_rules.stet define. It shares nothing with the search but its types.

import ./damage_rules {
  Choices, Fact, Fate, StepId, fate_of, got_through, is_best_partial_with, is_valid_with, owner_of,
}
import ./rules {
  Owner, Signatures, are_in_order, is_complete, is_no_worse, is_possible_with, is_reading_with,
  steps_done,
}
import ./untangle { Attribution, Fates, Finding, Outcome, Reading, Reconstruction }

// Whether the reading that an outcome holds is what the outcome says it is.
pub spec fn readings_are_valid_with<Item, Step>(
  items: [Item],
  scripts: [List<Step>],
  matches: pure fn(Item, Step) -> Bool,
  max_strays: Size,
  outcome: Outcome,
  signed: Signatures,
) -> Bool {
  match outcome {
    :complete(Attribution { owners, .. }) | :unsettled(owners) => {
      is_reading_with(items, scripts, matches, max_strays, owners, signed)
        and is_complete(items, scripts, owners)
    }
    :mismatch(_, partial) | :ended_early(partial) => {
      is_reading_with(items, scripts, matches, max_strays, partial.owners, signed)
        and partial.steps_done == steps_done(partial.owners, scripts.size)
        and partial.owners.size == if outcome is :mismatch(item, _) { item } else { items.size }
    }
    :out_of_budget => true
  }
}

// Whether each item's candidates are different owners that it has in some complete reading.
pub spec fn are_all_possible_with<Item, Step>(
  items: [Item],
  scripts: [List<Step>],
  matches: pure fn(Item, Step) -> Bool,
  max_strays: Size,
  candidates: [List<Owner>],
  signed: Signatures,
) -> Bool {
  every item, owners in candidates {
    are_in_order(owners) and every owner in owners {
      is_possible_with(items, scripts, matches, max_strays, item, owner, signed)
    }
  }
}

// Whether an outcome is still true, given that there is this other reading.
pub spec fn allows_for<Item, Step>(
  outcome: Outcome,
  items: [Item],
  scripts: [List<Step>],
  other: [Owner],
) -> Bool {
  match outcome {
    :complete(found) => if is_complete(items, scripts, other) {
      found.candidates.size == items.size
        and every item, owner in other { found.candidates[item].has(owner) }
    }
    :mismatch(item, partial) =>
      other.size <= item < items.size and is_no_worse(partial.owners, other)
    :ended_early(partial) =>
      not is_complete(items, scripts, other) and is_no_worse(partial.owners, other)
    :unsettled(_) | :out_of_budget => true
  }
}

// Whether a finding is all that its case says it is.
pub spec fn is_true_finding_with<Item, Step>(
  items: [Item],
  scripts: [List<Step>],
  matches: pure fn(Item, Step) -> Bool,
  choices: Choices,
  finding: Finding,
  signed: Signatures,
) -> Bool {
  match finding {
    :complete(Reconstruction { reading, .. }) | :unsettled(reading) => {
      is_valid_with(items, scripts, matches, choices, reading.matched, signed)
        and is_spelled_out(scripts, not choices.may_be_unfinished, reading)
        and if finding is :complete(found) {
          lists_what_is_possible_with(items, scripts, matches, choices, found, signed)
        }
    }
    :mismatch(_, partial) | :ended_early(partial) => {
      is_best_partial_with(items, scripts, matches, choices, partial.matched, signed)
        and is_spelled_out(scripts, false, partial)
        and if finding is :mismatch(item, _) {
          partial.matched.size == item < items.size
        } else {
          partial.matched.size == items.size and every other: List<StepId?> {
            not damage_rules.is_complete_with(items, scripts, matches, choices, other, signed)
          }
        }
    }
    :out_of_budget => true
  }
}

// Whether a reading's other fields follow from the steps that its items matched.
pub spec fn is_spelled_out<Step>(
  scripts: [List<Step>],
  must_finish: Bool,
  reading: Reading,
) -> Bool {
  reading.owners == reading.matched.map(owner_of)
    and reading.steps_done.size == scripts.size
    and (every source, done in reading.steps_done {
      done == if must_finish { scripts[source].size } else { got_through(reading.matched, source) }
    })
    and are_steps_in_order(reading.lost)
    and every id: StepId {
      reading.lost.has(id)
        == (id.source < scripts.size
          and id.step < scripts[id.source].size
          and fate_of(reading.matched, must_finish, id.source, id.step) is :lost)
    }
}

// Whether these are in order of source and then step, and none comes twice.
pub spec fn are_steps_in_order(steps: [StepId]) -> Bool {
  every later, b in steps {
    every a in steps[..later] {
      a.source < b.source or (a.source == b.source and a.step < b.step)
    }
  }
}

// Whether each item has just the owners, and each step just the fates, that valid readings give it.
pub spec fn lists_what_is_possible_with<Item, Step>(
  items: [Item],
  scripts: [List<Step>],
  matches: pure fn(Item, Step) -> Bool,
  choices: Choices,
  found: Reconstruction,
  signed: Signatures,
) -> Bool {
  found.candidates.size == items.size
    and (every owners in found.candidates { are_in_order(owners) })
    and found.fates.size == scripts.size
    and (every source, fates in found.fates { fates.size == scripts[source].size })
    and every fact: Fact {
      lists(found.candidates, found.fates, fact)
        == damage_rules.is_possible_with(items, scripts, matches, choices, fact, signed)
    }
}

// Whether an answer's candidates and fates include a fact.
pub spec fn lists(candidates: [List<Owner>], fates: [List<Fates>], fact: Fact) -> Bool {
  match fact {
    :owner(item, owner) => item < candidates.size and candidates[item].has(owner)
    :fate(id, fate) => id.source < fates.size
      and id.step < fates[id.source].size
      and fates[id.source][id.step].has(fate)
  }
}

pub spec fn is_only(fates: Fates, fate: Fate) -> Bool {
  fates.seen == (fate is :seen)
    and fates.lost == (fate is :lost)
    and fates.not_reached == (fate is :not_reached)
}

// Whether a step may be lost, and either has no other fate or has one.
pub spec fn is_lost(fates: [List<Fates>], id: StepId, is_certain: Bool) -> Bool {
  id.source < fates.size
    and id.step < fates[id.source].size
    and fates[id.source][id.step].lost
    and is_only(fates[id.source][id.step], :lost) == is_certain
}
