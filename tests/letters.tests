// Writes a case in a few letters. Each letter of a log or a script is an item or a step, and a
// reading has a source's digit or a dash for each item. An item's candidates are in brackets if it
// has several.

import untangle { Outcome, Owner }

pub fn untangled(
  log: Str,
  scripts: [Str],
  max_strays: Size = 0,
  budget: Size = untangle.default_budget,
) -> Text {
  steps = scripts.map(script => script.char_list())
  summary(
    untangle.attribute(log.char_list(), steps, (item, step) => item == step, max_strays, budget)
  )
}

fn summary(outcome: Outcome) -> Text {
  match outcome {
    :complete(found) => "complete {found.candidates.map(choice).join("")}"
    :mismatch(item, before) =>
      "mismatch at {item} after {digits(before.owners)} {before.steps_done}"
    :ended_early(partial) => "ended early after {digits(partial.owners)} {partial.steps_done}"
    :unsettled(owners) => "unsettled {digits(owners)}"
    :out_of_budget => "out of budget"
  }
}

fn choice(candidates: List<Owner>) -> Text {
  if candidates.size == 1 { digits(candidates) } else { "[{digits(candidates)}]" }
}

fn digits(owners: [Owner]) -> Text {
  owners.map(owner => if owner is :source(source) { "{source}" } else { "-" }).join("")
}
