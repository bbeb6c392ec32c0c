// Writes a case in a few letters. Each letter of a log or a script is an item or a step, and a
// reading has a source's digit or a dash for each item.

import untangle { Outcome, Owner }

pub fn untangled(log: Str, scripts: [Str], max_strays: Size = 0) -> Text {
  steps = scripts.map(script => script.char_list())
  summary(untangle.attribute(log.char_list(), steps, (item, step) => item == step, max_strays))
}

fn summary(outcome: Outcome) -> Text {
  match outcome {
    :complete(owners) => "complete {digits(owners)}"
    :mismatch(item, before) =>
      "mismatch at {item} after {digits(before.owners)} {before.steps_done}"
    :ended_early(partial) => "ended early after {digits(partial.owners)} {partial.steps_done}"
  }
}

fn digits(owners: [Owner]) -> Text {
  owners.map(owner => if owner is :source(source) { "{source}" } else { "-" }).join("")
}
