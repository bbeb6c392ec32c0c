// Writes a case in a few letters. Each letter of a log or a script is an item or a step, and a
// reading has a source's digit or a dash for each item. An item's candidates are in brackets if it
// has several. A signature is an item's index and the source that signed it.

import untangle { Fates, Outcome, Owner, Reading, StepId }

pub fn untangled(
  log: Str,
  scripts: [Str],
  max_strays: Size = 0,
  budget: Size = untangle.default_budget,
  signed: [(Int, Int)] = [],
) -> Text {
  summary(
    untangle.attribute(
      log.char_list(),
      scripts.map(script => script.char_list()),
      (item, step) => item == step,
      max_strays,
      budget,
      Map.of_pairs(copy signed),
    )
  )
}

fn summary(outcome: Outcome) -> Text {
  match outcome {
    :complete(found) => "complete {found.candidates.map(choice).join("")}"
    :mismatch(item, before) =>
      "mismatch at {item} after {digits(before.owners)} {before.steps_done}"
    :ended_early(partial) => "ended early after {digits(partial.owners)} {partial.steps_done}"
    :unsettled(owners) => "unsettled {digits(owners)}"
    :out_of_budget => "out of budget"
  }
}

// A complete finding has the candidates, and then each script's fates. A fate is s for seen, l for
// lost or n for not reached.
pub fn reconstructed(
  log: Str,
  scripts: [Str],
  max_strays: Size = 0,
  max_lost: Size = 0,
  may_be_unfinished: Bool = false,
  budget: Size = untangle.default_budget,
  signed: [(Int, Int)] = [],
) -> Text {
  finding = untangle.reconstruct(
    log.char_list(),
    scripts.map(script => script.char_list()),
    (item, step) => item == step,
    max_strays,
    budget,
    max_lost,
    may_be_unfinished,
    Map.of_pairs(copy signed),
  )

  match finding {
    :complete(found) => {
      fates = found.fates.map(script => script.map(initials).join("")).join(" ")
      "complete {found.candidates.map(choice).join("")} {fates}"
    }
    :mismatch(item, before) => "mismatch at {item} after {outline(before)}"
    :ended_early(partial) => "ended early after {outline(partial)}"
    :unsettled(reading) => "unsettled {outline(reading)}"
    :out_of_budget => "out of budget"
  }
}

fn outline(reading: Reading) -> Text {
  "{digits(reading.owners)} {reading.steps_done} lost [{step_names(reading.lost)}]"
}

// A step's name is its source, a dot and its index.
pub fn step_names(steps: [StepId]) -> Text { steps.map(id => "{id.source}.{id.step}").join(" ") }

fn initials(fates: Fates) -> Text {
  letters = untangle.Fate.all.filter(fate => fates.has(fate)).map(fate => fate.name[..1]).join("")
  if letters.size == 1 { letters } else { "[{letters}]" }
}

fn choice(candidates: List<Owner>) -> Text {
  if candidates.size == 1 { digits(candidates) } else { "[{digits(candidates)}]" }
}

fn digits(owners: [Owner]) -> Text {
  owners.map(owner => if owner is :source(source) { "{source}" } else { "-" }).join("")
}
