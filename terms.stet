// The names by which callers' claims know the terms in answer_rules.stet, which says what each one
// means. A function can't be given an alias as a type can, so these pass the call on.

part of untangle

pub spec fn readings_are_valid_with<Item, Step>(
  items: [Item],
  scripts: [List<Step>],
  matches: pure fn(Item, Step) -> Bool,
  max_strays: Size,
  outcome: Outcome,
  signed: Signatures,
) -> Bool {
  answer_rules.readings_are_valid_with(items, scripts, matches, max_strays, outcome, signed)
}

pub spec fn are_all_possible_with<Item, Step>(
  items: [Item],
  scripts: [List<Step>],
  matches: pure fn(Item, Step) -> Bool,
  max_strays: Size,
  candidates: [List<Owner>],
  signed: Signatures,
) -> Bool {
  answer_rules.are_all_possible_with(items, scripts, matches, max_strays, candidates, signed)
}

pub spec fn allows_for<Item, Step>(
  outcome: Outcome,
  items: [Item],
  scripts: [List<Step>],
  other: [Owner],
) -> Bool {
  answer_rules.allows_for(outcome, items, scripts, other)
}

pub spec fn is_true_finding_with<Item, Step>(
  items: [Item],
  scripts: [List<Step>],
  matches: pure fn(Item, Step) -> Bool,
  choices: Choices,
  finding: Finding,
  signed: Signatures,
) -> Bool {
  answer_rules.is_true_finding_with(items, scripts, matches, choices, finding, signed)
}

pub spec fn is_spelled_out<Step>(
  scripts: [List<Step>],
  must_finish: Bool,
  reading: Reading,
) -> Bool {
  answer_rules.is_spelled_out(scripts, must_finish, reading)
}

pub spec fn are_steps_in_order(steps: [StepId]) -> Bool { answer_rules.are_steps_in_order(steps) }

pub spec fn lists_what_is_possible_with<Item, Step>(
  items: [Item],
  scripts: [List<Step>],
  matches: pure fn(Item, Step) -> Bool,
  choices: Choices,
  found: Reconstruction,
  signed: Signatures,
) -> Bool {
  answer_rules.lists_what_is_possible_with(items, scripts, matches, choices, found, signed)
}

pub spec fn lists(candidates: [List<Owner>], fates: [List<Fates>], fact: Fact) -> Bool {
  answer_rules.lists(candidates, fates, fact)
}

pub spec fn is_only(fates: Fates, fate: Fate) -> Bool { answer_rules.is_only(fates, fate) }

pub spec fn is_lost(fates: [List<Fates>], id: StepId, is_certain: Bool) -> Bool {
  answer_rules.is_lost(fates, id, is_certain)
}

// The same terms, for the claims of callers who pass no signatures.

pub spec fn readings_are_valid<Item, Step>(
  items: [Item],
  scripts: [List<Step>],
  matches: pure fn(Item, Step) -> Bool,
  max_strays: Size,
  outcome: Outcome,
) -> Bool {
  readings_are_valid_with(items, scripts, matches, max_strays, outcome, unsigned)
}

pub spec fn are_all_possible<Item, Step>(
  items: [Item],
  scripts: [List<Step>],
  matches: pure fn(Item, Step) -> Bool,
  max_strays: Size,
  candidates: [List<Owner>],
) -> Bool {
  are_all_possible_with(items, scripts, matches, max_strays, candidates, unsigned)
}

pub spec fn is_true_finding<Item, Step>(
  items: [Item],
  scripts: [List<Step>],
  matches: pure fn(Item, Step) -> Bool,
  choices: Choices,
  finding: Finding,
) -> Bool {
  is_true_finding_with(items, scripts, matches, choices, finding, unsigned)
}

pub spec fn lists_what_is_possible<Item, Step>(
  items: [Item],
  scripts: [List<Step>],
  matches: pure fn(Item, Step) -> Bool,
  choices: Choices,
  found: Reconstruction,
) -> Bool {
  lists_what_is_possible_with(items, scripts, matches, choices, found, unsigned)
}
