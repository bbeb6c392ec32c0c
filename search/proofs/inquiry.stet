// The rules of damage_rules.stet, as they apply to an inquiry.

part of inquiry

pub spec fn Inquiry.choices(self) -> Choices {
  Choices {
    max_strays: @puzzle.max_strays,
    max_lost: @max_lost,
    may_be_unfinished: @may_be_unfinished,
  }
}

// Whether what has been worked out about the list and the scripts is true of them.
pub spec fn Inquiry.is_sound(self, matches: pure fn(Item, Step) -> Bool) -> Bool {
  @puzzle.is_sound() and @foreign.are_of(@puzzle.items, @puzzle.scripts, matches, @puzzle.signed)
}

pub spec fn Inquiry.has_reading(
  self,
  matches: pure fn(Item, Step) -> Bool,
  reading: [StepId?],
) -> Bool {
  is_reading_with(@puzzle.items, @puzzle.scripts, matches, @choices(), reading, @puzzle.signed)
}

pub spec fn Inquiry.has_complete(
  self,
  matches: pure fn(Item, Step) -> Bool,
  reading: [StepId?],
) -> Bool {
  is_complete_with(@puzzle.items, @puzzle.scripts, matches, @choices(), reading, @puzzle.signed)
}

pub spec fn Inquiry.has_valid(
  self,
  matches: pure fn(Item, Step) -> Bool,
  reading: [StepId?],
) -> Bool {
  is_valid_with(@puzzle.items, @puzzle.scripts, matches, @choices(), reading, @puzzle.signed)
}

pub spec fn Inquiry.has_best(
  self,
  matches: pure fn(Item, Step) -> Bool,
  reading: [StepId?],
) -> Bool {
  is_best_partial_with(@puzzle.items, @puzzle.scripts, matches, @choices(), reading, @puzzle.signed)
}

pub spec fn Inquiry.allows(self, matches: pure fn(Item, Step) -> Bool, fact: Fact) -> Bool {
  is_possible_with(@puzzle.items, @puzzle.scripts, matches, @choices(), fact, @puzzle.signed)
}

pub spec fn Inquiry.bears_out(
  self,
  matches: pure fn(Item, Step) -> Bool,
  finding: Finding,
) -> Bool {
  is_true_finding_with(@puzzle.items, @puzzle.scripts, matches, @choices(), finding, @puzzle.signed)
}
