// The rules of damage_rules.stet, as they apply to an inquiry.

part of inquiry

pub spec fn Inquiry.choices(self) -> Choices {
  Choices {
    max_strays: @puzzle.max_strays,
    max_lost: @max_lost,
    may_be_unfinished: @may_be_unfinished,
  }
}

// Whether what has been worked out about the list and the scripts is true of them.
pub spec fn Inquiry.is_sound(self, matches: pure fn(Item, Step) -> Bool) -> Bool {
  @puzzle.is_sound()
    and @foreign.are_of(@puzzle.items, @puzzle.scripts, matches, @puzzle.signed)
    and if @deadlines is some(deadlines) {
      @max_lost == 0
        and not @may_be_unfinished
        and deadlines.are_of(@puzzle.items, @puzzle.scripts, matches, @puzzle.signed)
    }
}

// Whether a goal meets the deadlines, if there are any. One that has lost fewer than no steps is
// let through, since no reading can meet it.
pub spec fn Inquiry.is_on_time(self, goal: Goal) -> Bool {
  opaque

  if @deadlines is some(deadlines) {
    goal.lost() < 0
      or (goal.lost() == 0 and deadlines.have_time_for(goal.steps_done, goal.items_read))
  }
}

pub spec fn Inquiry.has_reading(
  self,
  matches: pure fn(Item, Step) -> Bool,
  reading: [StepId?],
) -> Bool {
  is_reading_with(@puzzle.items, @puzzle.scripts, matches, @choices(), reading, @puzzle.signed)
}

pub spec fn Inquiry.has_complete(
  self,
  matches: pure fn(Item, Step) -> Bool,
  reading: [StepId?],
) -> Bool {
  is_complete_with(@puzzle.items, @puzzle.scripts, matches, @choices(), reading, @puzzle.signed)
}

pub spec fn Inquiry.has_valid(
  self,
  matches: pure fn(Item, Step) -> Bool,
  reading: [StepId?],
) -> Bool {
  is_valid_with(@puzzle.items, @puzzle.scripts, matches, @choices(), reading, @puzzle.signed)
}

pub spec fn Inquiry.has_best(
  self,
  matches: pure fn(Item, Step) -> Bool,
  reading: [StepId?],
) -> Bool {
  is_best_partial_with(@puzzle.items, @puzzle.scripts, matches, @choices(), reading, @puzzle.signed)
}

pub spec fn Inquiry.allows(self, matches: pure fn(Item, Step) -> Bool, fact: Fact) -> Bool {
  is_possible_with(@puzzle.items, @puzzle.scripts, matches, @choices(), fact, @puzzle.signed)
}

pub spec fn Inquiry.bears_out(
  self,
  matches: pure fn(Item, Step) -> Bool,
  finding: Finding,
) -> Bool {
  is_true_finding_with(@puzzle.items, @puzzle.scripts, matches, @choices(), finding, @puzzle.signed)
}

pub proof fn cover_is_on_time<Item, Step>(
  inquiry: Inquiry<Item, Step>,
  matches: pure fn(Item, Step) -> Bool,
  a: Goal,
  goal: Goal,
) {
  require inquiry.is_sound(matches), a.covers(goal), inquiry.is_on_time(goal)
  claim inquiry.is_on_time(a)

  cover_saves_faults(a, goal)
  if inquiry.deadlines is some(deadlines) and a.lost() == 0 {
    lead_has_time(
      deadlines, inquiry.puzzle, matches, a.steps_done, goal.steps_done, goal.items_read,
    )
  }
}

pub proof fn way_back_is_on_time<Item, Step>(
  inquiry: Inquiry<Item, Step>,
  matches: pure fn(Item, Step) -> Bool,
  goal: Goal,
  last: StepId?,
) {
  require inquiry.is_sound(matches),
    inquiry.is_on_time(goal),
    is_way_back(inquiry.puzzle, matches, goal, last)
  claim inquiry.is_on_time(goal.before(last))

  if inquiry.deadlines is some(deadlines) and last is some(id) and goal.before(last).lost() == 0 {
    step_back_has_time(deadlines, inquiry.puzzle, matches, id.source, id.step, goal.items_read - 1)
  }
}
