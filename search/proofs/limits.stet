// Which goals are within a sweep's limits, and why its deadlines cut off no way to one that is.

part of limits

// Whether these are small enough for the sweep's arithmetic.
pub spec fn Limits.are_sane(self) -> Bool {
  0 <= @avoidable_strays <= 4 * Size.largest() and 0 <= @avoidable_faults <= 4 * Size.largest()
}

pub spec fn Limits.allow<Item, Step>(self, inquiry: Inquiry<Item, Step>, goal: Goal) -> Bool {
  avoidable = goal.strays - inquiry.foreign.count(goal.items_read)
  goal.strays <= @strays
    and goal.lost() <= @lost
    and avoidable <= @avoidable_strays
    and avoidable + goal.lost() <= @avoidable_faults
}

// Whether the deadlines, if there are any, are this puzzle's.
pub spec fn Limits.are_of<Item, Step>(
  self,
  puzzle: Puzzle<Item, Step>,
  matches: pure fn(Item, Step) -> Bool,
) -> Bool {
  if @deadlines is some(deadlines) {
    deadlines.are_of(puzzle.items, puzzle.scripts, matches, puzzle.signed)
  }
}

// Whether a goal meets the deadlines, if there are any. One that has lost fewer than no steps is
// let through, since no reading can meet it.
pub spec fn is_on_time(limits: Limits, goal: Goal) -> Bool {
  opaque

  if limits.deadlines is some(deadlines) {
    goal.lost() < 0
      or (goal.lost() == 0 and deadlines.have_time_for(goal.steps_done, goal.items_read))
  }
}

pub proof fn cover_is_on_time<Item, Step>(
  puzzle: Puzzle<Item, Step>,
  matches: pure fn(Item, Step) -> Bool,
  limits: Limits,
  a: Goal,
  goal: Goal,
) {
  require limits.are_of(puzzle, matches), a.covers(goal), is_on_time(limits, goal)
  claim is_on_time(limits, a)

  cover_saves_faults(a, goal)
  if limits.deadlines is some(deadlines) and a.lost() == 0 {
    lead_has_time(deadlines, puzzle, matches, a.steps_done, goal.steps_done, goal.items_read)
  }
}

pub proof fn way_back_is_on_time<Item, Step>(
  puzzle: Puzzle<Item, Step>,
  matches: pure fn(Item, Step) -> Bool,
  limits: Limits,
  goal: Goal,
  last: StepId?,
) {
  require limits.are_of(puzzle, matches),
    is_on_time(limits, goal),
    is_way_back(puzzle, matches, goal, last)
  claim is_on_time(limits, goal.before(last))

  if limits.deadlines is some(deadlines) and last is some(id) and goal.before(last).lost() == 0 {
    step_back_has_time(deadlines, puzzle, matches, id.source, id.step, goal.items_read - 1)
  }
}
