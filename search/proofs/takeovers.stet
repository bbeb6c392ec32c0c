// The terms that the claims about takeovers use. ties.stet's proofs show that they miss nothing.

part of takeovers

// Whether a source is at a step or past it, in a goal or in some node that covers it.
spec fn is_within_reach(goal: Goal, layer: [Node], source: Int, step: Int) -> Bool {
  0 <= source < goal.steps_done.size
    and (step <= goal.steps_done[source] or any node in layer {
      node.position.goal().covers(goal)
        and source < node.position.steps_done.size
        and step <= node.position.steps_done[source]
    })
}

spec fn are_furthest(furthest: [Size], goal: Goal, layer: [Node]) -> Bool {
  furthest.size == goal.steps_done.size and every source, most in furthest {
    every step: Size { is_within_reach(goal, layer, source, step) == (step <= most) }
  }
}

// Whether the item after a goal could have a step that the goal leaves to later items.
pub spec fn can_take_over<Item, Step>(
  puzzle: Puzzle<Item, Step>,
  matches: pure fn(Item, Step) -> Bool,
  layer: [Node],
  goal: Goal,
  id: StepId,
) -> Bool {
  explains(puzzle, matches, goal.items_read, id)
    and is_within_reach(goal, layer, id.source, id.step)
    and goal.steps_done[id.source] <= id.step
    and puzzle.twins.are_ahead(goal.steps_done, id.source, id.step)
}

// Whether a fact follows from an item's having a step.
pub spec fn is_match_fact<Item, Step>(
  puzzle: Puzzle<Item, Step>,
  fact: Fact,
  item: Int,
  id: StepId,
) -> Bool {
  is_owner_fact(puzzle, fact, item, id)
    or is_fate_fact(puzzle, fact, id.source, id.step, id.step + 1, :seen)
}

// Whether a fact follows from taking over a step that comes before this step of this source.
spec fn is_takeover<Item, Step>(
  puzzle: Puzzle<Item, Step>,
  matches: pure fn(Item, Step) -> Bool,
  layer: [Node],
  goal: Goal,
  source: Int,
  step: Int,
  fact: Fact,
) -> Bool {
  any id: StepId {
    (id.source < source or (id.source == source and id.step < step))
      and can_take_over(puzzle, matches, layer, goal, id)
      and is_match_fact(puzzle, fact, goal.items_read, id)
  }
}

pub spec fn is_any_takeover<Item, Step>(
  puzzle: Puzzle<Item, Step>,
  matches: pure fn(Item, Step) -> Bool,
  layer: [Node],
  goal: Goal,
  fact: Fact,
) -> Bool {
  opaque

  is_takeover(puzzle, matches, layer, goal, puzzle.scripts.size, 0, fact)
}
