// Finds all that the valid readings say, by walking back from where they end.
//
// Going back, a position is a *goal*. The items before it have to be read with at most its strays,
// and without getting past its steps_done. A sweep can tell whether that's possible, so the walk
// never leaves the valid readings.

import ../../damage_rules { StepId }
import ../budget { Budget }
import ../work { try_step }
import ./inquiry { Inquiry }
import ./position { Position, move_overhead }
import ./sweep { Node, Sweep }
import ./tally { Tally }

internal fn tally_readings<Item, Step>(
  inquiry: Inquiry<Item, Step>,
  matches: pure fn(Item, Step) -> Bool,
  sweep: Sweep,
  ends: [Position],
  edit budget: Budget,
) -> Tally {
  puzzle = inquiry.puzzle
  var tally = Tally.new(puzzle, edit budget)
  for end in ends {
    for source, done in end.steps_done {
      tally.add_fate(puzzle, source, done, puzzle.scripts[source].size, :not_reached, edit budget)
    }
  }

  var goals = Set.of(ends)
  for item in reverse 0..puzzle.items.size {
    var earlier = Set<Position>()
    for goal in goals {
      go_back(inquiry, matches, sweep.layer(item), goal, edit earlier, edit tally, edit budget)
    }

    goals = earlier
  }

  // No items are left for the steps that these goals still have room for.
  for goal in goals {
    for source, done in goal.steps_done {
      tally.add_fate(puzzle, source, 0, done, :lost, edit budget)
    }
  }

  tally
}

// Tallies each way to account for the last item before a goal, and adds the goal that it leaves.
// The layer has read one item fewer than the goal.
fn go_back<Item, Step>(
  inquiry: Inquiry<Item, Step>,
  matches: pure fn(Item, Step) -> Bool,
  layer: [Node],
  goal: Position,
  edit earlier: Set<Position>,
  edit tally: Tally,
  edit budget: Budget,
) {
  puzzle = inquiry.puzzle
  for matched in last_moves(inquiry, matches, layer, goal, edit budget) {
    budget.spend(puzzle.scripts.size + move_overhead)
    before = goal.before(matched)
    if not can_be_met(before, layer, edit budget) { continue }

    tally.add_owner(puzzle, before.items_read, matched)
    if matched is some(StepId { source, step }) {
      tally.add_fate(puzzle, source, step, step + 1, :seen, edit budget)
      tally.add_fate(puzzle, source, step + 1, goal.steps_done[source], :lost, edit budget)
    }

    earlier.put(before)
  }
}

// The ways to account for the last item before a goal that leave enough faults for the layer.
fn last_moves<Item, Step>(
  inquiry: Inquiry<Item, Step>,
  matches: pure fn(Item, Step) -> Bool,
  layer: [Node],
  goal: Position,
  edit budget: Budget,
) -> List<StepId?> {
  budget.spend(inquiry.puzzle.scripts.size + layer.size)
  item = inquiry.puzzle.items[goal.items_read - 1]
  var moves = List<StepId?>(), may_lose = -1
  for node in layer { may_lose = max(may_lose, goal.lost - node.position.lost) }

  // Of several twins, the one that's nearest to a step leaves the others the most room.
  floors = inquiry.puzzle.twins.floors(goal.steps_done)
  for source, script in inquiry.puzzle.scripts {
    done = goal.steps_done[source]
    for step in max(floors[source], done - 1 - may_lose)..done {
      budget.spend(1)
      if try_step(matches, item, script[step]) { moves.push(StepId { source, step }) }
    }
  }

  if layer.any(node => node.position.strays < goal.strays) { moves.push(none) }
  moves
}

fn can_be_met(goal: Position, layer: [Node], edit budget: Budget) -> Bool {
  for node in layer {
    budget.spend(goal.steps_done.size)
    if node.position.covers(goal) { return true }
  }

  false
}
