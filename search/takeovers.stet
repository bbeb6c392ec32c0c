// If a line is written twice, either copy can have its step. The walk back in ties.stet only
// follows the goals in which the later copy has it. This finds what the earlier copy could *take
// over*.

part proofs/takeovers

import ../damage_rules { Fact, StepId }
import ./budget { Budget }
import ./position { Position }
import ./proofs/goal { Goal }
import ./proofs/readings { explains }
import ./puzzle { Puzzle }
import ./sweep { Node }
import ./tally { Tally, is_fate_fact, is_owner_fact }
import ./work { all_work_done, try_step }

// The item after a goal is a stray. This tallies each step that it could take over from a later
// item, which would then be the stray.
internal fn add_takeovers<Item, Step>(
  edit tally: Tally,
  puzzle: Puzzle<Item, Step>,
  matches: pure fn(Item, Step) -> Bool,
  layer: [Node],
  goal: Position,
  edit budget: Budget,
) {
  proved require tally.fits(puzzle) and goal.is_inside(puzzle.scripts)
  proved require goal.items_read < puzzle.items.size
  proved require every node in layer { node.position.is_level_with(goal) }
  claim if succeeds {
    tally.fits(puzzle) and every fact: Fact {
      tally.has(puzzle, fact)
        == ((old tally).has(puzzle, fact)
          or is_any_takeover(puzzle, matches, layer, goal.goal(), fact))
    }
  }

  claim all_work_done(puzzle.scripts.size) <= budget.spent_since(old budget)

  item = goal.items_read
  furthest = furthest_steps(goal, layer, edit budget)
  for source, script in puzzle.scripts {
    invariant all_work_done(puzzle.scripts.size) <= budget.spent_since(old budget)
    invariant tally.fits(puzzle) and every fact: Fact {
      tally.has(puzzle, fact)
        == ((old tally).has(puzzle, fact)
          or is_takeover(puzzle, matches, layer, goal.goal(), source, 0, fact))
    }

    if puzzle.is_signed_by_other(item, source) { continue }
    ceiling = puzzle.twins.ceiling(goal.steps_done, source) else script.size
    for step in goal.steps_done[source]..min(furthest[source] + 1, ceiling) {
      invariant all_work_done(puzzle.scripts.size) <= budget.spent_since(old budget)
      invariant tally.fits(puzzle) and every fact: Fact {
        tally.has(puzzle, fact)
          == ((old tally).has(puzzle, fact)
            or is_takeover(puzzle, matches, layer, goal.goal(), source, step, fact))
      }

      budget.spend(1)
      if not try_step(matches, puzzle.items[item], script[step]) { continue }
      prove can_take_over(puzzle, matches, layer, goal.goal(), StepId { source, step })
      tally.add_owner(puzzle, item, StepId { source, step })
      tally.add_fate(puzzle, source, step, step + 1, :seen, edit budget)
    }
  }
}

// How far each source has got, in a goal or in any node that covers it.
fn furthest_steps(goal: Position, layer: [Node], edit budget: Budget) -> List<Size> {
  proved require every node in layer { node.position.is_level_with(goal) }
  claim if succeeds { are_furthest(result, goal.goal(), layer) }
  claim Position.covers.calls.size * goal.steps_done.size <= budget.spent_since(old budget)

  var furthest = copy goal.steps_done
  for index, node in layer {
    invariant Position.covers.calls.size * goal.steps_done.size <= budget.spent_since(old budget)
    invariant are_furthest(furthest, goal.goal(), layer[..index])

    budget.spend(goal.steps_done.size)
    if not node.position.covers(goal) { continue }
    for source, done in node.position.steps_done { furthest[source] = max(furthest[source], done) }
  }

  furthest
}
