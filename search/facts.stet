// Writes into a tally what the walk back in ties.stet learns at an end, at the start of the list
// and from each move.

import ../damage_rules { Fact, StepId }
import ./budget { Budget }
import ./position { Position }
import ./proofs/goal { Goal }
import ./puzzle { Puzzle }
import ./tally { Tally, is_fate_fact, is_owner_fact }

// No reading that ends here reaches the rest of any script.
internal fn add_not_reached<Item, Step>(
  edit tally: Tally,
  puzzle: Puzzle<Item, Step>,
  end: Position,
  edit budget: Budget,
) {
  proved require tally.fits(puzzle) and end.is_inside(puzzle.scripts)
  claim if succeeds {
    tally.fits(puzzle) and every fact: Fact {
      tally.has(puzzle, fact) == ((old tally).has(puzzle, fact) or is_beyond(puzzle, end, fact))
    }
  }

  for source, done in end.steps_done {
    invariant tally.fits(puzzle) and every fact: Fact {
      tally.has(puzzle, fact)
        == ((old tally).has(puzzle, fact) or any other in 0..source {
          is_fate_fact(
            puzzle,
            fact,
            other,
            end.steps_done[other],
            puzzle.scripts[other].size,
            :not_reached,
          )
        })
    }

    tally.add_fate(puzzle, source, done, puzzle.scripts[source].size, :not_reached, edit budget)
  }
}

// At the start of the list, no items are left for the steps that a goal still has room for.
internal fn add_all_lost<Item, Step>(
  edit tally: Tally,
  puzzle: Puzzle<Item, Step>,
  goal: Position,
  edit budget: Budget,
) {
  proved require tally.fits(puzzle) and goal.is_inside(puzzle.scripts)
  claim if succeeds {
    tally.fits(puzzle) and every fact: Fact {
      tally.has(puzzle, fact)
        == ((old tally).has(puzzle, fact) or is_lost_within(puzzle, goal, fact))
    }
  }

  for source, done in goal.steps_done {
    invariant tally.fits(puzzle) and every fact: Fact {
      tally.has(puzzle, fact)
        == ((old tally).has(puzzle, fact) or any other in 0..source {
          is_fate_fact(puzzle, fact, other, 0, goal.steps_done[other], :lost)
        })
    }

    tally.add_fate(puzzle, source, 0, done, :lost, edit budget)
  }
}

// The item before a goal has this step or is a stray. The steps between it and the goal are lost.
internal fn add_move<Item, Step>(
  edit tally: Tally,
  puzzle: Puzzle<Item, Step>,
  goal: Position,
  matched: StepId?,
  edit budget: Budget,
) {
  proved require tally.fits(puzzle) and goal.is_inside(puzzle.scripts)
  proved require 0 < goal.items_read <= puzzle.items.size and goal.goal().has_source_of(matched)
  proved require if matched is some(id) { id.step < goal.steps_done[id.source] }
  claim budget.left <= old budget.left
  claim if succeeds {
    tally.fits(puzzle) and every fact: Fact {
      tally.has(puzzle, fact)
        == ((old tally).has(puzzle, fact) or reveals(puzzle, goal.goal(), matched, fact))
    }
  }

  tally.add_owner(puzzle, goal.items_read - 1, matched)
  StepId { source, step } = matched else return
  tally.add_fate(puzzle, source, step, step + 1, :seen, edit budget)
  tally.add_fate(puzzle, source, step + 1, goal.steps_done[source], :lost, edit budget)
}

// Whether a fact says that a step after an end isn't reached.
pub spec fn is_beyond<Item, Step>(puzzle: Puzzle<Item, Step>, end: Position, fact: Fact) -> Bool {
  end.is_inside(puzzle.scripts) and any source in 0..end.steps_done.size {
    is_fate_fact(
      puzzle,
      fact,
      source,
      end.steps_done[source],
      puzzle.scripts[source].size,
      :not_reached,
    )
  }
}

pub spec fn is_lost_within<Item, Step>(
  puzzle: Puzzle<Item, Step>,
  goal: Position,
  fact: Fact,
) -> Bool {
  any source in 0..goal.steps_done.size {
    is_fate_fact(puzzle, fact, source, 0, goal.steps_done[source], :lost)
  }
}

// Whether a move back from a goal settles a fact by itself.
pub spec fn reveals<Item, Step>(
  puzzle: Puzzle<Item, Step>,
  goal: Goal,
  matched: StepId?,
  fact: Fact,
) -> Bool {
  is_owner_fact(puzzle, fact, goal.items_read - 1, matched)
    or (matched is some(id)
      and id.source < goal.steps_done.size
      and (is_fate_fact(puzzle, fact, id.source, id.step, id.step + 1, :seen)
        or is_fate_fact(puzzle, fact, id.source, id.step + 1, goal.steps_done[id.source], :lost)))
}
