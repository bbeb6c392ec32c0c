// Finds all that the valid readings say, by walking back from where they end.
//
// Going back, a position is a *goal*. The items before it have to be read with at most its strays,
// less one for each step by which they get past its steps_done. A sweep can tell whether that's
// possible, so the walk never leaves the valid readings.
//
// If a line is written twice, either copy can have its step, and each worker chooses for itself. So
// the walk only follows the goals in which the later copies have the steps (loosest.stet). Where
// that leaves an item a stray, it looks for the steps that the item could take over
// (takeovers.stet). facts.stet writes down the rest of what it finds.

part proofs/ties

import ../damage_rules { Fact, Fate, StepId, got_through, is_seen, owner_of }
import ./budget { Budget, move_overhead }
import ./facts { add_all_lost, add_move, add_not_reached, is_beyond, is_lost_within, reveals }
import ./inquiry { Inquiry }
import ./limits { cover_is_on_time, is_on_time, way_back_is_on_time }
import ./loosest { loosest_of, stand_for }
import ./position { Position }
import ./proofs/goal {
  Goal, advance_keeps_cover, advanced_covers, cover_goes_back, cover_saves_faults, covers_in_turn,
  goal_of,
}
import ./proofs/readings {
  advance_is_reached, all_but_last, cover_meets_goal, explains, has_no_stray_to_spare, is_tight,
  meets, met_goal_is_served, one_more, one_more_follows, one_more_goal, seen_is_through, serves,
  serving_goes_on, trimmed,
}
import ./proofs/trades {
  is_way_back, last_move, partner, rest_of, swap_keeps_reading, swap_keeps_seen, swap_keeps_serving,
  swapped, way_back_keeps_order, way_back_keeps_tight,
}
import ./puzzle { Puzzle }
import ./sweep {
  Node, Sweep, is_covered_by, is_placed, layers_are_placed, met_goal_is_covered, trail_is_reading,
  way_back_keeps_limits,
}
import ./takeovers { add_takeovers, can_take_over, is_any_takeover, is_match_fact }
import ./tally { Tally }
import ./twins { earlier_twin_has_room }
import ./work { all_work_done, try_step }

// Tallies what the readings say that end at these positions.
internal fn tally_readings<Item, Step>(
  inquiry: Inquiry<Item, Step>,
  matches: pure fn(Item, Step) -> Bool,
  sweep: Sweep,
  ends: [Position],
  edit budget: Budget,
) -> Tally {
  proved require sweep.is_of(inquiry, matches) and sweep.items_read() == inquiry.puzzle.items.size
  proved require every end in ends { is_goal(inquiry, matches, sweep, end, sweep.items_read()) }
  claim if succeeds {
    result.fits(inquiry.puzzle) and every fact: Fact {
      result.has(inquiry.puzzle, fact) == any end in ends {
        is_beyond(inquiry.puzzle, end, fact)
          or is_evident(inquiry.puzzle, matches, end.goal(), fact)
      }
    }
  }

  claim all_work_done(inquiry.puzzle.scripts.size) <= budget.spent_since(old budget)

  proof layers_are_placed(sweep, inquiry, matches, 0)
  puzzle = inquiry.puzzle
  var tally = Tally.new(puzzle, edit budget)
  for index, end in ends {
    invariant all_work_done(inquiry.puzzle.scripts.size) <= budget.spent_since(old budget)
    invariant tally.fits(puzzle) and every fact: Fact {
      tally.has(puzzle, fact) == any done in ends[..index] { is_beyond(puzzle, done, fact) }
    }

    add_not_reached(edit tally, puzzle, end, edit budget)
  }

  var goals = copy ends
  spec at_ends = tally
  for item in reverse 0..puzzle.items.size {
    invariant all_work_done(inquiry.puzzle.scripts.size) <= budget.spent_since(old budget)
    invariant tally.fits(puzzle)
      and every goal in goals { is_goal(inquiry, matches, sweep, goal, item) }
    invariant every fact: Fact {
      is_known(puzzle, matches, tally, goals, fact)
        == is_known(puzzle, matches, at_ends, ends, fact)
    }

    goals = go_back(inquiry, matches, sweep, goals, item, edit tally, edit budget)
  }

  spec at_start = tally
  for index, goal in goals {
    invariant all_work_done(inquiry.puzzle.scripts.size) <= budget.spent_since(old budget)
    invariant tally.fits(puzzle) and every fact: Fact {
      tally.has(puzzle, fact) == is_known(puzzle, matches, at_start, goals[..index], fact)
    }

    proof all_is_lost_at_start(puzzle, matches, goal)
    add_all_lost(edit tally, puzzle, goal, edit budget)
  }

  tally
}

// Tallies each way to account for the item that's just before the goals, and returns the goals that
// those leave.
fn go_back<Item, Step>(
  inquiry: Inquiry<Item, Step>,
  matches: pure fn(Item, Step) -> Bool,
  sweep: Sweep,
  goals: [Position],
  item: Size,
  edit tally: Tally,
  edit budget: Budget,
) -> List<Position> {
  proved require sweep.is_of(inquiry, matches) and item < sweep.items_read()
  proved require tally.fits(inquiry.puzzle)
  proved require every goal in goals { is_goal(inquiry, matches, sweep, goal, item + 1) }
  claim if succeeds {
    tally.fits(inquiry.puzzle)
      and every goal in result { is_goal(inquiry, matches, sweep, goal, item) }
  }

  claim if succeeds {
    every fact: Fact {
      is_known(inquiry.puzzle, matches, tally, result, fact)
        == is_known(inquiry.puzzle, matches, old tally, goals, fact)
    }
  }

  claim all_work_done(inquiry.puzzle.scripts.size) <= budget.spent_since(old budget)

  var earlier = Set<Position>()
  for index, goal in goals {
    invariant all_work_done(inquiry.puzzle.scripts.size) <= budget.spent_since(old budget)
    invariant every before in earlier.keys() { is_goal(inquiry, matches, sweep, before, item) }

    // Whatever was to be found from the goals that are done is tallied, or left to an earlier one.
    invariant tally.fits(inquiry.puzzle) and every fact: Fact {
      is_known(inquiry.puzzle, matches, tally, earlier.keys(), fact)
        == is_known(inquiry.puzzle, matches, old tally, goals[..index], fact)
    }

    go_back_from(inquiry, matches, sweep, goal, edit earlier, edit tally, edit budget)
  }

  kept = loosest_of(earlier.keys(), edit budget)
  proof loosest_keep_evidence(inquiry.puzzle, matches, tally, kept, earlier.keys())
  kept
}

fn go_back_from<Item, Step>(
  inquiry: Inquiry<Item, Step>,
  matches: pure fn(Item, Step) -> Bool,
  sweep: Sweep,
  goal: Position,
  edit earlier: Set<Position>,
  edit tally: Tally,
  edit budget: Budget,
) {
  proved require sweep.is_of(inquiry, matches) and 0 < goal.items_read <= sweep.items_read()
  proved require tally.fits(inquiry.puzzle)
    and is_goal(inquiry, matches, sweep, goal, goal.items_read)
  proved require every before in earlier.keys() {
    is_goal(inquiry, matches, sweep, before, goal.items_read - 1)
  }

  claim if succeeds {
    tally.fits(inquiry.puzzle) and every before in earlier.keys() {
      is_goal(inquiry, matches, sweep, before, goal.items_read - 1)
    }
  }

  claim if succeeds {
    every fact: Fact {
      is_known(inquiry.puzzle, matches, tally, earlier.keys(), fact)
        == (is_known(inquiry.puzzle, matches, old tally, (old earlier).keys(), fact)
          or is_evident(inquiry.puzzle, matches, goal.goal(), fact))
    }
  }

  claim all_work_done(inquiry.puzzle.scripts.size) <= budget.spent_since(old budget)

  puzzle = inquiry.puzzle
  proof layers_are_placed(sweep, inquiry, matches, goal.items_read - 1)
  layer = sweep.layer(goal.items_read - 1)
  moves = last_moves(puzzle, matches, layer, goal, edit budget)
  for index, matched in moves {
    invariant all_work_done(inquiry.puzzle.scripts.size) <= budget.spent_since(old budget)
    invariant tally.fits(puzzle)
    invariant every before in earlier.keys() {
      is_goal(inquiry, matches, sweep, before, goal.items_read - 1)
    }

    invariant every fact: Fact {
      is_known(puzzle, matches, tally, earlier.keys(), fact)
        == (is_known(puzzle, matches, old tally, (old earlier).keys(), fact)
          or any move in moves[..index] { yields(puzzle, matches, layer, goal.goal(), move, fact) })
    }

    budget.spend(puzzle.scripts.size + move_overhead)
    before = goal.before(matched)
    if not can_be_met(before, layer, edit budget) { continue }

    proof way_back_keeps_order(puzzle, matches, goal.goal(), matched)
    proof way_back_is_on_time(puzzle, matches, sweep.limits, goal.goal(), matched)
    proof way_back_keeps_tight(puzzle, matches, goal.goal(), matched)
    proof way_back_keeps_limits(inquiry, matches, sweep.limits, goal.goal(), matched)
    add_move(edit tally, puzzle, goal, matched, edit budget)
    if matched is none {
      add_takeovers(edit tally, puzzle, matches, layer, before, edit budget)
    }

    earlier.put(before)
  }

  proof moves_yield_all(sweep, inquiry, matches, goal, moves)
}

// The ways to account for the last item before a goal that leave enough faults for the layer.
fn last_moves<Item, Step>(
  puzzle: Puzzle<Item, Step>,
  matches: pure fn(Item, Step) -> Bool,
  layer: [Node],
  goal: Position,
  edit budget: Budget,
) -> List<StepId?> {
  proved require puzzle.is_sound() and goal.is_inside(puzzle.scripts)
  proved require 0 < goal.items_read <= puzzle.items.size
  claim if succeeds {
    every matched: StepId? {
      result.has(matched) == is_worth_trying(puzzle, matches, layer, goal.goal(), matched)
    }
  }

  claim try_step.calls.size <= budget.spent_since(old budget)

  budget.spend(puzzle.scripts.size + layer.size)
  item = puzzle.items[goal.items_read - 1]
  fewest_lost = layer.map(node => node.position.lost).min() else return []

  // Of several twins, the one that's nearest to a step leaves the others the most room.
  floors = puzzle.twins.floors(goal.steps_done)
  var moves = List<StepId?>()
  for source, script in puzzle.scripts {
    invariant try_step.calls.size <= budget.spent_since(old budget)
    invariant every matched: StepId? {
      moves.has(matched)
        == (matched is some(id)
          and id.source < source
          and is_worth_trying(puzzle, matches, layer, goal.goal(), matched))
    }

    if puzzle.is_signed_by_other(goal.items_read - 1, source) { continue }
    done = goal.steps_done[source]
    first = max(floors[source], done - 1 - (goal.lost - fewest_lost))
    spec others = moves
    for step in first..done {
      invariant try_step.calls.size <= budget.spent_since(old budget)
      invariant every matched: StepId? {
        moves.has(matched)
          == (others.has(matched)
            or (matched is some(id)
              and id.source == source
              and first <= id.step < step
              and matches(item, script[id.step])))
      }

      budget.spend(1)
      if try_step(matches, item, script[step]) { moves.push(StepId { source, step }) }
    }
  }

  if layer.any(node => node.position.strays < goal.strays) { moves.push(none) }
  moves
}

fn can_be_met(goal: Position, layer: [Node], edit budget: Budget) -> Bool {
  proved require every node in layer { node.position.is_level_with(goal) }
  claim if succeeds { result == is_covered_by(goal.goal(), layer) }
  claim Position.covers.calls.size * goal.steps_done.size <= budget.spent_since(old budget)

  for node in layer {
    budget.spend(goal.steps_done.size)
    if node.position.covers(goal) { return true }
  }

  false
}
