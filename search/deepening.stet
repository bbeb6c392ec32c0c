// A sweep costs more the more faults it allows. So these start with few, and double them until
// that's enough. The cost then depends on the faults that a list has, and not on the allowances.

part proofs/deepening

import ../damage_rules { StepId, strays_in }
import ./budget { Budget }
import ./deadlines { Deadlines }
import ./foreign { counts_grow, foreign_items_are_strays }
import ./guesses { first_faults }
import ./inquiry { Inquiry }
import ./limits { Limits, is_on_time }
import ./proofs/goal { Goal, cover_saves_faults, goal_of }
import ./proofs/readings { follows, sees_no_more_than_there_is, stays_in_scripts }
import ./proofs/trades { has_tidy_copy, is_tidy_copy }
import ./sweep { Sweep, layers_are_placed, met_goal_is_covered, trail_is_reading }
import ./work { all_work_done }

// Returns a sweep of the whole list in which every script can still be finished, or none if the
// allowances rule that out. The list has spare items more than the scripts have steps.
internal fn finishing_sweep<Item, Step>(
  inquiry: Inquiry<Item, Step>,
  matches: pure fn(Item, Step) -> Bool,
  spare: Int,
  deadlines: read Deadlines?,
  edit budget: Budget,
) -> Sweep? {
  proved require inquiry.is_sound(matches) and not inquiry.may_be_unfinished
  proved require -inquiry.max_lost <= spare and spare == inquiry.puzzle.exact_spare()
  proved require can_use(inquiry, matches, deadlines)
  claim if succeeds and result is some(sweep) {
    sweep.is_of(inquiry, matches)
      and sweep.items_read() == inquiry.puzzle.items.size
      and are_finishing_limits(inquiry, sweep.limits)
  }

  claim if succeeds and result is none {
    every reading: List<StepId?> { not inquiry.has_complete(matches, reading) }
  }

  claim all_work_done(inquiry.puzzle.scripts.size) <= budget.spent_since(old budget)

  proof complete_strays_are_bounded(inquiry, matches)

  // Each stray beyond the spare items leaves a step without an item, so strays settle every limit.
  foreign = inquiry.foreign.among_first(inquiry.puzzle.items.size)
  fewest = max(spare, foreign)
  most = min(inquiry.puzzle.max_strays, spare + inquiry.max_lost)
  if fewest > most { return none }

  var strays = fewest
  loop {
    invariant all_work_done(inquiry.puzzle.scripts.size) <= budget.spent_since(old budget)
    decreases most - strays

    lost = strays - spare
    avoidable_strays = strays - foreign
    limits = Limits {
      strays,
      lost,
      avoidable_strays,
      avoidable_faults: avoidable_strays + lost,
      deadlines,
    }

    sweep = Sweep.new(inquiry, matches, limits, edit budget)
    if sweep.items_read() == inquiry.puzzle.items.size { return sweep }
    proof widest_sweep_misses_nothing(sweep, inquiry, matches)
    if strays == most { return none }
    strays = min(strays + max(strays - fewest, 1), most)
  }
}

// Returns a sweep of as many items as any reading explains, whether or not the scripts finish. The
// suspects are a guess at how many items are foreign, apart from those that are known to be.
internal fn longest_sweep<Item, Step>(
  inquiry: Inquiry<Item, Step>,
  matches: pure fn(Item, Step) -> Bool,
  suspects: Size,
  edit budget: Budget,
) -> Sweep {
  proved require inquiry.is_sound(matches)
  claim if succeeds {
    result.is_of(inquiry, matches)
      and are_open_limits(inquiry, result.limits)
      and inquiry.has_best(matches, result.trail(result.items_read(), 0))
  }

  claim all_work_done(inquiry.puzzle.scripts.size) <= budget.spent_since(old budget)

  puzzle = inquiry.puzzle
  most = puzzle.max_strays + inquiry.max_lost

  // This many already lets any item be a stray or any step be lost, so doubling it would save
  // little.
  plenty = puzzle.items.size + (puzzle.scripts.map(script => script.size).max() else 0)

  var faults = min(first_faults(suspects), most)
  loop {
    invariant all_work_done(inquiry.puzzle.scripts.size) <= budget.spent_since(old budget)
    decreases most - faults

    limits = Limits {
      strays: puzzle.max_strays,
      lost: inquiry.max_lost,
      avoidable_strays: faults,
      avoidable_faults: faults,
    }

    sweep = Sweep.new(inquiry, matches, limits, edit budget)
    proof conclusive_sweep_has_best(sweep, inquiry, matches)
    if sweep.items_read() == puzzle.items.size { return sweep }

    // The next item is to blame if it was the allowances that stopped the sweep.
    foreign = inquiry.foreign.among_first(sweep.items_read() + 1)
    if foreign > puzzle.max_strays or foreign + faults >= most { return sweep }
    faults = if faults >= plenty { most } else { min(max(2 * faults, 1), most) }
  }
}
