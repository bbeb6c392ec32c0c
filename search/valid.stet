// Sweeps a list for its valid readings, and if there are none, for what's wrong.

part proofs/valid

import ../answer_rules { is_spelled_out }
import ../damage_rules { Fact, StepId, fate_of, got_through, says, strays_in }
import ../untangle { Finding, Reconstruction }
import ./budget { Budget, OutOfBudget }
import ./deadlines { Deadlines }
import ./deepening {
  are_finishing_limits, are_open_limits, can_use, finishing_goal, finishing_goal_is_on_time,
  finishing_reading_is_covered, finishing_sweep, longest_sweep,
}
import ./facts { is_beyond }
import ./inquiry { Inquiry }
import ./position { Position }
import ./proofs/goal { cover_saves_faults, goal_of }
import ./proofs/readings {
  follows, is_tight, meets, met_goal_is_served, seen_is_through, sees_no_more_than_there_is, serves,
  stays_in_scripts,
}
import ./proofs/trades {
  has_tidy_copy, hints, is_tidy_copy, resembles, swap_keeps_reading, swap_resembles, swapped,
}
import ./reading { Reading }
import ./sweep { Sweep, layers_are_placed, met_goal_is_covered, trail_is_reading }
import ./tally { Tally }
import ./ties { is_evident, is_goal, shows, tally_readings }
import ./work { all_work_done }

// One valid reading, and all that they say. There's no tally if the budget ran out first.
pub data Valid { reading: Reading, tally: Tally? }

// Looks for the readings that finish every script. Returns none if there aren't any.
internal fn finish_scripts<Item, Step>(
  inquiry: Inquiry<Item, Step>,
  matches: pure fn(Item, Step) -> Bool,
  deadlines: read Deadlines?,
  edit budget: Budget,
) -> Valid? {
  proved require inquiry.is_sound(matches) and not inquiry.may_be_unfinished
  proved require can_use(inquiry, matches, deadlines)
  claim if succeeds and result is some(valid) { valid.is_of(inquiry, matches) }
  claim if succeeds and result is none {
    every reading: List<StepId?> { not inquiry.has_complete(matches, reading) }
  }

  claim all_work_done(inquiry.puzzle.scripts.size) <= budget.spent_since(old budget)
  claim if fails or (result is some(valid) and valid.tally is none) { Budget.spend failed _ }

  spare = try inquiry.puzzle.spare_items(inquiry.max_lost)
  sweep = try finishing_sweep(inquiry, matches, spare, deadlines, edit budget)
  proof layers_are_placed(sweep, inquiry, matches, sweep.items_read())

  // The steps that are left will be lost too, so the best reading is the one that saw the most.
  layer = sweep.layer(sweep.items_read())
  best = layer.find_min_by(node => node.position.strays) else never
  end = layer[best].position.finished(inquiry.puzzle.scripts, spare)
  proof fewest_strays_are_valid(sweep, inquiry, matches, best, end)
  reading = Reading.new(sweep.reading_to(best), end.steps_done, edit budget)
  settle(inquiry, matches, sweep, [end], reading, edit budget)
}

// Looks for the readings that explain the most items, wherever they leave the scripts.
internal fn read_furthest<Item, Step>(
  inquiry: Inquiry<Item, Step>,
  matches: pure fn(Item, Step) -> Bool,
  suspects: Size,
  edit budget: Budget,
) -> Finding {
  proved require inquiry.is_sound(matches)
  proved require inquiry.may_be_unfinished
    or every reading: List<StepId?> { not inquiry.has_complete(matches, reading) }

  claim if succeeds { inquiry.bears_out(matches, result) }
  claim all_work_done(inquiry.puzzle.scripts.size) <= budget.spent_since(old budget)
  claim if fails or result is :unsettled(_) | :out_of_budget { Budget.spend failed _ }

  sweep = longest_sweep(inquiry, matches, suspects, edit budget)
  explained = sweep.items_read()
  proof layers_are_placed(sweep, inquiry, matches, explained)
  proof trail_is_reading(sweep, inquiry, matches, explained, 0)
  layer = sweep.layer(explained)
  leader = layer[0].position
  best = Reading.new(sweep.reading_to(0), leader.steps_done, edit budget)
  prove is_spelled_out(inquiry.puzzle.scripts, false, best)
  if explained < inquiry.puzzle.items.size { return :mismatch(explained, best) }
  if not inquiry.may_be_unfinished { return :ended_early(best) }

  ends = layer.map(node => node.position).filter(end => end.faults() == leader.faults())
  proof fewest_faults_are_valid(sweep, inquiry, matches, ends)
  settle(inquiry, matches, sweep, ends, best, edit budget).finding(inquiry, matches)
}

// Given one valid reading, and the positions at which they all end, finds what the others say.
fn settle<Item, Step>(
  inquiry: Inquiry<Item, Step>,
  matches: pure fn(Item, Step) -> Bool,
  sweep: Sweep,
  ends: [Position],
  take reading: Reading,
  edit budget: Budget,
) -> Valid {
  proved require sweep.is_of(inquiry, matches) and sweep.items_read() == inquiry.puzzle.items.size
  proved require every end in ends { is_goal(inquiry, matches, sweep, end, sweep.items_read()) }
  proved require are_valid_ends(inquiry, matches, ends)
  proved require inquiry.bears_out(matches, :unsettled(reading))
  claim result.is_of(inquiry, matches)
  claim all_work_done(inquiry.puzzle.scripts.size) <= budget.spent_since(old budget)
  claim if result.tally is none { Budget.spend failed _ }

  tally = tally_readings(inquiry, matches, sweep, ends, edit budget) catch OutOfBudget(_) {
    return Valid { reading, tally: none }
  }

  proof ends_decide_facts(inquiry, matches, ends)
  Valid { reading, tally }
}

internal fn Valid.finding<Item, Step>(
  take self,
  inquiry: Inquiry<Item, Step>,
  matches: pure fn(Item, Step) -> Bool,
) -> Finding {
  proved require @is_of(inquiry, matches)
  claim inquiry.bears_out(matches, result)
  claim if (old self).tally is none { result is :unsettled(_) } else { result is :complete(_) }

  Valid { reading, tally } = take self
  found = tally else return :unsettled(reading)
  (candidates, fates) = found.with_twins(inquiry.puzzle)
  :complete(Reconstruction { reading, candidates, fates })
}
