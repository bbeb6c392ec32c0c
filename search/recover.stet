// Looks for the valid readings of a list that may be damaged, and if there are none, for what's
// wrong.

part proofs/recover

import ../answer_rules { is_spelled_out, is_true_finding_with }
import ../damage_rules { Choices, Fact, StepId, fate_of, got_through, says, strays_in }
import ../rules { Signatures }
import ../untangle { Finding, Reconstruction }
import ./budget { Budget, OutOfBudget }
import ./comparable { Comparable }
import ./deadlines { Deadlines }
import ./foreign { Foreign, Suspects, price_of_foreign, usual_worth }
import ./puzzle { Puzzle }
import ./work { all_work_done }
import ./deepening {
  are_finishing_limits, are_open_limits, can_use, finishing_goal, finishing_goal_is_on_time,
  finishing_reading_is_covered, finishing_sweep, longest_sweep,
}
import ./inquiry { Inquiry }
import ./position { Position }
import ./proofs/goal { cover_saves_faults, goal_of }
import ./proofs/readings {
  follows, is_tight, meets, met_goal_is_served, seen_is_through, sees_no_more_than_there_is, serves,
  stays_in_scripts,
}
import ./proofs/trades {
  has_tidy_copy, hints, is_tidy_copy, resembles, swap_keeps_reading, swap_resembles, swapped,
}
import ./reading { Reading }
import ./shuffle { try_as_shuffle }
import ./sweep { Sweep, layers_are_placed, met_goal_is_covered, trail_is_reading }
import ./ties { is_beyond, is_evident, is_goal, shows, tally_readings }

// What's left of the default budget after the usual look for foreign items and a guess at the rest.
const room_for_foreign = 13_500_000

pub fn recover<Item, Step: Comparable>(
  items: [Item],
  scripts: [List<Step>],
  matches: pure fn(Item, Step) -> Bool,
  choices: Choices,
  signed: Signatures,
  units: Size,
) -> Finding fails OutOfBudget {
  claim if succeeds {
    is_true_finding_with(items, scripts, matches, choices, result, signed)
  }

  // Without the `if`s, this would also have to be proved at each call on the way.
  claim if succeeds { all_work_done(scripts.size) <= units }
  claim if fails { all_work_done(scripts.size) <= units }

  claim if fails or result is :out_of_budget | :unsettled(_) { Budget.spend failed _ }

  var left = Budget.new(units)
  puzzle = Puzzle.new(items, scripts, choices.max_strays, signed, edit left)

  // Looking for foreign items can cost a lot, so a shuffle only pays for it if it has to.
  var foreign = Foreign.unknown(scripts.size)
  if puzzle.is_noisy_pool() { foreign.look(puzzle, matches, usual_worth, edit left) }
  if try_as_shuffle(puzzle, matches, edit foreign, edit left) is some(finding) { return finding }

  foreign.look(puzzle, matches, usual_worth, edit left)
  read_damaged(puzzle, matches, choices, foreign, edit left)
}

// Answers for a list that isn't a shuffle.
fn read_damaged<Item, Step>(
  puzzle: Puzzle<Item, Step>,
  matches: pure fn(Item, Step) -> Bool,
  choices: Choices,
  take foreign: Foreign,
  edit left: Budget,
) -> Finding {
  proved require puzzle.is_sound() and puzzle.max_strays == choices.max_strays
  proved require foreign.are_of(puzzle.items, puzzle.scripts, matches, puzzle.signed)
  claim if succeeds {
    is_true_finding_with(puzzle.items, puzzle.scripts, matches, choices, result, puzzle.signed)
  }

  claim all_work_done(puzzle.scripts.size) <= left.spent_since(old left)
  claim if fails or result is :unsettled(_) | :out_of_budget { Budget.spend failed _ }

  Choices { max_lost, may_be_unfinished, .. } = choices
  var inquiry = Inquiry { puzzle, max_lost, may_be_unfinished, foreign }
  if not may_be_unfinished and finish_scripts(inquiry, matches, none, edit left) is some(finding) {
    return finding
  }

  suspects = inquiry.foreign.count_suspects(puzzle, matches, edit left)
  worth = if may_be_unfinished { worth_of_foreign(puzzle, max_lost, suspects) } else { 0 }
  if worth <= usual_worth {
    return read_furthest(inquiry, matches, suspects.count, edit left)
  }

  inquiry.foreign.look(puzzle, matches, worth, edit left)
  read_furthest(inquiry, matches, 0, edit left)
}

// If scripts may be unfinished, the number of items says nothing about how many steps were lost. So
// a sweep has to allow for one in place of each stray that isn't known to be foreign. It could end
// up trying each item against max_lost more steps of every script, and many times over if they have
// lines in common. Leaving a few suspects is nearly as bad as leaving them all.
fn worth_of_foreign<Item, Step>(
  puzzle: Puzzle<Item, Step>,
  max_lost: Size,
  suspects: Suspects,
) -> Size {
  proved require puzzle.is_sound()

  tries = puzzle.items.size.saturating_mul(puzzle.scripts.size).saturating_mul(max_lost)
  if not suspects.are_all { return min(tries, Size.largest()) }

  // This is what the default budget can spare, with enough kept for a few sweeps.
  to_spare = room_for_foreign - puzzle.items.size.saturating_mul(27 * puzzle.scripts.size + 120)
  price = price_of_foreign(puzzle).saturating_mul(suspects.count)
  if 0 < price <= max(tries, to_spare) { Size.largest() } else { 0 }
}

// Looks for the readings that finish every script. Returns none if there aren't any.
internal fn finish_scripts<Item, Step>(
  inquiry: Inquiry<Item, Step>,
  matches: pure fn(Item, Step) -> Bool,
  deadlines: read Deadlines?,
  edit left: Budget,
) -> Finding? {
  proved require inquiry.is_sound(matches) and not inquiry.may_be_unfinished
  proved require can_use(inquiry, matches, deadlines)
  claim if succeeds and result is some(finding) {
    finding is :complete(_) | :unsettled(_) and inquiry.bears_out(matches, finding)
  }

  claim if succeeds and result is none {
    every reading: List<StepId?> { not inquiry.has_complete(matches, reading) }
  }

  claim all_work_done(inquiry.puzzle.scripts.size) <= left.spent_since(old left)
  claim if fails or result is some(:unsettled(_) | :out_of_budget) { Budget.spend failed _ }

  spare = try inquiry.puzzle.spare_items(inquiry.max_lost)
  sweep = try finishing_sweep(inquiry, matches, spare, deadlines, edit left)
  proof layers_are_placed(sweep, inquiry, matches, sweep.items_read())

  // The steps that are left will be lost too, so the best reading is the one that saw the most.
  layer = sweep.layer(sweep.items_read())
  best = layer.find_min_by(node => node.position.strays) else never
  end = layer[best].position.finished(inquiry.puzzle.scripts, spare)
  proof fewest_strays_are_valid(sweep, inquiry, matches, best, end)
  reading = Reading.new(sweep.reading_to(best), end.steps_done, edit left)
  settle(inquiry, matches, sweep, [end], reading, edit left)
}

// Looks for the readings that explain the most items, wherever they leave the scripts.
fn read_furthest<Item, Step>(
  inquiry: Inquiry<Item, Step>,
  matches: pure fn(Item, Step) -> Bool,
  suspects: Size,
  edit left: Budget,
) -> Finding {
  proved require inquiry.is_sound(matches)
  proved require inquiry.may_be_unfinished
    or every reading: List<StepId?> { not inquiry.has_complete(matches, reading) }

  claim if succeeds { inquiry.bears_out(matches, result) }
  claim all_work_done(inquiry.puzzle.scripts.size) <= left.spent_since(old left)
  claim if fails or result is :unsettled(_) | :out_of_budget { Budget.spend failed _ }

  sweep = longest_sweep(inquiry, matches, suspects, edit left)
  explained = sweep.items_read()
  proof layers_are_placed(sweep, inquiry, matches, explained)
  proof trail_is_reading(sweep, inquiry, matches, explained, 0)
  layer = sweep.layer(explained)
  leader = layer[0].position
  best = Reading.new(sweep.reading_to(0), leader.steps_done, edit left)
  prove is_spelled_out(inquiry.puzzle.scripts, false, best)
  if explained < inquiry.puzzle.items.size { return :mismatch(explained, best) }
  if not inquiry.may_be_unfinished { return :ended_early(best) }

  ends = layer.map(node => node.position).filter(end => end.faults() == leader.faults())
  proof fewest_faults_are_valid(sweep, inquiry, matches, ends)
  settle(inquiry, matches, sweep, ends, best, edit left)
}

// Given one valid reading, and the positions at which they all end, finds what the others say.
fn settle<Item, Step>(
  inquiry: Inquiry<Item, Step>,
  matches: pure fn(Item, Step) -> Bool,
  sweep: Sweep,
  ends: [Position],
  take reading: Reading,
  edit left: Budget,
) -> Finding {
  proved require sweep.is_of(inquiry, matches) and sweep.items_read() == inquiry.puzzle.items.size
  proved require every end in ends { is_goal(inquiry, matches, sweep, end, sweep.items_read()) }
  proved require are_valid_ends(inquiry, matches, ends)
  proved require inquiry.bears_out(matches, :unsettled(reading))
  claim result is :complete(_) | :unsettled(_) and inquiry.bears_out(matches, result)
  claim all_work_done(inquiry.puzzle.scripts.size) <= left.spent_since(old left)
  claim if result is :unsettled(_) | :out_of_budget { Budget.spend failed _ }

  tally = tally_readings(inquiry, matches, sweep, ends, edit left) catch OutOfBudget(_) {
    return :unsettled(reading)
  }

  proof ends_decide_facts(inquiry, matches, ends)
  (candidates, fates) = tally.with_twins(inquiry.puzzle)
  :complete(Reconstruction { reading, candidates, fates })
}
