// The way from each call to its searches. Calls only lead down from here, to shuffle.stet and
// valid.stet, and from those to the searches. There are three:
// - depth_first.stet finds the complete readings of a shuffle, and usually costs the least.
// - breadth_first.stet finds how much of a list can be explained with no step lost.
// - sweep.stet lets steps be lost, and isn't swamped by strays. deepening.stet chooses how many
//   faults it allows, and ties.stet walks back through it to find what the valid readings say.
//
// Both calls first ask `find_shuffle`, which goes depth first, and only sweeps if that's swamped.
// If the list isn't a shuffle, `attribute` goes breadth first to say why, and `reconstruct` sweeps.
// guesses.stet decides when they look for foreign items on the way.
//
// The functions in this folder that have a `proved require` are internal, since each program that
// imports the package would otherwise have to prove them again for its own types, which can't be
// done for steps that hold Sets or Maps.

import ../answer_rules {
  allows_for, are_all_possible_with, is_true_finding_with, readings_are_valid_with,
}
import ../damage_rules { Choices }
import ../rules { Owner, Signatures, is_reading_with }
import ../untangle { Finding, Outcome }
import ./breadth_first { longest_reading }
import ./budget { Budget, OutOfBudget }
import ./comparable { Comparable }
import ./foreign { Foreign }
import ./guesses { look_on }
import ./inquiry { Inquiry }
import ./puzzle { Puzzle }
import ./shuffle { find_shuffle }
import ./valid { finish_scripts, read_furthest }
import ./work { all_work_done, work_done }

// Does the work of `attribute`.
pub fn solve<Item, Step: Comparable>(
  items: [Item],
  scripts: [List<Step>],
  matches: pure fn(Item, Step) -> Bool,
  max_strays: Size,
  signed: Signatures,
  units: Size,
) -> Outcome fails OutOfBudget {
  claim if succeeds {
    readings_are_valid_with(items, scripts, matches, max_strays, result, signed)
  }

  claim if succeeds {
    every other: List<Owner> {
      if is_reading_with(items, scripts, matches, max_strays, other, signed) {
        allows_for(result, items, scripts, other)
      }
    }
  }

  claim if succeeds and result is :complete(found) {
    are_all_possible_with(items, scripts, matches, max_strays, found.candidates, signed)
  }

  // Without the `if`s, this would also have to be proved at each call on the way.
  claim if succeeds { all_work_done(scripts.size) <= units }
  claim if fails { all_work_done(scripts.size) <= units }

  claim if fails or result is :out_of_budget | :unsettled(_) { Budget.spend failed _ }

  var budget = Budget.new(units)
  puzzle = Puzzle.new(items, scripts, max_strays, signed, edit budget)
  var foreign = Foreign.unknown(scripts.size)
  foreign.look(puzzle, matches, look_on(:start_of_attribute, puzzle), edit budget)
  if find_shuffle(puzzle, matches, edit foreign, edit budget) is some(shuffle) {
    return shuffle.outcome()
  }

  diagnose(puzzle, matches, edit budget)
}

// Says what's wrong with a list that has no complete reading.
fn diagnose<Item, Step>(
  puzzle: Puzzle<Item, Step>,
  matches: pure fn(Item, Step) -> Bool,
  edit budget: Budget,
) -> Outcome {
  claim if succeeds {
    readings_are_valid_with(
      puzzle.items, puzzle.scripts, matches, puzzle.max_strays, result, puzzle.signed,
    )
  }

  proved require puzzle.is_sound()
  proved require every other: List<Owner> { not puzzle.has_complete_reading(matches, other) }
  claim if succeeds {
    every other: List<Owner> {
      if puzzle.has_reading(matches, other) {
        allows_for(result, puzzle.items, puzzle.scripts, other)
      }
    }
  }

  claim work_done(puzzle.scripts.size) <= budget.spent_since(old budget)

  partial = longest_reading(puzzle, matches, edit budget)
  explained = partial.owners.size
  if explained < puzzle.items.size { :mismatch(explained, partial) } else { :ended_early(partial) }
}

// Does the work of `reconstruct`.
pub fn recover<Item, Step: Comparable>(
  items: [Item],
  scripts: [List<Step>],
  matches: pure fn(Item, Step) -> Bool,
  choices: Choices,
  signed: Signatures,
  units: Size,
) -> Finding fails OutOfBudget {
  claim if succeeds {
    is_true_finding_with(items, scripts, matches, choices, result, signed)
  }

  // Without the `if`s, this would also have to be proved at each call on the way.
  claim if succeeds { all_work_done(scripts.size) <= units }
  claim if fails { all_work_done(scripts.size) <= units }

  claim if fails or result is :out_of_budget | :unsettled(_) { Budget.spend failed _ }

  var budget = Budget.new(units)
  puzzle = Puzzle.new(items, scripts, choices.max_strays, signed, edit budget)
  var foreign = Foreign.unknown(scripts.size)
  foreign.look(puzzle, matches, look_on(:start_of_reconstruct, puzzle), edit budget)
  if may_be_shuffle(puzzle, foreign)
      and find_shuffle(puzzle, matches, edit foreign, edit budget) is some(shuffle) {
    return shuffle.finding(puzzle, matches)
  }

  foreign.look(puzzle, matches, look_on(:not_a_shuffle, puzzle), edit budget)
  read_damaged(puzzle, matches, choices, foreign, edit budget)
}

// A shuffle has an item for each step, besides its foreign ones.
fn may_be_shuffle<Item, Step>(puzzle: Puzzle<Item, Step>, foreign: Foreign) -> Bool {
  puzzle.spare_items() is some(spare) and foreign.among_first(puzzle.items.size) <= spare
}

// Answers for a list that isn't a shuffle.
fn read_damaged<Item, Step>(
  puzzle: Puzzle<Item, Step>,
  matches: pure fn(Item, Step) -> Bool,
  choices: Choices,
  take foreign: Foreign,
  edit budget: Budget,
) -> Finding {
  proved require puzzle.is_sound() and puzzle.max_strays == choices.max_strays
  proved require foreign.are_of(puzzle.items, puzzle.scripts, matches, puzzle.signed)
  claim if succeeds {
    is_true_finding_with(puzzle.items, puzzle.scripts, matches, choices, result, puzzle.signed)
  }

  claim all_work_done(puzzle.scripts.size) <= budget.spent_since(old budget)
  claim if fails or result is :unsettled(_) | :out_of_budget { Budget.spend failed _ }

  Choices { max_lost, may_be_unfinished, .. } = choices
  var inquiry = Inquiry { puzzle, max_lost, may_be_unfinished, foreign }
  if not may_be_unfinished and finish_scripts(inquiry, matches, none, edit budget) is some(valid) {
    return valid.finding(inquiry, matches)
  }

  suspects = inquiry.foreign.count_suspects(puzzle, matches, edit budget)
  look = look_on(:last_sweep(choices, suspects), puzzle)
  inquiry.foreign.look(puzzle, matches, look, edit budget)
  read_furthest(inquiry, matches, if look is :skip { suspects.count } else { 0 }, edit budget)
}
