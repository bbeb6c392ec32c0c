// Looks for the complete readings, and if there are none, for what's wrong.
//
// This and damaged/recover.stet are the ways into the folder. The functions that have a
// `proved require` are internal, since each program that imports the package would otherwise have
// to prove them again for its own types, which can't be done for steps that hold Sets or Maps.

import ./comparable { Comparable }
import ../rules { Owner, Signatures, is_reading_with }
import ../untangle {
  Attribution, Outcome, allows_for, are_all_possible_with, readings_are_valid_with,
}
import ./budget { Budget, OutOfBudget }
import ./complete { Search }
import ./foreign { Foreign, usual_worth }
import ./longest { longest_reading }
import ./puzzle { Puzzle }
import ./work { work_done }

pub fn solve<Item, Step: Comparable>(
  items: [Item],
  scripts: [List<Step>],
  matches: pure fn(Item, Step) -> Bool,
  max_strays: Size,
  signed: Signatures,
  units: Size,
) -> Outcome fails OutOfBudget {
  claim if succeeds {
    readings_are_valid_with(items, scripts, matches, max_strays, result, signed)
  }

  claim if succeeds {
    every other: List<Owner> {
      if is_reading_with(items, scripts, matches, max_strays, other, signed) {
        allows_for(result, items, scripts, other)
      }
    }
  }

  claim if succeeds and result is :complete(found) {
    are_all_possible_with(items, scripts, matches, max_strays, found.candidates, signed)
  }

  // Without the `if`s, this would also have to be proved at each call on the way.
  claim if succeeds { work_done(scripts.size) <= units }
  claim if fails { work_done(scripts.size) <= units }

  claim if fails or result is :out_of_budget | :unsettled(_) { Budget.spend failed _ }

  var left = Budget.new(units)
  problem = Puzzle.new(items, scripts, max_strays, signed, edit left)

  // Signatures make a pool costlier to search. Callers who have none keep the cost that they had.
  foreign = if not signed.is_empty() and problem.is_noisy_pool() {
    Foreign.new(problem, matches, usual_worth, edit left)
  } else {
    Foreign.unknown()
  }

  find_shuffle(problem, matches, foreign, edit left) else diagnose(problem, matches, edit left)
}

// Returns `:complete` or `:unsettled`, or none if the list has no complete reading.
internal fn find_shuffle<Item, Step>(
  problem: Puzzle<Item, Step>,
  matches: pure fn(Item, Step) -> Bool,
  foreign: Foreign,
  edit left: Budget,
) -> Outcome? {
  proved require problem.is_sound()
  proved require foreign.are_of(problem.items, problem.scripts, matches, problem.signed)
  claim if succeeds and result is some(outcome) {
    outcome is :complete(_) | :unsettled(_)
      and readings_are_valid_with(
        problem.items, problem.scripts, matches, problem.max_strays, outcome, problem.signed,
      )
  }

  claim if succeeds {
    every other: List<Owner> {
      if problem.has_complete_reading(matches, other) {
        result is some(outcome) and allows_for(outcome, problem.items, problem.scripts, other)
      }
    }
  }

  claim if succeeds and result is some(:complete(found)) {
    are_all_possible_with(
      problem.items, problem.scripts, matches, problem.max_strays, found.candidates, problem.signed,
    )
  }

  claim work_done(problem.scripts.size) <= left.spent_since(old left)
  claim if fails or result is some(:unsettled(_)) { Budget.spend failed _ }

  var search = try Search.new(problem, matches, foreign, edit left)
  end = try search.find_end(matches, edit left)
  owners = search.reading_to(end)
  proof complete.path_to_end_is_complete(search, matches, owners, end)
  candidates = search.find_candidates(matches, end, edit left) catch OutOfBudget(_) {
    return :unsettled(owners)
  }

  :complete(Attribution { owners, candidates })
}

// Says what's wrong with a list that has no complete reading.
fn diagnose<Item, Step>(
  problem: Puzzle<Item, Step>,
  matches: pure fn(Item, Step) -> Bool,
  edit left: Budget,
) -> Outcome {
  claim if succeeds {
    readings_are_valid_with(
      problem.items, problem.scripts, matches, problem.max_strays, result, problem.signed,
    )
  }

  proved require problem.is_sound()
  proved require every other: List<Owner> { not problem.has_complete_reading(matches, other) }
  claim if succeeds {
    every other: List<Owner> {
      if problem.has_reading(matches, other) {
        allows_for(result, problem.items, problem.scripts, other)
      }
    }
  }

  claim work_done(problem.scripts.size) <= left.spent_since(old left)

  partial = longest_reading(problem, matches, edit left)
  explained = partial.owners.size
  if explained < problem.items.size { :mismatch(explained, partial) } else { :ended_early(partial) }
}
