// Looks for the complete readings, and if there are none, for what's wrong.
//
// This and recover.stet are the ways into the folder. The functions that have a
// `proved require` are internal, since each program that imports the package would otherwise have
// to prove them again for its own types, which can't be done for steps that hold Sets or Maps.

import ../answer_rules { allows_for, are_all_possible_with, readings_are_valid_with }
import ../rules { Owner, Signatures, is_reading_with }
import ../untangle { Attribution, Outcome }
import ./breadth_first { longest_reading }
import ./budget { Budget, OutOfBudget }
import ./comparable { Comparable }
import ./depth_first { DepthFirst }
import ./foreign { Foreign, usual_worth }
import ./patience { has_strays_to_waste }
import ./puzzle { Puzzle }
import ./shuffle { sweep_as_shuffle }
import ./work { all_work_done, work_done }

pub fn solve<Item, Step: Comparable>(
  items: [Item],
  scripts: [List<Step>],
  matches: pure fn(Item, Step) -> Bool,
  max_strays: Size,
  signed: Signatures,
  units: Size,
) -> Outcome fails OutOfBudget {
  claim if succeeds {
    readings_are_valid_with(items, scripts, matches, max_strays, result, signed)
  }

  claim if succeeds {
    every other: List<Owner> {
      if is_reading_with(items, scripts, matches, max_strays, other, signed) {
        allows_for(result, items, scripts, other)
      }
    }
  }

  claim if succeeds and result is :complete(found) {
    are_all_possible_with(items, scripts, matches, max_strays, found.candidates, signed)
  }

  // Without the `if`s, this would also have to be proved at each call on the way.
  claim if succeeds { all_work_done(scripts.size) <= units }
  claim if fails { all_work_done(scripts.size) <= units }

  claim if fails or result is :out_of_budget | :unsettled(_) { Budget.spend failed _ }

  var left = Budget.new(units)
  problem = Puzzle.new(items, scripts, max_strays, signed, edit left)

  // Signatures make a pool so costly to search that it's better not to wait until that's swamped.
  var foreign = Foreign.unknown(scripts.size)
  if problem.has_signed_item and problem.is_noisy_pool() {
    foreign.look(problem, matches, usual_worth, edit left)
  }

  find_shuffle(problem, matches, edit foreign, edit left) else diagnose(problem, matches, edit left)
}

// Returns `:complete` or `:unsettled`, or none if the list has no complete reading.
internal fn find_shuffle<Item, Step>(
  problem: Puzzle<Item, Step>,
  matches: pure fn(Item, Step) -> Bool,
  edit foreign: Foreign,
  edit left: Budget,
) -> Outcome? {
  proved require problem.is_sound()
  proved require foreign.are_of(problem.items, problem.scripts, matches, problem.signed)
  claim if succeeds { is_verdict(problem, matches, result) }
  claim if succeeds and result is none {
    foreign.are_of(problem.items, problem.scripts, matches, problem.signed)
  }

  claim all_work_done(problem.scripts.size) <= left.spent_since(old left)
  claim if fails or result is some(:unsettled(_)) { Budget.spend failed _ }

  first_reading = match search_depth_first(problem, matches, foreign, edit left) {
    :over(verdict) => return verdict
    :swamped(owners) => owners
  }

  // The reading that was found first is kept, so that the budget doesn't decide which is returned.
  owners = first_reading else return search_again(problem, matches, edit foreign, edit left)
  verdict = search_again(problem, matches, edit foreign, edit left) catch OutOfBudget(_) {
    return :unsettled(owners)
  }

  :complete(found) = take verdict else return :unsettled(owners)
  :complete(Attribution { owners, candidates: found.candidates })
}

// A search that's swamped may have found one complete reading first.
type Attempt = over(Outcome?) | swamped(List<Owner>?)

fn search_depth_first<Item, Step>(
  problem: Puzzle<Item, Step>,
  matches: pure fn(Item, Step) -> Bool,
  foreign: Foreign,
  edit left: Budget,
) -> Attempt {
  proved require problem.is_sound()
  proved require foreign.are_of(problem.items, problem.scripts, matches, problem.signed)
  claim if succeeds and result is :over(verdict) { is_verdict(problem, matches, verdict) }
  claim if succeeds and result is :swamped(some(owners)) {
    problem.has_complete_reading(matches, owners)
  }

  claim work_done(problem.scripts.size) <= left.spent_since(old left)
  claim if fails or result is :over(some(:unsettled(_))) { Budget.spend failed _ }

  var search = DepthFirst.new(problem, matches, foreign, edit left) else return :over(none)
  end = search.find_end(matches, edit left) else {
    return if search.is_swamped() { :swamped(none) } else { :over(none) }
  }

  owners = search.reading_to(end)
  proof depth_first.path_to_end_is_complete(search, matches, owners, end)
  found = search.find_candidates(matches, end, edit left) catch OutOfBudget(_) {
    return :over(:unsettled(owners))
  }

  candidates = found else return :swamped(owners)
  :over(:complete(Attribution { owners, candidates }))
}

// For a list whose strays swamped the first search. They can't if they're known to be foreign. If
// they aren't, a sweep costs more for each item, but doesn't try every way to spend them.
fn search_again<Item, Step>(
  problem: Puzzle<Item, Step>,
  matches: pure fn(Item, Step) -> Bool,
  edit foreign: Foreign,
  edit left: Budget,
) -> Outcome? {
  proved require problem.is_sound()
  proved require foreign.are_of(problem.items, problem.scripts, matches, problem.signed)
  claim if succeeds {
    is_verdict(problem, matches, result)
      and foreign.are_of(problem.items, problem.scripts, matches, problem.signed)
  }

  claim all_work_done(problem.scripts.size) <= left.spent_since(old left)
  claim if fails or result is some(:unsettled(_)) { Budget.spend failed _ }

  foreign.look(problem, matches, usual_worth, edit left)
  if not has_strays_to_waste(problem, foreign)
      and search_depth_first(problem, matches, foreign, edit left) is :over(verdict) {
    return verdict
  }

  sweep_as_shuffle(problem, matches, foreign, edit left)
}

// Whether this is a true `:complete` or `:unsettled`, or is none and the list isn't a shuffle.
pub spec fn is_verdict<Item, Step>(
  problem: Puzzle<Item, Step>,
  matches: pure fn(Item, Step) -> Bool,
  verdict: Outcome?,
) -> Bool {
  (if verdict is some(outcome) {
    outcome is :complete(_) | :unsettled(_)
      and readings_are_valid_with(
        problem.items, problem.scripts, matches, problem.max_strays, outcome, problem.signed,
      )
  })
    and (every other: List<Owner> {
      if problem.has_complete_reading(matches, other) {
        verdict is some(outcome) and allows_for(outcome, problem.items, problem.scripts, other)
      }
    })
    and if verdict is some(:complete(found)) {
      are_all_possible_with(
        problem.items, problem.scripts, matches, problem.max_strays, found.candidates,
        problem.signed,
      )
    }
}

// Says what's wrong with a list that has no complete reading.
fn diagnose<Item, Step>(
  problem: Puzzle<Item, Step>,
  matches: pure fn(Item, Step) -> Bool,
  edit left: Budget,
) -> Outcome {
  claim if succeeds {
    readings_are_valid_with(
      problem.items, problem.scripts, matches, problem.max_strays, result, problem.signed,
    )
  }

  proved require problem.is_sound()
  proved require every other: List<Owner> { not problem.has_complete_reading(matches, other) }
  claim if succeeds {
    every other: List<Owner> {
      if problem.has_reading(matches, other) {
        allows_for(result, problem.items, problem.scripts, other)
      }
    }
  }

  claim work_done(problem.scripts.size) <= left.spent_since(old left)

  partial = longest_reading(problem, matches, edit left)
  explained = partial.owners.size
  if explained < problem.items.size { :mismatch(explained, partial) } else { :ended_early(partial) }
}
