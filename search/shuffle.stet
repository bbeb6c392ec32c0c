// Finds the complete readings of a list, if it's a shuffle of its scripts. No reading then has
// fewer faults than those, so they're the answer to either call, and a sweep can find them too. But
// the depth-first search usually costs less, and can find one in a list that's too tangled to
// settle.

part proofs/shuffle

import ../answer_rules { are_all_possible_with, is_true_finding_with, lists }
import ../damage_rules {
  Choices, Fact, StepId, got_through, is_complete_with, is_possible_with, is_seen, is_valid_with,
  lost_in_all, owner_of, says, strays_in,
}
import ../rules { Owner, share, stray_count }
import ../untangle { Attribution, Finding, Outcome, Reconstruction }
import ./budget { Budget, OutOfBudget }
import ./deadlines { Deadlines }
import ./depth_first { DepthFirst, path_to_end_is_complete, spare_items_are_strays }
import ./foreign { Foreign }
import ./guesses { has_strays_to_waste, look_on }
import ./inquiry { Inquiry }
import ./proofs/goal { goal_of }
import ./proofs/readings {
  all_but_last, follows, one_more_goal, sees_no_more_than_there_is, stays_in_scripts,
}
import ./puzzle { Puzzle, strays_decide_completeness }
import ./reading { Reading }
import ./tally { Fates }
import ./valid { Valid, finish_scripts }
import ./work { all_work_done, work_done }

// One complete reading, and each item's owners in them all, unless the budget ran out first.
pub data Shuffle { owners: List<Owner>, candidates: List<List<Owner>>? }

// Returns none if the list isn't a shuffle.
internal fn find_shuffle<Item, Step>(
  puzzle: Puzzle<Item, Step>,
  matches: pure fn(Item, Step) -> Bool,
  edit foreign: Foreign,
  edit budget: Budget,
) -> Shuffle? {
  proved require puzzle.is_sound()
  proved require foreign.are_of(puzzle.items, puzzle.scripts, matches, puzzle.signed)
  claim if succeeds { is_verdict(puzzle, matches, result) }
  claim if succeeds and result is none {
    foreign.are_of(puzzle.items, puzzle.scripts, matches, puzzle.signed)
  }

  claim all_work_done(puzzle.scripts.size) <= budget.spent_since(old budget)
  claim if fails or is_unsettled(result) { Budget.spend failed _ }

  first_reading = match search_depth_first(puzzle, matches, foreign, edit budget) {
    :over(verdict) => return verdict
    :swamped(owners) => owners
  }

  // The reading that was found first is kept, so that the budget doesn't decide which is returned.
  owners = first_reading else return search_again(puzzle, matches, edit foreign, edit budget)
  verdict = search_again(puzzle, matches, edit foreign, edit budget) catch OutOfBudget(_) {
    return Shuffle { owners, candidates: none }
  }

  again = verdict else never
  Shuffle { owners, candidates: again.candidates }
}

// A search that's swamped may have found one complete reading first.
type Attempt = over(Shuffle?) | swamped(List<Owner>?)

fn search_depth_first<Item, Step>(
  puzzle: Puzzle<Item, Step>,
  matches: pure fn(Item, Step) -> Bool,
  foreign: Foreign,
  edit budget: Budget,
) -> Attempt {
  proved require puzzle.is_sound()
  proved require foreign.are_of(puzzle.items, puzzle.scripts, matches, puzzle.signed)
  claim if succeeds and result is :over(verdict) { is_verdict(puzzle, matches, verdict) }
  claim if succeeds and result is :swamped(some(owners)) {
    puzzle.has_complete_reading(matches, owners)
  }

  claim work_done(puzzle.scripts.size) <= budget.spent_since(old budget)
  claim if fails or (result is :over(verdict) and is_unsettled(verdict)) { Budget.spend failed _ }

  var search = DepthFirst.new(puzzle, matches, foreign, edit budget) else return :over(none)
  end = search.find_end(matches, edit budget) else {
    return if search.is_swamped() { :swamped(none) } else { :over(none) }
  }

  owners = search.reading_to(end)
  proof path_to_end_is_complete(search, matches, owners, end)
  candidates = search.find_candidates(matches, end, edit budget) catch OutOfBudget(_) {
    return :over(Shuffle { owners, candidates: none })
  }

  if candidates is none { :swamped(owners) } else { :over(Shuffle { owners, candidates }) }
}

// For a list whose strays swamped the first search. They can't if they're known to be foreign. If
// they aren't, a sweep costs more for each item, but doesn't try every way to spend them.
fn search_again<Item, Step>(
  puzzle: Puzzle<Item, Step>,
  matches: pure fn(Item, Step) -> Bool,
  edit foreign: Foreign,
  edit budget: Budget,
) -> Shuffle? {
  proved require puzzle.is_sound()
  proved require foreign.are_of(puzzle.items, puzzle.scripts, matches, puzzle.signed)
  claim if succeeds {
    is_verdict(puzzle, matches, result)
      and foreign.are_of(puzzle.items, puzzle.scripts, matches, puzzle.signed)
  }

  claim all_work_done(puzzle.scripts.size) <= budget.spent_since(old budget)
  claim if fails or is_unsettled(result) { Budget.spend failed _ }

  foreign.look(puzzle, matches, look_on(:swamped, puzzle), edit budget)
  if not has_strays_to_waste(puzzle, foreign.among_first(puzzle.items.size))
      and search_depth_first(puzzle, matches, foreign, edit budget) is :over(verdict) {
    return verdict
  }

  search_by_sweep(puzzle, matches, foreign, edit budget)
}

// A sweep that loses no steps can keep to the same deadlines as the depth-first search.
fn search_by_sweep<Item, Step>(
  puzzle: Puzzle<Item, Step>,
  matches: pure fn(Item, Step) -> Bool,
  foreign: Foreign,
  edit budget: Budget,
) -> Shuffle? {
  proved require puzzle.is_sound()
  proved require foreign.are_of(puzzle.items, puzzle.scripts, matches, puzzle.signed)
  claim if succeeds { is_verdict(puzzle, matches, result) }
  claim all_work_done(puzzle.scripts.size) <= budget.spent_since(old budget)
  claim if fails or is_unsettled(result) { Budget.spend failed _ }

  proof spare_items_are_strays(puzzle, matches)
  spare = try puzzle.spare_items()
  deadlines = Deadlines.new(puzzle, matches, spare, foreign, edit budget)
  inquiry = Inquiry { puzzle, max_lost: 0, may_be_unfinished: false, foreign }
  proof shuffle_is_complete(inquiry, matches)
  Valid { reading, tally } = try finish_scripts(inquiry, matches, deadlines, edit budget)
  proof lossless_is_shuffle(inquiry, matches, reading)
  found = tally else return Shuffle { owners: reading.owners, candidates: none }
  (candidates, fates) = found.with_twins(puzzle)
  proof listed_are_candidates(puzzle, matches, candidates, fates)
  Shuffle { owners: reading.owners, candidates }
}

// The answer of `attribute`.
internal fn Shuffle.outcome(take self) -> Outcome {
  Shuffle { owners, candidates } = take self
  found = candidates else return :unsettled(owners)
  :complete(Attribution { owners, candidates: found })
}

// The answer of `reconstruct`, whatever was chosen.
internal fn Shuffle.finding<Item, Step>(
  take self,
  puzzle: Puzzle<Item, Step>,
  matches: pure fn(Item, Step) -> Bool,
) -> Finding {
  proved require is_verdict(puzzle, matches, self)
  claim every choices: Choices {
    if choices.max_strays == puzzle.max_strays {
      is_true_finding_with(puzzle.items, puzzle.scripts, matches, choices, result, puzzle.signed)
    }
  }

  claim if (old self).candidates is none { result is :unsettled(_) } else { result is :complete(_) }

  Shuffle { owners, candidates } = take self
  spec known = owners
  reading = reading_of(owners, puzzle.scripts.size)
  prove every choices: Choices {
    if choices.max_strays == puzzle.max_strays {
      is_true_finding_with(
        puzzle.items,
        puzzle.scripts,
        matches,
        choices,
        :unsettled(reading),
        puzzle.signed,
      )
        and every fact: Fact {
          is_possible_with(puzzle.items, puzzle.scripts, matches, choices, fact, puzzle.signed)
            == holds_in_shuffle(puzzle, matches, fact)
        }
    }
  } by {
    shuffle_is_valid(puzzle, matches, choices, known)
    shuffle_decides_facts(puzzle, matches, choices, known)
  }

  found = candidates else return :unsettled(reading)
  fates = puzzle.scripts.map(script => List.filled(script.size, Fates { seen: true }))

  // So the answer lists just what the valid readings say.
  prove every fact: Fact {
    lists(found, fates, fact) == holds_in_shuffle(puzzle, matches, fact)
  }

  :complete(Reconstruction { reading, candidates: found, fates })
}

// The reading in which each source takes its steps one after another.
fn reading_of(take owners: List<Owner>, script_count: Size) -> Reading {
  proved require every owner in owners {
    if owner is :source(source) { source < script_count }
  }

  claim result.owners == old owners and result.matched == numbered(old owners)
  claim result.lost.is_empty() and result.steps_done.size == script_count
  claim every source, done in result.steps_done { done == share(old owners, source) }

  var matched = List<StepId?>(), steps_done = List.filled(script_count, Size(0))
  for index, owner in owners {
    invariant every source, done in steps_done { done == share(owners[..index], source) }

    if owner is :source(source) {
      matched.push(StepId { source, step: steps_done[source] })
      steps_done[source] += 1
    } else {
      matched.push(none)
    }
  }

  Reading { owners, matched, lost: [], steps_done }
}
