// If a list is a shuffle of its scripts, no reading has fewer faults than those that see every
// step. So either search can find them. The depth-first one usually costs less than a sweep, and it
// can find one of them in a list that's too tangled to settle.

part proofs/shuffle

import ../answer_rules { is_true_finding_with, lists }
import ../damage_rules {
  Choices, Fact, StepId, got_through, is_complete_with, is_possible_with, is_seen, is_valid_with,
  lost_in_all, owner_of, says, strays_in,
}
import ../rules { Owner, share, stray_count }
import ../untangle { Attribution, Finding, Outcome, Reconstruction }
import ./budget { Budget }
import ./deadlines { Deadlines }
import ./depth_first { spare_items_are_strays }
import ./foreign { Foreign }
import ./inquiry { Inquiry }
import ./puzzle { Puzzle, strays_decide_completeness }
import ./solve { find_shuffle, is_verdict }
import ./work { all_work_done }
import ./proofs/goal { goal_of }
import ./proofs/readings {
  all_but_last, follows, one_more_goal, sees_no_more_than_there_is, stays_in_scripts,
}
import ./reading { Reading }
import ./recover { finish_scripts }
import ./tally { Fates }

// Returns none if the list isn't a shuffle.
internal fn try_as_shuffle<Item, Step>(
  puzzle: Puzzle<Item, Step>,
  matches: pure fn(Item, Step) -> Bool,
  edit foreign: Foreign,
  edit budget: Budget,
) -> Finding? {
  proved require puzzle.is_sound()
  proved require foreign.are_of(puzzle.items, puzzle.scripts, matches, puzzle.signed)
  claim if succeeds and result is none {
    foreign.are_of(puzzle.items, puzzle.scripts, matches, puzzle.signed)
  }

  claim if succeeds and result is some(finding) {
    every choices: Choices {
      if choices.max_strays == puzzle.max_strays {
        is_true_finding_with(puzzle.items, puzzle.scripts, matches, choices, finding, puzzle.signed)
      }
    }
  }

  claim all_work_done(puzzle.scripts.size) <= budget.spent_since(old budget)
  claim if fails or result is some(:unsettled(_) | :out_of_budget) { Budget.spend failed _ }

  spare = try puzzle.spare_items()
  if foreign.among_first(puzzle.items.size) > spare { return none }

  outcome = try find_shuffle(puzzle, matches, edit foreign, edit budget)
  owners = match outcome {
    :complete(found) => found.owners
    :unsettled(unsettled) => unsettled
    else => never
  }

  reading = reading_of(owners, puzzle.scripts.size)
  prove every choices: Choices {
    if choices.max_strays == puzzle.max_strays {
      is_true_finding_with(
        puzzle.items,
        puzzle.scripts,
        matches,
        choices,
        :unsettled(reading),
        puzzle.signed,
      )
        and every fact: Fact {
          is_possible_with(puzzle.items, puzzle.scripts, matches, choices, fact, puzzle.signed)
            == holds_in_shuffle(puzzle, matches, fact)
        }
    }
  } by {
    shuffle_is_valid(puzzle, matches, choices, owners)
    shuffle_decides_facts(puzzle, matches, choices, owners)
  }

  :complete(found) = take outcome else return :unsettled(reading)
  fates = puzzle.scripts.map(script => List.filled(script.size, Fates { seen: true }))
  prove every fact: Fact {
    lists(found.candidates, fates, fact) == holds_in_shuffle(puzzle, matches, fact)
  }

  :complete(Reconstruction { reading, candidates: found.candidates, fates })
}

// Finds a shuffle's readings by a sweep that loses no steps. Returns none if the list isn't a
// shuffle.
internal fn sweep_as_shuffle<Item, Step>(
  puzzle: Puzzle<Item, Step>,
  matches: pure fn(Item, Step) -> Bool,
  foreign: Foreign,
  edit budget: Budget,
) -> Outcome? {
  proved require puzzle.is_sound()
  proved require foreign.are_of(puzzle.items, puzzle.scripts, matches, puzzle.signed)
  claim if succeeds { is_verdict(puzzle, matches, result) }
  claim all_work_done(puzzle.scripts.size) <= budget.spent_since(old budget)
  claim if fails or result is some(:unsettled(_)) { Budget.spend failed _ }

  proof spare_items_are_strays(puzzle, matches)
  spare = try puzzle.spare_items()
  deadlines = Deadlines.new(puzzle, matches, spare, foreign, edit budget)
  inquiry = Inquiry { puzzle, max_lost: 0, may_be_unfinished: false, foreign }
  proof shuffle_is_complete(inquiry, matches)
  finding = try finish_scripts(inquiry, matches, deadlines, edit budget)
  proof finding_is_verdict(inquiry, matches, finding)
  match take finding {
    :complete(found) =>
      :complete(Attribution { owners: found.reading.owners, candidates: found.candidates })
    :unsettled(reading) => :unsettled(reading.owners)
    else => never
  }
}

// The reading in which each source takes its steps one after another.
fn reading_of(take owners: List<Owner>, script_count: Size) -> Reading {
  proved require every owner in owners {
    if owner is :source(source) { source < script_count }
  }

  claim result.owners == old owners and result.matched == numbered(old owners)
  claim result.lost.is_empty() and result.steps_done.size == script_count
  claim every source, done in result.steps_done { done == share(old owners, source) }

  var matched = List<StepId?>(), steps_done = List.filled(script_count, Size(0))
  for index, owner in owners {
    invariant every source, done in steps_done { done == share(owners[..index], source) }

    if owner is :source(source) {
      matched.push(StepId { source, step: steps_done[source] })
      steps_done[source] += 1
    } else {
      matched.push(none)
    }
  }

  Reading { owners, matched, lost: [], steps_done }
}
