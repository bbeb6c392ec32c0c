// If a list is a shuffle of its scripts, no reading has fewer faults than those that see every
// step. The search that `attribute` uses finds them for less than a sweep would, and it can find
// one of them in a list that's too tangled to settle.

import ../../damage_rules { StepId }
import ../../rules { Owner }
import ../../untangle { Finding, Reconstruction }
import ../budget { Budget }
import ../puzzle { Puzzle }
import ../solve { find_shuffle }
import ./reading { Reading }
import ./tally { Fates }

// Returns none if the list isn't a shuffle, or is better left to the sweeps.
internal fn try_as_shuffle<Item, Step>(
  puzzle: Puzzle<Item, Step>,
  matches: pure fn(Item, Step) -> Bool,
  edit budget: Budget,
) -> Finding? {
  proved require puzzle.twins.are_of(puzzle.scripts)

  // A twin's line can stand in for a missed one, so in a pool that search would try every way to
  // waste its strays.
  spare = try puzzle.spare_items()
  if spare > 0 and has_pool(puzzle) { return none }

  match try find_shuffle(puzzle, matches, edit budget) {
    :complete(found) => :complete(Reconstruction {
      reading: reading_of(found.owners, puzzle.scripts.size),
      candidates: found.candidates,
      fates: puzzle.scripts.map(script => List.filled(script.size, Fates { seen: true })),
    })
    :unsettled(owners) => :unsettled(reading_of(owners, puzzle.scripts.size))
    else => never
  }
}

// Whether any workers that have something to do follow the same script.
fn has_pool<Item, Step>(puzzle: Puzzle<Item, Step>) -> Bool {
  proved require puzzle.twins.size() == puzzle.scripts.size

  for source, script in puzzle.scripts {
    if not script.is_empty() and puzzle.twins.first_of(source) != source { return true }
  }

  false
}

// The reading in which each source takes its steps one after another.
fn reading_of(take owners: List<Owner>, script_count: Size) -> Reading {
  var matched = List<StepId?>(), steps_done = List.filled(script_count, Size(0))
  for owner in owners {
    if owner is :source(source) {
      matched.push(StepId { source, step: steps_done[source] })
      steps_done[source] += 1
    } else {
      matched.push(none)
    }
  }

  Reading { owners, matched, lost: [], steps_done }
}
