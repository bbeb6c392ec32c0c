// The owners that each item has in the readings found so far, and the fates that each step has.
// Twins can trade places in any reading, so whatever is found for one is kept for them all.

import ../../damage_rules { Fate, StepId }
import ../../rules { Owner }
import ../budget { Budget }
import ../puzzle { Puzzle }

// Which fates a step has in some valid reading.
pub data Fates { seen: Bool = false, lost: Bool = false, not_reached: Bool = false }

pub fn Fates.has(self, fate: Fate) -> Bool {
  match fate {
    :seen => @seen
    :lost => @lost
    :not_reached => @not_reached
  }
}

// Returns the fate, if there's just one.
pub fn Fates.only(self) -> Fate? {
  match (@seen, @lost, @not_reached) {
    (true, false, false) => :seen
    (false, true, false) => :lost
    (false, false, true) => :not_reached
    else => none
  }
}

fn Fates.add(edit self, fate: Fate) {
  match fate {
    :seen => @seen = true
    :lost => @lost = true
    :not_reached => @not_reached = true
  }
}

// It only names the first of a group of twins.
pub type Tally { owners: List<List<Owner>>, fates: List<List<Fates>> }

// The items have been paid for already, since a reading of them has been found.
internal fn Tally.new<Item, Step>(puzzle: Puzzle<Item, Step>, edit budget: Budget) -> Tally {
  var fates = List<List<Fates>>()
  for script in puzzle.scripts {
    budget.spend(script.size)
    fates.push(List.filled(script.size, Fates {}))
  }

  Tally { owners: List.filled(puzzle.items.size, List<Owner>()), fates }
}

internal fn Tally.add_owner<Item, Step>(
  edit self,
  puzzle: Puzzle<Item, Step>,
  item: Size,
  matched: StepId?,
) {
  owner: Owner = if matched is some(id) {
    :source(puzzle.twins.first_of(id.source))
  } else {
    :stray
  }

  @owners[item].push_unique(owner)
}

// Gives a fate to each of a source's steps in start..end.
internal fn Tally.add_fate<Item, Step>(
  edit self,
  puzzle: Puzzle<Item, Step>,
  source: Size,
  start: Size,
  end: Size,
  fate: Fate,
  edit budget: Budget,
) {
  budget.spend(end - start)
  first = puzzle.twins.first_of(source)
  for step in start..end { @fates[first][step].add(fate) }
}

internal fn Tally.candidates<Item, Step>(self, puzzle: Puzzle<Item, Step>) -> List<List<Owner>> {
  @owners.map(owners => puzzle.with_twins(owners))
}

internal fn Tally.fates_by_source<Item, Step>(
  self,
  puzzle: Puzzle<Item, Step>,
) -> List<List<Fates>> {
  List.filled_by(puzzle.scripts.size, source => @fates[puzzle.twins.first_of(source)])
}
