// The owners that each item has in the readings found so far, and the fates that each step has.
// Twins can trade places in any reading, so whatever is found for one is kept for them all.

import ../answer_rules { is_only, lists }
import ../damage_rules { Fact, Fate, StepId, owner_of }
import ../rules { Owner, are_in_order }
import ./budget { Budget }
import ./puzzle { Puzzle }

// Which fates a step has in some valid reading.
pub data Fates { seen: Bool = false, lost: Bool = false, not_reached: Bool = false }

pub fn Fates.has(self, fate: Fate) -> Bool {
  match fate {
    :seen => @seen
    :lost => @lost
    :not_reached => @not_reached
  }
}

// Returns the fate, if there's just one.
pub fn Fates.only(self) -> Fate? {
  claim every fate: Fate { (result == fate) == is_only(self, fate) }

  match (@seen, @lost, @not_reached) {
    (true, false, false) => :seen
    (false, true, false) => :lost
    (false, false, true) => :not_reached
    else => none
  }
}

fn Fates.add(edit self, fate: Fate) {
  claim every other: Fate { @has(other) == (other == fate or (old self).has(other)) }

  match fate {
    :seen => @seen = true
    :lost => @lost = true
    :not_reached => @not_reached = true
  }
}

// The fates of a group of twins are kept under the first of them.
pub type Tally { owners: List<List<Owner>>, fates: List<List<Fates>> }

// Whether it has a place for each item and each step, and only names owners that exist.
pub spec fn Tally.fits<Item, Step>(self, puzzle: Puzzle<Item, Step>) -> Bool {
  puzzle.is_sound()
    and @owners.size == puzzle.items.size
    and @fates.size == puzzle.scripts.size
    and (every source, fates in @fates { fates.size == puzzle.scripts[source].size })
    and every owners in @owners {
      every owner in owners { puzzle.has_owner(owner) }
    }
}

pub spec fn Tally.has<Item, Step>(self, puzzle: Puzzle<Item, Step>, fact: Fact) -> Bool {
  match fact {
    :owner(item, owner) => item < @owners.size
      and any found in @owners[item] { puzzle.twins.are_alike(owner, found) }
    :fate(id, fate) => id.source < puzzle.twins.size()
      and @fates.get(puzzle.twins.first_of(id.source)) is some(fates)
      and id.step < fates.size
      and fates[id.step].has(fate)
  }
}

// Whether a fact gives an item to the owner of this step, or to its twin.
pub spec fn is_owner_fact<Item, Step>(
  puzzle: Puzzle<Item, Step>,
  fact: Fact,
  item: Int,
  matched: StepId?,
) -> Bool {
  fact is :owner(index, owner)
    and index == item
    and puzzle.twins.are_alike(owner, owner_of(matched))
}

// Whether a fact gives this fate to a step in start..end, of source or its twin.
pub spec fn is_fate_fact<Item, Step>(
  puzzle: Puzzle<Item, Step>,
  fact: Fact,
  source: Int,
  start: Int,
  end: Int,
  fate: Fate,
) -> Bool {
  fact is :fate(id, other)
    and other == fate
    and puzzle.twins.are_twins(id.source, source)
    and start <= id.step < end
}

// The items have been paid for already, since a reading of them has been found.
internal fn Tally.new<Item, Step>(puzzle: Puzzle<Item, Step>, edit budget: Budget) -> Tally {
  proved require puzzle.is_sound()
  claim if succeeds {
    result.fits(puzzle) and every fact: Fact { not result.has(puzzle, fact) }
  }

  var fates = List<List<Fates>>()
  for source, script in puzzle.scripts {
    invariant fates.size == source and every done, row in fates {
      row.size == puzzle.scripts[done].size and every each_step in row { each_step == Fates {} }
    }

    budget.spend(script.size)
    fates.push(List.filled(script.size, Fates {}))
  }

  Tally { owners: List.filled(puzzle.items.size, List<Owner>()), fates }
}

internal fn Tally.add_owner<Item, Step>(
  edit self,
  puzzle: Puzzle<Item, Step>,
  item: Size,
  matched: StepId?,
) {
  proved require @fits(puzzle) and item < puzzle.items.size and puzzle.has_owner(owner_of(matched))
  claim @fits(puzzle) and every fact: Fact {
    @has(puzzle, fact)
      == ((old self).has(puzzle, fact) or is_owner_fact(puzzle, fact, item, matched))
  }

  @owners[item].push_unique(if matched is some(id) { :source(id.source) } else { :stray })
}

// Gives a fate to each of a source's steps in start..end.
internal fn Tally.add_fate<Item, Step>(
  edit self,
  puzzle: Puzzle<Item, Step>,
  source: Size,
  start: Size,
  end: Size,
  fate: Fate,
  edit budget: Budget,
) {
  proved require @fits(puzzle) and source < puzzle.scripts.size
  proved require start <= end <= puzzle.scripts[source].size
  claim budget.left <= old budget.left
  claim if succeeds {
    @fits(puzzle) and every fact: Fact {
      @has(puzzle, fact)
        == ((old self).has(puzzle, fact) or is_fate_fact(puzzle, fact, source, start, end, fate))
    }
  }

  budget.spend(end - start)
  first = puzzle.twins.first_of(source)
  for step in start..end { @fates[first][step].add(fate) }
}

// Each item's candidates, and each source's fates.
internal fn Tally.with_twins<Item, Step>(
  self,
  puzzle: Puzzle<Item, Step>,
) -> (List<List<Owner>>, List<List<Fates>>) {
  proved require @fits(puzzle)
  claim result.0.size == puzzle.items.size and every owners in result.0 { are_in_order(owners) }
  claim result.1.size == puzzle.scripts.size
  claim every source, fates in result.1 { fates.size == puzzle.scripts[source].size }
  claim every fact: Fact { lists(result.0, result.1, fact) == @has(puzzle, fact) }

  candidates = @owners.map(owners => puzzle.with_twins(owners))
  (candidates, List.filled_by(puzzle.scripts.size, source => @fates[puzzle.twins.first_of(source)]))
}
