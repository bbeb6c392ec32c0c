// Why the valid readings of a shuffle are the complete readings that rules.stet defines.

part of shuffle

// Whether this is true of the list's complete readings, or is none and it has none.
pub spec fn is_verdict<Item, Step>(
  puzzle: Puzzle<Item, Step>,
  matches: pure fn(Item, Step) -> Bool,
  verdict: Shuffle?,
) -> Bool {
  if verdict is some(shuffle) {
    puzzle.has_complete_reading(matches, shuffle.owners)
      and if shuffle.candidates is some(candidates) { are_candidates(puzzle, matches, candidates) }
  } else {
    every owners: List<Owner> { not puzzle.has_complete_reading(matches, owners) }
  }
}

// Whether each item has just the owners that complete readings give it.
spec fn are_candidates<Item, Step>(
  puzzle: Puzzle<Item, Step>,
  matches: pure fn(Item, Step) -> Bool,
  candidates: [List<Owner>],
) -> Bool {
  are_all_possible_with(
    puzzle.items, puzzle.scripts, matches, puzzle.max_strays, candidates, puzzle.signed,
  )
    and every owners: List<Owner> {
      if puzzle.has_complete_reading(matches, owners) {
        candidates.size == owners.size
          and every item, owner in owners { candidates[item].has(owner) }
      }
    }
}

pub spec fn is_unsettled(verdict: Shuffle?) -> Bool {
  verdict is some(shuffle) and shuffle.candidates is none
}

// The reading in which each source takes its steps one after another.
spec fn numbered(owners: [Owner]) -> [StepId?] {
  require owners.size <= Size.max_items()
  claim result.size == owners.size
  claim every index, owner in owners { owner_of(result[index]) == owner }

  last = owners.last() else return []
  before = owners[..owners.size - 1]
  numbered(before) + [next_step(before, last)]
}

spec fn next_step(before: [Owner], owner: Owner) -> StepId? {
  require before.size <= Size.max_items()

  if owner is :source(source) { StepId { source, step: share(before, source) } } else { none }
}

proof fn numbering_counts_shares(owners: [Owner]) {
  require owners.size <= Size.max_items()
  claim strays_in(numbered(owners)) == stray_count(owners)
  claim every source: Size {
    got_through(numbered(owners), source) == share(owners, source)
  }

  claim every source: Size {
    every step: Size {
      is_seen(numbered(owners), source, step) == (step < share(owners, source))
    }
  }

  if owners.last() is some(last) {
    spec before = owners[..owners.size - 1]
    numbering_counts_shares(before)
  }
}

proof fn numbering_follows<Item, Step>(
  puzzle: Puzzle<Item, Step>,
  matches: pure fn(Item, Step) -> Bool,
  owners: [Owner],
) {
  require owners.size <= Size.max_items()
  claim puzzle.has_reading(matches, owners)
    == (follows(puzzle, matches, numbered(owners)) and stray_count(owners) <= puzzle.max_strays)

  if owners.last() is some(last) {
    spec before = owners[..owners.size - 1]
    numbering_follows(puzzle, matches, before)
    numbering_counts_shares(before)
  }
}

proof fn no_loss_is_numbering<Item, Step>(
  puzzle: Puzzle<Item, Step>,
  matches: pure fn(Item, Step) -> Bool,
  reading: [StepId?],
) {
  require follows(puzzle, matches, reading), reading.size <= Size.max_items()
  require goal_of(reading, puzzle.scripts.size).lost() <= 0
  claim reading == numbered(reading.map(owner_of))
  decreases reading.size

  if reading.size > 0 {
    spec last = reading[reading.size - 1]
    spec before = all_but_last(reading)
    one_more_goal(before, last, puzzle.scripts.size)
    stays_in_scripts(puzzle, matches, before)
    no_loss_is_numbering(puzzle, matches, before)
    numbering_counts_shares(before.map(owner_of))
  }
}

// A shuffle's readings lose nothing, and no reading of the whole list has fewer strays.
proof fn shuffle_is_valid<Item, Step>(
  puzzle: Puzzle<Item, Step>,
  matches: pure fn(Item, Step) -> Bool,
  choices: Choices,
  owners: List<Owner>,
) {
  require puzzle.has_complete_reading(matches, owners), choices.max_strays == puzzle.max_strays

  spec reading = numbered(owners)
  claim is_valid_with(puzzle.items, puzzle.scripts, matches, choices, reading, puzzle.signed)
  claim strays_in(reading) + lost_in_all(puzzle.scripts, choices, reading) == puzzle.exact_spare()
  claim every source, script in puzzle.scripts {
    got_through(reading, source) == script.size
      and every step in 0..script.size { is_seen(reading, source, step) }
  }

  numbering_follows(puzzle, matches, owners)
  numbering_counts_shares(owners)
  strays_decide_completeness(puzzle, matches, owners)
  prove every other: List<StepId?> {
    if is_complete_with(puzzle.items, puzzle.scripts, matches, choices, other, puzzle.signed) {
      strays_in(reading) <= strays_in(other) and 0 <= lost_in_all(puzzle.scripts, choices, other)
    }
  } by {
    sees_no_more_than_there_is(puzzle, matches, other)
  }
}

proof fn no_loss_is_shuffle<Item, Step>(
  puzzle: Puzzle<Item, Step>,
  matches: pure fn(Item, Step) -> Bool,
  reading: List<StepId?>,
) {
  require follows(puzzle, matches, reading), reading.size == puzzle.items.size
  require strays_in(reading) <= puzzle.max_strays
  require strays_in(reading) <= puzzle.exact_spare()

  spec owners = reading.map(owner_of)
  claim puzzle.has_complete_reading(matches, owners) and reading == numbered(owners)

  sees_no_more_than_there_is(puzzle, matches, reading)
  no_loss_is_numbering(puzzle, matches, reading)
  numbering_follows(puzzle, matches, owners)
  strays_decide_completeness(puzzle, matches, owners)
}

proof fn valid_is_shuffle<Item, Step>(
  puzzle: Puzzle<Item, Step>,
  matches: pure fn(Item, Step) -> Bool,
  choices: Choices,
  known: List<Owner>,
  reading: List<StepId?>,
) {
  require puzzle.has_complete_reading(matches, known), choices.max_strays == puzzle.max_strays
  require is_valid_with(puzzle.items, puzzle.scripts, matches, choices, reading, puzzle.signed)

  spec owners = reading.map(owner_of)
  claim puzzle.has_complete_reading(matches, owners) and reading == numbered(owners)

  shuffle_is_valid(puzzle, matches, choices, known)
  sees_no_more_than_there_is(puzzle, matches, reading)
  no_loss_is_shuffle(puzzle, matches, reading)
}

// Whether some complete reading of the shuffle says so.
pub spec fn holds_in_shuffle<Item, Step>(
  puzzle: Puzzle<Item, Step>,
  matches: pure fn(Item, Step) -> Bool,
  fact: Fact,
) -> Bool {
  match fact {
    :owner(item, owner) => rules.is_possible_with(
      puzzle.items, puzzle.scripts, matches, puzzle.max_strays, item, owner, puzzle.signed,
    )
    :fate(id, fate) =>
      fate is :seen and id.source < puzzle.scripts.size and id.step < puzzle.scripts[id.source].size
  }
}

pub proof fn shuffle_decides_facts<Item, Step>(
  puzzle: Puzzle<Item, Step>,
  matches: pure fn(Item, Step) -> Bool,
  choices: Choices,
  known: List<Owner>,
) {
  require puzzle.has_complete_reading(matches, known), choices.max_strays == puzzle.max_strays
  claim every fact: Fact {
    is_possible_with(puzzle.items, puzzle.scripts, matches, choices, fact, puzzle.signed)
      == holds_in_shuffle(puzzle, matches, fact)
  }

  prove every fact: Fact {
    every reading: List<StepId?> {
      if is_valid_with(puzzle.items, puzzle.scripts, matches, choices, reading, puzzle.signed)
          and says(puzzle.scripts, choices, reading, fact) {
        holds_in_shuffle(puzzle, matches, fact)
      }
    }
  } by {
    valid_is_shuffle(puzzle, matches, choices, known, reading)
    shuffle_is_valid(puzzle, matches, choices, reading.map(owner_of))
  }

  prove every fact: Fact {
    every owners: List<Owner> {
      if puzzle.has_complete_reading(matches, owners)
          and if fact is :owner(item, owner) {
            item < owners.size and owners[item] == owner
          } else {
            holds_in_shuffle(puzzle, matches, fact)
          } {
        is_possible_with(puzzle.items, puzzle.scripts, matches, choices, fact, puzzle.signed)
      }
    }
  } by {
    shuffle_is_valid(puzzle, matches, choices, owners)
  }
}

// If no step may be lost and the scripts must finish, the valid readings are a shuffle's.
proof fn lossless_is_shuffle<Item, Step>(
  inquiry: Inquiry<Item, Step>,
  matches: pure fn(Item, Step) -> Bool,
  reading: Reading,
) {
  spec puzzle = inquiry.puzzle

  require inquiry.max_lost == 0, not inquiry.may_be_unfinished
  require inquiry.bears_out(matches, :unsettled(reading))

  claim puzzle.has_complete_reading(matches, reading.owners)
  claim every fact: Fact {
    inquiry.allows(matches, fact) == holds_in_shuffle(puzzle, matches, fact)
  }

  no_loss_is_shuffle(puzzle, matches, reading.matched)
  shuffle_decides_facts(puzzle, matches, inquiry.choices(), reading.owners)
}

proof fn listed_are_candidates<Item, Step>(
  puzzle: Puzzle<Item, Step>,
  matches: pure fn(Item, Step) -> Bool,
  candidates: [List<Owner>],
  fates: [List<Fates>],
) {
  require candidates.size == puzzle.items.size,
    every owners in candidates { rules.are_in_order(owners) }
  require every fact: Fact {
    lists(candidates, fates, fact) == holds_in_shuffle(puzzle, matches, fact)
  }

  claim are_candidates(puzzle, matches, candidates)

  prove every item: Size {
    every owner: Owner {
      lists(candidates, fates, :owner(item, owner))
        == holds_in_shuffle(puzzle, matches, :owner(item, owner))
    }
  }
}

proof fn shuffle_is_complete<Item, Step>(
  inquiry: Inquiry<Item, Step>,
  matches: pure fn(Item, Step) -> Bool,
) {
  claim every owners: List<Owner> {
    if inquiry.puzzle.has_complete_reading(matches, owners) {
      inquiry.has_complete(matches, numbered(owners))
    }
  } by {
    shuffle_is_valid(inquiry.puzzle, matches, inquiry.choices(), owners)
  }
}
