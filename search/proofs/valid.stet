// Why the readings that meet a search's ends are the valid ones.

part of valid

// Whether the reading is valid, and any tally has just what the valid readings say.
pub spec fn Valid.is_of<Item, Step>(
  self,
  inquiry: Inquiry<Item, Step>,
  matches: pure fn(Item, Step) -> Bool,
) -> Bool {
  inquiry.bears_out(matches, :unsettled(@reading))
    and if @tally is some(tally) {
      tally.fits(inquiry.puzzle) and every fact: Fact {
        tally.has(inquiry.puzzle, fact) == inquiry.allows(matches, fact)
      }
    }
}

// Whether some reading meets an end, and each one that serves it is valid and stops just there.
spec fn is_valid_end<Item, Step>(
  inquiry: Inquiry<Item, Step>,
  matches: pure fn(Item, Step) -> Bool,
  end: Position,
) -> Bool {
  end.is_inside(inquiry.puzzle.scripts)
    and (any reading: List<StepId?> { meets(inquiry.puzzle, matches, reading, end.goal()) })
    and every reading: List<StepId?> {
      if serves(inquiry.puzzle, matches, reading, end.goal()) {
        inquiry.has_valid(matches, reading) and stops_at(inquiry, reading, end)
      }
    }
}

spec fn stops_at<Item, Step>(
  inquiry: Inquiry<Item, Step>,
  reading: [StepId?],
  end: Position,
) -> Bool {
  end.steps_done.size == inquiry.puzzle.scripts.size
    and every source, script in inquiry.puzzle.scripts {
      end.steps_done[source]
        == if inquiry.may_be_unfinished { got_through(reading, source) } else { script.size }
    }
}

// Whether these ends are all valid, and each valid reading meets one once its twins are in order.
spec fn are_valid_ends<Item, Step>(
  inquiry: Inquiry<Item, Step>,
  matches: pure fn(Item, Step) -> Bool,
  ends: [Position],
) -> Bool {
  opaque

  (every end in ends { is_valid_end(inquiry, matches, end) }) and every reading: List<StepId?> {
    if inquiry.has_valid(matches, reading)
        and inquiry.puzzle.twins.are_in_step(
          goal_of(reading, inquiry.puzzle.scripts.size).steps_done
        ) {
      any end in ends { meets(inquiry.puzzle, matches, reading, end.goal()) }
    }
  }
}

proof fn likeness_keeps_validity<Item, Step>(
  inquiry: Inquiry<Item, Step>,
  matches: pure fn(Item, Step) -> Bool,
  reading: [StepId?],
  other: [StepId?],
) {
  require inquiry.has_valid(matches, reading), resembles(inquiry.puzzle, matches, reading, other)
  claim inquiry.has_valid(matches, other)
}

// Twins can trade, so what a valid reading hints at, another says.
proof fn hint_is_possible<Item, Step>(
  inquiry: Inquiry<Item, Step>,
  matches: pure fn(Item, Step) -> Bool,
  reading: List<StepId?>,
  fact: Fact,
) {
  spec puzzle = inquiry.puzzle
  spec must_finish = not inquiry.may_be_unfinished

  require puzzle.is_sound(), inquiry.has_valid(matches, reading)
  require hints(puzzle, must_finish, reading, fact)

  claim inquiry.allows(matches, fact)

  if says(puzzle.scripts, inquiry.choices(), reading, fact) { return }
  if fact is :owner(item, :source(source)) and reading[item] is some(id) {
    swap_resembles(puzzle, matches, reading, source, id.source)
  } else if fact is :fate(id, fate) {
    prove every twin: Size {
      if puzzle.twins.are_twins(id.source, twin)
          and id.step < puzzle.scripts[twin].size
          and fate == fate_of(reading, must_finish, twin, id.step) {
        inquiry.allows(matches, fact)
      }
    } by {
      swap_keeps_reading(puzzle, matches, reading, id.source, twin)
      likeness_keeps_validity(inquiry, matches, reading, swapped(reading, id.source, twin))
      prove says(puzzle.scripts, inquiry.choices(), swapped(reading, id.source, twin), fact)
    }
  }
}

proof fn end_splits_hints<Item, Step>(
  inquiry: Inquiry<Item, Step>,
  matches: pure fn(Item, Step) -> Bool,
  reading: [StepId?],
  end: Position,
  fact: Fact,
) {
  spec puzzle = inquiry.puzzle

  require puzzle.is_sound(), follows(puzzle, matches, reading)
  require end.is_inside(puzzle.scripts), stops_at(inquiry, reading, end)

  claim hints(puzzle, not inquiry.may_be_unfinished, reading, fact)
    == (is_beyond(puzzle, end, fact) or shows(puzzle, reading, end.goal(), fact))

  seen_is_through(puzzle, matches, reading)
}

// Whether the walk back from these ends would tally a fact.
spec fn is_tallied<Item, Step>(
  inquiry: Inquiry<Item, Step>,
  matches: pure fn(Item, Step) -> Bool,
  ends: [Position],
  fact: Fact,
) -> Bool {
  any end in ends {
    is_beyond(inquiry.puzzle, end, fact) or is_evident(inquiry.puzzle, matches, end.goal(), fact)
  }
}

proof fn said_is_tallied<Item, Step>(
  inquiry: Inquiry<Item, Step>,
  matches: pure fn(Item, Step) -> Bool,
  ends: [Position],
  reading: List<StepId?>,
  fact: Fact,
) {
  spec puzzle = inquiry.puzzle

  require puzzle.is_sound(), are_valid_ends(inquiry, matches, ends)
  require inquiry.has_valid(matches, reading),
    says(puzzle.scripts, inquiry.choices(), reading, fact)

  claim is_tallied(inquiry, matches, ends, fact)

  has_tidy_copy(puzzle, matches, reading)
  prove every tidy: List<StepId?> {
    if is_tidy_copy(puzzle, matches, reading, tidy) { is_tallied(inquiry, matches, ends, fact) }
  } by {
    likeness_keeps_validity(inquiry, matches, reading, tidy)
    prove every end in ends {
      if meets(puzzle, matches, tidy, end.goal()) { is_tallied(inquiry, matches, ends, fact) }
    } by {
      met_goal_is_served(puzzle, matches, tidy, end.goal())
      end_splits_hints(inquiry, matches, tidy, end, fact)
    }
  }
}

proof fn ends_decide_facts<Item, Step>(
  inquiry: Inquiry<Item, Step>,
  matches: pure fn(Item, Step) -> Bool,
  ends: [Position],
) {
  spec puzzle = inquiry.puzzle

  require puzzle.is_sound(), are_valid_ends(inquiry, matches, ends)

  claim every fact: Fact {
    inquiry.allows(matches, fact) == is_tallied(inquiry, matches, ends, fact)
  }

  prove every fact: Fact {
    every reading: List<StepId?> {
      if inquiry.has_valid(matches, reading)
          and says(puzzle.scripts, inquiry.choices(), reading, fact) {
        is_tallied(inquiry, matches, ends, fact)
      }
    }
  } by {
    said_is_tallied(inquiry, matches, ends, reading, fact)
  }

  prove every fact: Fact {
    every end in ends {
      every reading: List<StepId?> {
        if serves(puzzle, matches, reading, end.goal())
            and (is_beyond(puzzle, end, fact) or shows(puzzle, reading, end.goal(), fact)) {
          inquiry.allows(matches, fact)
        }
      }
    }
  } by {
    end_splits_hints(inquiry, matches, reading, end, fact)
    hint_is_possible(inquiry, matches, reading, fact)
  }
}

// If scripts must finish, the valid readings are those with as few strays as the best node has.
proof fn fewest_strays_are_valid<Item, Step>(
  sweep: Sweep,
  inquiry: Inquiry<Item, Step>,
  matches: pure fn(Item, Step) -> Bool,
  best: Int,
  end: Position,
) {
  spec puzzle = inquiry.puzzle
  spec layer = sweep.nodes(puzzle.items.size)

  require sweep.is_of(inquiry, matches), are_finishing_limits(inquiry, sweep.limits)
  require not inquiry.may_be_unfinished, 0 <= best < layer.size
  require every node in layer { layer[best].position.strays <= node.position.strays }
  require end.goal() == finishing_goal(inquiry, layer[best].position.strays)

  spec found = sweep.trail(puzzle.items.size, best)
  claim is_goal(inquiry, matches, sweep, end, puzzle.items.size)
    and are_valid_ends(inquiry, matches, [end])
  claim inquiry.has_valid(matches, found)

  layers_are_placed(sweep, inquiry, matches, puzzle.items.size)
  trail_is_reading(sweep, inquiry, matches, puzzle.items.size, best)
  prove every other: List<StepId?> {
    if inquiry.has_complete(matches, other) { end.strays <= strays_in(other) }
  } by {
    if strays_in(other) < end.strays {
      finishing_reading_is_covered(sweep, inquiry, matches, other)
    }
  }

  prove every reading: List<StepId?> {
    if serves(puzzle, matches, reading, end.goal()) { inquiry.has_valid(matches, reading) }
  } by {
    cover_saves_faults(goal_of(reading, puzzle.scripts.size), end.goal())
    sees_no_more_than_there_is(puzzle, matches, reading)
    prove inquiry.has_complete(matches, reading)
  }

  prove every reading: List<StepId?> { not serves(puzzle, matches, reading, end.goal().stricter()) }

  finishing_goal_is_on_time(inquiry, matches, sweep.limits, end.strays)

  prove meets(puzzle, matches, found, end.goal()) and inquiry.has_complete(matches, found)
  prove every reading: List<StepId?> {
    if inquiry.has_valid(matches, reading) { meets(puzzle, matches, reading, end.goal()) }
  } by {
    stays_in_scripts(puzzle, matches, reading)
  }
}

// If they may be unfinished, the valid readings are those with as few faults as the leader has.
proof fn fewest_faults_are_valid<Item, Step>(
  sweep: Sweep,
  inquiry: Inquiry<Item, Step>,
  matches: pure fn(Item, Step) -> Bool,
  ends: [Position],
) {
  spec puzzle = inquiry.puzzle
  spec count = puzzle.scripts.size
  spec layer = sweep.nodes(puzzle.items.size)
  spec found = sweep.trail(puzzle.items.size, 0)

  require sweep.is_of(inquiry, matches), are_open_limits(inquiry, sweep.limits), layer.size > 0
  require inquiry.may_be_unfinished, inquiry.has_best(matches, found)

  spec fewest = layer[0].position.faults()

  require every end in ends {
    end.faults() == fewest and any node in layer { node.position == end }
  }

  require every node in layer {
    if node.position.faults() == fewest { ends.has(node.position) }
  }

  claim every end in ends { is_goal(inquiry, matches, sweep, end, puzzle.items.size) }
  claim are_valid_ends(inquiry, matches, ends) and inquiry.has_valid(matches, found)

  layers_are_placed(sweep, inquiry, matches, puzzle.items.size)
  trail_is_reading(sweep, inquiry, matches, puzzle.items.size, 0)
  prove inquiry.has_complete(matches, found)
  prove every other: List<StepId?> {
    if inquiry.has_complete(matches, other) { fewest <= goal_of(other, count).faults() }
  }

  prove every end in ends { is_tight(puzzle, matches, end.goal()) } by {
    prove every reading: List<StepId?> {
      not serves(puzzle, matches, reading, end.goal().stricter())
    } by {
      if serves(puzzle, matches, reading, end.goal().stricter()) {
        cover_saves_faults(goal_of(reading, count), end.goal().stricter())
        prove inquiry.has_complete(matches, reading)
      }
    }
  }

  prove every index, node in layer {
    if node.position.faults() == fewest { is_valid_end(inquiry, matches, node.position) }
  } by {
    trail_is_reading(sweep, inquiry, matches, puzzle.items.size, index)
    prove meets(puzzle, matches, sweep.trail(puzzle.items.size, index), node.position.goal())
    prove every reading: List<StepId?> {
      if serves(puzzle, matches, reading, node.position.goal()) {
        inquiry.has_valid(matches, reading) and stops_at(inquiry, reading, node.position)
      }
    } by {
      cover_saves_faults(goal_of(reading, count), node.position.goal())
      prove inquiry.has_complete(matches, reading)
    }
  }

  prove every reading: List<StepId?> {
    if inquiry.has_valid(matches, reading)
        and puzzle.twins.are_in_step(goal_of(reading, count).steps_done) {
      any end in ends { meets(puzzle, matches, reading, end.goal()) }
    }
  } by {
    spec goal = goal_of(reading, count)
    prove inquiry.has_complete(matches, reading) and goal.faults() == fewest
    stays_in_scripts(puzzle, matches, reading)
    met_goal_is_covered(sweep, inquiry, matches, reading, goal)
    if layer.first_where(node => node.position.goal().covers(goal)) is some(node) {
      cover_saves_faults(node.position.goal(), goal)
      prove ends.has(node.position) and meets(puzzle, matches, reading, node.position.goal())
    }
  }
}
