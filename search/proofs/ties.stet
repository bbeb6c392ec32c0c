// Why the walk back tallies just the facts that are shown by the readings which meet its first
// goals.

part of ties

// Whether a sweep can say if a reading of some items meets this goal.
pub spec fn is_goal<Item, Step>(
  inquiry: Inquiry<Item, Step>,
  sweep: Sweep,
  goal: Position,
  items_read: Int,
) -> Bool {
  goal.items_read == items_read and is_placed(inquiry, sweep.limits, goal)
}

// Whether a reading, or a trade of it, settles a fact about the items and steps before a goal.
pub spec fn shows<Item, Step>(
  puzzle: Puzzle<Item, Step>,
  reading: [StepId?],
  goal: Goal,
  fact: Fact,
) -> Bool {
  match fact {
    :owner(item, owner) =>
      item < reading.size and puzzle.twins.are_alike(owner, owner_of(reading[item]))
    :fate(id, fate) => any twin in 0..goal.steps_done.size {
      puzzle.twins.are_twins(id.source, twin)
        and id.step < goal.steps_done[twin]
        and fate == if is_seen(reading, twin, id.step) { :seen } else { :lost }
    }
  }
}

pub spec fn is_evident<Item, Step>(
  puzzle: Puzzle<Item, Step>,
  matches: pure fn(Item, Step) -> Bool,
  goal: Goal,
  fact: Fact,
) -> Bool {
  opaque

  any reading: List<StepId?> {
    meets(puzzle, matches, reading, goal) and shows(puzzle, reading, goal, fact)
  }
}

// Whether a fact has been tallied, or has yet to be found on the way back from one of the goals.
spec fn is_known<Item, Step>(
  puzzle: Puzzle<Item, Step>,
  matches: pure fn(Item, Step) -> Bool,
  tally: Tally,
  goals: [Position],
  fact: Fact,
) -> Bool {
  tally.has(puzzle, fact) or any goal in goals { is_evident(puzzle, matches, goal.goal(), fact) }
}

// Whether a fact says that a step after an end isn't reached.
pub spec fn is_beyond<Item, Step>(puzzle: Puzzle<Item, Step>, end: Position, fact: Fact) -> Bool {
  end.is_inside(puzzle.scripts) and any source in 0..end.steps_done.size {
    is_fate_fact(
      puzzle,
      fact,
      source,
      end.steps_done[source],
      puzzle.scripts[source].size,
      :not_reached,
    )
  }
}

spec fn is_lost_within<Item, Step>(puzzle: Puzzle<Item, Step>, goal: Position, fact: Fact) -> Bool {
  any source in 0..goal.steps_done.size {
    is_fate_fact(puzzle, fact, source, 0, goal.steps_done[source], :lost)
  }
}

// Whether a move back from a goal settles a fact by itself.
spec fn reveals<Item, Step>(
  puzzle: Puzzle<Item, Step>,
  goal: Goal,
  matched: StepId?,
  fact: Fact,
) -> Bool {
  is_owner_fact(puzzle, fact, goal.items_read - 1, matched)
    or (matched is some(id)
      and id.source < goal.steps_done.size
      and (is_fate_fact(puzzle, fact, id.source, id.step, id.step + 1, :seen)
        or is_fate_fact(puzzle, fact, id.source, id.step + 1, goal.steps_done[id.source], :lost)))
}

spec fn is_worth_trying<Item, Step>(
  puzzle: Puzzle<Item, Step>,
  matches: pure fn(Item, Step) -> Bool,
  layer: [Node],
  goal: Goal,
  matched: StepId?,
) -> Bool {
  is_way_back(puzzle, matches, goal, matched) and any node in layer {
    if matched is none {
      node.position.strays < goal.strays
    } else {
      node.position.lost <= goal.before(matched).lost()
    }
  }
}

// Whether a move back from a goal is taken, and leads to a fact.
spec fn yields<Item, Step>(
  puzzle: Puzzle<Item, Step>,
  matches: pure fn(Item, Step) -> Bool,
  layer: [Node],
  goal: Goal,
  matched: StepId?,
  fact: Fact,
) -> Bool {
  goal.has_source_of(matched)
    and is_covered_by(goal.before(matched), layer)
    and (reveals(puzzle, goal, matched, fact)
      or is_evident(puzzle, matches, goal.before(matched), fact))
}

proof fn all_is_lost_at_start<Item, Step>(
  puzzle: Puzzle<Item, Step>,
  matches: pure fn(Item, Step) -> Bool,
  goal: Position,
) {
  require goal.items_read == 0, goal.is_inside(puzzle.scripts)
  claim every fact: Fact {
    is_evident(puzzle, matches, goal.goal(), fact) == is_lost_within(puzzle, goal, fact)
  }

  prove meets(puzzle, matches, List<StepId?>(), goal.goal())
}

proof fn put_back<Item, Step>(
  puzzle: Puzzle<Item, Step>,
  matches: pure fn(Item, Step) -> Bool,
  rest: List<StepId?>,
  goal: Goal,
  last: StepId?,
  fact: Fact,
) {
  require is_way_back(puzzle, matches, goal, last), meets(puzzle, matches, rest, goal.before(last))
  require reveals(puzzle, goal, last, fact) or shows(puzzle, rest, goal.before(last), fact)
  claim is_evident(puzzle, matches, goal, fact)

  one_more(rest, last)
  seen_is_through(puzzle, matches, rest)
}

proof fn yielded_is_evident<Item, Step>(
  sweep: Sweep,
  inquiry: Inquiry<Item, Step>,
  matches: pure fn(Item, Step) -> Bool,
  goal: Position,
  last: StepId?,
  fact: Fact,
) {
  spec puzzle = inquiry.puzzle
  spec item = goal.items_read - 1

  require sweep.is_of(inquiry, matches), is_way_back(puzzle, matches, goal.goal(), last)
  require yields(puzzle, matches, sweep.nodes(item), goal.goal(), last, fact)

  claim is_evident(puzzle, matches, goal.goal(), fact)

  spec before = goal.goal().before(last)
  if not reveals(puzzle, goal.goal(), last, fact) {
    prove every rest: List<StepId?> {
      if meets(puzzle, matches, rest, before) and shows(puzzle, rest, before, fact) {
        is_evident(puzzle, matches, goal.goal(), fact)
      }
    } by {
      put_back(puzzle, matches, rest, goal.goal(), last, fact)
    }
  } else if sweep.nodes(item).find_where(node => node.position.goal().covers(before))
      is some(index) {
    trail_is_reading(sweep, inquiry, matches, item, index)
    cover_meets_goal(puzzle, matches, sweep.trail(item, index), before)
    spec rest = trimmed(sweep.trail(item, index), before.steps_done)

    // The node's own reading, trimmed to fit, can come before the move.
    put_back(puzzle, matches, rest, goal.goal(), last, fact)
  }
}

// What a reading shows is settled by the move for its last item, or shown by the rest of it.
proof fn shown_is_kept<Item, Step>(
  puzzle: Puzzle<Item, Step>,
  matches: pure fn(Item, Step) -> Bool,
  reading: [StepId?],
  goal: Goal,
  fact: Fact,
) {
  require puzzle.is_sound(), puzzle.twins.are_in_step(goal.steps_done)
  require reading.size > 0,
    meets(puzzle, matches, reading, goal),
    shows(puzzle, reading, goal, fact)

  spec move = last_move(puzzle, reading, goal)
  spec rest = rest_of(puzzle, reading, goal)
  claim goal.has_source_of(move)
    and (reveals(puzzle, goal, move, fact) or shows(puzzle, rest, goal.before(move), fact))

  spec last = reading[reading.size - 1]
  spec before = all_but_last(reading)
  take_back(puzzle, matches, reading, goal)
  one_more(before, last)
  one_more_follows(puzzle, matches, before, last)
  if last is some(id) and move is some(other) and fact is :fate(asked, fate) {
    swap_keeps_seen(before, id.source, other.source)
    seen_is_through(puzzle, matches, before)
    prove every twin in 0..goal.steps_done.size {
      if puzzle.twins.are_twins(asked.source, twin)
          and asked.step < goal.steps_done[twin]
          and fate == (if is_seen(reading, twin, asked.step) { :seen } else { :lost })
          and not reveals(puzzle, goal, move, fact) {
        shows(puzzle, rest, goal.before(move), fact)
      }
    } by {
      // A step that's past the other twin's room stays with the source that had the item.
      spec is_past = asked.step >= goal.steps_done[other.source]
      spec keeper = if is_past { twin } else { partner(twin, id.source, other.source) }
      prove asked.step < goal.before(move).steps_done[keeper]
      prove is_seen(rest, keeper, asked.step) == is_seen(reading, twin, asked.step)
    }
  }
}

proof fn shown_is_yielded<Item, Step>(
  sweep: Sweep,
  inquiry: Inquiry<Item, Step>,
  matches: pure fn(Item, Step) -> Bool,
  reading: List<StepId?>,
  goal: Position,
  fact: Fact,
) {
  spec puzzle = inquiry.puzzle

  require sweep.is_of(inquiry, matches),
    is_goal(inquiry, sweep, goal, reading.size),
    reading.size > 0
  require meets(puzzle, matches, reading, goal.goal()), shows(puzzle, reading, goal.goal(), fact)

  spec move = last_move(puzzle, reading, goal.goal())
  spec layer = sweep.nodes(reading.size - 1)
  claim is_worth_trying(puzzle, matches, layer, goal.goal(), move)
  claim yields(puzzle, matches, layer, goal.goal(), move, fact)

  take_back(puzzle, matches, reading, goal.goal())
  shown_is_kept(puzzle, matches, reading, goal.goal(), fact)
  way_back_keeps_limits(inquiry, matches, sweep.limits, goal.goal(), move)
  spec before = goal.goal().before(move)
  met_goal_is_covered(sweep, inquiry, matches, rest_of(puzzle, reading, goal.goal()), before)
  if layer.first_where(node => node.position.goal().covers(before)) is some(node) {
    cover_saves_faults(node.position.goal(), before)
  }
}

proof fn moves_yield_all<Item, Step>(
  sweep: Sweep,
  inquiry: Inquiry<Item, Step>,
  matches: pure fn(Item, Step) -> Bool,
  goal: Position,
  moves: [StepId?],
) {
  spec puzzle = inquiry.puzzle
  spec layer = sweep.nodes(goal.items_read - 1)

  require sweep.is_of(inquiry, matches), is_goal(inquiry, sweep, goal, goal.items_read)
  require goal.items_read > 0,
    every matched: StepId? {
      moves.has(matched) == is_worth_trying(puzzle, matches, layer, goal.goal(), matched)
    }

  claim every fact: Fact {
    is_evident(puzzle, matches, goal.goal(), fact)
      == any move in moves { yields(puzzle, matches, layer, goal.goal(), move, fact) }
  }

  prove every fact: Fact {
    every move in moves {
      if yields(puzzle, matches, layer, goal.goal(), move, fact) {
        is_evident(puzzle, matches, goal.goal(), fact)
      }
    }
  } by {
    yielded_is_evident(sweep, inquiry, matches, goal, move, fact)
  }

  prove every fact: Fact {
    every reading: List<StepId?> {
      if meets(puzzle, matches, reading, goal.goal())
          and shows(puzzle, reading, goal.goal(), fact) {
        any move in moves { yields(puzzle, matches, layer, goal.goal(), move, fact) }
      }
    }
  } by {
    shown_is_yielded(sweep, inquiry, matches, reading, goal, fact)
  }
}
