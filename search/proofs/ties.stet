// Why the walk back tallies just the facts that are shown by the readings which serve its first
// goals.

part of ties

// Whether a sweep can say if a reading of some items serves this goal, and none has a stray to
// spare.
pub spec fn is_goal<Item, Step>(
  inquiry: Inquiry<Item, Step>,
  matches: pure fn(Item, Step) -> Bool,
  sweep: Sweep,
  goal: Position,
  items_read: Int,
) -> Bool {
  goal.items_read == items_read
    and is_placed(inquiry, sweep.limits, goal)
    and is_on_time(sweep.limits, goal.goal())
    and is_tight(inquiry.puzzle, matches, goal.goal())
}

// Whether a reading, or a trade of it, settles a fact about the items and steps before a goal.
pub spec fn shows<Item, Step>(
  puzzle: Puzzle<Item, Step>,
  reading: [StepId?],
  goal: Goal,
  fact: Fact,
) -> Bool {
  match fact {
    :owner(item, owner) =>
      item < reading.size and puzzle.twins.are_alike(owner, owner_of(reading[item]))
    :fate(id, fate) => any twin in 0..goal.steps_done.size {
      puzzle.twins.are_twins(id.source, twin)
        and has_fate(reading, goal.steps_done[twin], twin, id.step, fate)
    }
  }
}

// Whether a reading sees a step, or loses it on the way to its own last step or to the goal's.
spec fn has_fate(reading: [StepId?], room: Int, source: Int, step: Int, fate: Fate) -> Bool {
  if is_seen(reading, source, step) { return fate is :seen }
  fate is :lost and step < max(room, got_through(reading, source))
}

pub spec fn is_evident<Item, Step>(
  puzzle: Puzzle<Item, Step>,
  matches: pure fn(Item, Step) -> Bool,
  goal: Goal,
  fact: Fact,
) -> Bool {
  opaque

  any reading: List<StepId?> {
    serves(puzzle, matches, reading, goal) and shows(puzzle, reading, goal, fact)
  }
}

// Whether a fact has been tallied, or has yet to be found on the way back from one of the goals.
spec fn is_known<Item, Step>(
  puzzle: Puzzle<Item, Step>,
  matches: pure fn(Item, Step) -> Bool,
  tally: Tally,
  goals: [Position],
  fact: Fact,
) -> Bool {
  tally.has(puzzle, fact) or any goal in goals { is_evident(puzzle, matches, goal.goal(), fact) }
}

spec fn is_worth_trying<Item, Step>(
  puzzle: Puzzle<Item, Step>,
  matches: pure fn(Item, Step) -> Bool,
  layer: [Node],
  goal: Goal,
  matched: StepId?,
) -> Bool {
  is_way_back(puzzle, matches, goal, matched) and any node in layer {
    if matched is none {
      node.position.strays < goal.strays
    } else {
      node.position.lost <= goal.before(matched).lost()
    }
  }
}

// Whether a move back from a goal is taken, and leads to a fact.
spec fn yields<Item, Step>(
  puzzle: Puzzle<Item, Step>,
  matches: pure fn(Item, Step) -> Bool,
  layer: [Node],
  goal: Goal,
  matched: StepId?,
  fact: Fact,
) -> Bool {
  goal.has_source_of(matched)
    and is_covered_by(goal.before(matched), layer)
    and (reveals(puzzle, goal, matched, fact)
      or is_evident(puzzle, matches, goal.before(matched), fact)
      or (matched is none and is_any_takeover(puzzle, matches, layer, goal.before(matched), fact)))
}

proof fn all_is_lost_at_start<Item, Step>(
  puzzle: Puzzle<Item, Step>,
  matches: pure fn(Item, Step) -> Bool,
  goal: Position,
) {
  require goal.items_read == 0, goal.is_inside(puzzle.scripts)
  claim every fact: Fact {
    is_evident(puzzle, matches, goal.goal(), fact) == is_lost_within(puzzle, goal, fact)
  }

  met_goal_is_served(puzzle, matches, List<StepId?>(), goal.goal())
}

// Whatever serves a goal serves any that it covers, and shows the same of one that's tight.
proof fn cover_keeps_shown<Item, Step>(
  puzzle: Puzzle<Item, Step>,
  matches: pure fn(Item, Step) -> Bool,
  reading: List<StepId?>,
  goal: Goal,
  looser: Goal,
  fact: Fact,
) {
  require goal.covers(looser), is_tight(puzzle, matches, looser)
  require serves(puzzle, matches, reading, goal), shows(puzzle, reading, goal, fact)
  claim is_evident(puzzle, matches, looser, fact)

  prove every source, done in goal.steps_done {
    done <= max(looser.steps_done[source], got_through(reading, source))
  } by {
    if looser.steps_done[source] < done {
      advance_keeps_cover(goal, looser, source, done)
      advance_is_reached(puzzle, matches, reading, looser, source, done)
    }
  }
}

proof fn loosest_keep_evidence<Item, Step>(
  puzzle: Puzzle<Item, Step>,
  matches: pure fn(Item, Step) -> Bool,
  tally: Tally,
  kept: [Position],
  goals: [Position],
) {
  require stand_for(kept, goals), every goal in goals { is_tight(puzzle, matches, goal.goal()) }
  claim every fact: Fact {
    is_known(puzzle, matches, tally, kept, fact) == is_known(puzzle, matches, tally, goals, fact)
  }

  prove every fact: Fact {
    every goal in goals {
      every looser in kept {
        if goal.goal().covers(looser.goal()) and is_evident(puzzle, matches, goal.goal(), fact) {
          is_evident(puzzle, matches, looser.goal(), fact)
        }
      }
    }
  } by {
    prove every reading: List<StepId?> {
      if serves(puzzle, matches, reading, goal.goal())
          and shows(puzzle, reading, goal.goal(), fact) {
        is_evident(puzzle, matches, looser.goal(), fact)
      }
    } by {
      cover_keeps_shown(puzzle, matches, reading, goal.goal(), looser.goal(), fact)
    }
  }
}

proof fn put_back<Item, Step>(
  puzzle: Puzzle<Item, Step>,
  matches: pure fn(Item, Step) -> Bool,
  rest: List<StepId?>,
  goal: Goal,
  last: StepId?,
  fact: Fact,
) {
  require is_way_back(puzzle, matches, goal, last), serves(puzzle, matches, rest, goal.before(last))
  require shows(puzzle, rest, goal.before(last), fact)
    or (reveals(puzzle, goal, last, fact) and meets(puzzle, matches, rest, goal.before(last)))
  claim is_evident(puzzle, matches, goal, fact)

  serving_goes_on(puzzle, matches, rest, goal, last)
  one_more(rest, last)
  one_more(rest, none)
  seen_is_through(puzzle, matches, rest)
}

// A node's own reading, trimmed to fit, meets any goal that the node covers.
proof fn trimmed_trail_meets<Item, Step>(
  sweep: Sweep,
  inquiry: Inquiry<Item, Step>,
  matches: pure fn(Item, Step) -> Bool,
  index: Int,
  goal: Goal,
) {
  require sweep.is_of(inquiry, matches), 0 <= index < sweep.nodes(goal.items_read).size
  require sweep.nodes(goal.items_read)[index].position.goal().covers(goal)
  require every done in goal.steps_done { done >= 0 }

  spec rest = trimmed(sweep.trail(goal.items_read, index), goal.steps_done)
  claim meets(inquiry.puzzle, matches, rest, goal) and serves(inquiry.puzzle, matches, rest, goal)

  trail_is_reading(sweep, inquiry, matches, goal.items_read, index)
  cover_meets_goal(inquiry.puzzle, matches, sweep.trail(goal.items_read, index), goal)
  met_goal_is_served(inquiry.puzzle, matches, rest, goal)
}

proof fn takeover_is_evident<Item, Step>(
  sweep: Sweep,
  inquiry: Inquiry<Item, Step>,
  matches: pure fn(Item, Step) -> Bool,
  goal: Position,
  id: StepId,
  fact: Fact,
) {
  spec puzzle = inquiry.puzzle
  spec before = goal.goal().before(none)
  spec layer = sweep.nodes(before.items_read)

  require sweep.is_of(inquiry, matches),
    goal.is_inside(puzzle.scripts),
    is_covered_by(before, layer)
  require can_take_over(puzzle, matches, layer, before, id),
    is_match_fact(puzzle, fact, before.items_read, id)

  claim is_evident(puzzle, matches, goal.goal(), fact)

  prove every index, node in layer {
    if node.position.goal().covers(before)
        and id.source < node.position.steps_done.size
        and id.step <= max(node.position.steps_done[id.source], goal.steps_done[id.source]) {
      is_evident(puzzle, matches, goal.goal(), fact)
    }
  } by {
    spec room = before.advanced(id.source, id.step)
    spec wider = goal.goal().advanced(id.source, id.step + 1)
    advance_keeps_cover(node.position.goal(), before, id.source, id.step)
    trimmed_trail_meets(sweep, inquiry, matches, index, room)
    spec rest = trimmed(sweep.trail(before.items_read, index), room.steps_done)
    serving_goes_on(puzzle, matches, rest, wider, id)
    advanced_covers(goal.goal(), id.source, id.step + 1)
    covers_in_turn(goal_of(rest + [id], puzzle.scripts.size), wider, goal.goal())
    prove serves(puzzle, matches, rest + [id], goal.goal())
      and shows(puzzle, rest + [id], goal.goal(), fact)
  }
}

proof fn yielded_is_evident<Item, Step>(
  sweep: Sweep,
  inquiry: Inquiry<Item, Step>,
  matches: pure fn(Item, Step) -> Bool,
  goal: Position,
  last: StepId?,
  fact: Fact,
) {
  spec puzzle = inquiry.puzzle
  spec item = goal.items_read - 1
  spec layer = sweep.nodes(item)

  require sweep.is_of(inquiry, matches), is_way_back(puzzle, matches, goal.goal(), last)
  require goal.is_inside(puzzle.scripts), yields(puzzle, matches, layer, goal.goal(), last, fact)

  claim is_evident(puzzle, matches, goal.goal(), fact)

  spec before = goal.goal().before(last)
  if is_evident(puzzle, matches, before, fact) {
    prove every rest: List<StepId?> {
      if serves(puzzle, matches, rest, before) and shows(puzzle, rest, before, fact) {
        is_evident(puzzle, matches, goal.goal(), fact)
      }
    } by {
      put_back(puzzle, matches, rest, goal.goal(), last, fact)
    }
  } else if not reveals(puzzle, goal.goal(), last, fact) {
    prove every id: StepId {
      if can_take_over(puzzle, matches, layer, before, id)
          and is_match_fact(puzzle, fact, item, id) {
        is_evident(puzzle, matches, goal.goal(), fact)
      }
    } by {
      takeover_is_evident(sweep, inquiry, matches, goal, id, fact)
    }
  } else if layer.find_where(node => node.position.goal().covers(before)) is some(index) {
    trimmed_trail_meets(sweep, inquiry, matches, index, before)
    spec rest = trimmed(sweep.trail(item, index), before.steps_done)

    // That reading can come before the move.
    put_back(puzzle, matches, rest, goal.goal(), last, fact)
  }
}

// Whether a goal has room for the step of a reading's last item, or that item is a stray.
spec fn fits(reading: [StepId?], goal: Goal) -> Bool {
  require reading.size > 0

  if reading[reading.size - 1] is some(id) {
    id.source < goal.steps_done.size and id.step < goal.steps_done[id.source]
  }
}

proof fn last_item_comes_off<Item, Step>(
  puzzle: Puzzle<Item, Step>,
  matches: pure fn(Item, Step) -> Bool,
  rest: [StepId?],
  last: StepId?,
  goal: Goal,
) {
  require serves(puzzle, matches, rest + [last], goal)
  claim explains(puzzle, matches, rest.size, last)
  claim if last is some(id) { got_through(rest, id.source) <= id.step }
  claim if last is some(id) and goal.steps_done[id.source] <= id.step {
    serves(puzzle, matches, rest, goal.before(none).advanced(id.source, id.step))
  } else {
    serves(puzzle, matches, rest, goal.before(last))
  }

  one_more_follows(puzzle, matches, rest, last)
  one_more_goal(rest, last, puzzle.scripts.size)
  cover_goes_back(goal_of(rest, puzzle.scripts.size), goal, last)
}

// The same as take_back, for a reading that may be past a tight goal in other scripts.
proof fn take_back_serving<Item, Step>(
  puzzle: Puzzle<Item, Step>,
  matches: pure fn(Item, Step) -> Bool,
  reading: [StepId?],
  goal: Goal,
) {
  require puzzle.is_sound(), reading.size > 0, puzzle.twins.are_in_step(goal.steps_done)
  require serves(puzzle, matches, reading, goal),
    fits(reading, goal),
    is_tight(puzzle, matches, goal)

  spec move = last_move(puzzle, reading, goal)
  claim is_way_back(puzzle, matches, goal, move)
  claim serves(puzzle, matches, rest_of(puzzle, reading, goal), goal.before(move))
  claim if reading[reading.size - 1] is some(id) and move is some(other) {
    puzzle.twins.are_twins(id.source, other.source)
      and (goal.steps_done[other.source] == goal.steps_done[id.source]
        or got_through(reading, other.source)
          <= goal.steps_done[other.source]
          <= goal.steps_done[id.source])
  }

  spec last = reading[reading.size - 1]
  spec before = all_but_last(reading)
  if last is some(id) and move is some(other) {
    swap_keeps_serving(puzzle, matches, reading, goal, id.source, other.source)

    // If the other twin were past its room and had less of it, the trade would save a stray.
    has_no_stray_to_spare(puzzle, matches, swapped(reading, id.source, other.source), goal)
    last_item_comes_off(puzzle, matches, swapped(before, id.source, other.source), move, goal)
  } else {
    last_item_comes_off(puzzle, matches, before, last, goal)
  }
}

// What a reading shows is settled by the move for its last item, or shown by the rest of it.
proof fn shown_is_kept<Item, Step>(
  puzzle: Puzzle<Item, Step>,
  matches: pure fn(Item, Step) -> Bool,
  reading: [StepId?],
  goal: Goal,
  fact: Fact,
) {
  require puzzle.is_sound(), reading.size > 0, puzzle.twins.are_in_step(goal.steps_done)
  require serves(puzzle, matches, reading, goal),
    fits(reading, goal),
    is_tight(puzzle, matches, goal)
  require shows(puzzle, reading, goal, fact)

  spec move = last_move(puzzle, reading, goal)
  spec rest = rest_of(puzzle, reading, goal)
  claim goal.has_source_of(move)
    and (reveals(puzzle, goal, move, fact) or shows(puzzle, rest, goal.before(move), fact))

  spec last = reading[reading.size - 1]
  spec before = all_but_last(reading)
  take_back_serving(puzzle, matches, reading, goal)
  one_more(before, last)
  one_more_follows(puzzle, matches, before, last)
  if last is some(id) and move is some(other) and fact is :fate(asked, fate) {
    swap_keeps_seen(before, id.source, other.source)
    swap_keeps_reading(puzzle, matches, before, id.source, other.source)
    seen_is_through(puzzle, matches, before)
    prove every twin in 0..goal.steps_done.size {
      if puzzle.twins.are_twins(asked.source, twin)
          and has_fate(reading, goal.steps_done[twin], twin, asked.step, fate)
          and not reveals(puzzle, goal, move, fact) {
        shows(puzzle, rest, goal.before(move), fact)
      }
    } by {
      // A step that's past the other twin's room stays with the source that had the item.
      spec is_past = twin == id.source and asked.step >= goal.steps_done[other.source]
      spec keeper = if is_past { twin } else { partner(twin, id.source, other.source) }
      prove is_seen(rest, keeper, asked.step) == is_seen(reading, twin, asked.step)
      prove has_fate(rest, goal.before(move).steps_done[keeper], keeper, asked.step, fate)
    }
  }
}

proof fn served_goal_is_covered<Item, Step>(
  sweep: Sweep,
  inquiry: Inquiry<Item, Step>,
  matches: pure fn(Item, Step) -> Bool,
  reading: [StepId?],
  goal: Goal,
) {
  require sweep.is_of(inquiry, matches), serves(inquiry.puzzle, matches, reading, goal)
  require inquiry.puzzle.twins.are_in_step(goal.steps_done), sweep.limits.allow(inquiry, goal)
  require is_on_time(sweep.limits, goal), every done in goal.steps_done { done >= 0 }
  claim is_covered_by(goal, sweep.nodes(goal.items_read))

  cover_meets_goal(inquiry.puzzle, matches, reading, goal)
  met_goal_is_covered(sweep, inquiry, matches, trimmed(reading, goal.steps_done), goal)
}

proof fn shown_is_yielded<Item, Step>(
  sweep: Sweep,
  inquiry: Inquiry<Item, Step>,
  matches: pure fn(Item, Step) -> Bool,
  reading: List<StepId?>,
  goal: Position,
  fact: Fact,
) {
  spec puzzle = inquiry.puzzle

  require sweep.is_of(inquiry, matches),
    is_goal(inquiry, matches, sweep, goal, reading.size),
    reading.size > 0
  require serves(puzzle, matches, reading, goal.goal()), shows(puzzle, reading, goal.goal(), fact)
  require fits(reading, goal.goal())

  spec move = last_move(puzzle, reading, goal.goal())
  spec layer = sweep.nodes(reading.size - 1)
  claim is_worth_trying(puzzle, matches, layer, goal.goal(), move)
  claim yields(puzzle, matches, layer, goal.goal(), move, fact)

  take_back_serving(puzzle, matches, reading, goal.goal())
  shown_is_kept(puzzle, matches, reading, goal.goal(), fact)
  way_back_keeps_limits(inquiry, matches, sweep.limits, goal.goal(), move)
  way_back_is_on_time(puzzle, matches, sweep.limits, goal.goal(), move)
  spec before = goal.goal().before(move)
  served_goal_is_covered(sweep, inquiry, matches, rest_of(puzzle, reading, goal.goal()), before)
  if layer.first_where(node => node.position.goal().covers(before)) is some(node) {
    cover_saves_faults(node.position.goal(), before)
  }
}

// If a goal has no room for the step of a reading's last item, the first twin that isn't past that
// step can take it over.
proof fn overrun_is_takeover<Item, Step>(
  sweep: Sweep,
  inquiry: Inquiry<Item, Step>,
  matches: pure fn(Item, Step) -> Bool,
  rest: List<StepId?>,
  id: StepId,
  goal: Position,
) {
  spec puzzle = inquiry.puzzle

  require sweep.is_of(inquiry, matches), is_goal(inquiry, matches, sweep, goal, rest.size + 1)
  require serves(puzzle, matches, rest + [id], goal.goal())
  require id.source < goal.steps_done.size, goal.steps_done[id.source] <= id.step

  spec before = goal.goal().before(none)
  spec layer = sweep.nodes(rest.size)
  claim every fact: Fact {
    if is_match_fact(puzzle, fact, rest.size, id) {
      is_any_takeover(puzzle, matches, layer, before, fact)
    }
  }

  layers_are_placed(sweep, inquiry, matches, 0)
  spec source = puzzle.twins.first_short_of(goal.steps_done, id.source, id.step)
  spec move = StepId { source, step: id.step }
  spec traded = swapped(rest, id.source, source)
  earlier_twin_has_room(puzzle.twins, goal.steps_done, goal.steps_done, id.source, id.step)
  one_more(rest, id)
  swap_keeps_serving(puzzle, matches, rest + [id], goal.goal(), id.source, source)
  prove swapped(rest + [id], id.source, source) == traded + [move]
  last_item_comes_off(puzzle, matches, traded, move, goal.goal())

  spec room = before.advanced(source, id.step)
  way_back_keeps_limits(inquiry, matches, sweep.limits, goal.goal(), none)
  way_back_keeps_tight(puzzle, matches, goal.goal(), none)
  advanced_covers(before, source, id.step)
  cover_saves_faults(room, before)
  way_back_is_on_time(puzzle, matches, sweep.limits, goal.goal(), none)
  cover_is_on_time(puzzle, matches, sweep.limits, room, before)
  served_goal_is_covered(sweep, inquiry, matches, traded, room)
  if layer.find_where(node => node.position.goal().covers(room)) is some(index) {
    trail_is_reading(sweep, inquiry, matches, rest.size, index)
    advance_is_reached(puzzle, matches, sweep.trail(rest.size, index), before, source, id.step)
    covers_in_turn(layer[index].position.goal(), room, before)
    prove can_take_over(puzzle, matches, layer, before, move)
  }
}

// The rest of such a reading serves the goal in which that item is a stray.
proof fn overrun_is_yielded<Item, Step>(
  sweep: Sweep,
  inquiry: Inquiry<Item, Step>,
  matches: pure fn(Item, Step) -> Bool,
  rest: List<StepId?>,
  id: StepId,
  goal: Position,
  fact: Fact,
) {
  spec puzzle = inquiry.puzzle

  require sweep.is_of(inquiry, matches), is_goal(inquiry, matches, sweep, goal, rest.size + 1)
  require serves(puzzle, matches, rest + [id], goal.goal()),
    shows(puzzle, rest + [id], goal.goal(), fact)
  require id.source < goal.steps_done.size, goal.steps_done[id.source] <= id.step

  spec layer = sweep.nodes(rest.size)
  claim is_worth_trying(puzzle, matches, layer, goal.goal(), none)
  claim yields(puzzle, matches, layer, goal.goal(), none, fact)

  spec before = goal.goal().before(none)
  last_item_comes_off(puzzle, matches, rest, id, goal.goal())
  way_back_keeps_limits(inquiry, matches, sweep.limits, goal.goal(), none)
  way_back_keeps_tight(puzzle, matches, goal.goal(), none)
  advanced_covers(before, id.source, id.step)
  covers_in_turn(goal_of(rest, puzzle.scripts.size), before.advanced(id.source, id.step), before)
  served_goal_is_covered(sweep, inquiry, matches, rest, before)

  if is_match_fact(puzzle, fact, rest.size, id) {
    overrun_is_takeover(sweep, inquiry, matches, rest, id, goal)
  } else {
    advance_is_reached(puzzle, matches, rest, before, id.source, id.step)
    one_more(rest, id)
  }
}

proof fn moves_yield_all<Item, Step>(
  sweep: Sweep,
  inquiry: Inquiry<Item, Step>,
  matches: pure fn(Item, Step) -> Bool,
  goal: Position,
  moves: [StepId?],
) {
  spec puzzle = inquiry.puzzle
  spec layer = sweep.nodes(goal.items_read - 1)

  require sweep.is_of(inquiry, matches), is_goal(inquiry, matches, sweep, goal, goal.items_read)
  require goal.items_read > 0,
    every matched: StepId? {
      moves.has(matched) == is_worth_trying(puzzle, matches, layer, goal.goal(), matched)
    }

  claim every fact: Fact {
    is_evident(puzzle, matches, goal.goal(), fact)
      == any move in moves { yields(puzzle, matches, layer, goal.goal(), move, fact) }
  }

  prove every fact: Fact {
    every move in moves {
      if yields(puzzle, matches, layer, goal.goal(), move, fact) {
        is_evident(puzzle, matches, goal.goal(), fact)
      }
    }
  } by {
    yielded_is_evident(sweep, inquiry, matches, goal, move, fact)
  }

  prove every fact: Fact {
    every reading: List<StepId?> {
      if serves(puzzle, matches, reading, goal.goal())
          and shows(puzzle, reading, goal.goal(), fact) {
        any move in moves { yields(puzzle, matches, layer, goal.goal(), move, fact) }
      }
    }
  } by {
    if fits(reading, goal.goal()) {
      shown_is_yielded(sweep, inquiry, matches, reading, goal, fact)
    } else if reading[reading.size - 1] is some(id) {
      overrun_is_yielded(sweep, inquiry, matches, all_but_last(reading), id, goal, fact)
    }
  }
}
