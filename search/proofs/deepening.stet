// Why a sweep with tight limits can stand for all the readings that the allowances permit.

part of deepening

// Deadlines only hold if no step may be lost.
pub spec fn can_use<Item, Step>(
  inquiry: Inquiry<Item, Step>,
  matches: pure fn(Item, Step) -> Bool,
  deadlines: read Deadlines?,
) -> Bool {
  puzzle = inquiry.puzzle
  if deadlines is some(known) {
    inquiry.max_lost == 0 and known.are_of(puzzle.items, puzzle.scripts, matches, puzzle.signed)
  }
}

// Whether these limits let in just the readings that have few enough strays to finish the scripts.
pub spec fn are_finishing_limits<Item, Step>(inquiry: Inquiry<Item, Step>, limits: Limits) -> Bool {
  limits.strays <= inquiry.puzzle.max_strays
    and limits.lost == limits.strays - inquiry.puzzle.exact_spare() <= inquiry.max_lost
    and limits.avoidable_strays == limits.strays - inquiry.foreign.count(inquiry.puzzle.items.size)
    and limits.avoidable_faults == limits.avoidable_strays + limits.lost
    and (limits.deadlines is none or limits.lost <= 0)
}

// Whether these are the caller's allowances, with one more limit on the avoidable faults and no
// deadlines.
pub spec fn are_open_limits<Item, Step>(inquiry: Inquiry<Item, Step>, limits: Limits) -> Bool {
  limits.deadlines is none
    and limits.strays == inquiry.puzzle.max_strays
    and limits.lost == inquiry.max_lost
    and limits.avoidable_strays == limits.avoidable_faults
}

// The goal of finishing every script with this many strays.
pub spec fn finishing_goal<Item, Step>(inquiry: Inquiry<Item, Step>, strays: Int) -> Goal {
  claim result.lost() == strays - inquiry.puzzle.exact_spare()

  steps_done = inquiry.puzzle.scripts.map(script => script.size)
  Goal { items_read: inquiry.puzzle.items.size, strays, steps_done }
}

pub proof fn finishing_goal_is_on_time<Item, Step>(
  inquiry: Inquiry<Item, Step>,
  matches: pure fn(Item, Step) -> Bool,
  limits: Limits,
  strays: Int,
) {
  require limits.are_of(inquiry.puzzle, matches), are_finishing_limits(inquiry, limits)
  require strays <= limits.strays
  claim is_on_time(limits, finishing_goal(inquiry, strays))
}

pub proof fn finishing_reading_is_covered<Item, Step>(
  sweep: Sweep,
  inquiry: Inquiry<Item, Step>,
  matches: pure fn(Item, Step) -> Bool,
  reading: [StepId?],
) {
  require sweep.is_of(inquiry, matches), are_finishing_limits(inquiry, sweep.limits)
  require follows(inquiry.puzzle, matches, reading), reading.size == inquiry.puzzle.items.size
  require strays_in(reading) <= sweep.limits.strays
  claim sweep.items_read() == reading.size
  claim any node in sweep.nodes(reading.size) { node.position.strays <= strays_in(reading) }

  spec goal = finishing_goal(inquiry, strays_in(reading))
  met_goal_is_covered(sweep, inquiry, matches, reading, goal)
}

proof fn complete_strays_are_bounded<Item, Step>(
  inquiry: Inquiry<Item, Step>,
  matches: pure fn(Item, Step) -> Bool,
) {
  require inquiry.is_sound(matches), not inquiry.may_be_unfinished
  claim every reading: List<StepId?> {
    if inquiry.has_complete(matches, reading) {
      max(inquiry.puzzle.exact_spare(), inquiry.foreign.count(reading.size)) <= strays_in(reading)
    }
  } by {
    foreign_items_are_strays(inquiry.foreign, inquiry.puzzle, matches, reading)
    sees_no_more_than_there_is(inquiry.puzzle, matches, reading)
  }
}

proof fn widest_sweep_misses_nothing<Item, Step>(
  sweep: Sweep,
  inquiry: Inquiry<Item, Step>,
  matches: pure fn(Item, Step) -> Bool,
) {
  require sweep.is_of(inquiry, matches), are_finishing_limits(inquiry, sweep.limits)
  claim every reading: List<StepId?> {
    if inquiry.has_complete(matches, reading) and strays_in(reading) <= sweep.limits.strays {
      sweep.items_read() == reading.size
    }
  } by {
    finishing_reading_is_covered(sweep, inquiry, matches, reading)
  }
}

proof fn leader_is_no_worse<Item, Step>(
  sweep: Sweep,
  inquiry: Inquiry<Item, Step>,
  matches: pure fn(Item, Step) -> Bool,
  reading: List<StepId?>,
) {
  spec count = inquiry.puzzle.scripts.size

  require sweep.is_of(inquiry, matches), follows(inquiry.puzzle, matches, reading)
  require sweep.limits.allow(inquiry, goal_of(reading, count)), sweep.limits.deadlines is none

  claim reading.size <= sweep.items_read() and sweep.nodes(reading.size).size > 0
  claim sweep.nodes(reading.size)[0].position.faults() <= goal_of(reading, count).faults()

  has_tidy_copy(inquiry.puzzle, matches, reading)
  prove every tidy: List<StepId?> {
    if is_tidy_copy(inquiry.puzzle, matches, reading, tidy) {
      reading.size <= sweep.items_read() and any node in sweep.nodes(reading.size) {
        node.position.faults() <= goal_of(reading, count).faults()
      }
    }
  } by {
    spec goal = goal_of(tidy, count)
    met_goal_is_covered(sweep, inquiry, matches, tidy, goal)
    if sweep.nodes(tidy.size).first_where(node => node.position.goal().covers(goal)) is some(node) {
      cover_saves_faults(node.position.goal(), goal)
    }
  }
}

// Whether the allowances alone would have stopped the sweep where it did.
spec fn is_conclusive<Item, Step>(inquiry: Inquiry<Item, Step>, sweep: Sweep) -> Bool {
  foreign = inquiry.foreign.count(sweep.items_read() + 1)
  sweep.items_read() == inquiry.puzzle.items.size
    or foreign > inquiry.puzzle.max_strays
    or foreign + sweep.limits.avoidable_faults >= inquiry.puzzle.max_strays + inquiry.max_lost
}

proof fn conclusive_sweep_has_best<Item, Step>(
  sweep: Sweep,
  inquiry: Inquiry<Item, Step>,
  matches: pure fn(Item, Step) -> Bool,
) {
  require sweep.is_of(inquiry, matches), are_open_limits(inquiry, sweep.limits)

  spec explained = sweep.items_read()
  claim if is_conclusive(inquiry, sweep) { inquiry.has_best(matches, sweep.trail(explained, 0)) }

  if not is_conclusive(inquiry, sweep) { return }
  spec count = inquiry.puzzle.scripts.size
  layers_are_placed(sweep, inquiry, matches, explained)
  trail_is_reading(sweep, inquiry, matches, explained, 0)
  spec leader = sweep.nodes(explained)[0].position
  prove every other: List<StepId?> {
    if inquiry.has_reading(matches, other) {
      other.size < explained
        or (other.size == explained and leader.faults() <= goal_of(other, count).faults())
    }
  } by {
    stays_in_scripts(inquiry.puzzle, matches, other)
    if other.size > explained {
      foreign_items_are_strays(inquiry.foreign, inquiry.puzzle, matches, other)
      counts_grow(inquiry.foreign, inquiry.puzzle, matches, explained + 1, other.size)
      leader_is_no_worse(sweep, inquiry, matches, other)
    } else if other.size == explained and goal_of(other, count).faults() < leader.faults() {
      leader_is_no_worse(sweep, inquiry, matches, other)
    }
  }
}
