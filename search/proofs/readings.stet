// How readings grow an item at a time, and which goals they meet.

import ../../damage_rules { StepId, follows_scripts_with, got_through, is_seen, strays_in }
import ../../rules { may_go_to }
import ../puzzle { Puzzle }
import ./goal {
  Goal, advance_keeps_cover, behind_covers, goal_of, lead, lead_changes, step_keeps_cover,
  stray_keeps_cover,
}

pub spec fn follows<Item, Step>(
  puzzle: Puzzle<Item, Step>,
  matches: pure fn(Item, Step) -> Bool,
  reading: [StepId?],
) -> Bool {
  follows_scripts_with(puzzle.items, puzzle.scripts, matches, reading, puzzle.signed)
}

// Whether there's an item at this index, and the step could have produced it.
pub spec fn explains<Item, Step>(
  puzzle: Puzzle<Item, Step>,
  matches: pure fn(Item, Step) -> Bool,
  item: Int,
  matched: StepId?,
) -> Bool {
  0 <= item < puzzle.items.size
    and if matched is some(id) {
      id.source < puzzle.scripts.size
        and id.step < puzzle.scripts[id.source].size
        and may_go_to(puzzle.signed, item, id.source)
        and matches(puzzle.items[item], puzzle.scripts[id.source][id.step])
    }
}

pub spec fn meets<Item, Step>(
  puzzle: Puzzle<Item, Step>,
  matches: pure fn(Item, Step) -> Bool,
  reading: [StepId?],
  goal: Goal,
) -> Bool {
  follows(puzzle, matches, reading)
    and reading.size == goal.items_read
    and strays_in(reading) <= goal.strays
    and goal.steps_done.size == puzzle.scripts.size
    and every source, done in goal.steps_done { got_through(reading, source) <= done }
}

pub proof fn one_more(reading: [StepId?], matched: StepId?) {
  spec longer = reading + [matched]
  claim strays_in(longer) == strays_in(reading) + Int(matched is none)
  claim every source: Int {
    got_through(longer, source)
      == if matched is some(id) and id.source == source {
        id.step + 1
      } else {
        got_through(reading, source)
      }
  }

  claim every source: Int {
    every step: Int {
      is_seen(longer, source, step)
        == (is_seen(reading, source, step)
          or (matched is some(id) and id.source == source and id.step == step))
    }
  }
}

pub proof fn one_more_follows<Item, Step>(
  puzzle: Puzzle<Item, Step>,
  matches: pure fn(Item, Step) -> Bool,
  reading: [StepId?],
  matched: StepId?,
) {
  spec longer = reading + [matched]
  claim follows(puzzle, matches, longer)
    == (follows(puzzle, matches, reading)
      and explains(puzzle, matches, reading.size, matched)
      and if matched is some(id) { got_through(reading, id.source) <= id.step })

  prove every index in 0..=reading.size { longer[..index] == reading[..index] }
  prove every index, earlier in reading { longer[index] == earlier }
  prove longer[..reading.size] == reading and longer[reading.size] == matched
}

pub proof fn one_more_goal(reading: [StepId?], matched: StepId?, script_count: Int) {
  require 0 <= script_count <= Size.max_items()
  require if matched is some(id) { id.source < script_count }
  claim goal_of(reading + [matched], script_count) == goal_of(reading, script_count).after(matched)

  one_more(reading, matched)
}

pub spec fn all_but_last(reading: [StepId?]) -> [StepId?] {
  require reading.size > 0
  claim result + [reading[reading.size - 1]] == reading

  reading[..reading.size - 1]
}

// A reading stays inside the scripts, and never passes over fewer than no steps.
pub proof fn stays_in_scripts<Item, Step>(
  puzzle: Puzzle<Item, Step>,
  matches: pure fn(Item, Step) -> Bool,
  reading: [StepId?],
) {
  require follows(puzzle, matches, reading)
  claim reading.size <= puzzle.items.size and goal_of(reading, puzzle.scripts.size).lost() >= 0
  claim every source, script in puzzle.scripts { got_through(reading, source) <= script.size }
  decreases reading.size

  if reading.size > 0 {
    spec last = reading[reading.size - 1]
    one_more_goal(all_but_last(reading), last, puzzle.scripts.size)
    stays_in_scripts(puzzle, matches, all_but_last(reading))
  }
}

pub proof fn sees_no_more_than_there_is<Item, Step>(
  puzzle: Puzzle<Item, Step>,
  matches: pure fn(Item, Step) -> Bool,
  reading: [StepId?],
) {
  require follows(puzzle, matches, reading)
  claim reading.size - strays_in(reading)
    <= goal_of(reading, puzzle.scripts.size).steps_done.sum()
    <= puzzle.scripts.sum(script => script.size)

  stays_in_scripts(puzzle, matches, reading)
}

pub proof fn seen_is_through<Item, Step>(
  puzzle: Puzzle<Item, Step>,
  matches: pure fn(Item, Step) -> Bool,
  reading: [StepId?],
) {
  require follows(puzzle, matches, reading)
  claim every matched in reading {
    if matched is some(id) {
      id.source < puzzle.scripts.size and id.step < got_through(reading, id.source)
    }
  }

  decreases reading.size

  if reading.size > 0 { seen_is_through(puzzle, matches, all_but_last(reading)) }
}

// The reading in which each item whose step doesn't fit in room is a stray.
pub spec fn trimmed(reading: [StepId?], room: [Int]) -> [StepId?] {
  claim result.size == reading.size
  decreases reading.size

  if reading.is_empty() { return reading }
  trimmed(all_but_last(reading), room) + [kept(reading[reading.size - 1], room)]
}

spec fn kept(matched: StepId?, room: [Int]) -> StepId? {
  if matched is some(id) and id.source < room.size and id.step < room[id.source] {
    matched
  } else {
    none
  }
}

proof fn trimming_costs_the_lead<Item, Step>(
  puzzle: Puzzle<Item, Step>,
  matches: pure fn(Item, Step) -> Bool,
  reading: [StepId?],
  room: [Int],
) {
  require follows(puzzle, matches, reading), room.size == puzzle.scripts.size
  require every done in room { done >= 0 }

  spec short = trimmed(reading, room)
  spec through = goal_of(reading, room.size).steps_done
  claim follows(puzzle, matches, short)
  claim every source, done in room {
    got_through(short, source) <= min(done, got_through(reading, source))
  }

  claim strays_in(short) <= strays_in(reading) + lead(through, room, room.size)

  decreases reading.size

  if reading.size > 0 {
    spec last = reading[reading.size - 1]
    spec before = all_but_last(reading)
    one_more(before, last)
    one_more_follows(puzzle, matches, before, last)
    trimming_costs_the_lead(puzzle, matches, before, room)
    one_more(trimmed(before, room), kept(last, room))

    spec earlier = goal_of(before, room.size).steps_done
    if last is some(id) and kept(last, room) is none {
      lead_changes(through, room, earlier, room, id.source, -1, room.size)
    } else {
      lead_changes(through, room, earlier, room, 0, 0, room.size)
    }
  }
}

pub proof fn cover_meets_goal<Item, Step>(
  puzzle: Puzzle<Item, Step>,
  matches: pure fn(Item, Step) -> Bool,
  reading: [StepId?],
  goal: Goal,
) {
  require follows(puzzle, matches, reading), goal_of(reading, puzzle.scripts.size).covers(goal)
  require every done in goal.steps_done { done >= 0 }
  claim meets(puzzle, matches, trimmed(reading, goal.steps_done), goal)

  trimming_costs_the_lead(puzzle, matches, reading, goal.steps_done)
}

// Whether a reading meets a goal, or gets past it and has saved a stray for each step of its lead.
pub spec fn serves<Item, Step>(
  puzzle: Puzzle<Item, Step>,
  matches: pure fn(Item, Step) -> Bool,
  reading: [StepId?],
  goal: Goal,
) -> Bool {
  follows(puzzle, matches, reading)
    and reading.size == goal.items_read
    and goal.steps_done.size == puzzle.scripts.size
    and goal_of(reading, puzzle.scripts.size).covers(goal)
}

// Whether no reading serves a goal with a stray to spare.
pub spec fn is_tight<Item, Step>(
  puzzle: Puzzle<Item, Step>,
  matches: pure fn(Item, Step) -> Bool,
  goal: Goal,
) -> Bool {
  opaque

  every reading: List<StepId?> { not serves(puzzle, matches, reading, goal.stricter()) }
}

pub proof fn met_goal_is_served<Item, Step>(
  puzzle: Puzzle<Item, Step>,
  matches: pure fn(Item, Step) -> Bool,
  reading: [StepId?],
  goal: Goal,
) {
  require meets(puzzle, matches, reading, goal)
  claim serves(puzzle, matches, reading, goal)
}

pub proof fn has_no_stray_to_spare<Item, Step>(
  puzzle: Puzzle<Item, Step>,
  matches: pure fn(Item, Step) -> Bool,
  reading: List<StepId?>,
  goal: Goal,
) {
  require is_tight(puzzle, matches, goal)
  claim not serves(puzzle, matches, reading, goal.stricter())
}

// A reading that still serves a tight goal once that's advanced has got that far itself.
pub proof fn advance_is_reached<Item, Step>(
  puzzle: Puzzle<Item, Step>,
  matches: pure fn(Item, Step) -> Bool,
  reading: List<StepId?>,
  goal: Goal,
  source: Int,
  step: Int,
) {
  require 0 <= source < goal.steps_done.size, goal.steps_done[source] <= step
  require is_tight(puzzle, matches, goal),
    serves(puzzle, matches, reading, goal.advanced(source, step))
  claim step <= max(got_through(reading, source), goal.steps_done[source])

  advance_keeps_cover(goal_of(reading, puzzle.scripts.size), goal, source, step)
  has_no_stray_to_spare(puzzle, matches, reading, goal)
}

// A reading goes on by a move, or by a stray if it's already past that move's step.
pub spec fn continued(reading: [StepId?], last: StepId?) -> [StepId?] {
  reading
    + [if last is some(id) and got_through(reading, id.source) <= id.step { last } else { none }]
}

pub proof fn serving_goes_on<Item, Step>(
  puzzle: Puzzle<Item, Step>,
  matches: pure fn(Item, Step) -> Bool,
  rest: [StepId?],
  goal: Goal,
  last: StepId?,
) {
  require goal.steps_done.size == puzzle.scripts.size, explains(puzzle, matches, rest.size, last)
  require if last is some(id) { id.step < goal.steps_done[id.source] }
  require serves(puzzle, matches, rest, goal.before(last))
  claim serves(puzzle, matches, continued(rest, last), goal)

  spec count = puzzle.scripts.size
  if last is some(id) and got_through(rest, id.source) <= id.step {
    one_more_follows(puzzle, matches, rest, last)
    one_more_goal(rest, last, count)
    step_keeps_cover(goal_of(rest, count), goal, id, id)
  } else {
    one_more_follows(puzzle, matches, rest, none)
    one_more_goal(rest, none, count)
    stray_keeps_cover(goal_of(rest, count), goal, last)
  }
}
