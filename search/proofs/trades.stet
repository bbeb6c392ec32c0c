// Twins can trade all of their items. So a search only needs the goals in which no twin is ahead of
// an earlier one, and what holds for one twin in some reading holds for each of them in another.

import ../../damage_rules { Fact, StepId, fate_of, got_through, is_seen, owner_of, strays_in }
import ../puzzle { Puzzle }
import ./goal { Goal, goal_of, lead_changes_twice }
import ./readings {
  all_but_last, continued, explains, follows, has_no_stray_to_spare, is_tight, meets, one_more,
  one_more_follows, serves, serving_goes_on,
}

pub spec fn partner(source: Int, a: Size, b: Size) -> Int {
  if source == a { b } else if source == b { a } else { source }
}

spec fn swapped_step(matched: StepId?, a: Size, b: Size) -> StepId? {
  if matched is some(id) {
    StepId { source: partner(id.source, a, b), step: id.step }
  } else {
    none
  }
}

// The reading in which a and b have traded their items.
pub spec fn swapped(reading: [StepId?], a: Size, b: Size) -> [StepId?] {
  opaque

  claim result.size == reading.size
  claim every index, matched in reading { result[index] == swapped_step(matched, a, b) }

  reading.map(matched => swapped_step(matched, a, b))
}

pub proof fn swap_keeps_reading<Item, Step>(
  puzzle: Puzzle<Item, Step>,
  matches: pure fn(Item, Step) -> Bool,
  reading: [StepId?],
  a: Size,
  b: Size,
) {
  require puzzle.is_sound(), puzzle.twins.are_twins(a, b)
  require follows(puzzle, matches, reading)

  spec after = swapped(reading, a, b)
  claim follows(puzzle, matches, after) and strays_in(after) == strays_in(reading)
  claim every source: Size {
    got_through(after, source) == got_through(reading, partner(source, a, b))
  }

  decreases reading.size

  if reading.size > 0 {
    spec last = reading[reading.size - 1]
    spec before = all_but_last(reading)
    one_more(before, last)
    one_more_follows(puzzle, matches, before, last)
    swap_keeps_reading(puzzle, matches, before, a, b)
    prove after == swapped(before, a, b) + [swapped_step(last, a, b)]
    one_more(swapped(before, a, b), swapped_step(last, a, b))
    one_more_follows(puzzle, matches, swapped(before, a, b), swapped_step(last, a, b))
  }
}

pub proof fn swap_keeps_seen(reading: [StepId?], a: Size, b: Size) {
  claim every source: Size {
    every step: Size {
      is_seen(swapped(reading, a, b), source, step) == is_seen(reading, partner(source, a, b), step)
    }
  }
}

pub proof fn swap_swaps_goal<Item, Step>(
  puzzle: Puzzle<Item, Step>,
  matches: pure fn(Item, Step) -> Bool,
  reading: [StepId?],
  a: Size,
  b: Size,
) {
  require puzzle.is_sound(), puzzle.twins.are_twins(a, b)
  require follows(puzzle, matches, reading)

  spec before = goal_of(reading, puzzle.scripts.size)
  spec after = goal_of(swapped(reading, a, b), puzzle.scripts.size)
  claim after.steps_done
    == before.steps_done.with_item_at(a, before.steps_done[b]).with_item_at(b, before.steps_done[a])
  claim after.strays == before.strays and after.lost() == before.lost()

  swap_keeps_reading(puzzle, matches, reading, a, b)
}

// A trade changes how far a reading is past a goal, and so how many strays it has to have saved.
pub proof fn swap_keeps_serving<Item, Step>(
  puzzle: Puzzle<Item, Step>,
  matches: pure fn(Item, Step) -> Bool,
  reading: [StepId?],
  goal: Goal,
  a: Size,
  b: Size,
) {
  require puzzle.is_sound(), puzzle.twins.are_twins(a, b), serves(puzzle, matches, reading, goal)

  spec (at_a, at_b) = (got_through(reading, a), got_through(reading, b))
  spec (room_a, room_b) = (goal.steps_done[a], goal.steps_done[b])
  spec saved =
    max(at_a - room_a, 0) + max(at_b - room_b, 0) - max(at_b - room_a, 0) - max(at_a - room_b, 0)
  claim if saved >= 0 { serves(puzzle, matches, swapped(reading, a, b), goal) }
  claim if saved > 0 {
    serves(puzzle, matches, swapped(reading, a, b), goal.stricter())
  }

  spec count = puzzle.scripts.size
  swap_keeps_reading(puzzle, matches, reading, a, b)
  swap_swaps_goal(puzzle, matches, reading, a, b)
  spec before = goal_of(reading, count).steps_done
  spec after = goal_of(swapped(reading, a, b), count).steps_done
  if a == b {
    prove after == before
  } else {
    lead_changes_twice(before, goal.steps_done, after, a, b, count)
  }
}

// The move that a walk back from a goal makes for a reading's last item. It may use another twin.
pub spec fn last_move<Item, Step>(
  puzzle: Puzzle<Item, Step>,
  reading: [StepId?],
  goal: Goal,
) -> StepId? {
  require reading.size > 0

  id = try reading[reading.size - 1]
  StepId { source: puzzle.twins.last_past(goal.steps_done, id.source, id.step), step: id.step }
}

// The rest of the reading, once that twin has traded with the one that had the item.
pub spec fn rest_of<Item, Step>(
  puzzle: Puzzle<Item, Step>,
  reading: [StepId?],
  goal: Goal,
) -> [StepId?] {
  require reading.size > 0
  claim result.size == reading.size - 1

  if reading[reading.size - 1] is some(id) and last_move(puzzle, reading, goal) is some(move) {
    swapped(all_but_last(reading), id.source, move.source)
  } else {
    all_but_last(reading)
  }
}

// Whether a walk back from a goal may make this move, which keeps the twins in order.
pub spec fn is_way_back<Item, Step>(
  puzzle: Puzzle<Item, Step>,
  matches: pure fn(Item, Step) -> Bool,
  goal: Goal,
  matched: StepId?,
) -> Bool {
  goal.steps_done.size == puzzle.scripts.size
    and explains(puzzle, matches, goal.items_read - 1, matched)
    and if matched is some(id) {
      id.step < goal.steps_done[id.source]
        and puzzle.twins.are_behind(goal.steps_done, id.source, id.step)
    }
}

pub proof fn way_back_keeps_order<Item, Step>(
  puzzle: Puzzle<Item, Step>,
  matches: pure fn(Item, Step) -> Bool,
  goal: Goal,
  matched: StepId?,
) {
  require puzzle.twins.are_in_step(goal.steps_done), is_way_back(puzzle, matches, goal, matched)
  claim puzzle.twins.are_in_step(goal.before(matched).steps_done)
}

pub proof fn way_back_keeps_tight<Item, Step>(
  puzzle: Puzzle<Item, Step>,
  matches: pure fn(Item, Step) -> Bool,
  goal: Goal,
  matched: StepId?,
) {
  require is_tight(puzzle, matches, goal), is_way_back(puzzle, matches, goal, matched)
  claim is_tight(puzzle, matches, goal.before(matched))

  prove every rest: List<StepId?> {
    not serves(puzzle, matches, rest, goal.before(matched).stricter())
  } by {
    if serves(puzzle, matches, rest, goal.before(matched).stricter()) {
      prove goal.stricter().before(matched) == goal.before(matched).stricter()
      serving_goes_on(puzzle, matches, rest, goal.stricter(), matched)
      has_no_stray_to_spare(puzzle, matches, continued(rest, matched), goal)
    }
  }
}

pub proof fn take_back<Item, Step>(
  puzzle: Puzzle<Item, Step>,
  matches: pure fn(Item, Step) -> Bool,
  reading: [StepId?],
  goal: Goal,
) {
  require puzzle.is_sound(), reading.size > 0
  require meets(puzzle, matches, reading, goal)
  require puzzle.twins.are_in_step(goal.steps_done)

  spec move = last_move(puzzle, reading, goal)
  claim is_way_back(puzzle, matches, goal, move)
  claim meets(puzzle, matches, rest_of(puzzle, reading, goal), goal.before(move))
  claim if reading[reading.size - 1] is some(id) and move is some(other) {
    puzzle.twins.are_twins(id.source, other.source)
      and goal.steps_done[other.source] <= goal.steps_done[id.source]
  }

  spec last = reading[reading.size - 1]
  if last is some(id) and move is some(other) {
    swap_keeps_reading(puzzle, matches, all_but_last(reading), id.source, other.source)
  }
}

// This gets smaller whenever a twin that's ahead trades with an earlier one.
spec fn disorder(steps_done: [Int], count: Int) -> Int {
  require count <= steps_done.size

  if count <= 0 {
    0
  } else {
    disorder(steps_done, count - 1) + (count - 1) * steps_done[count - 1]
  }
}

proof fn disorder_changes(steps_done: [Int], at: Int, done: Int, count: Int) {
  require 0 <= at < steps_done.size, count <= steps_done.size
  claim disorder(steps_done.with_item_at(at, done), count)
    == disorder(steps_done, count) + if at < count { at * (done - steps_done[at]) } else { 0 }

  if count > 0 { disorder_changes(steps_done, at, done, count - 1) }
}

proof fn disorder_is_positive(steps_done: [Int], count: Int) {
  require count <= steps_done.size, every done in steps_done { done >= 0 }
  claim disorder(steps_done, count) >= 0

  if count > 0 { disorder_is_positive(steps_done, count - 1) }
}

proof fn trade_lessens_disorder(steps_done: [Int], earlier: Int, later: Int) {
  require 0 <= earlier < later < steps_done.size, steps_done[earlier] < steps_done[later]

  spec half = steps_done.with_item_at(earlier, steps_done[later])
  claim disorder(half.with_item_at(later, steps_done[earlier]), steps_done.size)
    < disorder(steps_done, steps_done.size)

  disorder_changes(steps_done, earlier, steps_done[later], steps_done.size)
}

// Whether a reading, or one in which twins have traded, gives an item to an owner or a step a fate.
pub spec fn hints<Item, Step>(
  puzzle: Puzzle<Item, Step>,
  must_finish: Bool,
  reading: [StepId?],
  fact: Fact,
) -> Bool {
  match fact {
    :owner(item, owner) =>
      item < reading.size and puzzle.twins.are_alike(owner, owner_of(reading[item]))
    :fate(id, fate) => any twin: Size {
      puzzle.twins.are_twins(id.source, twin)
        and twin < puzzle.scripts.size
        and id.step < puzzle.scripts[twin].size
        and fate == fate_of(reading, must_finish, twin, id.step)
    }
  }
}

// Whether other has as many items, strays and lost steps as a reading, and hints all that it does.
pub spec fn resembles<Item, Step>(
  puzzle: Puzzle<Item, Step>,
  matches: pure fn(Item, Step) -> Bool,
  reading: [StepId?],
  other: [StepId?],
) -> Bool {
  follows(puzzle, matches, other)
    and other.size == reading.size
    and strays_in(other) == strays_in(reading)
    and goal_of(other, puzzle.scripts.size).lost() == goal_of(reading, puzzle.scripts.size).lost()
    and every must_finish: Bool {
      every fact: Fact {
        if hints(puzzle, must_finish, reading, fact) { hints(puzzle, must_finish, other, fact) }
      }
    }
}

pub proof fn swap_resembles<Item, Step>(
  puzzle: Puzzle<Item, Step>,
  matches: pure fn(Item, Step) -> Bool,
  reading: [StepId?],
  a: Size,
  b: Size,
) {
  require puzzle.is_sound(), puzzle.twins.are_twins(a, b)
  require follows(puzzle, matches, reading)
  claim resembles(puzzle, matches, reading, swapped(reading, a, b))

  swap_keeps_reading(puzzle, matches, reading, a, b)
  swap_keeps_seen(reading, a, b)
  swap_swaps_goal(puzzle, matches, reading, a, b)
  prove every must_finish: Bool {
    every twin: Size {
      every step: Size {
        fate_of(reading, must_finish, twin, step)
          == fate_of(swapped(reading, a, b), must_finish, partner(twin, a, b), step)
      }
    }
  }
}

// Whether other resembles a reading, and ends with no twin ahead of an earlier one.
pub spec fn is_tidy_copy<Item, Step>(
  puzzle: Puzzle<Item, Step>,
  matches: pure fn(Item, Step) -> Bool,
  reading: [StepId?],
  other: [StepId?],
) -> Bool {
  resembles(puzzle, matches, reading, other)
    and puzzle.twins.are_in_step(goal_of(other, puzzle.scripts.size).steps_done)
}

pub proof fn has_tidy_copy<Item, Step>(
  puzzle: Puzzle<Item, Step>,
  matches: pure fn(Item, Step) -> Bool,
  reading: List<StepId?>,
) {
  require puzzle.is_sound(), follows(puzzle, matches, reading)
  claim any other: List<StepId?> { is_tidy_copy(puzzle, matches, reading, other) }

  spec through = goal_of(reading, puzzle.scripts.size).steps_done

  decreases max(disorder(through, through.size), 0)

  if puzzle.twins.first_ahead(through) is some(later)
      and puzzle.twins.before(:source(later)) is some(earlier) {
    spec after = swapped(reading, earlier, later)
    swap_resembles(puzzle, matches, reading, earlier, later)
    swap_swaps_goal(puzzle, matches, reading, earlier, later)
    trade_lessens_disorder(through, earlier, later)
    disorder_is_positive(goal_of(after, through.size).steps_done, through.size)
    has_tidy_copy(puzzle, matches, after)
  } else {
    prove is_tidy_copy(puzzle, matches, reading, reading)
  }
}
