// Finds the complete readings of a list. It goes depth first, so it usually has one of them long
// before it has them all.

part proofs/depth_first

import ../rules { Owner, are_in_order }
import ./budget { Budget }
import ./deadlines { Deadlines, complete_reading_has_time }
import ./foreign { Foreign }
import ./graph { Graph, Vertex }
import ./patience { Patience }
import ./puzzle { Progress, Puzzle, reading_can_go_on, strays_decide_completeness }
import ./twins { order_keeps_reading, twin_can_stand_in }
import ./work { try_step, work_done }

pub type DepthFirst<Item, Step> {
  puzzle: Puzzle<Item, Step>,
  deadlines: Deadlines,
  tried: Graph,
  pending: List<Vertex>,  // The vertices whose moves haven't been tried. The last is next.
  patience: Patience,
}

// Returns none if the list is too long or too short to have a complete reading.
internal fn DepthFirst.new(
  puzzle: Puzzle<Item, Step>,
  matches: pure fn(Item, Step) -> Bool,
  foreign: Foreign,
  edit budget: Budget,
) -> DepthFirst<Item, Step>? {
  proved require puzzle.is_sound()
  proved require foreign.are_of(puzzle.items, puzzle.scripts, matches, puzzle.signed)
  claim if succeeds and result is some(search) { search.is_sound(matches) and search.is_fresh() }
  claim if succeeds {
    every owners: List<Owner> {
      puzzle.has_complete_reading(matches, owners)
        == (result is some(search) and search.seeks(matches, owners))
    }
  }

  claim try_step.calls.size <= budget.spent_since(old budget)

  proof spare_items_are_strays(puzzle, matches)
  strays = try puzzle.spare_items()
  if strays > puzzle.max_strays { return none }

  // Every complete reading has just this many strays. With no more allowed, any reading that gets
  // to the end of the list has to have finished every script.
  DepthFirst {
    puzzle: Puzzle { ..puzzle, max_strays: strays },
    deadlines: Deadlines.new(puzzle, matches, strays, foreign, edit budget),
    tried: Graph.new(puzzle.scripts.size),
    pending: [graph.start],
    patience: Patience.new(puzzle, foreign),
  }
}

pub fn DepthFirst.is_swamped(self) -> Bool { @patience.is_used_up }

// Searches until it has a complete reading, and returns the vertex at which they all end. Returns
// none if there isn't one, or if it's swamped.
internal fn DepthFirst.find_end(
  edit self,
  matches: pure fn(Item, Step) -> Bool,
  edit budget: Budget,
) -> Vertex? {
  proved require @is_sound(matches) and @is_fresh()
  claim @has_same_puzzle(old self)
  claim if succeeds and result is some(end) {
    @is_sound(matches) and @is_thorough(matches) and @is_end(end)
  }

  claim if succeeds and result is none and not @is_swamped() {
    every owners: List<Owner> { not @seeks(matches, owners) }
  }

  claim work_done(@puzzle.scripts.size) <= budget.spent_since(old budget)

  while @pending.pop() is some(vertex) {
    invariant @is_sound(matches) and @is_thorough(matches) and @has_same_puzzle(old self)
    invariant every end: Vertex {
      if @is_end(end) { @pending.has(end) }
    }

    invariant work_done(@puzzle.scripts.size) <= budget.spent_since(old budget)

    decreases budget.left

    if @tried.progress(vertex).items_read == @puzzle.items.size { return vertex }
    if @is_swamped() { return none }
    @try_moves(matches, vertex, edit budget)
  }

  proof finished_search_has_every_reading(self, matches)
  none
}

internal fn DepthFirst.reading_to(self, end: Vertex) -> List<Owner> {
  proved require @is_end(end)
  claim @has_path(result, end)

  @tried.reading_to(end)
}

// Finishes the search, and returns the owners that each item has in the readings that reach end.
// Returns none if it's swamped.
internal fn DepthFirst.find_candidates(
  edit self,
  matches: pure fn(Item, Step) -> Bool,
  end: Vertex,
  edit budget: Budget,
) -> List<List<Owner>>? {
  proved require @is_sound(matches) and @is_thorough(matches) and @is_finished_at(end)
  claim if succeeds and result is some(candidates) {
    every owners: List<Owner> {
      if (old self).seeks(matches, owners) {
        candidates.size == owners.size
          and every item, owner in owners { candidates[item].has(owner) }
      }
    }
  }

  claim if succeeds and result is some(candidates) {
    every item, owners in candidates {
      are_in_order(owners)
        and every owner in owners { (old self).is_possible(matches, item, owner) }
    }
  }

  claim work_done(@puzzle.scripts.size) <= budget.spent_since(old budget)

  while @pending.pop() is some(vertex) {
    invariant work_done(@puzzle.scripts.size) <= budget.spent_since(old budget)
    invariant @is_sound(matches)
      and @is_thorough(matches)
      and @is_finished_at(end)
      and @has_same_puzzle(old self)
    decreases budget.left

    if @is_swamped() { return none }
    @try_moves(matches, vertex, edit budget)
  }

  proof finished_search_has_every_reading(self, matches)
  proof one_end(self, matches, end)
  proof owners_on_paths_are_possible(self, matches, end)

  // With a `map` here, a caller's `claim never panics` wouldn't be proved.
  on_paths = @tried.owners_on_paths_to(end)
  var candidates = List<List<Owner>>()
  candidates.reserve(on_paths.size)
  for owners in on_paths { candidates.push(@puzzle.with_twins(owners)) }
  candidates
}

fn DepthFirst.try_moves(
  edit self,
  matches: pure fn(Item, Step) -> Bool,
  vertex: Vertex,
  edit budget: Budget,
) {
  proved require @is_sound(matches) and vertex < @tried.size()
  claim work_done(@puzzle.scripts.size) <= budget.spent_since(old budget)
  claim if succeeds { budget.left < old budget.left }
  claim @has_same_puzzle(old self)
  claim if succeeds {
    @is_sound(matches) and @continues(old self) and @has_tried(matches, vertex)
  }

  progress = copy @tried.progress(vertex)
  var owners = @puzzle.next_owners(matches, progress, edit budget)
  @deadlines.sort_by_urgency(edit owners, progress)
  for index, owner in reverse owners {
    invariant Progress.after.calls.size == owners.size - index
    invariant @is_sound(matches) and @has_same_puzzle(old self) and @continues(old self)
    invariant every later in index..owners.size {
      if @deadlines.allow_move(progress, owners[later]) {
        @tried.has_move_for(vertex, owners[later])
      }
    }

    next = progress.after(owner)
    if not @deadlines.are_met(next) { continue }
    if owner is :stray { @patience.count_stray(progress.items_read) }
    if @tried.add_move(vertex, owner, next) is some(added) { @pending.push(added) }
  }
}
