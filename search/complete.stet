// Finds the complete readings of a list. It goes depth first, so it usually has one of them long
// before it has them all.

part proofs/complete

import ../rules { Owner }
import ./budget { Budget }
import ./deadlines { Deadlines }
import ./graph { Graph, Node }
import ./puzzle { Puzzle, strays_decide_completeness }

pub type Search<Item, Step> {
  puzzle: Puzzle<Item, Step>,
  deadlines: Deadlines,
  tried: Graph,
  pending: List<Node>,  // The nodes whose moves haven't been tried. The last is next.
}

// Returns none if the list is too long or too short to have a complete reading.
pub fn Search.new(
  puzzle: Puzzle<Item, Step>,
  matches: pure fn(Item, Step) -> Bool,
  edit budget: Budget,
) -> Search<Item, Step>? {
  claim if succeeds and result is some(search) {
    search.is_for(puzzle) and search.is_sound(matches)
  }

  strays = puzzle.items.size - puzzle.scripts.sum(script => script.size)
  if not 0 <= strays <= puzzle.max_strays { return none }

  // Every complete reading has just this many strays. With no more allowed, any reading that gets
  // to the end of the list has to have finished every script.
  Search {
    puzzle: Puzzle { ..puzzle, max_strays: strays },
    deadlines: Deadlines.new(puzzle, matches, edit budget),
    tried: Graph.new(puzzle.items.size, puzzle.scripts.size),
    pending: [graph.start],
  }
}

// Searches until it has a complete reading, and returns the node at which they all end.
pub fn Search.find_end(
  edit self,
  matches: pure fn(Item, Step) -> Bool,
  edit budget: Budget,
) -> Node? {
  proved require @is_sound(matches)
  claim @has_same_puzzle(old self)
  claim if succeeds { @is_sound(matches) }
  claim if succeeds and result is some(end) { @is_end(end) }

  while @pending.pop() is some(node) {
    invariant @is_sound(matches) and @has_same_puzzle(old self)

    if @tried.progress(node).items_read == @puzzle.items.size { return node }
    @try_moves(matches, node, edit budget)
  }

  none
}

pub fn Search.reading_to(self, end: Node) -> List<Owner> {
  claim @has_path(result, end)

  @tried.reading_to(end)
}

// Finishes the search, and returns the owners that each item has in the readings that reach end.
pub fn Search.find_candidates(
  edit self,
  matches: pure fn(Item, Step) -> Bool,
  end: Node,
  edit budget: Budget,
) -> List<List<Owner>> {
  proved require @is_sound(matches)

  while @pending.pop() is some(node) {
    invariant @is_sound(matches)

    @try_moves(matches, node, edit budget)
  }

  @tried.owners_on_paths_to(end).map(owners => @puzzle.with_twins(owners))
}

fn Search.try_moves(
  edit self,
  matches: pure fn(Item, Step) -> Bool,
  node: Node,
  edit budget: Budget,
) {
  proved require @is_sound(matches)
  claim @has_same_puzzle(old self)
  claim if succeeds { @is_sound(matches) }

  progress = copy @tried.progress(node)
  owners = @puzzle.next_owners(matches, progress, edit budget)
  for owner in reverse owners.sorted_by(owner => @deadlines.of_next_step(progress, owner)) {
    invariant @is_sound(matches) and @has_same_puzzle(old self) and @tried.extends(old @tried)

    next = progress.after(owner)
    if not @deadlines.are_met(next) { continue }
    if @tried.add_move(node, owner, next) is some(added) { @pending.push(added) }
  }
}
