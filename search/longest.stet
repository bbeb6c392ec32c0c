// Finds how much of a list can be explained, whether or not the scripts finish.

import ./budget { Budget }
import ./graph { Graph, Node }
import ./puzzle { Owner, Puzzle }

// A reading of a list's first owners.size items.
pub data Partial {
  owners: List<Owner>,
  steps_done: List<Size>,  // For each script, how many of its steps those items cover.
}

// Returns a reading of as many items as any can explain, with as few strays as possible.
pub fn longest_reading<Item, Step>(
  puzzle: Puzzle<Item, Step>,
  matches: pure fn(Item, Step) -> Bool,
  edit budget: Budget,
) -> Partial {
  var tried = Graph.new(puzzle.items.size, puzzle.scripts.size)
  var frontier: List<Node> = [graph.start], leader = graph.start
  for _ in 0..puzzle.items.size {
    frontier = advance(edit tried, puzzle, matches, frontier, edit budget)
    leader = frontier.min_by(node => tried.progress(node).strays) else break
  }

  Partial { owners: tried.reading_to(leader), steps_done: tried.progress(leader).steps_done }
}

// Returns the nodes that are one item further on than the frontier.
fn advance<Item, Step>(
  edit tried: Graph,
  puzzle: Puzzle<Item, Step>,
  matches: pure fn(Item, Step) -> Bool,
  frontier: [Node],
  edit budget: Budget,
) -> List<Node> {
  var reached = List<Node>()
  for node in frontier {
    for owner in puzzle.next_owners(matches, tried.progress(node), edit budget) {
      next = tried.progress(node).after(owner)
      if tried.add_move(node, owner, next) is some(added) { reached.push(added) }
    }
  }

  reached
}
