// Finds how much of a list can be explained, whether or not the scripts finish.

import ../rules { Owner, steps_done }
import ./budget { Budget }
import ./graph { Graph, Node }
import ./puzzle { Puzzle }

// A reading of a list's first owners.size items.
pub data Partial {
  owners: List<Owner>,
  steps_done: List<Size>,  // For each script, how many of its steps those items cover.
}

// Returns a reading of as many items as any can explain, with as few strays as possible.
pub fn longest_reading<Item, Step>(
  puzzle: Puzzle<Item, Step>,
  matches: pure fn(Item, Step) -> Bool,
  edit budget: Budget,
) -> Partial {
  claim if succeeds {
    puzzle.has_reading(matches, result.owners)
      and result.steps_done == steps_done(result.owners, puzzle.scripts.size)
  }

  var tried = Graph.new(puzzle.items.size, puzzle.scripts.size)
  var frontier: List<Node> = [graph.start]
  for _ in 0..puzzle.items.size {
    invariant tried.obeys(puzzle, matches)

    reached = advance(edit tried, puzzle, matches, frontier, edit budget)
    if reached.is_empty() { break }
    frontier = best_of(tried, reached, edit budget)
  }

  leader = frontier[0]
  proof graph.paths_are_readings(tried, puzzle, matches, leader)
  Partial { owners: tried.reading_to(leader), steps_done: tried.progress(leader).steps_done }
}

// Returns the nodes that are one item further on than the frontier.
fn advance<Item, Step>(
  edit tried: Graph,
  puzzle: Puzzle<Item, Step>,
  matches: pure fn(Item, Step) -> Bool,
  frontier: [Node],
  edit budget: Budget,
) -> List<Node> {
  proved require tried.obeys(puzzle, matches)
  claim if succeeds { tried.obeys(puzzle, matches) }

  var reached = List<Node>()
  for node in frontier {
    invariant tried.obeys(puzzle, matches)

    spec before = tried
    for owner in puzzle.next_owners(matches, tried.progress(node), edit budget) {
      invariant tried.obeys(puzzle, matches) and tried.extends(before)

      next = tried.progress(node).after(owner)
      if tried.add_move(node, owner, next) is some(added) { reached.push(added) }
    }
  }

  reached
}

// Sorts nodes by their strays, and leaves out any that another covers. Without that, each way to
// waste the allowance would be followed until it ran out.
fn best_of(tried: Graph, nodes: [Node], edit budget: Budget) -> List<Node> {
  var kept = List<Node>()
  for node in nodes.sorted_by(node => tried.progress(node).strays) {
    if not is_covered(tried, node, kept, edit budget) { kept.push(node) }
  }

  kept
}

// The rivals are sorted by their strays. Only those with fewer than node can cover it.
fn is_covered(tried: Graph, node: Node, rivals: [Node], edit budget: Budget) -> Bool {
  progress = tried.progress(node)
  for rival in rivals {
    if tried.progress(rival).strays >= progress.strays { break }
    budget.spend(progress.steps_done.size)
    if tried.progress(rival).covers(progress) { return true }
  }

  false
}
