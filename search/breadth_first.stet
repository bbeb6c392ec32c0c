// Finds how much of a list can be explained with no step lost, whether or not the scripts finish.
// It goes breadth first, an item at a time.

part proofs/breadth_first

import ../rules { Owner, is_no_worse, share, steps_done, stray_count }
import ./budget { Budget }
import ./graph { Graph, Vertex }
import ./puzzle { Progress, Puzzle, lead_saves_strays }
import ./twins { order_keeps_reading }
import ./work { work_done }

// A reading of a list's first owners.size items.
pub data Partial {
  owners: List<Owner>,
  steps_done: List<Size>,  // For each script, how many of its steps those items cover.
}

// Returns a reading of as many items as any can explain, with as few strays as possible.
internal fn longest_reading<Item, Step>(
  puzzle: Puzzle<Item, Step>,
  matches: pure fn(Item, Step) -> Bool,
  edit budget: Budget,
) -> Partial {
  proved require puzzle.is_sound()
  claim if succeeds {
    every other: List<Owner> {
      if puzzle.has_reading(matches, other) { is_no_worse(result.owners, other) }
    }
  }

  claim if succeeds {
    puzzle.has_reading(matches, result.owners)
      and result.steps_done == steps_done(result.owners, puzzle.scripts.size)
  }

  claim work_done(puzzle.scripts.size) <= budget.spent_since(old budget)

  var tried = Graph.new(puzzle.scripts.size)
  var frontier: List<Vertex> = [graph.start]
  for item in 0..puzzle.items.size {
    invariant work_done(puzzle.scripts.size) <= budget.spent_since(old budget)

    // The frontier has a leader, whose path is a reading.
    invariant tried.obeys(puzzle, matches) and not frontier.is_empty()

    // No other vertex of the frontier would make a better answer.
    invariant is_led_by_fewest_strays(tried, frontier)
    invariant are_furthest(tried, frontier, item)
      and stand_for_all(tried, frontier, item, puzzle, matches)

    spec before = tried
    reached = successors(edit tried, puzzle, matches, frontier, edit budget)
    proof successors_keep_up(before, frontier, tried, reached, item, puzzle, matches)
    if reached.is_empty() {
      proof no_longer_reading(tried, item + 1, puzzle, matches)
      break
    }

    frontier = frontier_of(tried, reached, edit budget)
  }

  leader = frontier[0]
  proof leader_has_fewest_strays(tried, frontier, puzzle, matches)
  proof graph.paths_are_readings(tried, puzzle, matches, leader)
  Partial { owners: tried.reading_to(leader), steps_done: tried.progress(leader).steps_done }
}

// Returns the vertices that are one item further on than the frontier.
fn successors<Item, Step>(
  edit tried: Graph,
  puzzle: Puzzle<Item, Step>,
  matches: pure fn(Item, Step) -> Bool,
  frontier: [Vertex],
  edit budget: Budget,
) -> List<Vertex> {
  proved require tried.obeys(puzzle, matches) and puzzle.is_sound()
  proved require not frontier.is_empty() and frontier[0] < tried.size()
  spec item = (old tried).at(frontier[0]).items_read
  proved require are_furthest(tried, frontier, item)
  claim if succeeds {
    tried.obeys(puzzle, matches)
      and tried.extends(old tried)
      and are_furthest(tried, result, item + 1)
  }

  claim if succeeds {
    every vertex in frontier {
      every owner: Owner {
        if puzzle.offers(matches, tried.at(vertex), owner) {
          has_successor(tried, result, vertex, owner)
        }
      }
    }
  }

  claim work_done(puzzle.scripts.size) <= budget.spent_since(old budget)

  var reached = List<Vertex>()
  for index, vertex in frontier {
    invariant work_done(puzzle.scripts.size) <= budget.spent_since(old budget)
    invariant tried.obeys(puzzle, matches)
      and tried.extends(old tried)
      and are_all_at(tried, reached, item + 1)
    invariant every done in frontier[..index] {
      every owner: Owner {
        if puzzle.offers(matches, tried.at(done), owner) { tried.has_move_for(done, owner) }
      }
    }

    spec before = tried
    owners = puzzle.next_owners(matches, tried.progress(vertex), edit budget)
    for position, owner in owners {
      invariant work_done(puzzle.scripts.size) + (owners.size - position) * puzzle.move_price()
        <= budget.spent_since(old budget)
      invariant tried.obeys(puzzle, matches)
        and tried.extends(before)
        and are_all_at(tried, reached, item + 1)
      invariant every done in owners[..position] { tried.has_move_for(vertex, done) }

      next = tried.progress(vertex).after(owner)
      if tried.add_move(vertex, owner, next) is some(added) { reached.push(added) }
    }
  }

  reached
}

// Sorts vertices by their strays, and leaves out any that another covers. Without that, each way to
// waste the allowance would be followed until it ran out.
fn frontier_of(tried: Graph, vertices: [Vertex], edit budget: Budget) -> List<Vertex> {
  proved require every vertex in vertices { vertex < tried.size() }
  claim if succeeds {
    every vertex in result { vertices.has(vertex) }
  }

  claim if succeeds {
    every vertex in vertices {
      any best in result { tried.at(best).is_as_far_as(tried.at(vertex)) }
    }
  }

  claim if succeeds and not vertices.is_empty() { is_led_by_fewest_strays(tried, result) }
  claim Progress.covers.calls.size * tried.script_count() <= budget.spent_since(old budget)

  sorted = vertices.sorted_by(vertex => tried.progress(vertex).strays)
  var kept = List<Vertex>()
  for index, vertex in sorted {
    invariant Progress.covers.calls.size * tried.script_count() <= budget.spent_since(old budget)
    invariant every best in kept { vertices.has(best) }
    invariant if index > 0 { kept.size > 0 and kept[0] == sorted[0] } else { kept.is_empty() }
    invariant every seen in sorted[..index] {
      any best in kept { tried.at(best).is_as_far_as(tried.at(seen)) }
    }

    if not is_outrun(tried, vertex, kept, edit budget) { kept.push(vertex) }
  }

  kept
}

// The rivals are sorted by their strays. Only those with fewer than vertex can cover it.
fn is_outrun(tried: Graph, vertex: Vertex, rivals: [Vertex], edit budget: Budget) -> Bool {
  proved require vertex < tried.size() and every rival in rivals { rival < tried.size() }
  claim Progress.covers.calls.size * tried.script_count() <= budget.spent_since(old budget)

  progress = tried.progress(vertex)
  for rival in rivals {
    invariant Progress.covers.calls.size * tried.script_count() <= budget.spent_since(old budget)

    if tried.progress(rival).strays >= progress.strays { break }
    budget.spend(progress.steps_done.size)
    if tried.progress(rival).covers(progress) { return true }
  }

  false
}
