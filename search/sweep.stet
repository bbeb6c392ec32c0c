// Reads a list an item at a time, and keeps only the positions that no other covers. That finds how
// far the list can be read, and with how few faults, but leaves out the readings that tie.

part proofs/sweep

import ../damage_rules { StepId }
import ./budget { Budget, move_overhead }
import ./foreign { only_strays_are_foreign }
import ./twins { earlier_twin_has_room }
import ./work { all_work_done, first_match, try_step }
import ./inquiry { Inquiry }
import ./limits { Limits, cover_is_on_time, is_on_time, way_back_is_on_time }
import ./position { Position }
import ./proofs/goal {
  Goal, behind_covers, cover_saves_faults, covers_in_turn, goal_of, stand_in_covers,
  step_keeps_cover, stray_keeps_cover,
}
import ./proofs/readings { explains, follows, meets, one_more_follows, one_more_goal }
import ./proofs/trades { is_way_back, last_move, rest_of, take_back }

// A position, and the move that led to it from a node of the layer before.
pub data Node { position: Position, parent: Size, matched: StepId? }

// The limits are only kept for the proofs.
pub type Sweep { layers: List<List<Node>>, pub readonly limits: Limits }
  claim @layers.size > 0

internal fn Sweep.new<Item, Step>(
  inquiry: Inquiry<Item, Step>,
  matches: pure fn(Item, Step) -> Bool,
  limits: Limits,
  edit budget: Budget,
) -> Sweep {
  proved require inquiry.is_sound(matches) and limits.are_sane()
  proved require limits.are_of(inquiry.puzzle, matches)
  claim if succeeds {
    identical(result.limits, limits) and result.is_of(inquiry, matches)
  }

  claim all_work_done(inquiry.puzzle.scripts.size) <= budget.spent_since(old budget)

  start = Node { position: Position.start(inquiry.puzzle.scripts.size), parent: 0, matched: none }
  var layers: List<List<Node>> = [[start]]
  for item in 0..inquiry.puzzle.items.size {
    invariant all_work_done(inquiry.puzzle.scripts.size) <= budget.spent_since(old budget)
    invariant layers.size == item + 1 and are_layers(inquiry, matches, limits, layers)

    moved = advance(inquiry, matches, limits, layers[item], edit budget)
    spec with_late = moved
    reached = without_late(limits, moved)
    proof late_nodes_answer_nothing(inquiry, matches, limits, layers[item], with_late, reached)
    if reached.is_empty() { return Sweep { layers, limits } }
    spec all = reached
    best = best_of(reached, edit budget)
    proof best_is_next_layer(inquiry, matches, limits, layers, all, best)
    layers.push(best)
  }

  Sweep { layers, limits }
}

internal fn Sweep.items_read(self) -> Size { @layers.size - 1 }

// The nodes that have read a number of items, with the fewest faults first.
internal fn Sweep.layer(self, items_read: Size) -> [Node] {
  proved require items_read <= @items_read()

  @layers[items_read]
}

// The step that each item is given to, on the way to a node of the last layer.
internal fn Sweep.reading_to(self, end: Size) -> List<StepId?> {
  proved require @is_linked() and end < @layers[@items_read()].size
  claim result == @trail(@items_read(), end)

  var reading = List<StepId?>.filled(@items_read(), none), index = end
  for item in reverse 0..reading.size {
    invariant trail(@layers, item, index) + reading[item..] == trail(@layers, reading.size, end)

    node = @layers[item + 1][index]
    reading[item] = node.matched
    index = node.parent
  }

  reading
}

// Returns the nodes that are one item further on than a layer.
fn advance<Item, Step>(
  inquiry: Inquiry<Item, Step>,
  matches: pure fn(Item, Step) -> Bool,
  limits: Limits,
  layer: [Node],
  edit budget: Budget,
) -> List<Node> {
  proved require inquiry.is_sound(matches) and limits.are_sane() and layer.size > 0
  spec item = layer[0].position.items_read
  proved require item < inquiry.puzzle.items.size and are_placed(inquiry, limits, layer, item)
  claim if succeeds {
    are_placed(inquiry, limits, result, item + 1)
      and come_from(inquiry, matches, layer, result)
      and every node in layer { is_answered(inquiry, matches, limits, node.position, result) }
  }

  claim all_work_done(inquiry.puzzle.scripts.size) <= budget.spent_since(old budget)

  var reached = List<Node>()
  for parent, node in layer {
    invariant all_work_done(inquiry.puzzle.scripts.size) <= budget.spent_since(old budget)
    invariant are_placed(inquiry, limits, reached, item + 1)
    invariant come_from(inquiry, matches, layer, reached)
    invariant every done in layer[..parent] {
      is_answered(inquiry, matches, limits, done.position, reached)
    }

    spec earlier = reached
    moves = next_moves(inquiry, matches, limits, node.position, edit budget)
    for index, matched in moves {
      invariant all_work_done(inquiry.puzzle.scripts.size) <= budget.spent_since(old budget)
      invariant are_placed(inquiry, limits, reached, item + 1)
      invariant come_from(inquiry, matches, layer, reached)
      invariant reached.size == earlier.size + index and reached[..earlier.size] == earlier
      invariant every done in 0..index {
        reached[earlier.size + done].position.goal() == node.position.goal().after(moves[done])
      }

      budget.spend(inquiry.puzzle.scripts.size + move_overhead)
      reached.push(Node { position: node.position.after(matched), parent, matched })
    }

    proof moves_answer(inquiry, matches, limits, node.position, moves, earlier, reached)
  }

  reached
}

// The ways to account for the next item, apart from some that one of the others would cover.
fn next_moves<Item, Step>(
  inquiry: Inquiry<Item, Step>,
  matches: pure fn(Item, Step) -> Bool,
  limits: Limits,
  from: Position,
  edit budget: Budget,
) -> List<StepId?> {
  proved require inquiry.is_sound(matches) and limits.are_sane()
  proved require from.items_read < inquiry.puzzle.items.size and is_placed(inquiry, limits, from)
  claim if succeeds {
    every matched in result { is_open(inquiry, matches, limits, from.goal(), matched) }
  }

  claim if succeeds {
    every matched: StepId? {
      if is_open(inquiry, matches, limits, from.goal(), matched) {
        any move in result { from.goal().stands_in(move, matched) }
      }
    }
  }

  claim try_step.calls.size <= budget.spent_since(old budget)

  proof only_strays_are_foreign(inquiry.foreign, inquiry.puzzle, matches, from.items_read, none)
  budget.spend(inquiry.puzzle.scripts.size + 1)
  item = inquiry.puzzle.items[from.items_read]
  avoidable_strays = from.strays - inquiry.foreign.among_first(from.items_read + 1)
  faults_left = limits.avoidable_faults - avoidable_strays - from.lost
  may_lose = min(limits.lost - from.lost, faults_left)
  var moves = List<StepId?>(), is_expected = false
  for source, script in inquiry.puzzle.scripts {
    invariant try_step.calls.size <= budget.spent_since(old budget)
    invariant every matched in moves { is_open(inquiry, matches, limits, from.goal(), matched) }
    invariant if is_expected {
      any move in moves { from.goal().stands_in(move, none) }
    }

    invariant every id: StepId {
      if id.source < source and is_open(inquiry, matches, limits, from.goal(), id) {
        any move in moves { from.goal().stands_in(move, id) }
      }
    }

    if inquiry.puzzle.is_signed_by_other(from.items_read, source) { continue }

    // Of several twins, the one that's nearest to a step loses the least on the way to it.
    done = from.steps_done[source]
    ceiling = inquiry.puzzle.twins.ceiling(from.steps_done, source) else script.size
    end = min(ceiling, done + may_lose + 1)
    step = first_match(matches, item, script, done, end, edit budget) else continue
    moves.push(StepId { source, step })
    if step == done { is_expected = true }
  }

  may_stray =
    from.strays < limits.strays and avoidable_strays < limits.avoidable_strays and faults_left > 0
  if may_stray and not is_expected { moves.push(none) }
  moves
}

// Leaves out the nodes that miss a deadline.
fn without_late(limits: Limits, take nodes: List<Node>) -> List<Node> {
  proved require if limits.deadlines is some(deadlines) {
    every node in nodes { deadlines.apply_to(node.position.steps_done) }
  }

  claim every node in result { (old nodes).has(node) }
  claim every node in old nodes {
    if is_on_time(limits, node.position.goal()) { result.has(node) }
  }

  if limits.deadlines is none { return nodes }
  var kept = List<Node>()
  for node in take nodes {
    if limits.leave_time_for(node.position) { kept.push(node) }
  }

  kept
}

// Sorts nodes by their faults, and leaves out any that another covers.
fn best_of(take nodes: List<Node>, edit budget: Budget) -> List<Node> {
  proved require nodes.size > 0
    and every node in nodes { node.position.is_level_with(nodes[0].position) }
  claim if succeeds { are_best_of(result, old nodes) }
  claim Position.covers.calls.size * (old nodes)[0].position.steps_done.size
    <= budget.spent_since(old budget)

  // The first sort puts equal positions next to each other, and the second leaves them there.
  nodes.sort_by(node => node.position.steps_done[..])
  nodes.sort_by(node => node.position.faults())
  spec sorted = nodes
  var kept = List<Node>()
  for index, node in take nodes {
    invariant Position.covers.calls.size * (old nodes)[0].position.steps_done.size
      <= budget.spent_since(old budget)
    invariant every best in kept { sorted.has(best) }
    invariant if index > 0 { kept.size > 0 and kept[0] == sorted[0] } else { kept.is_empty() }
    invariant every seen in sorted[..index] { is_covered_by(seen.position.goal(), kept) }

    proof behind_covers(node.position.goal(), node.position.goal())
    if not is_covered(node.position, kept, edit budget) { kept.push(node) }
  }

  kept
}

// Only a rival with fewer faults can cover a position, or one that's equal to it. The rivals are
// sorted, so those come first and last.
fn is_covered(position: Position, rivals: [Node], edit budget: Budget) -> Bool {
  proved require every rival in rivals { rival.position.is_level_with(position) }
  claim if succeeds and result { is_covered_by(position.goal(), rivals) }
  claim Position.covers.calls.size * position.steps_done.size <= budget.spent_since(old budget)

  if rivals.last() is some(last) and last.position == position { return true }
  for rival in rivals {
    if rival.position.faults() >= position.faults() { break }
    budget.spend(position.steps_done.size)
    if rival.position.covers(position) { return true }
  }

  false
}
