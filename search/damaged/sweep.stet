// Reads a list an item at a time, and keeps only the positions that no other covers. That finds how
// far the list can be read, and with how few faults, but leaves out the readings that tie.

import ../../damage_rules { StepId }
import ../budget { Budget }
import ../work { first_match }
import ./inquiry { Inquiry }
import ./position { Position, move_overhead }

// The readings that a sweep looks at. A stray or a fault is *avoidable* unless its item is known to
// be foreign.
pub data Limits { strays: Size, lost: Size, avoidable_strays: Int, avoidable_faults: Int }

// A position, and the move that led to it from a node of the layer before.
pub data Node { position: Position, parent: Size, matched: StepId? }

pub type Sweep { layers: List<List<Node>> }

internal fn Sweep.new<Item, Step>(
  inquiry: Inquiry<Item, Step>,
  matches: pure fn(Item, Step) -> Bool,
  limits: Limits,
  edit budget: Budget,
) -> Sweep {
  start = Node { position: Position.start(inquiry.puzzle.scripts.size), parent: 0, matched: none }
  var layers: List<List<Node>> = [[start]]
  for item in 0..inquiry.puzzle.items.size {
    reached = advance(inquiry, matches, limits, layers[item], edit budget)
    if reached.is_empty() { break }
    layers.push(best_of(reached, edit budget))
  }

  Sweep { layers }
}

internal fn Sweep.items_read(self) -> Size { @layers.size - 1 }

// The nodes that have read a number of items, with the fewest faults first.
internal fn Sweep.layer(self, items_read: Size) -> [Node] { @layers[items_read] }

// The step that each item is given to, on the way to a node of the last layer.
internal fn Sweep.reading_to(self, end: Size) -> List<StepId?> {
  var reading = List<StepId?>.filled(@items_read(), none), index = end
  for item in reverse 0..reading.size {
    node = @layers[item + 1][index]
    reading[item] = node.matched
    index = node.parent
  }

  reading
}

// Returns the nodes that are one item further on than a layer.
fn advance<Item, Step>(
  inquiry: Inquiry<Item, Step>,
  matches: pure fn(Item, Step) -> Bool,
  limits: Limits,
  layer: [Node],
  edit budget: Budget,
) -> List<Node> {
  var reached = List<Node>()
  for parent, node in layer {
    for matched in next_moves(inquiry, matches, limits, node.position, edit budget) {
      budget.spend(inquiry.puzzle.scripts.size + move_overhead)
      reached.push(Node { position: node.position.after(matched), parent, matched })
    }
  }

  reached
}

// The ways to account for the next item, apart from some that one of the others would cover.
fn next_moves<Item, Step>(
  inquiry: Inquiry<Item, Step>,
  matches: pure fn(Item, Step) -> Bool,
  limits: Limits,
  from: Position,
  edit budget: Budget,
) -> List<StepId?> {
  budget.spend(inquiry.puzzle.scripts.size + 1)
  item = inquiry.puzzle.items[from.items_read]
  avoidable_strays = from.strays - inquiry.foreign.among_first(from.items_read + 1)
  faults_left = limits.avoidable_faults - avoidable_strays - from.lost
  may_lose = min(limits.lost - from.lost, faults_left)
  var moves = List<StepId?>(), is_expected = false
  for source, script in inquiry.puzzle.scripts {
    // Of several twins, the one that's nearest to a step loses the least on the way to it.
    done = from.steps_done[source]
    ceiling = inquiry.puzzle.twins.ceiling(from.steps_done, source) else script.size
    end = min(ceiling, done + may_lose + 1)
    step = first_match(matches, item, script, done, end, edit budget) else continue
    moves.push(StepId { source, step })
    if step == done { is_expected = true }
  }

  may_stray =
    from.strays < limits.strays and avoidable_strays < limits.avoidable_strays and faults_left > 0
  if may_stray and not is_expected { moves.push(none) }
  moves
}

// Sorts nodes by their faults, and leaves out any that another covers.
fn best_of(take nodes: List<Node>, edit budget: Budget) -> List<Node> {
  nodes.sort_by(node => (node.position.faults(), node.position.steps_done[..]))
  var kept = List<Node>()
  for node in take nodes {
    if not is_covered(node.position, kept, edit budget) { kept.push(node) }
  }

  kept
}

// Only a rival with fewer faults can cover a position, or one that's equal to it. The rivals are
// sorted, so those come first and last.
fn is_covered(position: Position, rivals: [Node], edit budget: Budget) -> Bool {
  if rivals.last() is some(last) and last.position == position { return true }
  for rival in rivals {
    if rival.position.faults() >= position.faults() { break }
    budget.spend(position.steps_done.size)
    if rival.position.covers(position) { return true }
  }

  false
}
