// The terms that the claims about a Sweep use. Each of its nodes has a reading, and some node
// covers each goal that a reading within its limits can meet.

part of sweep

// Whether a position is inside the scripts and the limits, and has its twins in order.
pub spec fn is_placed<Item, Step>(
  inquiry: Inquiry<Item, Step>,
  limits: Limits,
  position: Position,
) -> Bool {
  limits.allow(inquiry, position.goal())
    and position.is_inside(inquiry.puzzle.scripts)
    and inquiry.puzzle.twins.are_in_step(position.steps_done)
}

pub spec fn are_placed<Item, Step>(
  inquiry: Inquiry<Item, Step>,
  limits: Limits,
  nodes: [Node],
  items_read: Int,
) -> Bool {
  every node in nodes {
    node.position.items_read == items_read and is_placed(inquiry, limits, node.position)
  }
}

// Whether a reading that has got this far can make this move.
spec fn is_legal<Item, Step>(
  inquiry: Inquiry<Item, Step>,
  matches: pure fn(Item, Step) -> Bool,
  from: Goal,
  matched: StepId?,
) -> Bool {
  from.has_source_of(matched)
    and explains(inquiry.puzzle, matches, from.items_read, matched)
    and if matched is some(id) { from.steps_done[id.source] <= id.step }
}

// Whether it also stays within the limits, and doesn't overtake a twin.
spec fn is_open<Item, Step>(
  inquiry: Inquiry<Item, Step>,
  matches: pure fn(Item, Step) -> Bool,
  limits: Limits,
  from: Goal,
  matched: StepId?,
) -> Bool {
  is_legal(inquiry, matches, from, matched)
    and limits.allow(inquiry, from.after(matched))
    and if matched is some(id) {
      inquiry.puzzle.twins.are_ahead(from.steps_done, id.source, id.step)
    }
}

spec fn come_from<Item, Step>(
  inquiry: Inquiry<Item, Step>,
  matches: pure fn(Item, Step) -> Bool,
  layer: [Node],
  nodes: [Node],
) -> Bool {
  every node in nodes {
    node.parent < layer.size
      and is_legal(inquiry, matches, layer[node.parent].position.goal(), node.matched)
      and node.position.goal() == layer[node.parent].position.goal().after(node.matched)
  }
}

pub spec fn is_covered_by(goal: Goal, nodes: [Node]) -> Bool {
  any node in nodes { node.position.goal().covers(goal) }
}

// Whether the nodes cover wherever an open move leads in time.
spec fn is_answered<Item, Step>(
  inquiry: Inquiry<Item, Step>,
  matches: pure fn(Item, Step) -> Bool,
  limits: Limits,
  from: Position,
  nodes: [Node],
) -> Bool {
  opaque

  every matched: StepId? {
    if is_open(inquiry, matches, limits, from.goal(), matched)
        and is_on_time(limits, from.goal().after(matched)) {
      is_covered_by(from.goal().after(matched), nodes)
    }
  }
}

pub spec fn is_led_by_fewest_faults(nodes: [Node]) -> Bool {
  nodes.size > 0 and every node in nodes { nodes[0].position.faults() <= node.position.faults() }
}

spec fn are_best_of(best: [Node], nodes: [Node]) -> Bool {
  is_led_by_fewest_faults(best)
    and (every node in best { nodes.has(node) })
    and every node in nodes { is_covered_by(node.position.goal(), best) }
}

spec fn is_next_layer<Item, Step>(
  inquiry: Inquiry<Item, Step>,
  matches: pure fn(Item, Step) -> Bool,
  limits: Limits,
  layer: [Node],
  next: [Node],
) -> Bool {
  opaque

  come_from(inquiry, matches, layer, next)
    and every node in layer { is_answered(inquiry, matches, limits, node.position, next) }
}

spec fn are_layers<Item, Step>(
  inquiry: Inquiry<Item, Step>,
  matches: pure fn(Item, Step) -> Bool,
  limits: Limits,
  layers: [List<Node>],
) -> Bool {
  0 < layers.size <= inquiry.puzzle.items.size + 1
    and (every count, layer in layers {
      is_led_by_fewest_faults(layer) and are_placed(inquiry, limits, layer, count)
    })
    and (every node in layers[0] {
      node.position.strays == 0 and every done in node.position.steps_done { done == 0 }
    })
    and every count in 1..layers.size {
      is_next_layer(inquiry, matches, limits, layers[count - 1], layers[count])
    }
}

// Whether this is a sweep of the inquiry, which went on for as long as any move was open.
pub spec fn Sweep.is_of<Item, Step>(
  self,
  inquiry: Inquiry<Item, Step>,
  matches: pure fn(Item, Step) -> Bool,
) -> Bool {
  opaque

  inquiry.is_sound(matches)
    and @limits.are_of(inquiry.puzzle, matches)
    and are_layers(inquiry, matches, @limits, @layers)
    and if @layers.size <= inquiry.puzzle.items.size {
      every node in @layers[@layers.size - 1] {
        is_answered(inquiry, matches, @limits, node.position, List<Node>())
      }
    }
}

spec fn are_linked(layers: [List<Node>]) -> Bool {
  every count in 1..layers.size {
    every node in layers[count] { node.parent < layers[count - 1].size }
  }
}

pub spec fn Sweep.is_linked(self) -> Bool { are_linked(@layers) }

// The reading that led to a node.
spec fn trail(layers: [List<Node>], count: Int, index: Int) -> [StepId?] {
  if 0 < count < layers.size and 0 <= index < layers[count].size {
    trail(layers, count - 1, layers[count][index].parent) + [layers[count][index].matched]
  } else {
    []
  }
}

pub spec fn Sweep.trail(self, count: Int, index: Int) -> [StepId?] { trail(@layers, count, index) }

pub spec fn Sweep.nodes(self, count: Int) -> [Node] {
  if 0 <= count < @layers.size { @layers[count] } else { [] }
}

proof fn moves_answer<Item, Step>(
  inquiry: Inquiry<Item, Step>,
  matches: pure fn(Item, Step) -> Bool,
  limits: Limits,
  from: Position,
  moves: [StepId?],
  earlier: [Node],
  reached: [Node],
) {
  require reached.size == earlier.size + moves.size, reached[..earlier.size] == earlier
  require every index, move in moves {
    from.goal().has_source_of(move)
      and reached[earlier.size + index].position.goal() == from.goal().after(move)
  }

  require every matched: StepId? {
    if is_open(inquiry, matches, limits, from.goal(), matched) {
      any move in moves { from.goal().stands_in(move, matched) }
    }
  }

  claim is_answered(inquiry, matches, limits, from, reached)
  claim every other: Position {
    if is_answered(inquiry, matches, limits, other, earlier) {
      is_answered(inquiry, matches, limits, other, reached)
    }
  }

  prove every matched: StepId? {
    every index, move in moves {
      if from.goal().stands_in(move, matched) { is_covered_by(from.goal().after(matched), reached) }
    }
  } by {
    stand_in_covers(from.goal(), move, matched)
    prove reached[earlier.size + index].position.goal().covers(from.goal().after(matched))
  }
}

proof fn late_nodes_answer_nothing<Item, Step>(
  inquiry: Inquiry<Item, Step>,
  matches: pure fn(Item, Step) -> Bool,
  limits: Limits,
  layer: [Node],
  reached: [Node],
  kept: [Node],
) {
  require limits.are_of(inquiry.puzzle, matches)
  require every node in layer {
    is_answered(inquiry, matches, limits, node.position, reached)
  }

  require every node in reached {
    if is_on_time(limits, node.position.goal()) { kept.has(node) }
  }

  claim every node in layer { is_answered(inquiry, matches, limits, node.position, kept) }

  prove every from in layer {
    every matched: StepId? {
      if is_open(inquiry, matches, limits, from.position.goal(), matched)
          and is_on_time(limits, from.position.goal().after(matched)) {
        is_covered_by(from.position.goal().after(matched), kept)
      }
    }
  } by {
    spec goal = from.position.goal().after(matched)
    if reached.first_where(node => node.position.goal().covers(goal)) is some(node) {
      cover_is_on_time(inquiry.puzzle, matches, limits, node.position.goal(), goal)
    }
  }
}

proof fn cover_is_covered(goal: Goal, other: Goal, nodes: [Node]) {
  require goal.covers(other), is_covered_by(goal, nodes)
  claim is_covered_by(other, nodes)

  // The node that covers the one goal covers the other too.
  if nodes.first_where(node => node.position.goal().covers(goal)) is some(node) {
    covers_in_turn(node.position.goal(), goal, other)
  }
}

proof fn best_covers_all(goal: Goal, reached: [Node], best: [Node]) {
  require are_best_of(best, reached), is_covered_by(goal, reached)
  claim is_covered_by(goal, best)

  if reached.first_where(node => node.position.goal().covers(goal)) is some(node) {
    cover_is_covered(node.position.goal(), goal, best)
  }
}

proof fn best_is_next_layer<Item, Step>(
  inquiry: Inquiry<Item, Step>,
  matches: pure fn(Item, Step) -> Bool,
  limits: Limits,
  layers: [List<Node>],
  reached: [Node],
  best: List<Node>,
) {
  require are_layers(inquiry, matches, limits, layers), layers.size <= inquiry.puzzle.items.size

  spec last = layers[layers.size - 1]

  require are_placed(inquiry, limits, reached, layers.size),
    come_from(inquiry, matches, last, reached)
  require every node in last {
    is_answered(inquiry, matches, limits, node.position, reached)
  }

  require are_best_of(best, reached)

  claim are_layers(inquiry, matches, limits, layers + [best])

  prove every node in last {
    every matched: StepId? {
      if is_open(inquiry, matches, limits, node.position.goal(), matched)
          and is_on_time(limits, node.position.goal().after(matched)) {
        is_covered_by(node.position.goal().after(matched), best)
      }
    }
  } by {
    best_covers_all(node.position.goal().after(matched), reached, best)
  }
}

pub proof fn layers_are_placed<Item, Step>(
  sweep: Sweep,
  inquiry: Inquiry<Item, Step>,
  matches: pure fn(Item, Step) -> Bool,
  count: Int,
) {
  require sweep.is_of(inquiry, matches), 0 <= count <= sweep.items_read()
  claim inquiry.is_sound(matches) and sweep.items_read() <= inquiry.puzzle.items.size
  claim sweep.limits.are_of(inquiry.puzzle, matches)
  claim sweep.is_linked() and is_led_by_fewest_faults(sweep.nodes(count))
  claim are_placed(inquiry, sweep.limits, sweep.nodes(count), count)
}

pub proof fn trail_is_reading<Item, Step>(
  sweep: Sweep,
  inquiry: Inquiry<Item, Step>,
  matches: pure fn(Item, Step) -> Bool,
  count: Int,
  index: Int,
) {
  require sweep.is_of(inquiry, matches), 0 <= index < sweep.nodes(count).size

  spec reading = sweep.trail(count, index)
  spec node = sweep.nodes(count)[index]
  claim follows(inquiry.puzzle, matches, reading) and reading.size == count
  claim goal_of(reading, inquiry.puzzle.scripts.size) == node.position.goal()

  decreases count

  if count > 0 {
    prove come_from(inquiry, matches, sweep.nodes(count - 1), sweep.nodes(count))
    trail_is_reading(sweep, inquiry, matches, count - 1, node.parent)
    spec before = sweep.trail(count - 1, node.parent)
    one_more_follows(inquiry.puzzle, matches, before, node.matched)
    one_more_goal(before, node.matched, inquiry.puzzle.scripts.size)
  }
}

pub proof fn way_back_keeps_limits<Item, Step>(
  inquiry: Inquiry<Item, Step>,
  matches: pure fn(Item, Step) -> Bool,
  limits: Limits,
  goal: Goal,
  last: StepId?,
) {
  require inquiry.is_sound(matches), limits.allow(inquiry, goal)
  require is_way_back(inquiry.puzzle, matches, goal, last)
  claim limits.allow(inquiry, goal.before(last))
}

// A position that covers what's left once a goal's last item is taken back has a move that covers
// the goal.
proof fn cover_can_go_on<Item, Step>(
  inquiry: Inquiry<Item, Step>,
  matches: pure fn(Item, Step) -> Bool,
  limits: Limits,
  from: Position,
  next: [Node],
  goal: Goal,
  last: StepId?,
) {
  spec twins = inquiry.puzzle.twins

  require inquiry.is_sound(matches), twins.are_in_step(goal.steps_done)
  require limits.are_of(inquiry.puzzle, matches), is_on_time(limits, goal)
  require limits.allow(inquiry, goal), is_way_back(inquiry.puzzle, matches, goal, last)
  require from.goal().covers(goal.before(last)), is_answered(inquiry, matches, limits, from, next)

  claim is_covered_by(goal, next)

  spec start = from.goal()
  if last is some(id) and start.steps_done[id.source] <= id.step {
    spec source = twins.first_short_of(start.steps_done, id.source, id.step)
    spec move = StepId { source, step: id.step }
    earlier_twin_has_room(twins, start.steps_done, goal.steps_done, id.source, id.step)
    step_keeps_cover(start, goal, id, move)
    cover_saves_faults(start.after(move), goal)
    cover_is_on_time(inquiry.puzzle, matches, limits, start.after(move), goal)
    cover_is_covered(start.after(move), goal, next)
  } else {
    stray_keeps_cover(start, goal, last)

    // It has no more faults than the goal, so the limits leave that move open.
    cover_saves_faults(start.after(none), goal)
    cover_is_on_time(inquiry.puzzle, matches, limits, start.after(none), goal)

    // Whatever covers that move covers the goal too.
    cover_is_covered(start.after(none), goal, next)
  }
}

pub proof fn met_goal_is_covered<Item, Step>(
  sweep: Sweep,
  inquiry: Inquiry<Item, Step>,
  matches: pure fn(Item, Step) -> Bool,
  reading: [StepId?],
  goal: Goal,
) {
  require sweep.is_of(inquiry, matches), meets(inquiry.puzzle, matches, reading, goal)
  require inquiry.puzzle.twins.are_in_step(goal.steps_done), sweep.limits.allow(inquiry, goal)
  require is_on_time(sweep.limits, goal)
  claim reading.size <= sweep.items_read() and is_covered_by(goal, sweep.nodes(reading.size))
  decreases reading.size

  layers_are_placed(sweep, inquiry, matches, 0)
  if reading.size == 0 {
    behind_covers(sweep.nodes(0)[0].position.goal(), goal)
    return
  }

  spec last = last_move(inquiry.puzzle, reading, goal)
  take_back(inquiry.puzzle, matches, reading, goal)
  way_back_keeps_limits(inquiry, matches, sweep.limits, goal, last)
  way_back_is_on_time(inquiry.puzzle, matches, sweep.limits, goal, last)
  met_goal_is_covered(
    sweep,
    inquiry,
    matches,
    rest_of(inquiry.puzzle, reading, goal),
    goal.before(last),
  )

  spec next = sweep.nodes(reading.size)
  if sweep.nodes(reading.size - 1)
        .first_where(node => node.position.goal().covers(goal.before(last)))
      is some(node) {
    cover_can_go_on(inquiry, matches, sweep.limits, node.position, next, goal, last)
  }
}
