// The terms that the claims about a Graph use, and why its paths are readings.

part of graph

pub spec fn Graph.size(self) -> Int { @nodes.size }
pub spec fn Graph.item_count(self) -> Int { @moves_by_item.size }

pub spec fn Graph.at(self, node: Int) -> Progress {
  require 0 <= node < @size()

  @nodes.items()[node].key
}

pub spec fn Graph.has(self, move: Move) -> Bool {
  move.from < @size()
    and @at(move.from).items_read < @item_count()
    and @moves_by_item[@at(move.from).items_read].has(move)
}

spec fn joins_up(nodes: Set<Progress>, move: Move, item: Int) -> Bool {
  move.from < nodes.size
    and move.to < nodes.size
    and nodes.items()[move.from].key.items_read == item
    and nodes.items()[move.from].key.leads_to(move.owner, nodes.items()[move.to].key)
}

// Whether this has all of an earlier graph's nodes and moves.
pub spec fn Graph.extends(self, earlier: Graph) -> Bool {
  @item_count() == earlier.item_count()
    and @size() >= earlier.size()
    and (every node in 0..earlier.size() { @at(node) == earlier.at(node) })
    and every move: Move {
      if earlier.has(move) { @has(move) }
    }
}

pub spec fn Graph.is_path(self, path: [Move], end: Node) -> Bool {
  end < @size()
    and path.size == @at(end).items_read
    and path.size <= @item_count()
    and start == (if path.size == 0 { end } else { path[0].from })
    and every item, move in path {
      @moves_by_item[item].has(move)
        and move.to == if item + 1 == path.size { end } else { path[item + 1].from }
    }
}

// Whether some path to end has these owners.
pub spec fn Graph.has_path(self, owners: [Owner], end: Node) -> Bool {
  any path: List<Move> {
    @is_path(path, end) and path.map(move => move.owner) == owners
  }
}

// Whether the puzzle allows every move.
pub spec fn Graph.obeys<Item, Step>(
  self,
  puzzle: Puzzle<Item, Step>,
  matches: pure fn(Item, Step) -> Bool,
) -> Bool {
  @item_count() == puzzle.items.size
    and @at(start).steps_done.size == puzzle.scripts.size
    and every move: Move {
      if @has(move) { puzzle.allows(matches, @at(move.from), move.owner) }
    }
}

proof fn path_is_reading<Item, Step>(
  graph: Graph,
  problem: Puzzle<Item, Step>,
  matches: pure fn(Item, Step) -> Bool,
  path: [Move],
  end: Node,
) {
  require graph.obeys(problem, matches), graph.is_path(path, end)

  spec owners = path.map(move => move.owner)
  claim problem.has_reading(matches, owners) and graph.at(end).is_of(owners)

  decreases path.size

  if path.last() is some(last) {
    spec before = path[..path.size - 1]
    prove graph.has(last)
    path_is_reading(graph, problem, matches, before, last.from)
    puzzle.move_extends_reading(
      problem,
      matches,
      before.map(move => move.owner),
      last.owner,
      graph.at(last.from),
      graph.at(end),
    )
    prove before.map(move => move.owner) + [last.owner] == owners
  }
}

pub proof fn paths_are_readings<Item, Step>(
  graph: Graph,
  problem: Puzzle<Item, Step>,
  matches: pure fn(Item, Step) -> Bool,
  end: Node,
) {
  require graph.obeys(problem, matches)
  claim every owners: List<Owner> {
    if graph.has_path(owners, end) {
      problem.has_reading(matches, owners) and graph.at(end).is_of(owners)
    }
  }

  prove every path: List<Move> {
    if graph.is_path(path, end) {
      problem.has_reading(matches, path.map(move => move.owner))
        and graph.at(end).is_of(path.map(move => move.owner))
    }
  } by {
    path_is_reading(graph, problem, matches, path, end)
  }
}
