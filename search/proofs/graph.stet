// The terms that the claims about a Graph use, and why its paths are readings.

part of graph

pub spec fn Graph.size(self) -> Int { @vertices.size }
pub spec fn Graph.item_count(self) -> Int { @moves_by_item.size }
pub spec fn Graph.script_count(self) -> Int { @at(start).steps_done.size }

pub spec fn Graph.at(self, vertex: Int) -> Progress {
  require 0 <= vertex < @size()

  @vertices.items()[vertex].key
}

pub spec fn Graph.has(self, move: Move) -> Bool {
  move.from < @size()
    and @at(move.from).items_read < @item_count()
    and @moves_by_item[@at(move.from).items_read].has(move)
}

spec fn joins_up(vertices: Set<Progress>, move: Move, item: Int) -> Bool {
  move.from < vertices.size
    and move.to < vertices.size
    and vertices.items()[move.from].key.items_read == item
    and vertices.items()[move.from].key.leads_to(move.owner, vertices.items()[move.to].key)
}

spec fn is_entered(moves: [Move], vertex: Int) -> Bool {
  any move in moves { move.to == vertex }
}

// Whether this has all of an earlier graph's vertices and moves.
pub spec fn Graph.extends(self, earlier: Graph) -> Bool {
  @item_count() >= earlier.item_count()
    and @size() >= earlier.size()
    and (every vertex in 0..earlier.size() { @at(vertex) == earlier.at(vertex) })
    and every move: Move {
      if earlier.has(move) { @has(move) }
    }
}

pub spec fn Graph.is_path(self, path: [Move], end: Vertex) -> Bool {
  end < @size()
    and path.size == @at(end).items_read
    and path.size <= @item_count()
    and start == (if path.size == 0 { end } else { path[0].from })
    and every item, move in path {
      @moves_by_item[item].has(move)
        and move.to == if item + 1 == path.size { end } else { path[item + 1].from }
    }
}

// Whether some path to end has these owners.
pub spec fn Graph.has_path(self, owners: [Owner], end: Vertex) -> Bool {
  any path: List<Move> {
    @is_path(path, end) and path.map(move => move.owner) == owners
  }
}

// Whether a walk back from the end has marked a path's moves from an item on.
spec fn is_marked(
  path: [Move],
  from_item: Int,
  leads_to_end: [Bool],
  owners: [List<Owner>],
) -> Bool {
  every item, move in path {
    if item >= from_item {
      move.from < leads_to_end.size
        and leads_to_end[move.from]
        and item < owners.size
        and owners[item].has(move.owner)
    }
  }
}

// Whether some path to end gives an item to this owner.
pub spec fn Graph.has_path_through(self, item: Int, owner: Owner, end: Vertex) -> Bool {
  opaque

  any owners: List<Owner> {
    @has_path(owners, end) and 0 <= item < owners.size and owners[item] == owner
  }
}

// Whether every path to a vertex can go on to end.
spec fn Graph.goes_on(self, vertex: Vertex, end: Vertex) -> Bool {
  opaque

  every owners: List<Owner> {
    if @has_path(owners, vertex) {
      any longer: List<Owner> {
        @has_path(longer, end) and owners.size <= longer.size and longer[..owners.size] == owners
      }
    }
  }
}

// Whether a walk back from the end has marked only what's on a path to it.
spec fn Graph.has_cause_for(
  self,
  leads_to_end: [Bool],
  owners: [List<Owner>],
  end: Vertex,
) -> Bool {
  (every vertex: Vertex {
    if vertex < leads_to_end.size and leads_to_end[vertex] { @goes_on(vertex, end) }
  })
    and every item, marked in owners {
      every owner in marked { @has_path_through(item, owner, end) }
    }
}

// Whether a vertex has a move for an owner.
pub spec fn Graph.has_move_for(self, from: Vertex, owner: Owner) -> Bool {
  any to in 0..@size() { @has(Move { from, owner, to }) }
}

// Whether the puzzle allows every move.
pub spec fn Graph.obeys<Item, Step>(
  self,
  puzzle: Puzzle<Item, Step>,
  matches: pure fn(Item, Step) -> Bool,
) -> Bool {
  @item_count() <= puzzle.items.size
    and @at(start).steps_done.size == puzzle.scripts.size
    and (every vertex in 0..@size() { puzzle.has_room_for(@at(vertex)) })
    and every move: Move {
      if @has(move) { puzzle.allows(matches, @at(move.from), move.owner) }
    }
}

proof fn path_is_reading<Item, Step>(
  graph: Graph,
  puzzle: Puzzle<Item, Step>,
  matches: pure fn(Item, Step) -> Bool,
  path: [Move],
  end: Vertex,
) {
  require graph.obeys(puzzle, matches), graph.is_path(path, end)

  spec owners = path.map(move => move.owner)
  claim puzzle.has_reading(matches, owners) and graph.at(end).is_of(owners)

  decreases path.size

  if path.last() is some(last) {
    spec before = path[..path.size - 1]
    path_is_reading(graph, puzzle, matches, before, last.from)
    move_extends_reading(
      puzzle,
      matches,
      before.map(move => move.owner),
      last.owner,
      graph.at(last.from),
      graph.at(end),
    )
  }
}

pub proof fn paths_are_readings<Item, Step>(
  graph: Graph,
  puzzle: Puzzle<Item, Step>,
  matches: pure fn(Item, Step) -> Bool,
  end: Vertex,
) {
  require graph.obeys(puzzle, matches)
  claim every owners: List<Owner> {
    if graph.has_path(owners, end) {
      puzzle.has_reading(matches, owners) and graph.at(end).is_of(owners)
    }
  }

  prove every path: List<Move> {
    if graph.is_path(path, end) {
      puzzle.has_reading(matches, path.map(move => move.owner))
        and graph.at(end).is_of(path.map(move => move.owner))
    }
  } by {
    path_is_reading(graph, puzzle, matches, path, end)
  }
}

pub proof fn empty_path(graph: Graph) {
  claim graph.has_path([], start)

  prove graph.is_path(List<Move>(), start)
}

proof fn path_takes_move(graph: Graph, owners: [Owner], move: Move) {
  require graph.has_path(owners, move.from), graph.has(move)
  claim graph.has_path(owners + [move.owner], move.to)

  prove every path: List<Move> {
    if graph.is_path(path, move.from) and path.map(step => step.owner) == owners {
      graph.has_path(owners + [move.owner], move.to)
    }
  } by {
    prove graph.is_path(path + [move], move.to)
  }
}

pub proof fn move_extends_path(graph: Graph, owners: [Owner], from: Vertex, owner: Owner) {
  require graph.has_path(owners, from), graph.has_move_for(from, owner)
  claim any to in 0..graph.size() { graph.has_path(owners + [owner], to) }

  prove every to in 0..graph.size() {
    if graph.has(Move { from, owner, to }) { graph.has_path(owners + [owner], to) }
  } by {
    path_takes_move(graph, owners, Move { from, owner, to })
  }
}

proof fn vertex_has_path(graph: Graph, vertex: Vertex) {
  require vertex < graph.size()
  claim any owners: List<Owner> { graph.has_path(owners, vertex) }
  decreases graph.at(vertex).items_read

  if vertex == start {
    empty_path(graph)
  } else if graph.moves_by_item[graph.at(vertex).items_read - 1].first_where(
    move => move.to == vertex
  ) is some(move) {
    vertex_has_path(graph, move.from)
    prove every owners: List<Owner> {
      if graph.has_path(owners, move.from) { graph.has_path(owners + [move.owner], vertex) }
    } by {
      path_takes_move(graph, owners, move)
    }
  }
}

// A move that leads to the end is on a path from the start, since every vertex can be reached.
proof fn move_is_on_path(graph: Graph, move: Move, item: Int, end: Vertex) {
  require 0 <= item < graph.item_count(),
    graph.moves_by_item[item].has(move),
    graph.goes_on(move.to, end)
  claim graph.goes_on(move.from, end) and graph.has_path_through(item, move.owner, end)

  vertex_has_path(graph, move.from)
  prove every owners: List<Owner> {
    if graph.has_path(owners, move.from) {
      owners.size == item and any longer: List<Owner> {
        graph.has_path(longer, end)
          and item < longer.size
          and longer[..item] == owners
          and longer[item] == move.owner
      }
    }
  } by {
    path_takes_move(graph, owners, move)
  }
}
