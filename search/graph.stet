// The readings that a search has tried, as a graph. A vertex is a Progress, a move gives one item
// to one owner, and so each path from the start is a reading.

part proofs/graph

import ../rules { Owner }
import ./puzzle { Progress, Puzzle, move_extends_reading }

// A vertex's position in its graph.
pub type Vertex = Size

pub const start: Vertex = 0

pub data Move { from: Vertex, owner: Owner, to: Vertex }

// It only has room for the items that a move has reached, since nothing has paid for the rest.
pub type Graph { vertices: Set<Progress>, moves_by_item: List<List<Move>> }
  claim @size() > 0 and @at(start).items_read == 0 and @at(start).strays == 0
  claim every done in @at(start).steps_done { done == 0 }
  claim every vertex in 1..@size() {
    0 < @at(vertex).items_read <= @item_count()
      and @at(vertex).steps_done.size == @at(start).steps_done.size
  }
  claim every item, moves in @moves_by_item {
    every move in moves { joins_up(@vertices, move, item) }
  }
  claim every vertex in 1..@size() {
    is_entered(@moves_by_item[@at(vertex).items_read - 1], vertex)
  }

pub fn Graph.new(script_count: Size) -> Graph {
  claim result.size() == 1 and result.item_count() == 0
  claim result.at(start).steps_done.size == script_count
  claim every move: Move { not result.has(move) }

  Graph { vertices: Set.of([Progress.start(script_count)]), moves_by_item: [] }
}

internal fn Graph.progress(self, vertex: Vertex) -> read Progress {
  proved require vertex < @size()
  claim result == @at(vertex)

  @vertices.key_at(vertex)
}

// Records that giving the next item to owner leads to next. Returns next's vertex if it's new.
internal fn Graph.add_move(edit self, from: Vertex, owner: Owner, take next: Progress) -> Vertex? {
  proved require from < @size() and @at(from).leads_to(owner, next)
  claim @extends(old self) and @size() == (old self).size() + Int(result is not none)
  claim if result is some(added) { added == (old self).size() and @at(added) == old next }
  claim @item_count() == max((old self).item_count(), old next.items_read)
  claim @has_move_for(from, owner)
  claim every move: Move {
    if @has(move) {
      (old self).has(move) or (move.from == from and move.owner == owner)
    }
  }

  item = @progress(from).items_read
  known = @vertices.position(next)
  to = known else @vertices.size
  spec before = self
  spec target = next
  if known is none { @vertices.put(next) }
  prove @vertices.items()[to].key == target
  prove every vertex in 0..before.size() { @vertices.items()[vertex].key == before.at(vertex) }
  if item == @moves_by_item.size { @moves_by_item.push([]) }
  @moves_by_item[item].push(Move { from, owner, to })
  prove every index, moves in before.moves_by_item {
    every move in moves { joins_up(@vertices, move, index) }
  }

  prove @has(Move { from, owner, to })
  if known is none { to } else { none }
}

// The moves along one path from the start to end.
fn Graph.path_to(self, end: Vertex) -> List<Move> {
  proved require end < @size()
  claim @is_path(result, end)

  var path = List.filled(@progress(end).items_read, Move { from: start, owner: :stray, to: start })
  var vertex = end
  for item in reverse 0..path.size {
    invariant vertex < @size()
      and @at(vertex).items_read == item
      and path.size == @at(end).items_read
    invariant vertex == if item == path.size { end } else { path[item].from }

    // The moves that have been filled in lead from one to the next, and then to end.
    invariant every index in item..path.size {
      index < @item_count()
        and @moves_by_item[index].has(path[index])
        and path[index].to == if index + 1 == path.size { end } else { path[index + 1].from }
    }

    path[item] = @moves_by_item[item].first_where(move => move.to == vertex) else never
    vertex = path[item].from
  }

  path
}

internal fn Graph.reading_to(self, end: Vertex) -> List<Owner> {
  proved require end < @size()
  claim @has_path(result, end)

  @path_to(end).map(move => move.owner)
}

// For each item, the owners that it has on the paths from the start to end.
internal fn Graph.owners_on_paths_to(self, end: Vertex) -> List<List<Owner>> {
  proved require end < @size()
  claim result.size == @item_count()
  claim every item, owners in result {
    every owner in owners { @has_path_through(item, owner, end) }
  }

  claim every path: List<Move> {
    if @is_path(path, end) {
      every item, move in path { result[item].has(move.owner) }
    }
  }

  var owners = List.filled(@moves_by_item.size, List<Owner>())
  var leads_to_end = List.filled(@vertices.size, false)
  leads_to_end[end] = true
  for item, moves in reverse @moves_by_item {
    invariant owners.size == @item_count() and leads_to_end.size == @size() and leads_to_end[end]
    invariant @has_cause_for(leads_to_end, owners, end)

    invariant every path: List<Move> {
      if @is_path(path, end) { is_marked(path, item, leads_to_end, owners) }
    }

    for index, move in moves {
      invariant @has_cause_for(leads_to_end, owners, end)

      invariant every path: List<Move> {
        if @is_path(path, end) { is_marked(path, item + 1, leads_to_end, owners) }
      }

      invariant every path: List<Move> {
        if @is_path(path, end) and item < path.size and moves[..index].has(path[item]) {
          leads_to_end[path[item].from] and owners[item].has(path[item].owner)
        }
      }

      if not leads_to_end[move.to] { continue }
      proof move_is_on_path(self, move, item, end)
      leads_to_end[move.from] = true
      owners[item].push_unique(move.owner)
    }
  }

  owners
}
