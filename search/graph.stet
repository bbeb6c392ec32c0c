// The readings that a search has tried, as a graph. A node is a Progress, a move gives one item to
// one owner, and so each path from the start is a reading.

part proofs/graph

import ../rules { Owner }
import ./puzzle { Progress, Puzzle }

// A node's position in its graph.
pub type Node = Size

pub const start: Node = 0

pub data Move { from: Node, owner: Owner, to: Node }

// It only has room for the items that a move has reached, since nothing has paid for the rest.
pub type Graph { nodes: Set<Progress>, moves_by_item: List<List<Move>> }
  claim @size() > 0 and @at(start).items_read == 0 and @at(start).strays == 0
  claim every done in @at(start).steps_done { done == 0 }
  claim every node in 1..@size() {
    0 < @at(node).items_read <= @item_count()
      and @at(node).steps_done.size == @at(start).steps_done.size
  }
  claim every item, moves in @moves_by_item {
    every move in moves { joins_up(@nodes, move, item) }
  }
  claim every node in 1..@size() { is_entered(@moves_by_item[@at(node).items_read - 1], node) }

pub fn Graph.new(script_count: Size) -> Graph {
  claim result.size() == 1 and result.item_count() == 0
  claim result.at(start).steps_done.size == script_count
  claim every move: Move { not result.has(move) }

  Graph { nodes: Set.of([Progress.start(script_count)]), moves_by_item: [] }
}

internal fn Graph.progress(self, node: Node) -> read Progress {
  proved require node < @size()
  claim result == @at(node)

  @nodes.key_at(node)
}

// Records that giving the next item to owner leads to next. Returns next's node if it's new.
internal fn Graph.add_move(edit self, from: Node, owner: Owner, take next: Progress) -> Node? {
  proved require from < @size() and @at(from).leads_to(owner, next)
  claim @extends(old self) and @size() == (old self).size() + Int(result is not none)
  claim if result is some(added) { added == (old self).size() and @at(added) == old next }
  claim @item_count() == max((old self).item_count(), old next.items_read)
  claim @has_move_for(from, owner)
  claim every move: Move {
    if @has(move) {
      (old self).has(move) or (move.from == from and move.owner == owner)
    }
  }

  item = @progress(from).items_read
  known = @nodes.position(next)
  to = known else @nodes.size
  spec before = self
  spec target = next
  if known is none { @nodes.put(next) }
  prove @nodes.items()[to].key == target
  prove every node in 0..before.size() { @nodes.items()[node].key == before.at(node) }
  if item == @moves_by_item.size { @moves_by_item.push([]) }
  @moves_by_item[item].push(Move { from, owner, to })
  prove every index, moves in before.moves_by_item {
    every move in moves { joins_up(@nodes, move, index) }
  }

  prove @has(Move { from, owner, to })
  if known is none { to } else { none }
}

// The moves along one path from the start to end.
fn Graph.path_to(self, end: Node) -> List<Move> {
  proved require end < @size()
  claim @is_path(result, end)

  var path = List.filled(@progress(end).items_read, Move { from: start, owner: :stray, to: start })
  var node = end
  for item in reverse 0..path.size {
    invariant node < @size() and @at(node).items_read == item and path.size == @at(end).items_read
    invariant node == if item == path.size { end } else { path[item].from }

    // The moves that have been filled in lead from one to the next, and then to end.
    invariant every index in item..path.size {
      index < @item_count()
        and @moves_by_item[index].has(path[index])
        and path[index].to == if index + 1 == path.size { end } else { path[index + 1].from }
    }

    path[item] = @moves_by_item[item].first_where(move => move.to == node) else never
    node = path[item].from
  }

  path
}

internal fn Graph.reading_to(self, end: Node) -> List<Owner> {
  proved require end < @size()
  claim @has_path(result, end)

  @path_to(end).map(move => move.owner)
}

// For each item, the owners that it has on the paths from the start to end.
internal fn Graph.owners_on_paths_to(self, end: Node) -> List<List<Owner>> {
  proved require end < @size()
  claim result.size == @item_count()
  claim every item, owners in result {
    every owner in owners { @has_path_through(item, owner, end) }
  }

  claim every path: List<Move> {
    if @is_path(path, end) {
      every item, move in path { result[item].has(move.owner) }
    }
  }

  var owners = List.filled(@moves_by_item.size, List<Owner>())
  var leads_to_end = List.filled(@nodes.size, false)
  leads_to_end[end] = true
  for item, moves in reverse @moves_by_item {
    invariant owners.size == @item_count() and leads_to_end.size == @size() and leads_to_end[end]
    invariant @has_cause_for(leads_to_end, owners, end)

    invariant every path: List<Move> {
      if @is_path(path, end) { is_marked(path, item, leads_to_end, owners) }
    }

    for index, move in moves {
      invariant @has_cause_for(leads_to_end, owners, end)

      invariant every path: List<Move> {
        if @is_path(path, end) { is_marked(path, item + 1, leads_to_end, owners) }
      }

      invariant every path: List<Move> {
        if @is_path(path, end) and item < path.size and moves[..index].has(path[item]) {
          leads_to_end[path[item].from] and owners[item].has(path[item].owner)
        }
      }

      if not leads_to_end[move.to] { continue }
      proof move_is_on_path(self, move, item, end)
      leads_to_end[move.from] = true
      owners[item].push_unique(move.owner)
    }
  }

  owners
}
