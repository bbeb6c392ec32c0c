// The readings that a search has tried, as a graph. A node is a Progress, a move gives one item to
// one owner, and so each path from the start is a reading.

import ./puzzle { Owner, Progress }

// A node's position in its graph.
pub type Node = Size

pub const start: Node = 0

data Move { from: Node, owner: Owner, to: Node }

pub type Graph { nodes: Set<Progress>, moves_by_item: List<List<Move>> }

pub fn Graph.new(item_count: Size, script_count: Size) -> Graph {
  Graph {
    nodes: Set.of([Progress.start(script_count)]),
    moves_by_item: List.filled(item_count, List<Move>()),
  }
}

pub fn Graph.progress(self, node: Node) -> read Progress { @nodes.key_at(node) }

// Records that giving the next item to owner leads to next. Returns next's node if it's new.
pub fn Graph.add_move(edit self, from: Node, owner: Owner, take next: Progress) -> Node? {
  item = @progress(from).items_read
  known = @nodes.position(next)
  to = known else @nodes.size
  @moves_by_item[item].push(Move { from, owner, to })
  if known is not none { return none }
  @nodes.put(next)
  to
}

// The owners along one path from the start to end.
pub fn Graph.reading_to(self, end: Node) -> List<Owner> {
  var owners = List.filled(@progress(end).items_read, Owner.stray), node = end
  for item in reverse 0..owners.size {
    move = @moves_by_item[item].first_where(move => move.to == node)
      else panic("each node but the start was reached by a move")

    owners[item] = move.owner
    node = move.from
  }

  owners
}

// For each item, the owners that it has on the paths from the start to end.
pub fn Graph.owners_on_paths_to(self, end: Node) -> List<List<Owner>> {
  var owners = List.filled(@moves_by_item.size, List<Owner>())
  var leads_to_end = List.filled(@nodes.size, false)
  leads_to_end[end] = true
  for item, moves in reverse @moves_by_item {
    for move in moves {
      if not leads_to_end[move.to] { continue }
      leads_to_end[move.from] = true
      owners[item].push_unique(move.owner)
    }
  }

  owners
}
