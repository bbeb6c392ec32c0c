// Why the frontier can stand for every reading, though it leaves most of them out.

part of longest

// Whether these nodes have read a number of items, and no other node has read more.
spec fn are_furthest(tried: Graph, nodes: [Node], count: Int) -> Bool {
  (every node in nodes { node < tried.size() and tried.at(node).items_read == count })
    and every node in 0..tried.size() { tried.at(node).items_read <= count }
}

spec fn are_all_at(tried: Graph, nodes: [Node], count: Int) -> Bool {
  are_furthest(tried, nodes, count) and every node: Node {
    if node < tried.size() and tried.at(node).items_read == count { nodes.has(node) }
  }
}

spec fn is_led_by_fewest_strays(tried: Graph, nodes: [Node]) -> Bool {
  opaque

  not nodes.is_empty() and nodes[0] < tried.size() and every node in nodes {
    node < tried.size() and tried.at(nodes[0]).strays <= tried.at(node).strays
  }
}

spec fn has_successor(tried: Graph, nodes: [Node], from: Node, owner: Owner) -> Bool {
  from < tried.size() and any to in nodes {
    to < tried.size() and tried.at(from).leads_to(owner, tried.at(to))
  }
}

spec fn keep_up_with(tried: Graph, nodes: [Node], owners: [Owner]) -> Bool {
  any node in nodes { node < tried.size() and tried.at(node).keeps_up_with(owners) }
}

// Whether one of the nodes keeps up with the first few items of each orderly reading.
spec fn stand_for_all<Item, Step>(
  tried: Graph,
  nodes: [Node],
  count: Int,
  puzzle: Puzzle<Item, Step>,
  matches: pure fn(Item, Step) -> Bool,
) -> Bool {
  every owners: List<Owner> {
    if puzzle.has_reading(matches, owners)
        and puzzle.twins.are_orderly(owners, owners.size)
        and 0 <= count <= owners.size {
      keep_up_with(tried, nodes, owners[..count])
    }
  }
}

// To keep up with a reading's next move, make the same one. But if that source is ahead already,
// call the item a stray.
spec fn answer(progress: Progress, owners: [Owner], owner: Owner) -> Owner {
  if owner is :source(source) and progress.steps_done.get(source) == share(owners, source) {
    owner
  } else {
    :stray
  }
}

proof fn answer_keeps_up<Item, Step>(
  puzzle: Puzzle<Item, Step>,
  matches: pure fn(Item, Step) -> Bool,
  owners: [Owner],
  index: Int,
  progress: Progress,
) {
  require puzzle.has_reading(matches, owners),
    puzzle.twins.are_orderly(owners, owners.size),
    0 <= index < owners.size
  require progress.keeps_up_with(owners[..index]), progress.steps_done.size == puzzle.scripts.size
  require puzzle.is_sound()

  spec move = answer(progress, owners[..index], owners[index])
  claim puzzle.offers(matches, progress, move)
  claim every next: Progress {
    if progress.leads_to(move, next) { next.keeps_up_with(owners[..index + 1]) }
  }

  lead_saves_strays(puzzle, matches, owners[..index], progress)
}

proof fn advance_keeps_up<Item, Step>(
  before: Graph,
  frontier: [Node],
  tried: Graph,
  reached: [Node],
  item: Int,
  puzzle: Puzzle<Item, Step>,
  matches: pure fn(Item, Step) -> Bool,
) {
  require item >= 0, puzzle.is_sound(), tried.obeys(puzzle, matches), tried.extends(before)
  require stand_for_all(before, frontier, item, puzzle, matches)
  require every node in frontier {
    node < tried.size() and every owner: Owner {
      if puzzle.offers(matches, tried.at(node), owner) {
        has_successor(tried, reached, node, owner)
      }
    }
  }

  claim stand_for_all(tried, reached, item + 1, puzzle, matches)

  prove every owners: List<Owner> {
    every node in frontier {
      if puzzle.has_reading(matches, owners)
          and puzzle.twins.are_orderly(owners, owners.size)
          and item < owners.size
          and tried.at(node).keeps_up_with(owners[..item]) {
        keep_up_with(tried, reached, owners[..item + 1])
      }
    }
  } by {
    answer_keeps_up(puzzle, matches, owners, item, tried.at(node))
  }
}

proof fn no_longer_reading<Item, Step>(
  tried: Graph,
  count: Int,
  puzzle: Puzzle<Item, Step>,
  matches: pure fn(Item, Step) -> Bool,
) {
  require count >= 0, puzzle.is_sound(), stand_for_all(tried, List<Node>(), count, puzzle, matches)
  claim every owners: List<Owner> {
    if puzzle.has_reading(matches, owners) { owners.size < count }
  } by {
    order_keeps_reading(
      puzzle.twins,
      puzzle.items,
      puzzle.scripts,
      matches,
      puzzle.max_strays,
      owners,
      0,
      puzzle.signed,
    )
  }
}

// Some node keeps up with each reading, and so has no more strays. The leader has no more than
// that.
proof fn leader_has_fewest_strays<Item, Step>(
  tried: Graph,
  frontier: [Node],
  puzzle: Puzzle<Item, Step>,
  matches: pure fn(Item, Step) -> Bool,
) {
  require puzzle.is_sound(), tried.obeys(puzzle, matches)
  require is_led_by_fewest_strays(tried, frontier)

  spec leader = tried.at(frontier[0])

  require stand_for_all(tried, frontier, leader.items_read, puzzle, matches)

  claim every owners: List<Owner> {
    if puzzle.has_reading(matches, owners) and owners.size == leader.items_read {
      leader.strays <= stray_count(owners)
    }
  } by {
    spec ordered = puzzle.twins.put_in_order(owners, 0)
    order_keeps_reading(
      puzzle.twins,
      puzzle.items,
      puzzle.scripts,
      matches,
      puzzle.max_strays,
      owners,
      0,
      puzzle.signed,
    )
    prove every node in frontier {
      if tried.at(node).keeps_up_with(ordered) { tried.at(node).strays <= stray_count(ordered) }
    } by {
      lead_saves_strays(puzzle, matches, ordered, tried.at(node))
    }
  }
}
