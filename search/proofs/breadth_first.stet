// Why the frontier can stand for every reading, though it leaves most of them out.

part of breadth_first

// Whether these vertices have read a number of items, and no other vertex has read more.
spec fn are_furthest(tried: Graph, vertices: [Vertex], count: Int) -> Bool {
  (every vertex in vertices {
    vertex < tried.size() and tried.at(vertex).items_read == count
  }) and every vertex in 0..tried.size() { tried.at(vertex).items_read <= count }
}

spec fn are_all_at(tried: Graph, vertices: [Vertex], count: Int) -> Bool {
  are_furthest(tried, vertices, count) and every vertex: Vertex {
    if vertex < tried.size() and tried.at(vertex).items_read == count { vertices.has(vertex) }
  }
}

spec fn is_led_by_fewest_strays(tried: Graph, vertices: [Vertex]) -> Bool {
  opaque

  not vertices.is_empty() and vertices[0] < tried.size() and every vertex in vertices {
    vertex < tried.size() and tried.at(vertices[0]).strays <= tried.at(vertex).strays
  }
}

spec fn has_successor(tried: Graph, vertices: [Vertex], from: Vertex, owner: Owner) -> Bool {
  from < tried.size() and any to in vertices {
    to < tried.size() and tried.at(from).leads_to(owner, tried.at(to))
  }
}

spec fn keep_up_with(tried: Graph, vertices: [Vertex], owners: [Owner]) -> Bool {
  any vertex in vertices {
    vertex < tried.size() and tried.at(vertex).keeps_up_with(owners)
  }
}

// Whether one of the vertices keeps up with the first few items of each orderly reading.
spec fn stand_for_all<Item, Step>(
  tried: Graph,
  vertices: [Vertex],
  count: Int,
  puzzle: Puzzle<Item, Step>,
  matches: pure fn(Item, Step) -> Bool,
) -> Bool {
  every owners: List<Owner> {
    if puzzle.has_reading(matches, owners)
        and puzzle.twins.are_orderly(owners, owners.size)
        and 0 <= count <= owners.size {
      keep_up_with(tried, vertices, owners[..count])
    }
  }
}

// To keep up with a reading's next move, make the same one. But if that source is ahead already,
// call the item a stray.
spec fn answer(progress: Progress, owners: [Owner], owner: Owner) -> Owner {
  if owner is :source(source) and progress.steps_done.get(source) == share(owners, source) {
    owner
  } else {
    :stray
  }
}

proof fn answer_keeps_up<Item, Step>(
  puzzle: Puzzle<Item, Step>,
  matches: pure fn(Item, Step) -> Bool,
  owners: [Owner],
  index: Int,
  progress: Progress,
) {
  require puzzle.has_reading(matches, owners),
    puzzle.twins.are_orderly(owners, owners.size),
    0 <= index < owners.size
  require progress.keeps_up_with(owners[..index]), progress.steps_done.size == puzzle.scripts.size
  require puzzle.is_sound()

  spec move = answer(progress, owners[..index], owners[index])
  claim puzzle.offers(matches, progress, move)
  claim every next: Progress {
    if progress.leads_to(move, next) { next.keeps_up_with(owners[..index + 1]) }
  }

  lead_saves_strays(puzzle, matches, owners[..index], progress)
}

proof fn successors_keep_up<Item, Step>(
  before: Graph,
  frontier: [Vertex],
  tried: Graph,
  reached: [Vertex],
  item: Int,
  puzzle: Puzzle<Item, Step>,
  matches: pure fn(Item, Step) -> Bool,
) {
  require item >= 0, puzzle.is_sound(), tried.obeys(puzzle, matches), tried.extends(before)
  require stand_for_all(before, frontier, item, puzzle, matches)
  require every vertex in frontier {
    vertex < tried.size() and every owner: Owner {
      if puzzle.offers(matches, tried.at(vertex), owner) {
        has_successor(tried, reached, vertex, owner)
      }
    }
  }

  claim stand_for_all(tried, reached, item + 1, puzzle, matches)

  prove every owners: List<Owner> {
    every vertex in frontier {
      if puzzle.has_reading(matches, owners)
          and puzzle.twins.are_orderly(owners, owners.size)
          and item < owners.size
          and tried.at(vertex).keeps_up_with(owners[..item]) {
        keep_up_with(tried, reached, owners[..item + 1])
      }
    }
  } by {
    answer_keeps_up(puzzle, matches, owners, item, tried.at(vertex))
  }
}

proof fn no_longer_reading<Item, Step>(
  tried: Graph,
  count: Int,
  puzzle: Puzzle<Item, Step>,
  matches: pure fn(Item, Step) -> Bool,
) {
  require count >= 0,
    puzzle.is_sound(),
    stand_for_all(tried, List<Vertex>(), count, puzzle, matches)
  claim every owners: List<Owner> {
    if puzzle.has_reading(matches, owners) { owners.size < count }
  } by {
    order_keeps_reading(
      puzzle.twins,
      puzzle.items,
      puzzle.scripts,
      matches,
      puzzle.max_strays,
      owners,
      0,
      puzzle.signed,
    )
  }
}

// Some vertex keeps up with each reading, and so has no more strays. The leader has no more than
// that.
proof fn leader_has_fewest_strays<Item, Step>(
  tried: Graph,
  frontier: [Vertex],
  puzzle: Puzzle<Item, Step>,
  matches: pure fn(Item, Step) -> Bool,
) {
  require puzzle.is_sound(), tried.obeys(puzzle, matches)
  require is_led_by_fewest_strays(tried, frontier)

  spec leader = tried.at(frontier[0])

  require stand_for_all(tried, frontier, leader.items_read, puzzle, matches)

  claim every owners: List<Owner> {
    if puzzle.has_reading(matches, owners) and owners.size == leader.items_read {
      leader.strays <= stray_count(owners)
    }
  } by {
    spec ordered = puzzle.twins.put_in_order(owners, 0)
    order_keeps_reading(
      puzzle.twins,
      puzzle.items,
      puzzle.scripts,
      matches,
      puzzle.max_strays,
      owners,
      0,
      puzzle.signed,
    )
    prove every vertex in frontier {
      if tried.at(vertex).keeps_up_with(ordered) { tried.at(vertex).strays <= stray_count(ordered) }
    } by {
      lead_saves_strays(puzzle, matches, ordered, tried.at(vertex))
    }
  }
}
