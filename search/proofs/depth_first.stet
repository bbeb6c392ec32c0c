// The terms that the claims about the depth-first search use, and why it finds the complete
// readings.

part of depth_first

// Whether this is one of the readings that the search is for.
pub spec fn DepthFirst.seeks(self, matches: pure fn(Item, Step) -> Bool, owners: [Owner]) -> Bool {
  @puzzle.has_complete_reading(matches, owners)
}

pub spec fn DepthFirst.is_possible(
  self,
  matches: pure fn(Item, Step) -> Bool,
  item: Int,
  owner: Owner,
) -> Bool {
  any owners: List<Owner> {
    @seeks(matches, owners) and 0 <= item < owners.size and owners[item] == owner
  }
}

pub spec fn DepthFirst.has_same_puzzle(self, earlier: DepthFirst<Item, Step>) -> Bool {
  identical(@puzzle, earlier.puzzle) and identical(@deadlines, earlier.deadlines)
}

pub spec fn DepthFirst.is_sound(self, matches: pure fn(Item, Step) -> Bool) -> Bool {
  @tried.obeys(@puzzle, matches)
    and (every vertex in @pending { vertex < @tried.size() })
    and @puzzle.max_strays == @puzzle.exact_spare()
    and @puzzle.is_sound()
    and @deadlines.are_of(@puzzle.items, @puzzle.scripts, matches, @puzzle.signed)
}

pub spec fn DepthFirst.is_fresh(self) -> Bool { @tried.size() == 1 and @pending.has(graph.start) }

// Whether a vertex has every move that a complete reading could need.
spec fn DepthFirst.has_tried(self, matches: pure fn(Item, Step) -> Bool, vertex: Vertex) -> Bool {
  vertex < @tried.size() and every owner: Owner {
    if @puzzle.offers(matches, @tried.at(vertex), owner)
        and @deadlines.allow_move(@tried.at(vertex), owner) {
      @tried.has_move_for(vertex, owner)
    }
  }
}

pub spec fn DepthFirst.is_thorough(self, matches: pure fn(Item, Step) -> Bool) -> Bool {
  every vertex: Vertex {
    if vertex < @tried.size() { @pending.has(vertex) or @has_tried(matches, vertex) }
  }
}

// Whether this has all that an earlier search had, and each vertex that it has added is pending.
spec fn DepthFirst.continues(self, earlier: DepthFirst<Item, Step>) -> Bool {
  @tried.extends(earlier.tried) and every vertex: Vertex {
    if earlier.pending.has(vertex) or earlier.tried.size() <= vertex < @tried.size() {
      @pending.has(vertex)
    }
  }
}

pub spec fn DepthFirst.is_end(self, vertex: Vertex) -> Bool {
  vertex < @tried.size() and @tried.at(vertex).items_read == @puzzle.items.size
}

pub spec fn DepthFirst.is_finished_at(self, vertex: Vertex) -> Bool {
  @is_end(vertex)
    and @tried.at(vertex).strays == @puzzle.max_strays
    and @tried.at(vertex).steps_done == @puzzle.scripts.map(script => script.size)
}

pub spec fn DepthFirst.has_path(self, owners: [Owner], end: Vertex) -> Bool {
  @tried.has_path(owners, end)
}

pub proof fn spare_items_are_strays<Item, Step>(
  puzzle: Puzzle<Item, Step>,
  matches: pure fn(Item, Step) -> Bool,
) {
  claim every owners: List<Owner> {
    if puzzle.has_complete_reading(matches, owners) {
      rules.stray_count(owners) == puzzle.exact_spare()
    }
  } by {
    strays_decide_completeness(puzzle, matches, owners)
  }
}

pub proof fn path_to_end_is_complete<Item, Step>(
  search: DepthFirst<Item, Step>,
  matches: pure fn(Item, Step) -> Bool,
  owners: List<Owner>,
  end: Vertex,
) {
  require search.is_sound(matches), search.is_end(end), search.has_path(owners, end)
  claim search.seeks(matches, owners) and search.is_finished_at(end)

  graph.paths_are_readings(search.tried, search.puzzle, matches, end)
  strays_decide_completeness(search.puzzle, matches, owners)
}

proof fn orderly_reading_is_path<Item, Step>(
  search: DepthFirst<Item, Step>,
  matches: pure fn(Item, Step) -> Bool,
  owners: List<Owner>,
  count: Int,
) {
  require search.is_sound(matches), search.is_thorough(matches), search.pending.is_empty()
  require search.seeks(matches, owners), search.puzzle.twins.are_orderly(owners, owners.size)
  require 0 <= count <= owners.size
  claim any vertex: Vertex { search.has_path(owners[..count], vertex) }

  if count == 0 {
    graph.empty_path(search.tried)
    return
  }

  spec index = count - 1
  orderly_reading_is_path(search, matches, owners, index)
  prove every from: Vertex {
    if search.has_path(owners[..index], from) {
      any vertex: Vertex { search.has_path(owners[..count], vertex) }
    }
  } by {
    graph.paths_are_readings(search.tried, search.puzzle, matches, from)

    // The next move is neither held back for a twin nor dropped for a deadline.
    reading_can_go_on(search.puzzle, matches, owners, index, search.tried.at(from))
    complete_reading_has_time(
      search.deadlines,
      search.puzzle,
      matches,
      owners,
      index,
      search.tried.at(from),
    )
    graph.move_extends_path(search.tried, owners[..index], from, owners[index])
  }
}

// Whether a path to an end gives each item to its owner in this reading, or to a twin.
spec fn DepthFirst.has_found(self, owners: [Owner]) -> Bool {
  any found: List<Owner> {
    (any end: Vertex { @is_end(end) and @has_path(found, end) })
      and found.size == owners.size
      and every item, owner in owners {
        @puzzle.has_owner(owner) and @puzzle.twins.are_alike(owner, found[item])
      }
  }
}

proof fn finished_search_has_every_reading<Item, Step>(
  search: DepthFirst<Item, Step>,
  matches: pure fn(Item, Step) -> Bool,
) {
  require search.is_sound(matches), search.is_thorough(matches), search.pending.is_empty()
  claim every owners: List<Owner> {
    if search.seeks(matches, owners) { search.has_found(owners) }
  } by {
    spec puzzle = search.puzzle
    spec ordered = puzzle.twins.put_in_order(owners, 0)
    order_keeps_reading(
      puzzle.twins,
      puzzle.items,
      puzzle.scripts,
      matches,
      puzzle.max_strays,
      owners,
      0,
      puzzle.signed,
    )
    strays_decide_completeness(puzzle, matches, ordered)
    orderly_reading_is_path(search, matches, ordered, ordered.size)
  }
}

// Every complete reading has the same progress, so they all end at one vertex.
proof fn one_end<Item, Step>(
  search: DepthFirst<Item, Step>,
  matches: pure fn(Item, Step) -> Bool,
  end: Vertex,
) {
  require search.is_sound(matches), search.is_finished_at(end)
  claim every other: Vertex {
    every owners: List<Owner> {
      if search.is_end(other) and search.has_path(owners, other) { other == end }
    }
  } by {
    path_to_end_is_complete(search, matches, owners, other)
  }
}

// An item's owner on a path to the end has it in a complete reading, and so does each of its twins.
proof fn owners_on_paths_are_possible<Item, Step>(
  search: DepthFirst<Item, Step>,
  matches: pure fn(Item, Step) -> Bool,
  end: Vertex,
) {
  require search.is_sound(matches), search.is_end(end)
  claim every item in 0..search.puzzle.items.size {
    every owner: Owner {
      if search.tried.has_path_through(item, owner, end) {
        search.puzzle.has_owner(owner) and every twin: Owner {
          if search.puzzle.twins.are_alike(twin, owner) { search.is_possible(matches, item, twin) }
        }
      }
    }
  }

  prove every owners: List<Owner> {
    if search.has_path(owners, end) { search.seeks(matches, owners) }
  } by {
    path_to_end_is_complete(search, matches, owners, end)
  }

  prove every owners: List<Owner> {
    every item, owner in owners {
      every twin: Owner {
        if search.seeks(matches, owners) and search.puzzle.twins.are_alike(twin, owner) {
          search.is_possible(matches, item, twin)
        }
      }
    }
  } by {
    spec puzzle = search.puzzle
    twin_can_stand_in(
      puzzle.twins, puzzle.items, puzzle.scripts, matches, puzzle.max_strays, owners, item, twin,
      puzzle.signed,
    )
  }
}
