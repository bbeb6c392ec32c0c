// The terms that the claims about a Search use, and why it finds the complete readings.

part of complete

// Whether this is one of the readings that the search is for.
pub spec fn Search.seeks(self, matches: pure fn(Item, Step) -> Bool, owners: [Owner]) -> Bool {
  @puzzle.has_complete_reading(matches, owners)
}

pub spec fn Search.is_possible(
  self,
  matches: pure fn(Item, Step) -> Bool,
  item: Int,
  owner: Owner,
) -> Bool {
  any owners: List<Owner> {
    @seeks(matches, owners) and 0 <= item < owners.size and owners[item] == owner
  }
}

pub spec fn Search.has_same_puzzle(self, earlier: Search<Item, Step>) -> Bool {
  identical(@puzzle, earlier.puzzle) and identical(@deadlines, earlier.deadlines)
}

pub spec fn Search.is_sound(self, matches: pure fn(Item, Step) -> Bool) -> Bool {
  @tried.obeys(@puzzle, matches)
    and (every node in @pending { node < @tried.size() })
    and @puzzle.max_strays == @puzzle.exact_spare()
    and @puzzle.is_sound()
    and @deadlines.are_of(@puzzle.items, @puzzle.scripts, matches, @puzzle.signed)
}

pub spec fn Search.is_fresh(self) -> Bool { @tried.size() == 1 and @pending.has(graph.start) }

// Whether a node has every move that a complete reading could need.
spec fn Search.has_tried(self, matches: pure fn(Item, Step) -> Bool, node: Node) -> Bool {
  node < @tried.size() and every owner: Owner {
    if @puzzle.offers(matches, @tried.at(node), owner)
        and @deadlines.allow_move(@tried.at(node), owner) {
      @tried.has_move_for(node, owner)
    }
  }
}

pub spec fn Search.is_thorough(self, matches: pure fn(Item, Step) -> Bool) -> Bool {
  every node: Node {
    if node < @tried.size() { @pending.has(node) or @has_tried(matches, node) }
  }
}

// Whether this has all that an earlier search had, and each node that it has added is pending.
spec fn Search.continues(self, earlier: Search<Item, Step>) -> Bool {
  @tried.extends(earlier.tried) and every node: Node {
    if earlier.pending.has(node) or earlier.tried.size() <= node < @tried.size() {
      @pending.has(node)
    }
  }
}

pub spec fn Search.is_end(self, node: Node) -> Bool {
  node < @tried.size() and @tried.at(node).items_read == @puzzle.items.size
}

pub spec fn Search.is_finished_at(self, node: Node) -> Bool {
  @is_end(node)
    and @tried.at(node).strays == @puzzle.max_strays
    and @tried.at(node).steps_done == @puzzle.scripts.map(script => script.size)
}

pub spec fn Search.has_path(self, owners: [Owner], end: Node) -> Bool {
  @tried.has_path(owners, end)
}

pub proof fn spare_items_are_strays<Item, Step>(
  puzzle: Puzzle<Item, Step>,
  matches: pure fn(Item, Step) -> Bool,
) {
  claim every owners: List<Owner> {
    if puzzle.has_complete_reading(matches, owners) {
      rules.stray_count(owners) == puzzle.exact_spare()
    }
  } by {
    strays_decide_completeness(puzzle, matches, owners)
  }
}

pub proof fn path_to_end_is_complete<Item, Step>(
  search: Search<Item, Step>,
  matches: pure fn(Item, Step) -> Bool,
  owners: List<Owner>,
  end: Node,
) {
  require search.is_sound(matches), search.is_end(end), search.has_path(owners, end)
  claim search.seeks(matches, owners) and search.is_finished_at(end)

  graph.paths_are_readings(search.tried, search.puzzle, matches, end)
  strays_decide_completeness(search.puzzle, matches, owners)
}

proof fn orderly_reading_is_path<Item, Step>(
  search: Search<Item, Step>,
  matches: pure fn(Item, Step) -> Bool,
  owners: List<Owner>,
  count: Int,
) {
  require search.is_sound(matches), search.is_thorough(matches), search.pending.is_empty()
  require search.seeks(matches, owners), search.puzzle.twins.are_orderly(owners, owners.size)
  require 0 <= count <= owners.size
  claim any node: Node { search.has_path(owners[..count], node) }

  if count == 0 {
    graph.empty_path(search.tried)
    return
  }

  spec index = count - 1
  orderly_reading_is_path(search, matches, owners, index)
  prove every from: Node {
    if search.has_path(owners[..index], from) {
      any node: Node { search.has_path(owners[..count], node) }
    }
  } by {
    graph.paths_are_readings(search.tried, search.puzzle, matches, from)

    // The next move is neither held back for a twin nor dropped for a deadline.
    reading_can_go_on(search.puzzle, matches, owners, index, search.tried.at(from))
    complete_reading_has_time(
      search.deadlines,
      search.puzzle,
      matches,
      owners,
      index,
      search.tried.at(from),
    )
    graph.move_extends_path(search.tried, owners[..index], from, owners[index])
  }
}

// Whether a path to an end gives each item to its owner in this reading, or to a twin.
spec fn Search.has_found(self, owners: [Owner]) -> Bool {
  any found: List<Owner> {
    (any end: Node { @is_end(end) and @has_path(found, end) })
      and found.size == owners.size
      and every item, owner in owners {
        @puzzle.has_owner(owner) and @puzzle.twins.are_alike(owner, found[item])
      }
  }
}

proof fn finished_search_has_every_reading<Item, Step>(
  search: Search<Item, Step>,
  matches: pure fn(Item, Step) -> Bool,
) {
  require search.is_sound(matches), search.is_thorough(matches), search.pending.is_empty()
  claim every owners: List<Owner> {
    if search.seeks(matches, owners) { search.has_found(owners) }
  } by {
    spec puzzle = search.puzzle
    spec ordered = puzzle.twins.put_in_order(owners, 0)
    order_keeps_reading(
      puzzle.twins,
      puzzle.items,
      puzzle.scripts,
      matches,
      puzzle.max_strays,
      owners,
      0,
      puzzle.signed,
    )
    strays_decide_completeness(puzzle, matches, ordered)
    orderly_reading_is_path(search, matches, ordered, ordered.size)
  }
}

// Every complete reading has the same progress, so they all end at one node.
proof fn one_end<Item, Step>(
  search: Search<Item, Step>,
  matches: pure fn(Item, Step) -> Bool,
  end: Node,
) {
  require search.is_sound(matches), search.is_finished_at(end)
  claim every other: Node {
    every owners: List<Owner> {
      if search.is_end(other) and search.has_path(owners, other) { other == end }
    }
  } by {
    path_to_end_is_complete(search, matches, owners, other)
  }
}

// An item's owner on a path to the end has it in a complete reading, and so does each of its twins.
proof fn owners_on_paths_are_possible<Item, Step>(
  search: Search<Item, Step>,
  matches: pure fn(Item, Step) -> Bool,
  end: Node,
) {
  require search.is_sound(matches), search.is_end(end)
  claim every item in 0..search.puzzle.items.size {
    every owner: Owner {
      if search.tried.has_path_through(item, owner, end) {
        search.puzzle.has_owner(owner) and every twin: Owner {
          if search.puzzle.twins.are_alike(twin, owner) { search.is_possible(matches, item, twin) }
        }
      }
    }
  }

  prove every owners: List<Owner> {
    if search.has_path(owners, end) { search.seeks(matches, owners) }
  } by {
    path_to_end_is_complete(search, matches, owners, end)
  }

  prove every owners: List<Owner> {
    every item, owner in owners {
      every twin: Owner {
        if search.seeks(matches, owners) and search.puzzle.twins.are_alike(twin, owner) {
          search.is_possible(matches, item, twin)
        }
      }
    }
  } by {
    spec puzzle = search.puzzle
    twin_can_stand_in(
      puzzle.twins, puzzle.items, puzzle.scripts, matches, puzzle.max_strays, owners, item, twin,
      puzzle.signed,
    )
  }
}
