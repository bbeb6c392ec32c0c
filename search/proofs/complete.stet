// The terms that the claims about a Search use, and why it finds the complete readings.

part of complete

pub spec fn Search.is_for(self, puzzle: Puzzle<Item, Step>) -> Bool {
  identical(@puzzle, Puzzle { ..puzzle, max_strays: @puzzle.max_strays })
    and @puzzle.max_strays <= puzzle.max_strays
    and @puzzle.max_strays == puzzle.items.size - puzzle.scripts.sum(script => script.size)
}

pub spec fn Search.has_same_puzzle(self, earlier: Search<Item, Step>) -> Bool {
  identical(@puzzle, earlier.puzzle) and identical(@deadlines, earlier.deadlines)
}

pub spec fn Search.is_sound(self, matches: pure fn(Item, Step) -> Bool) -> Bool {
  @tried.obeys(@puzzle, matches)
}

pub spec fn Search.is_end(self, node: Node) -> Bool {
  node < @tried.size() and @tried.at(node).items_read == @puzzle.items.size
}

pub spec fn Search.has_path(self, owners: [Owner], end: Node) -> Bool {
  @tried.has_path(owners, end)
}

pub proof fn path_to_end_is_complete<Item, Step>(
  search: Search<Item, Step>,
  puzzle: Puzzle<Item, Step>,
  matches: pure fn(Item, Step) -> Bool,
  owners: List<Owner>,
  end: Node,
) {
  require search.is_for(puzzle),
    search.is_sound(matches),
    search.is_end(end),
    search.has_path(owners, end)
  claim puzzle.has_complete_reading(matches, owners)

  graph.paths_are_readings(search.tried, search.puzzle, matches, end)
  strays_decide_completeness(search.puzzle, matches, owners)
}
