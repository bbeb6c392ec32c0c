// What the caller asked about a list that may be damaged.

import ../../damage_rules { Choices }
import ../puzzle { Puzzle }
import ./foreign { Foreign }

pub data Inquiry<Item, Step> {
  puzzle: Puzzle<Item, Step>,
  max_lost: Size,
  may_be_unfinished: Bool,
  foreign: Foreign,
}

pub spec fn Inquiry.choices(self) -> Choices {
  Choices {
    max_strays: @puzzle.max_strays,
    max_lost: @max_lost,
    may_be_unfinished: @may_be_unfinished,
  }
}

// Whether what has been worked out about the list and the scripts is true of them.
pub spec fn Inquiry.is_sound(self, matches: pure fn(Item, Step) -> Bool) -> Bool {
  @puzzle.twins.are_of(@puzzle.scripts) and @foreign.are_of(@puzzle, matches)
}

// How many more items there are than steps, which may be negative. It's none if more steps are
// missing than may be lost.
pub fn Inquiry.spare_items(self) -> Int? {
  spec exact = @puzzle.items.size - @puzzle.scripts.sum(script => script.size)
  claim if result is some(count) { count == exact >= -@max_lost } else { exact < -@max_lost }

  var spare: Int = @puzzle.items.size
  for script in @puzzle.scripts {
    spare -= script.size
    if spare < -@max_lost { return none }
  }

  spare
}
