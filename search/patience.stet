// The depth-first search tries every way to spend its strays, and those can multiply until it's
// *swamped*. Another search then takes over. That one may cost far more on a list that's only
// tangled, so just the moves that call an item a stray are counted here.
//
// No answer's truth depends on these limits. They aren't shares of the budget, since the reading
// that's returned would then depend on the budget.

import ./budget { move_overhead }
import ./foreign { Foreign }
import ./puzzle { Puzzle }

// The units that those moves may take for one item. A repeated block soon gets there.
const worth_for_item = 20_000

// The units that they may take in all, beyond one move for each item.
const worth_in_all = 2_000_000

// In a pool, no deadline stops a wasted stray, so there's less hope that the search will finish.
const worth_in_pool = 500_000

pub type Patience {
  most_for_item: u16,
  moves_left: Int?,  // There's no limit if the strays are too few to swamp the search.
  tried_by_item: List<u16> = [],
  pub readonly is_used_up: Bool = false,
}

pub fn Patience.new<Item, Step>(puzzle: Puzzle<Item, Step>, foreign: Foreign) -> Patience {
  price = puzzle.scripts.size + move_overhead
  worth = if puzzle.twins.has_pool { worth_in_pool } else { worth_in_all }
  Patience {
    most_for_item: u16(worth_for_item / price),
    moves_left: if has_strays_to_waste(puzzle, foreign) {
      puzzle.items.size + worth / price
    } else {
      none
    },
  }
}

pub fn Patience.count_stray(edit self, item: Size) {
  left = @moves_left else return
  @tried_by_item.grow_to(item + 1, 0)
  tried = @tried_by_item[item]
  if left <= 0 or tried >= @most_for_item {
    @is_used_up = true
    return
  }

  @moves_left = left - 1
  @tried_by_item[item] = tried + 1
}

// Whether enough strays aren't known to be foreign that they could swamp a search. Outside a pool,
// one or two can't.
pub fn has_strays_to_waste<Item, Step>(puzzle: Puzzle<Item, Step>, foreign: Foreign) -> Bool {
  spare = puzzle.spare_items() else return false
  spare - foreign.among_first(puzzle.items.size) > if puzzle.twins.has_pool { 0 } else { 2 }
}
