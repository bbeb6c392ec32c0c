// The depth-first search tries every way to spend its strays, and those can multiply until it's
// *swamped*. Another search then takes over. That one may cost far more on a list that's only
// tangled, so just the moves that call an item a stray are counted here. guesses.stet has the
// limits.

import ./budget { move_overhead }
import ./foreign { Foreign }
import ./guesses { has_strays_to_waste, worth_of_all_strays, worth_of_stray }
import ./puzzle { Puzzle }

pub type Patience {
  most_for_item: u16,
  moves_left: Int?,  // There's no limit if the strays are too few to swamp the search.
  tried_by_item: List<u16> = [],
  pub readonly is_used_up: Bool = false,
}

pub fn Patience.new<Item, Step>(puzzle: Puzzle<Item, Step>, foreign: Foreign) -> Patience {
  price = puzzle.scripts.size + move_overhead
  Patience {
    most_for_item: u16(worth_of_stray / price),
    moves_left: if has_strays_to_waste(puzzle, foreign.among_first(puzzle.items.size)) {
      puzzle.items.size + worth_of_all_strays(puzzle) / price
    } else {
      none
    },
  }
}

pub fn Patience.count_stray(edit self, item: Size) {
  moves = @moves_left else return
  @tried_by_item.grow_to(item + 1, 0)
  tried = @tried_by_item[item]
  if moves <= 0 or tried >= @most_for_item {
    @is_used_up = true
    return
  }

  @moves_left = moves - 1
  @tried_by_item[item] = tried + 1
}
