// What the caller asked about a list that may be damaged.

part proofs/inquiry

import ../damage_rules {
  Choices, Fact, StepId, is_best_partial_with, is_complete_with, is_possible_with, is_reading_with,
  is_valid_with,
}
import ../untangle { Finding, is_true_finding_with }
import ./foreign { Foreign }
import ./puzzle { Puzzle }

pub data Inquiry<Item, Step> {
  puzzle: Puzzle<Item, Step>,
  max_lost: Size,
  may_be_unfinished: Bool,
  foreign: Foreign,
}

// How many more items there are than steps, which may be negative. It's none if more steps are
// missing than may be lost.
pub fn Inquiry.spare_items(self) -> Int? {
  spec exact = @exact_spare()
  claim if result is some(count) { count == exact >= -@max_lost } else { exact < -@max_lost }

  var spare: Int = @puzzle.items.size
  for script in @puzzle.scripts {
    spare -= script.size
    if spare < -@max_lost { return none }
  }

  spare
}
