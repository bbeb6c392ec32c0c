// What the caller asked about a list that may be damaged.

part proofs/inquiry

import ../answer_rules { is_true_finding_with }
import ../damage_rules {
  Choices, Fact, StepId, is_best_partial_with, is_complete_with, is_possible_with, is_reading_with,
  is_valid_with,
}
import ../untangle { Finding }
import ./deadlines { Deadlines, lead_has_time, step_back_has_time }
import ./foreign { Foreign }
import ./position { Position }
import ./proofs/goal { Goal, cover_saves_faults }
import ./proofs/trades { is_way_back }
import ./puzzle { Puzzle }

pub data Inquiry<Item, Step> {
  puzzle: Puzzle<Item, Step>,
  max_lost: Size,
  may_be_unfinished: Bool,
  foreign: Foreign,
  // They only hold if no step may be lost and the scripts must finish.
  deadlines: Deadlines? = none,
}

// If this is false, no complete reading passes through a position.
internal fn Inquiry.can_finish_from(self, position: Position) -> Bool {
  proved require position.is_inside(@puzzle.scripts)
    and if @deadlines is some(deadlines) { deadlines.fit(@puzzle.scripts) }
  claim result == @is_on_time(position.goal())

  deadlines = @deadlines else return true
  position.lost == 0 and deadlines.leave_time_for(position.steps_done, position.items_read)
}
