// The readings that one sweep looks at, which may be fewer than the caller allows.

part proofs/limits

import ../damage_rules { StepId }
import ./deadlines { Deadlines, lead_has_time, step_back_has_time }
import ./inquiry { Inquiry }
import ./position { Position }
import ./proofs/goal { Goal, cover_saves_faults }
import ./proofs/trades { is_way_back }
import ./puzzle { Puzzle }

pub data Limits {
  strays: Size,
  lost: Size,
  // A stray or a fault is *avoidable* unless its item is known to be foreign.
  avoidable_strays: Int,
  avoidable_faults: Int,
  // With these, it only looks at the readings that could still finish without losing a step.
  deadlines: read Deadlines? = none,
}

// Whether a position meets the deadlines, if there are any.
internal fn Limits.leave_time_for(self, position: Position) -> Bool {
  proved require if @deadlines is some(deadlines) { deadlines.apply_to(position.steps_done) }
  claim result == is_on_time(self, position.goal())

  deadlines = @deadlines else return true
  position.lost == 0 and deadlines.leave_time_for(position.steps_done, position.items_read)
}
