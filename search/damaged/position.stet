// How far a reading has got, when it may pass over steps.

import ../../damage_rules { StepId }

// The words of memory that a search keeps for a move, besides one for each script.
pub const move_overhead = 16

// A script's steps_done counts the steps that were seen and those that were lost.
pub type Position {
  pub readonly items_read: Size,
  pub readonly strays: Size,
  pub readonly lost: Size,
  pub readonly steps_done: List<Size>,
}

pub fn Position.start(script_count: Size) -> Position {
  Position { items_read: 0, strays: 0, lost: 0, steps_done: List.filled(script_count, Size(0)) }
}

pub fn Position.faults(self) -> Int { @strays + @lost }

// The position once the next item has been given to a step, or called a stray.
internal fn Position.after(self, matched: StepId?) -> Position {
  var next = copy self
  next.items_read += 1
  if matched is some(id) {
    next.lost += id.step - @steps_done[id.source]
    next.steps_done[id.source] = id.step + 1
  } else {
    next.strays += 1
  }

  next
}

// Takes back the last item. If that matched a step, the lost steps after it go too.
internal fn Position.before(self, matched: StepId?) -> Position {
  var earlier = copy self
  earlier.items_read -= 1
  if matched is some(id) {
    earlier.lost -= @steps_done[id.source] - (id.step + 1)
    earlier.steps_done[id.source] = id.step
  } else {
    earlier.strays -= 1
  }

  earlier
}

// The position once the rest of every script has been lost. The list has spare items more than the
// scripts have steps.
internal fn Position.finished<Step>(self, scripts: [List<Step>], spare: Int) -> Position {
  Position { ..self, lost: @strays - spare, steps_done: scripts.map(script => Size(script.size)) }
}

// Whether this has saved a stray for each step by which it's ahead of other. If both have read the
// same items, it can then go on as other does, and never have more strays or more lost steps.
internal fn Position.covers(self, other: Position) -> Bool {
  var saved = other.strays - @strays
  for source, done in @steps_done {
    if saved < 0 { return false }
    saved -= max(done - other.steps_done[source], 0)
  }

  saved >= 0
}
