// How far a reading has got, when it may pass over steps. The searches that lose none use the
// smaller Progress in puzzle.stet.

import ../damage_rules { StepId }
import ./proofs/goal { Goal, lead, lead_grows }

// A script's steps_done counts the steps that were seen and those that were lost.
pub type Position {
  pub readonly items_read: Size,
  pub readonly strays: Size,
  pub readonly lost: Size,
  pub readonly steps_done: List<Size>,
}
  claim @items_read + @lost == @strays + @steps_done.sum()

pub spec fn Position.goal(self) -> Goal {
  claim result.lost() == @lost

  Goal { items_read: @items_read, strays: @strays, steps_done: @steps_done }
}

pub spec fn Position.is_level_with(self, other: Position) -> Bool {
  @items_read == other.items_read and @steps_done.size == other.steps_done.size
}

pub spec fn Position.is_inside<Step>(self, scripts: [List<Step>]) -> Bool {
  @steps_done.size == scripts.size
    and every source, done in @steps_done { done <= scripts[source].size }
}

pub fn Position.start(script_count: Size) -> Position {
  claim result.items_read == 0 and result.strays == 0 and result.steps_done.size == script_count
  claim every done in result.steps_done { done == 0 }

  Position { items_read: 0, strays: 0, lost: 0, steps_done: List.filled(script_count, Size(0)) }
}

pub fn Position.faults(self) -> Int { @strays + @lost }

// The position once the next item has been given to a step, or called a stray.
internal fn Position.after(self, matched: StepId?) -> Position {
  proved require @items_read < Size.max_items() and @goal().has_source_of(matched)
  proved require if matched is some(id) { @steps_done[id.source] <= id.step < Size.max_items() }
  proved require max(@goal().after(matched).strays, @goal().after(matched).lost()) <= Size.largest()
  claim result.goal() == @goal().after(matched)

  var next = copy self
  next.items_read += 1
  if matched is some(id) {
    next.lost += id.step - @steps_done[id.source]
    next.steps_done[id.source] = id.step + 1
  } else {
    next.strays += 1
  }

  next
}

// Takes back the last item. If that matched a step, the lost steps after it go too.
internal fn Position.before(self, matched: StepId?) -> Position {
  proved require @items_read > 0 and @goal().has_source_of(matched)
  proved require if matched is some(id) { id.step < @steps_done[id.source] }
  proved require min(@goal().before(matched).strays, @goal().before(matched).lost()) >= 0
  claim result.goal() == @goal().before(matched)

  var earlier = copy self
  earlier.items_read -= 1
  if matched is some(id) {
    earlier.lost -= @steps_done[id.source] - (id.step + 1)
    earlier.steps_done[id.source] = id.step
  } else {
    earlier.strays -= 1
  }

  earlier
}

// The position once the rest of every script has been lost. The list has spare items more than the
// scripts have steps.
internal fn Position.finished<Step>(self, scripts: [List<Step>], spare: Int) -> Position {
  proved require spare == @items_read - scripts.sum(script => script.size)
  proved require 0 <= @strays - spare <= Size.largest()
  claim result.items_read == @items_read and result.strays == @strays
  claim result.lost == @strays - spare and result.steps_done.size == scripts.size
  claim every source, script in scripts { result.steps_done[source] == script.size }

  Position { ..self, lost: @strays - spare, steps_done: scripts.map(script => Size(script.size)) }
}

// Whether this has saved a stray for each step by which it's ahead of other. If both have read the
// same items, it can then go on as other does, and never have more strays or more lost steps.
internal fn Position.covers(self, other: Position) -> Bool {
  proved require @is_level_with(other)
  claim result == @goal().covers(other.goal())

  var saved = other.strays - @strays
  for source, done in @steps_done {
    // Each step of its lead so far has used up one of the strays that it saved.
    invariant saved == other.strays - @strays - lead(@steps_done, other.steps_done, source)

    proof lead_grows(@steps_done, other.steps_done, source, @steps_done.size)
    if saved < 0 { return false }
    saved -= max(done - other.steps_done[source], 0)
  }

  saved >= 0
}
