// A Position in exact numbers, which proofs can build freely, and what it means for one to cover
// another.

import ../../damage_rules { StepId, steps_through, strays_in }

pub spec data Goal { items_read: Int, strays: Int, steps_done: List<Int> }

// How far a reading has got.
pub spec fn goal_of(reading: [StepId?], script_count: Int) -> Goal {
  Goal {
    items_read: reading.size,
    strays: strays_in(reading),
    steps_done: steps_through(reading, script_count),
  }
}

pub spec fn Goal.lost(self) -> Int { @strays + @steps_done.sum() - @items_read }
pub spec fn Goal.faults(self) -> Int { @strays + @lost() }

pub spec fn Goal.has_source_of(self, matched: StepId?) -> Bool {
  if matched is some(id) { id.source < @steps_done.size }
}

pub spec fn Goal.after(self, matched: StepId?) -> Goal {
  require @has_source_of(matched)
  claim result.lost()
    == @lost() + if matched is some(id) { id.step - @steps_done[id.source] } else { 0 }

  if matched is some(id) {
    steps_done = @steps_done.with_item_at(id.source, id.step + 1)
    Goal { items_read: @items_read + 1, strays: @strays, steps_done }
  } else {
    Goal { items_read: @items_read + 1, strays: @strays + 1, steps_done: @steps_done }
  }
}

pub spec fn Goal.before(self, matched: StepId?) -> Goal {
  require @has_source_of(matched)
  claim result.lost()
    == @lost() - if matched is some(id) { @steps_done[id.source] - id.step - 1 } else { 0 }

  if matched is some(id) {
    steps_done = @steps_done.with_item_at(id.source, id.step)
    Goal { items_read: @items_read - 1, strays: @strays, steps_done }
  } else {
    Goal { items_read: @items_read - 1, strays: @strays - 1, steps_done: @steps_done }
  }
}

pub spec fn lead_at(a: [Int], b: [Int], source: Int) -> Int {
  if 0 <= source < a.size and source < b.size { max(a[source] - b[source], 0) } else { 0 }
}

// The steps by which a is ahead of b, in the first few scripts.
pub spec fn lead(a: [Int], b: [Int], count: Int) -> Int {
  claim result >= 0

  if count <= 0 { 0 } else { lead(a, b, count - 1) + lead_at(a, b, count - 1) }
}

pub spec fn Goal.covers(self, other: Goal) -> Bool {
  opaque

  @items_read == other.items_read
    and @steps_done.size == other.steps_done.size
    and @strays + lead(@steps_done, other.steps_done, @steps_done.size) <= other.strays
}

pub proof fn lead_grows(a: [Int], b: [Int], count: Int, more: Int) {
  require count <= more
  claim lead(a, b, count) <= lead(a, b, more)
  decreases more - count

  if count < more { lead_grows(a, b, count, more - 1) }
}

// If c leads d by no more than a leads b, apart from a change in one script, so do their totals.
pub proof fn lead_changes(
  a: [Int],
  b: [Int],
  c: [Int],
  d: [Int],
  at: Int,
  change: Int,
  count: Int,
) {
  require every source in 0..count {
    lead_at(c, d, source) <= lead_at(a, b, source) + if source == at { change } else { 0 }
  }

  claim lead(c, d, count) <= lead(a, b, count) + if 0 <= at < count { change } else { 0 }

  if count > 0 { lead_changes(a, b, c, d, at, change, count - 1) }
}

pub proof fn no_lead(a: [Int], b: [Int], count: Int) {
  require every source in 0..count { lead_at(a, b, source) == 0 }
  claim lead(a, b, count) == 0

  if count > 0 { no_lead(a, b, count - 1) }
}

proof fn leads_differ_by_sums(a: [Int], b: [Int], count: Int) {
  require 0 <= count <= a.size, a.size == b.size
  claim lead(a, b, count) - lead(b, a, count) == a[..count].sum() - b[..count].sum()
  claim every source in 0..count { a[source] - b[source] <= lead(a, b, count) }
  claim every source in 0..count { b[source] - a[source] <= lead(b, a, count) }

  if count > 0 { leads_differ_by_sums(a, b, count - 1) }
}

pub proof fn behind_covers(a: Goal, b: Goal) {
  require a.items_read == b.items_read, a.strays <= b.strays, a.steps_done.size == b.steps_done.size
  require every source, done in a.steps_done { done <= b.steps_done[source] }
  claim a.covers(b)
}

pub proof fn cover_saves_faults(a: Goal, b: Goal) {
  require a.covers(b)
  claim a.items_read == b.items_read and a.steps_done.size == b.steps_done.size
  claim a.strays <= b.strays and a.lost() <= b.lost()
  claim if a.faults() == b.faults() { a == b }
  claim if a.lost() == b.lost() {
    every source, done in b.steps_done { done <= a.steps_done[source] }
  }

  leads_differ_by_sums(a.steps_done, b.steps_done, a.steps_done.size)
}

pub proof fn covers_in_turn(a: Goal, b: Goal, c: Goal) {
  require a.covers(b), b.covers(c)
  claim a.covers(c)
}

// If a covers what's left once a goal's last item is taken back, then it covers the goal by calling
// that item a stray, unless it has yet to get past the item's step.
pub proof fn stray_keeps_cover(a: Goal, goal: Goal, last: StepId?) {
  require goal.has_source_of(last), a.covers(goal.before(last))
  require a.steps_done.size == goal.steps_done.size
  require if last is some(id) {
    id.step < goal.steps_done[id.source] and id.step < a.steps_done[id.source]
  }

  claim a.after(none).covers(goal)

  if last is some(id) {
    spec before = goal.before(last).steps_done
    lead_changes(a.steps_done, before, a.steps_done, goal.steps_done, id.source, -1, before.size)
  }
}

// It also covers the goal by any step that the goal has room for.
pub proof fn step_keeps_cover(a: Goal, goal: Goal, last: StepId, id: StepId) {
  require goal.has_source_of(last), goal.has_source_of(id), a.covers(goal.before(last))
  require a.steps_done.size == goal.steps_done.size
  require last.step < goal.steps_done[last.source], id.step < goal.steps_done[id.source]
  claim a.after(id).covers(goal)
}

// Whether a move does as well as another: it takes an earlier step of the same script, or it
// explains a would-be stray without losing a step.
pub spec fn Goal.stands_in(self, better: StepId?, worse: StepId?) -> Bool {
  @has_source_of(better) and match (better, worse) {
    (some(a), some(b)) => a.source == b.source and a.step <= b.step
    (some(a), none) => a.step == @steps_done[a.source]
    (none, _) => worse is none
  }
}

pub proof fn stand_in_covers(from: Goal, better: StepId?, worse: StepId?) {
  require from.stands_in(better, worse)
  claim from.after(better).covers(from.after(worse))

  if better is some(id) and worse is none {
    spec done = from.steps_done
    no_lead(done, done, done.size)
    lead_changes(done, done, from.after(better).steps_done, done, id.source, 1, done.size)
  }
}

// The same as lead_changes, for a change in two scripts.
pub proof fn lead_changes_twice(a: [Int], b: [Int], c: [Int], x: Int, y: Int, count: Int) {
  require 0 <= x, 0 <= y, x != y
  require every source in 0..count {
    source == x or source == y or lead_at(c, b, source) == lead_at(a, b, source)
  }

  claim lead(c, b, count)
    == lead(a, b, count)
      + (if x < count { lead_at(c, b, x) - lead_at(a, b, x) } else { 0 })
      + (if y < count { lead_at(c, b, y) - lead_at(a, b, y) } else { 0 })

  if count > 0 { lead_changes_twice(a, b, c, x, y, count - 1) }
}

pub spec fn Goal.stricter(self) -> Goal {
  Goal { items_read: @items_read, strays: @strays - 1, steps_done: @steps_done }
}

// The goal that lets a source get on to a later step, and has a stray fewer for each step it adds.
pub spec fn Goal.advanced(self, source: Int, step: Int) -> Goal {
  require 0 <= source < @steps_done.size

  Goal {
    items_read: @items_read,
    strays: @strays - (step - @steps_done[source]),
    steps_done: @steps_done.with_item_at(source, step),
  }
}

pub proof fn advanced_covers(goal: Goal, source: Int, step: Int) {
  require 0 <= source < goal.steps_done.size, goal.steps_done[source] <= step
  claim goal.advanced(source, step).covers(goal)
}

// A goal can be advanced as far as whatever covers it has got, and no further unless that has a
// stray to spare.
pub proof fn advance_keeps_cover(a: Goal, goal: Goal, source: Int, step: Int) {
  require 0 <= source < goal.steps_done.size, goal.steps_done[source] <= step
  require a.steps_done.size == goal.steps_done.size

  spec done = goal.steps_done
  spec furthest = max(a.steps_done[source], done[source])
  claim if step <= furthest and a.covers(goal) { a.covers(goal.advanced(source, step)) }
  claim if step > furthest and a.covers(goal.advanced(source, step)) { a.covers(goal.stricter()) }
}

// Taking back a move that the goal has no room for leaves what's needed to take that step over.
pub proof fn cover_goes_back(a: Goal, goal: Goal, last: StepId?) {
  require a.has_source_of(last), a.after(last).covers(goal)
  require a.steps_done.size == goal.steps_done.size
  require if last is some(id) { a.steps_done[id.source] <= id.step }
  claim if last is some(id) and goal.steps_done[id.source] <= id.step {
    a.covers(goal.before(none).advanced(id.source, id.step))
  } else {
    a.covers(goal.before(last))
  }

  if last is some(id) {
    spec done = goal.steps_done
    spec after = a.after(last).steps_done
    spec change = -lead_at(after, done, id.source)
    spec room = done.with_item_at(id.source, id.step)
    lead_changes(after, done, a.steps_done, room, id.source, change, done.size)
  }
}
