// What the claims about the budget mean by work. It's counted from the calls that do it, so it
// doesn't depend on what the code says that it has paid.

import ./budget { Budget }
import ./position { Position }
import ./puzzle { Progress }
import ./twins

// Always call the matching function through this, or the claims won't count the call.
pub fn try_step<Item, Step>(matches: pure fn(Item, Step) -> Bool, item: Item, step: Step) -> Bool {
  matches(item, step)
}

// The first step in start..end that an item matches. It pays for each one that it tries.
internal fn first_match<Item, Step>(
  matches: pure fn(Item, Step) -> Bool,
  item: Item,
  script: [Step],
  start: Size,
  end: Int,
  edit budget: Budget,
) -> Size? {
  proved require end <= script.size
  claim if succeeds and result is some(step) { start <= step < end and matches(item, script[step]) }
  claim if succeeds {
    every step in start..end {
      if matches(item, script[step]) { result is some(first) and first <= step }
    }
  }

  claim try_step.calls.size <= budget.spent_since(old budget)

  for step in start..end {
    budget.spend(1)
    if try_step(matches, item, script[step]) { return step }
  }

  none
}

// The units of work that a function has done so far. A move makes a Progress and keeps it, and
// comparing two of those reads a count for each script. The 16 isn't move_overhead, so that a
// change to what the code pays doesn't change what it's held to.
pub spec fn work_done(script_count: Int) -> Int {
  try_step.calls.size
    + twins.comparisons()
    + Progress.after.calls.size * (script_count + 16)
    + Progress.covers.calls.size * script_count
}

// The same, for a function that may sweep. A sweep's moves make Positions, in either direction.
pub spec fn all_work_done(script_count: Int) -> Int {
  work_done(script_count)
    + (Position.after.calls.size + Position.before.calls.size) * (script_count + 16)
    + Position.covers.calls.size * script_count
}
