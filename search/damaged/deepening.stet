// A sweep costs more the more faults it allows. So these start with few, and double them until
// that's enough. The cost then depends on the faults that a list has, and not on the allowances.

import ../budget { Budget }
import ./inquiry { Inquiry }
import ./sweep { Limits, Sweep }

// Returns a sweep of the whole list in which every script can still be finished, or none if the
// allowances rule that out. The list has spare items more than the scripts have steps.
internal fn finishing_sweep<Item, Step>(
  inquiry: Inquiry<Item, Step>,
  matches: pure fn(Item, Step) -> Bool,
  spare: Int,
  edit budget: Budget,
) -> Sweep? {
  // Each stray beyond the spare items leaves a step without an item, so strays settle every limit.
  foreign = inquiry.foreign.among_first(inquiry.puzzle.items.size)
  fewest = max(spare, foreign)
  most = min(inquiry.puzzle.max_strays, spare + inquiry.max_lost)
  if fewest > most { return none }

  var strays = fewest
  loop {
    lost = strays - spare
    avoidable_strays = strays - foreign
    limits = Limits { strays, lost, avoidable_strays, avoidable_faults: avoidable_strays + lost }
    sweep = Sweep.new(inquiry, matches, limits, edit budget)
    if sweep.items_read() == inquiry.puzzle.items.size { return sweep }
    if strays == most { return none }
    strays = min(strays + max(strays - fewest, 1), most)
  }
}

// Returns a sweep of as many items as any reading explains, whether or not the scripts finish.
internal fn longest_sweep<Item, Step>(
  inquiry: Inquiry<Item, Step>,
  matches: pure fn(Item, Step) -> Bool,
  edit budget: Budget,
) -> Sweep {
  puzzle = inquiry.puzzle
  most = puzzle.max_strays + inquiry.max_lost

  // This many already lets any item be a stray or any step be lost, so doubling it would save
  // little.
  plenty = puzzle.items.size + (puzzle.scripts.map(script => script.size).max() else 0)
  var faults = 0
  loop {
    limits = Limits {
      strays: puzzle.max_strays,
      lost: inquiry.max_lost,
      avoidable_strays: faults,
      avoidable_faults: faults,
    }

    sweep = Sweep.new(inquiry, matches, limits, edit budget)
    if sweep.items_read() == puzzle.items.size { return sweep }

    // The next item is to blame if it was the allowances that stopped the sweep.
    foreign = inquiry.foreign.among_first(sweep.items_read() + 1)
    if foreign > puzzle.max_strays or foreign + faults >= most { return sweep }
    faults = if faults >= plenty { most } else { min(max(2 * faults, 1), most) }
  }
}
