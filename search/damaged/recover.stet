// Looks for the valid readings of a list that may be damaged, and if there are none, for what's
// wrong. This is the way into the folder.

import ../../untangle { Finding, Reconstruction }
import ../budget { Budget, OutOfBudget }
import ../comparable { Comparable }
import ../puzzle { Puzzle }
import ../twins { Twins }
import ./deepening { finishing_sweep, longest_sweep }
import ./foreign { Foreign }
import ./inquiry { Inquiry }
import ./position { Position }
import ./reading { Reading }
import ./shuffle { try_as_shuffle }
import ./sweep { Sweep }
import ./ties { tally_readings }

pub fn recover<Item, Step: Comparable>(
  items: [Item],
  scripts: [List<Step>],
  matches: pure fn(Item, Step) -> Bool,
  max_strays: Size,
  max_lost: Size,
  may_be_unfinished: Bool,
  units: Size,
) -> Finding fails OutOfBudget {
  claim if fails { Budget.spend failed _ }

  var left = Budget.new(units)
  puzzle = Puzzle { items, scripts, max_strays, twins: Twins.new(scripts, edit left) }
  if try_as_shuffle(puzzle, matches, edit left) is some(finding) { return finding }

  foreign = Foreign.new(puzzle, matches, edit left)
  inquiry = Inquiry { puzzle, max_lost, may_be_unfinished, foreign }
  if not may_be_unfinished and finish_scripts(inquiry, matches, edit left) is some(finding) {
    return finding
  }

  sweep = longest_sweep(inquiry, matches, edit left)
  explained = sweep.items_read()
  layer = sweep.layer(explained)
  best = Reading.new(sweep.reading_to(0), layer[0].position.steps_done, edit left)
  if explained < items.size { return :mismatch(explained, best) }
  if not may_be_unfinished { return :ended_early(best) }

  ends = layer.map(node => node.position).filter(end => end.faults() == layer[0].position.faults())
  settle(inquiry, matches, sweep, ends, best, edit left)
}

// Looks for the readings that finish every script. Returns none if there aren't any.
fn finish_scripts<Item, Step>(
  inquiry: Inquiry<Item, Step>,
  matches: pure fn(Item, Step) -> Bool,
  edit left: Budget,
) -> Finding? {
  spare = try inquiry.spare_items()
  sweep = try finishing_sweep(inquiry, matches, spare, edit left)

  // The steps that are left will be lost too, so the best reading is the one that saw the most.
  layer = sweep.layer(sweep.items_read())
  best = layer.find_min_by(node => node.position.strays) else never
  end = layer[best].position.finished(inquiry.puzzle.scripts, spare)
  reading = Reading.new(sweep.reading_to(best), end.steps_done, edit left)
  settle(inquiry, matches, sweep, [end], reading, edit left)
}

// Given one valid reading, and the positions at which they all end, finds what the others say.
fn settle<Item, Step>(
  inquiry: Inquiry<Item, Step>,
  matches: pure fn(Item, Step) -> Bool,
  sweep: Sweep,
  ends: [Position],
  take reading: Reading,
  edit left: Budget,
) -> Finding {
  tally = tally_readings(inquiry, matches, sweep, ends, edit left) catch OutOfBudget(_) {
    return :unsettled(reading)
  }

  (candidates, fates) = tally.with_twins(inquiry.puzzle)
  :complete(Reconstruction { reading, candidates, fates })
}
