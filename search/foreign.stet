// A *foreign* item matches no step at all, or if it's signed, none of its signer's. So it's a stray
// in every reading. A noisy log has many, and a sweep that knows of them can keep a much tighter
// limit on the other faults.

part proofs/foreign

import ../damage_rules { StepId, strays_in }
import ../rules { Owner, Signatures, may_go_to, stray_count }
import ./budget { Budget }
import ./proofs/readings { all_but_last, explains, follows }
import ./puzzle { Puzzle }
import ./work { first_match, try_step }

// It takes a call for every step to show that an item is foreign. That's only a shortcut, so it's
// usually not worth more than this. It isn't a share of the budget, since the reading that's
// returned would then depend on the budget.
pub const usual_worth = 5_000_000

// An item usually matches a step near where its source last matched, so those are tried first.
const distances: [Size; 4] = [1, twin_distance, 64, Size.largest()]

// Twins may be far apart in their script, so each is tried near its own place. Further off than
// this, they'd mostly repeat each other's work.
const twin_distance: Size = 8

pub type Foreign {
  // counts[n] is how many of the first n items are foreign, as far as the list was looked at.
  counts: List<Size>,
  expected: List<Size>,  // For each source, the step after the one that matched last.
  spent: Int,
}
  claim @counts.size > 0 and @counts[0] == 0

// For a list that hasn't been looked at.
pub fn Foreign.unknown(script_count: Size) -> Foreign {
  claim result.are_unknown(script_count)

  Foreign { counts: [0], expected: List.filled(script_count, Size(0)), spent: 0 }
}

// Goes on through the list, until this and the earlier looks have spent what the answer is worth.
internal fn Foreign.look<Item, Step>(
  edit self,
  puzzle: Puzzle<Item, Step>,
  matches: pure fn(Item, Step) -> Bool,
  worth: Int,
  edit budget: Budget,
) {
  proved require puzzle.is_sound() and @are_of(puzzle.items, puzzle.scripts, matches, puzzle.signed)
  claim if succeeds {
    @are_of(puzzle.items, puzzle.scripts, matches, puzzle.signed)
  }

  claim try_step.calls.size <= budget.spent_since(old budget)

  for item in @counts.size - 1..puzzle.items.size {
    if @counts[item] > puzzle.max_strays or @spent > worth { break }
    left = budget.left
    found = is_foreign(puzzle, matches, item, edit @expected, edit budget)
    @counts.push(@counts[item] + Int(found))
    @spent += left - budget.left
  }
}

// How many of the list's first items are known to be foreign.
pub fn Foreign.among_first(self, items: Size) -> Size { @counts[min(items, @counts.size - 1)] }

fn is_foreign<Item, Step>(
  puzzle: Puzzle<Item, Step>,
  matches: pure fn(Item, Step) -> Bool,
  item: Size,
  edit expected: List<Size>,
  edit budget: Budget,
) -> Bool {
  proved require puzzle.is_sound() and item < puzzle.items.size
  proved require are_steps(expected, puzzle.scripts.size)
  claim are_steps(expected, puzzle.scripts.size)
  claim if succeeds and result {
    fits_none(puzzle.items, puzzle.scripts, matches, puzzle.signed, item)
  }

  claim try_step.calls.size <= budget.spent_since(old budget)

  for distance in distances {
    invariant try_step.calls.size <= budget.spent_since(old budget)

    budget.spend(puzzle.scripts.size + 1)
    for source, script in puzzle.scripts {
      if distance > twin_distance and puzzle.twins.first_of(source) != source { continue }
      if puzzle.is_signed_by_other(item, source) { continue }
      start = max(expected[source] + 1 - distance, 0)
      end = min(expected[source] + distance, script.size)
      step = first_match(matches, puzzle.items[item], script, start, end, edit budget) else continue
      writer = if distance > twin_distance {
        puzzle.twins.nearest_before(expected, source, step)
      } else {
        source
      }

      expected[writer] = step + 1
      return false
    }
  }

  true
}
