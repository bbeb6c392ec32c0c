// A *foreign* item matches no step at all, or if it's signed, none of its signer's. So it's a stray
// in every reading. A noisy log has many, and a sweep that knows of them can keep a much tighter
// limit on the other faults. guesses.stet says when they're looked for.

part proofs/foreign

import ../damage_rules { StepId, strays_in }
import ../rules { Owner, Signatures, may_go_to, stray_count }
import ./budget { Budget }
import ./guesses { Look, Suspects, near_distances, worth_of_suspects }
import ./proofs/readings { all_but_last, explains, follows }
import ./puzzle { Puzzle }
import ./work { first_match, try_step }

const any_distance = Size.largest()

pub type Foreign {
  // counts[n] is how many of the first n items are foreign, as far as the list was looked at.
  counts: List<Size>,
  expected: List<Size>,  // For each source, the step after the one that matched last.
  spent: Int,
}
  claim @counts.size > 0 and every items, count in @counts { count <= items }

// For a list that hasn't been looked at.
pub fn Foreign.unknown(script_count: Size) -> Foreign {
  claim result.are_unknown(script_count)

  Foreign { counts: [0], expected: List.filled(script_count, Size(0)), spent: 0 }
}

// Goes on through the list from where the last look stopped.
internal fn Foreign.look<Item, Step>(
  edit self,
  puzzle: Puzzle<Item, Step>,
  matches: pure fn(Item, Step) -> Bool,
  look: Look,
  edit budget: Budget,
) {
  proved require puzzle.is_sound() and @are_of(puzzle.items, puzzle.scripts, matches, puzzle.signed)
  claim if succeeds {
    @are_of(puzzle.items, puzzle.scripts, matches, puzzle.signed)
  }

  claim try_step.calls.size <= budget.spent_since(old budget)

  worth = match look {
    :skip => return
    :up_to(units) => units
    :to_the_end => Size.largest()  // No budget is larger.
  }

  for item in @counts.size - 1..puzzle.items.size {
    if @counts[item] > puzzle.max_strays or @spent > worth { break }
    at_start = budget.left
    has_step = matches_nearby(puzzle, matches, item, edit @expected, edit budget)
      or matches_within(any_distance, puzzle, matches, item, edit @expected, edit budget)
    @counts.push(@counts[item] + Int(not has_step))
    @spent += at_start - budget.left
  }
}

internal fn Foreign.count_suspects<Item, Step>(
  self,
  puzzle: Puzzle<Item, Step>,
  matches: pure fn(Item, Step) -> Bool,
  edit budget: Budget,
) -> Suspects {
  proved require puzzle.is_sound() and @are_of(puzzle.items, puzzle.scripts, matches, puzzle.signed)
  claim try_step.calls.size <= budget.spent_since(old budget)

  at_start = budget.left
  strays_left = puzzle.max_strays - @among_first(puzzle.items.size)
  var expected = copy @expected, count: Size = 0
  for item in @counts.size - 1..puzzle.items.size {
    if count > strays_left { break }
    if at_start - budget.left > worth_of_suspects { return Suspects { count, are_all: false } }
    if not matches_nearby(puzzle, matches, item, edit expected, edit budget) { count += 1 }
  }

  Suspects { count, are_all: true }
}

// How many of the list's first items are known to be foreign.
pub fn Foreign.among_first(self, items: Size) -> Size { @counts[min(items, @counts.size - 1)] }

fn matches_nearby<Item, Step>(
  puzzle: Puzzle<Item, Step>,
  matches: pure fn(Item, Step) -> Bool,
  item: Size,
  edit expected: List<Size>,
  edit budget: Budget,
) -> Bool {
  proved require puzzle.is_sound() and item < puzzle.items.size
  proved require are_steps(expected, puzzle.scripts.size)
  claim are_steps(expected, puzzle.scripts.size)
  claim try_step.calls.size <= budget.spent_since(old budget)

  for distance in near_distances {
    if matches_within(distance, puzzle, matches, item, edit expected, edit budget) { return true }
  }

  false
}

// Whether an item matches a step within a distance of one that's expected. If so, the step after it
// is expected next.
fn matches_within<Item, Step>(
  distance: Size,
  puzzle: Puzzle<Item, Step>,
  matches: pure fn(Item, Step) -> Bool,
  item: Size,
  edit expected: List<Size>,
  edit budget: Budget,
) -> Bool {
  proved require puzzle.is_sound() and item < puzzle.items.size
  proved require are_steps(expected, puzzle.scripts.size)
  claim are_steps(expected, puzzle.scripts.size)
  claim if succeeds and not result and distance == any_distance {
    fits_none(puzzle.items, puzzle.scripts, matches, puzzle.signed, item)
  }

  claim try_step.calls.size <= budget.spent_since(old budget)

  budget.spend(puzzle.scripts.size + 1)
  for source, script in puzzle.scripts {
    // Twins may be far apart in their script, so each is tried near its own place. If that could
    // cost more than the whole script does, the first of them looks for them all.
    is_for_group = distance > max(script.size / puzzle.scripts.size, 1)
    if is_for_group and puzzle.twins.first_of(source) != source { continue }
    if puzzle.is_signed_by_other(item, source) { continue }
    start = max(expected[source] + 1 - distance, 0)
    end = min(expected[source] + distance, script.size)
    step = first_match(matches, puzzle.items[item], script, start, end, edit budget) else continue
    writer = if is_for_group { puzzle.twins.nearest_before(expected, source, step) } else { source }
    expected[writer] = step + 1
    return true
  }

  false
}
