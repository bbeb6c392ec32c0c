// How late each step can come and still leave room for the rest of its script.
//
// A wrong guess, such as calling a real item a stray, might not run into trouble until the end of
// the list. It usually misses a deadline within a few items.

part proofs/deadlines

import ../rules { Owner, Signatures, may_go_to, share }
import ./budget { Budget }
import ./foreign { Foreign, later_foreign_items_are_strays }
import ./puzzle { Progress, Puzzle, strays_decide_completeness }
import ./work { try_step }

pub type Deadlines {
  // by_source[source][done] is the most items that can have been read while that source has done
  // only that many steps. It's -1 if the rest of the script isn't in the list at all.
  by_source: List<List<Int>>,
  // Each item that's known to be foreign has a stray kept for it, which leaves this many.
  avoidable_strays: Int,
  foreign: Foreign,
}

// Pass the number of strays that every complete reading has.
pub fn Deadlines.new<Item, Step>(
  puzzle: Puzzle<Item, Step>,
  matches: pure fn(Item, Step) -> Bool,
  strays: Size,
  take foreign: Foreign,
  edit budget: Budget,
) -> Deadlines {
  claim if succeeds
      and strays == puzzle.exact_spare()
      and (old foreign).are_of(puzzle.items, puzzle.scripts, matches, puzzle.signed) {
    result.are_of(puzzle.items, puzzle.scripts, matches, puzzle.signed)
  }

  claim try_step.calls.size <= budget.spent_since(old budget)

  var by_source = List<List<Int>>()
  for source in 0..puzzle.scripts.size {
    budget.spend(puzzle.items.size)
    by_source.push(latest_matches(puzzle, matches, source))
  }

  Deadlines {
    by_source,
    avoidable_strays: strays - foreign.among_first(puzzle.items.size),
    foreign,
  }
}

// Matches a source's script from its end, as if it had every item that no other source signed.
fn latest_matches<Item, Step>(
  puzzle: Puzzle<Item, Step>,
  matches: pure fn(Item, Step) -> Bool,
  source: Size,
) -> List<Int> {
  proved require source < puzzle.scripts.size
  claim are_latest(result, puzzle.items, puzzle.scripts[source], matches, puzzle.signed, source)
  claim try_step.calls.size <= puzzle.items.size

  script = puzzle.scripts[source]
  var latest = List.filled(script.size + 1, -1), unplaced = script.size
  latest[unplaced] = puzzle.items.size
  for index, item in reverse puzzle.items {
    invariant every step in 0..unplaced { latest[step] == -1 }

    invariant every step in unplaced..script.size { index <= latest[step] }

    if puzzle.is_signed_by_other(index, source) { continue }
    if unplaced > 0 and try_step(matches, item, script[unplaced - 1]) {
      unplaced -= 1
      latest[unplaced] = index
    }
  }

  latest
}

// If this is false, no complete reading passes through progress.
internal fn Deadlines.are_met(self, progress: Progress) -> Bool {
  proved require @apply_to(progress.steps_done)
  claim result == @allow(progress)

  @leave_time_for(progress.steps_done, progress.items_read)
    and progress.strays - @foreign.among_first(progress.items_read) <= @avoidable_strays
}

// Whether the rest of each script could still come after a list's first items.
internal fn Deadlines.leave_time_for(self, steps_done: [Size], items_read: Size) -> Bool {
  proved require @apply_to(steps_done)
  claim result == @have_time_for(steps_done, items_read)

  for source, done in steps_done {
    if items_read > @by_source[source][done] { return false }
  }

  true
}

// Puts the most pressed source first, and strays last. It's only a guess at who wrote the next
// item.
//
// A caller's `claim never panics` is only proved if the sort is apart from the search, with just
// the facts that its key needs.
internal fn Deadlines.sort_by_urgency(self, edit owners: [Owner], progress: Progress) {
  proved require @apply_to(progress.steps_done)
  proved require every owner in owners {
    if owner is :source(source) { source < progress.steps_done.size }
  }

  owners.sort_by(owner => @of_next_step(progress, owner))
}

fn Deadlines.of_next_step(self, progress: Progress, owner: Owner) -> Int {
  match owner {
    :source(source) => @by_source[source][progress.steps_done[source]]
    :stray => Int.max_value()
  }
}
