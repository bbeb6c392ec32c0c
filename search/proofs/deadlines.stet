// Why no complete reading misses a deadline.

part of deadlines

// Whether each step matches nothing between its own deadline and the next step's, apart from items
// that another source signed.
spec fn are_latest<Item, Step>(
  latest: [Int],
  items: [Item],
  script: [Step],
  matches: pure fn(Item, Step) -> Bool,
  signed: Signatures,
  source: Int,
) -> Bool {
  latest.size == script.size + 1
    and latest[script.size] == items.size
    and never_fall(latest)
    and every step in 0..script.size {
      every at in 0..items.size {
        if at < latest[step + 1]
            and may_go_to(signed, at, source)
            and matches(items[at], script[step]) {
          at <= latest[step]
        }
      }
    }
}

spec fn never_fall(latest: [Int]) -> Bool {
  every later, deadline in latest {
    every earlier in 0..later { latest[earlier] <= deadline }
  }
}

pub spec fn Deadlines.are_of<Item, Step>(
  self,
  items: [Item],
  scripts: [List<Step>],
  matches: pure fn(Item, Step) -> Bool,
  signed: Signatures,
) -> Bool {
  @by_source.size == scripts.size
    and @foreign.are_of(items, scripts, matches, signed)
    and @avoidable_strays
      == items.size - scripts.sum(script => script.size) - @foreign.count(items.size)
    and every source, latest in @by_source {
      are_latest(latest, items, scripts[source], matches, signed, source)
    }
}

// Whether there's a deadline for each source's next step.
pub spec fn Deadlines.apply_to(self, steps_done: [Size]) -> Bool {
  steps_done.size == @by_source.size
    and every source, done in steps_done { done < @by_source[source].size }
}

// A source that's past the end of its script has no deadline to miss.
spec fn Deadlines.has_time(self, source: Int, done: Int, items_read: Int) -> Bool {
  0 <= source < @by_source.size
    and 0 <= done
    and (done >= @by_source[source].size or items_read <= @by_source[source][done])
}

pub spec fn Deadlines.have_time_for(self, steps_done: [Int], items_read: Int) -> Bool {
  every source, done in steps_done { @has_time(source, done, items_read) }
}

spec fn Deadlines.leave_room(self, strays: Int, items_read: Int) -> Bool {
  strays - @foreign.count(items_read) <= @avoidable_strays
}

pub spec fn Deadlines.allow(self, progress: Progress) -> Bool {
  @leave_room(progress.strays, progress.items_read)
    and @have_time_for(progress.steps_done, progress.items_read)
}

// Whether the progress after a move would meet them.
pub spec fn Deadlines.allow_move(self, progress: Progress, owner: Owner) -> Bool {
  @leave_room(progress.strays + Int(owner is :stray), progress.items_read + 1)
    and every source, done in progress.steps_done {
      @has_time(
        source,
        done + Int(owner is :source(other) and other == source),
        progress.items_read + 1,
      )
    }
}

proof fn source_has_time<Item, Step>(
  deadlines: Deadlines,
  puzzle: Puzzle<Item, Step>,
  matches: pure fn(Item, Step) -> Bool,
  owners: [Owner],
  count: Int,
  source: Int,
) {
  require deadlines.are_of(puzzle.items, puzzle.scripts, matches, puzzle.signed),
    puzzle.has_complete_reading(matches, owners)
  require 0 <= count <= owners.size, 0 <= source < puzzle.scripts.size
  claim share(owners[..count], source) <= puzzle.scripts[source].size
  claim deadlines.has_time(source, share(owners[..count], source), count)
  decreases owners.size - count

  if count < owners.size {
    source_has_time(deadlines, puzzle, matches, owners, count + 1, source)
  }
}

pub proof fn complete_reading_has_time<Item, Step>(
  deadlines: Deadlines,
  puzzle: Puzzle<Item, Step>,
  matches: pure fn(Item, Step) -> Bool,
  owners: [Owner],
  index: Int,
  progress: Progress,
) {
  require deadlines.are_of(puzzle.items, puzzle.scripts, matches, puzzle.signed),
    puzzle.has_complete_reading(matches, owners)
  require 0 <= index < owners.size,
    progress.is_of(owners[..index]),
    progress.steps_done.size == puzzle.scripts.size
  claim deadlines.allow_move(progress, owners[index])

  strays_decide_completeness(puzzle, matches, owners)
  later_foreign_items_are_strays(deadlines.foreign, puzzle, matches, owners, index + 1)
  prove every source in 0..puzzle.scripts.size {
    deadlines.has_time(source, share(owners[..index + 1], source), index + 1)
  } by {
    source_has_time(deadlines, puzzle, matches, owners, index + 1, source)
  }
}

pub proof fn lead_has_time<Item, Step>(
  deadlines: Deadlines,
  puzzle: Puzzle<Item, Step>,
  matches: pure fn(Item, Step) -> Bool,
  ahead: [Int],
  behind: [Int],
  items_read: Int,
) {
  require deadlines.are_of(puzzle.items, puzzle.scripts, matches, puzzle.signed)
  require ahead.size == behind.size, every source, done in behind { done <= ahead[source] }
  require deadlines.have_time_for(behind, items_read)
  claim deadlines.have_time_for(ahead, items_read)
}

// If a source is on time once an item has had its step, it was on time for that item.
pub proof fn step_back_has_time<Item, Step>(
  deadlines: Deadlines,
  puzzle: Puzzle<Item, Step>,
  matches: pure fn(Item, Step) -> Bool,
  source: Size,
  step: Size,
  item: Int,
) {
  require deadlines.are_of(puzzle.items, puzzle.scripts, matches, puzzle.signed)
  require source < puzzle.scripts.size,
    step < puzzle.scripts[source].size,
    0 <= item < puzzle.items.size
  require may_go_to(puzzle.signed, item, source),
    matches(puzzle.items[item], puzzle.scripts[source][step])
  require deadlines.has_time(source, step + 1, item + 1)
  claim deadlines.has_time(source, step, item)
}
