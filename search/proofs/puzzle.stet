// Ties Progress, which the searches use, to the readings that rules.stet defines.

part of puzzle

// Whether its twins really could trade any of their items.
pub spec fn Puzzle.is_sound(self) -> Bool {
  @twins.are_of(@scripts) and @twins.can_trade(@signed, @items.size)
}

pub spec fn Puzzle.has_reading(
  self,
  matches: pure fn(Item, Step) -> Bool,
  owners: [Owner],
) -> Bool {
  is_reading_with(@items, @scripts, matches, @max_strays, owners, @signed)
}

pub spec fn Puzzle.has_complete_reading(
  self,
  matches: pure fn(Item, Step) -> Bool,
  owners: [Owner],
) -> Bool {
  @has_reading(matches, owners) and is_complete(@items, @scripts, owners)
}

// What `spare_items` works out, however far below zero it is.
pub spec fn Puzzle.exact_spare(self) -> Int { @items.size - @scripts.sum(script => script.size) }

pub spec fn Puzzle.move_price(self) -> Int { @scripts.size + move_overhead }

// Whether this is how far a reading has got.
pub spec fn Progress.is_of(self, owners: [Owner]) -> Bool {
  @items_read == owners.size
    and @strays == stray_count(owners)
    and every source, done in @steps_done { done == share(owners, source) }
}

pub spec fn Progress.leads_to(self, owner: Owner, next: Progress) -> Bool {
  next.items_read == @items_read + 1
    and next.strays == @strays + Int(owner is :stray)
    and next.steps_done.size == @steps_done.size
    and every source, done in next.steps_done {
      done == @steps_done[source] + Int(owner is :source(other) and other == source)
    }
}

// Whether progress has a count for each script, and none is past its script's end.
pub spec fn Puzzle.has_room_for(self, progress: Progress) -> Bool {
  progress.steps_done.size == @scripts.size
    and every source, done in progress.steps_done { done <= @scripts[source].size }
}

// Whether owner could have written the next item.
pub spec fn Puzzle.allows(
  self,
  matches: pure fn(Item, Step) -> Bool,
  progress: Progress,
  owner: Owner,
) -> Bool {
  progress.items_read < @items.size and progress.steps_done.size == @scripts.size and match owner {
    :stray => progress.strays < @max_strays
    :source(source) => source < @scripts.size
      and may_go_to(@signed, progress.items_read, source)
      and progress.steps_done[source] < @scripts[source].size
      and matches(@items[progress.items_read], @scripts[source][progress.steps_done[source]])
  }
}

// Whether a search should try giving the next item to owner.
pub spec fn Puzzle.offers(
  self,
  matches: pure fn(Item, Step) -> Bool,
  progress: Progress,
  owner: Owner,
) -> Bool {
  @allows(matches, progress, owner)
    and if owner is :source(source) and @twins.before(owner) is some(earlier) {
      progress.steps_done[source] < progress.steps_done[earlier]
    }
}

pub spec fn Puzzle.has_owner(self, owner: Owner) -> Bool {
  if owner is :source(source) { source < @scripts.size }
}

pub proof fn move_extends_reading<Item, Step>(
  puzzle: Puzzle<Item, Step>,
  matches: pure fn(Item, Step) -> Bool,
  owners: [Owner],
  owner: Owner,
  before: Progress,
  after: Progress,
) {
  require puzzle.has_reading(matches, owners), before.is_of(owners)
  require puzzle.allows(matches, before, owner), before.leads_to(owner, after)
  claim puzzle.has_reading(matches, owners + [owner]) and after.is_of(owners + [owner])
}

// The steps that a reading has done in the first few scripts.
spec fn total_share(owners: [Owner], script_count: Int) -> Int {
  if script_count <= 0 {
    0
  } else {
    total_share(owners, script_count - 1) + share(owners, script_count - 1)
  }
}

proof fn total_share_grows(owners: [Owner], owner: Owner, script_count: Int) {
  claim total_share(owners + [owner], script_count)
    == total_share(owners, script_count) + Int(owner is :source(source) and source < script_count)

  if script_count > 0 { total_share_grows(owners, owner, script_count - 1) }
}

proof fn items_add_up(owners: [Owner], script_count: Int) {
  require every owner in owners {
    if owner is :source(source) { source < script_count }
  }

  claim owners.size == stray_count(owners) + total_share(owners, script_count)

  if owners.last() is some(last) {
    items_add_up(owners[..owners.size - 1], script_count)
    total_share_grows(owners[..owners.size - 1], last, script_count)
  }
}

proof fn share_fits_script<Item, Step>(
  puzzle: Puzzle<Item, Step>,
  matches: pure fn(Item, Step) -> Bool,
  owners: [Owner],
  count: Int,
  source: Int,
) {
  require puzzle.has_reading(matches, owners),
    0 <= count <= owners.size,
    0 <= source < puzzle.scripts.size
  claim share(owners[..count], source) <= puzzle.scripts[source].size

  if count > 0 {
    share_fits_script(puzzle, matches, owners, count - 1, source)
  }
}

// A reading of the whole list has at least as many strays as the list has items to spare, and it's
// complete just when it has no more.
pub proof fn strays_decide_completeness<Item, Step>(
  puzzle: Puzzle<Item, Step>,
  matches: pure fn(Item, Step) -> Bool,
  owners: [Owner],
) {
  require puzzle.has_reading(matches, owners), owners.size == puzzle.items.size

  spec spare = puzzle.exact_spare()
  claim stray_count(owners) >= spare
  claim is_complete(puzzle.items, puzzle.scripts, owners) == (stray_count(owners) == spare)

  prove every source, script in puzzle.scripts { share(owners, source) <= script.size } by {
    share_fits_script(puzzle, matches, owners, owners.size, source)
  }

  items_add_up(owners, puzzle.scripts.size)
}

// Each move of an orderly reading is one that a search would try.
pub proof fn reading_can_go_on<Item, Step>(
  puzzle: Puzzle<Item, Step>,
  matches: pure fn(Item, Step) -> Bool,
  owners: [Owner],
  index: Int,
  progress: Progress,
) {
  require puzzle.has_reading(matches, owners), puzzle.twins.are_orderly(owners, owners.size)
  require 0 <= index < owners.size,
    progress.is_of(owners[..index]),
    progress.steps_done.size == puzzle.scripts.size
  claim puzzle.offers(matches, progress, owners[index])
}

pub spec fn Progress.is_as_far_as(self, other: Progress) -> Bool {
  every source, done in @steps_done {
    source < other.steps_done.size and done >= other.steps_done[source]
  }
}

// Whether this has read a reading's items, and got at least as far in every script.
pub spec fn Progress.keeps_up_with(self, owners: [Owner]) -> Bool {
  @items_read == owners.size and every source, done in @steps_done { done >= share(owners, source) }
}

pub proof fn lead_saves_strays<Item, Step>(
  puzzle: Puzzle<Item, Step>,
  matches: pure fn(Item, Step) -> Bool,
  owners: [Owner],
  progress: Progress,
) {
  require puzzle.has_reading(matches, owners),
    progress.keeps_up_with(owners),
    progress.steps_done.size == puzzle.scripts.size
  claim progress.strays <= stray_count(owners)
  claim every source, done in progress.steps_done {
    if done > share(owners, source) { progress.strays < stray_count(owners) }
  }

  items_add_up(owners, puzzle.scripts.size)
}
