// Why every reading has a stray for each foreign item.

part of foreign

spec fn fits_none<Item, Step>(
  items: [Item],
  scripts: [List<Step>],
  matches: pure fn(Item, Step) -> Bool,
  signed: Signatures,
  item: Int,
) -> Bool {
  0 <= item < items.size and every source, script in scripts {
    every step in script {
      not (may_go_to(signed, item, source) and matches(items[item], step))
    }
  }
}

spec fn count_only_foreign<Item, Step>(
  counts: [Size],
  items: [Item],
  scripts: [List<Step>],
  matches: pure fn(Item, Step) -> Bool,
  signed: Signatures,
) -> Bool {
  every index in 0..items.size {
    if index + 1 < counts.size and counts[index + 1] != counts[index] {
      counts[index + 1] == counts[index] + 1 and fits_none(items, scripts, matches, signed, index)
    }
  }
}

pub spec fn Foreign.are_of<Item, Step>(
  self,
  items: [Item],
  scripts: [List<Step>],
  matches: pure fn(Item, Step) -> Bool,
  signed: Signatures,
) -> Bool {
  opaque

  count_only_foreign(@counts, items, scripts, matches, signed)
    and are_steps(@expected, scripts.size)
}

spec fn are_steps(expected: [Size], script_count: Int) -> Bool {
  expected.size == script_count and every step in expected { step <= Size.max_items() }
}

pub spec fn Foreign.are_unknown(self, script_count: Int) -> Bool {
  @counts.size == 1 and are_steps(@expected, script_count)
}

pub spec fn Foreign.count(self, items: Int) -> Int { @counts[min(max(items, 0), @counts.size - 1)] }

pub proof fn only_strays_are_foreign<Item, Step>(
  foreign: Foreign,
  puzzle: Puzzle<Item, Step>,
  matches: pure fn(Item, Step) -> Bool,
  item: Int,
  matched: StepId?,
) {
  require foreign.are_of(puzzle.items, puzzle.scripts, matches, puzzle.signed),
    explains(puzzle, matches, item, matched)
  claim 0 <= foreign.count(item + 1) - foreign.count(item) <= Int(matched is none)
}

pub proof fn foreign_items_are_strays<Item, Step>(
  foreign: Foreign,
  puzzle: Puzzle<Item, Step>,
  matches: pure fn(Item, Step) -> Bool,
  reading: [StepId?],
) {
  require foreign.are_of(puzzle.items, puzzle.scripts, matches, puzzle.signed),
    follows(puzzle, matches, reading)
  claim foreign.count(reading.size) <= strays_in(reading)
  decreases reading.size

  if reading.size > 0 {
    foreign_items_are_strays(foreign, puzzle, matches, all_but_last(reading))
  }
}

pub proof fn counts_grow<Item, Step>(
  foreign: Foreign,
  puzzle: Puzzle<Item, Step>,
  matches: pure fn(Item, Step) -> Bool,
  fewer: Int,
  more: Int,
) {
  require foreign.are_of(puzzle.items, puzzle.scripts, matches, puzzle.signed),
    0 <= fewer <= more <= puzzle.items.size
  claim foreign.count(fewer) <= foreign.count(more)
  decreases more - fewer

  if fewer < more { counts_grow(foreign, puzzle, matches, fewer, more - 1) }
}

// A reading that loses no step has a stray for each foreign item after its first few, too.
pub proof fn later_foreign_items_are_strays<Item, Step>(
  foreign: Foreign,
  puzzle: Puzzle<Item, Step>,
  matches: pure fn(Item, Step) -> Bool,
  owners: [Owner],
  count: Int,
) {
  require foreign.are_of(puzzle.items, puzzle.scripts, matches, puzzle.signed)
  require puzzle.has_reading(matches, owners), 0 <= count <= owners.size
  claim foreign.count(owners.size) - foreign.count(count)
    <= stray_count(owners) - stray_count(owners[..count])
  decreases owners.size - count

  if count < owners.size {
    later_foreign_items_are_strays(foreign, puzzle, matches, owners, count + 1)
  }
}
