// What the package's claims mean by a reading of a list that may have lost steps or been cut off.
// Here a reading is the step that each item matched, or none for a stray. It shares nothing with
// the search but its types.

pub module

import ./rules { Owner, Signatures, may_go_to, unsigned }

// The step `scripts[source][step]`.
pub data StepId { source: Size, step: Size }

// What became of a step in a reading. It's lost if the reading passes over it on the way to one
// that's seen, or if it's never reached and the scripts must finish.
pub type Fate = seen | lost | not_reached

pub data Choices { max_strays: Size, max_lost: Size, may_be_unfinished: Bool }

// How many of a source's steps there are up to and including the last one that's seen.
pub spec fn got_through(reading: [StepId?], source: Int) -> Int {
  claim result >= 0

  if reading.is_empty() { return 0 }
  if reading[reading.size - 1] is some(id) and id.source == source { return id.step + 1 }
  got_through(reading[..reading.size - 1], source)
}

pub spec fn steps_through(reading: [StepId?], script_count: Int) -> [Int] {
  range_list(0, script_count).map(source => got_through(reading, source))
}

pub spec fn strays_in(reading: [StepId?]) -> Int { reading.count(matched => matched is none) }

// Whether each source's items match steps of its script in order, one step each, and none was
// signed by another.
pub spec fn follows_scripts_with<Item, Step>(
  items: [Item],
  scripts: [List<Step>],
  matches: pure fn(Item, Step) -> Bool,
  reading: [StepId?],
  signed: Signatures,
) -> Bool {
  opaque

  reading.size <= items.size and every index, matched in reading {
    if matched is some(id) {
      id.source < scripts.size
        and may_go_to(signed, index, id.source)
        and got_through(reading[..index], id.source) <= id.step < scripts[id.source].size
        and matches(items[index], scripts[id.source][id.step])
    }
  }
}

// How many steps a reading has lost on the way to the ones that it has seen.
pub spec fn passed_over(reading: [StepId?], script_count: Int) -> Int {
  steps_through(reading, script_count).sum() - (reading.size - strays_in(reading))
}

// How many steps a reading of the whole list has lost.
pub spec fn lost_in_all<Step>(scripts: [List<Step>], choices: Choices, reading: [StepId?]) -> Int {
  if choices.may_be_unfinished { return passed_over(reading, scripts.size) }
  scripts.sum(script => script.size) - (reading.size - strays_in(reading))
}

// Whether this explains the list's first items within both allowances.
pub spec fn is_reading_with<Item, Step>(
  items: [Item],
  scripts: [List<Step>],
  matches: pure fn(Item, Step) -> Bool,
  choices: Choices,
  reading: [StepId?],
  signed: Signatures,
) -> Bool {
  follows_scripts_with(items, scripts, matches, reading, signed)
    and strays_in(reading) <= choices.max_strays
    and passed_over(reading, scripts.size) <= choices.max_lost
}

pub spec fn is_complete_with<Item, Step>(
  items: [Item],
  scripts: [List<Step>],
  matches: pure fn(Item, Step) -> Bool,
  choices: Choices,
  reading: [StepId?],
  signed: Signatures,
) -> Bool {
  is_reading_with(items, scripts, matches, choices, reading, signed)
    and reading.size == items.size
    and lost_in_all(scripts, choices, reading) <= choices.max_lost
}

// Whether a reading is complete, and no complete one has fewer faults.
pub spec fn is_valid_with<Item, Step>(
  items: [Item],
  scripts: [List<Step>],
  matches: pure fn(Item, Step) -> Bool,
  choices: Choices,
  reading: [StepId?],
  signed: Signatures,
) -> Bool {
  opaque

  is_complete_with(items, scripts, matches, choices, reading, signed)
    and every other: List<StepId?> {
      if is_complete_with(items, scripts, matches, choices, other, signed) {
        strays_in(reading) + lost_in_all(scripts, choices, reading)
          <= strays_in(other) + lost_in_all(scripts, choices, other)
      }
    }
}

// Whether a reading explains as many items as any does, with the fewest faults for those items.
pub spec fn is_best_partial_with<Item, Step>(
  items: [Item],
  scripts: [List<Step>],
  matches: pure fn(Item, Step) -> Bool,
  choices: Choices,
  reading: [StepId?],
  signed: Signatures,
) -> Bool {
  opaque

  is_reading_with(items, scripts, matches, choices, reading, signed)
    and every other: List<StepId?> {
      if is_reading_with(items, scripts, matches, choices, other, signed) {
        other.size <= reading.size
          and if other.size == reading.size {
            strays_in(reading) + passed_over(reading, scripts.size)
              <= strays_in(other) + passed_over(other, scripts.size)
          }
      }
    }
}

pub spec fn owner_of(matched: StepId?) -> Owner {
  if matched is some(id) { :source(id.source) } else { :stray }
}

pub spec fn is_seen(reading: [StepId?], source: Int, step: Int) -> Bool {
  any matched in reading {
    matched is some(id) and id.source == source and id.step == step
  }
}

pub spec fn fate_of(reading: [StepId?], must_finish: Bool, source: Int, step: Int) -> Fate {
  if is_seen(reading, source, step) { return :seen }
  if must_finish or step < got_through(reading, source) { :lost } else { :not_reached }
}

// That the item at an index has an owner, or that a step has a fate.
pub type Fact = owner(Size, Owner) | fate(StepId, Fate)

// Whether a reading of the whole list says so.
pub spec fn says<Step>(
  scripts: [List<Step>],
  choices: Choices,
  reading: [StepId?],
  fact: Fact,
) -> Bool {
  match fact {
    :owner(item, owner) => item < reading.size and owner == owner_of(reading[item])
    :fate(id, fate) => id.source < scripts.size
      and id.step < scripts[id.source].size
      and fate == fate_of(reading, not choices.may_be_unfinished, id.source, id.step)
  }
}

// Whether some valid reading says so.
pub spec fn is_possible_with<Item, Step>(
  items: [Item],
  scripts: [List<Step>],
  matches: pure fn(Item, Step) -> Bool,
  choices: Choices,
  fact: Fact,
  signed: Signatures,
) -> Bool {
  opaque

  any reading: List<StepId?> {
    is_valid_with(items, scripts, matches, choices, reading, signed)
      and says(scripts, choices, reading, fact)
  }
}

// The same terms, for the claims of callers who pass no signatures.

pub spec fn follows_scripts<Item, Step>(
  items: [Item],
  scripts: [List<Step>],
  matches: pure fn(Item, Step) -> Bool,
  reading: [StepId?],
) -> Bool {
  follows_scripts_with(items, scripts, matches, reading, unsigned)
}

pub spec fn is_reading<Item, Step>(
  items: [Item],
  scripts: [List<Step>],
  matches: pure fn(Item, Step) -> Bool,
  choices: Choices,
  reading: [StepId?],
) -> Bool {
  is_reading_with(items, scripts, matches, choices, reading, unsigned)
}

pub spec fn is_complete<Item, Step>(
  items: [Item],
  scripts: [List<Step>],
  matches: pure fn(Item, Step) -> Bool,
  choices: Choices,
  reading: [StepId?],
) -> Bool {
  is_complete_with(items, scripts, matches, choices, reading, unsigned)
}

pub spec fn is_valid<Item, Step>(
  items: [Item],
  scripts: [List<Step>],
  matches: pure fn(Item, Step) -> Bool,
  choices: Choices,
  reading: [StepId?],
) -> Bool {
  is_valid_with(items, scripts, matches, choices, reading, unsigned)
}

pub spec fn is_best_partial<Item, Step>(
  items: [Item],
  scripts: [List<Step>],
  matches: pure fn(Item, Step) -> Bool,
  choices: Choices,
  reading: [StepId?],
) -> Bool {
  is_best_partial_with(items, scripts, matches, choices, reading, unsigned)
}

pub spec fn is_possible<Item, Step>(
  items: [Item],
  scripts: [List<Step>],
  matches: pure fn(Item, Step) -> Bool,
  choices: Choices,
  fact: Fact,
) -> Bool {
  is_possible_with(items, scripts, matches, choices, fact, unsigned)
}
