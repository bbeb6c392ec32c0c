// This file is only here for its proofs, and the package's users can't import it. It says what must
// never happen to a caller, in terms of the calls that they would make.

import ./damage_rules { Choices, Fact, Fate, StepId, fate_of, lost_in_all, owner_of, strays_in }
import ./search/comparable
import ./search/shuffle { shuffle_decides_facts }
import ./search/puzzle { Puzzle }
import ./rules { Owner, Signatures, is_complete, is_reading, is_reading_with, share }
import ./untangle { Finding, Outcome, is_true_finding, is_true_finding_with, lists }

// A generic function is proved for the types and the closure that it's given. Here the matching
// function looks in a set that may hold any pairs at all, so it stands for every other.
pub data Case {
  items: List<Int>,
  scripts: List<List<Int>>,
  pairs: Set<(Int, Int)>,
  max_strays: Size,
  signed: Signatures,
}

spec fn Case.is_shuffled_as(self, owners: [Owner]) -> Bool {
  is_reading_with(@items, @scripts, (a, b) => @pairs.has((a, b)), @max_strays, owners, @signed)
    and is_complete(@items, @scripts, owners)
}

// However small the budget is, workers who followed their scripts are never accused.
pub fn Case.outcome(self, budget: Size) -> Outcome {
  claim every truth: List<Owner> {
    if @is_shuffled_as(truth) {
      result is not :mismatch(_, _) and result is not :ended_early(_)
    }
  }

  // A signed item is never pinned on another source, or even listed as possibly another's.
  claim match result {
    :complete(found) =>
      spares_others(found.owners, @signed) and lists_no_others(found.candidates, @signed)
    :unsettled(owners) => spares_others(owners, @signed)
    :mismatch(_, partial) | :ended_early(partial) => spares_others(partial.owners, @signed)
    :out_of_budget => true
  }

  untangle.attribute(
    @items,
    @scripts,
    (item, step) => @pairs.has((item, step)),
    @max_strays,
    budget,
    @signed,
  )
}

spec fn spares_others(owners: [Owner], signed: Signatures) -> Bool {
  every item, owner in owners {
    if signed.has(item) and owner is :source(source) { source == signed[item] }
  }
}

spec fn lists_no_others(candidates: [List<Owner>], signed: Signatures) -> Bool {
  every item, owners in candidates {
    every owner in owners {
      if signed.has(item) and owner is :source(source) { source == signed[item] }
    }
  }
}

// The budget can cost a caller an answer, but two calls never contradict each other.
pub fn Case.outcomes(self, budget: Size, other_budget: Size) -> (Outcome, Outcome) {
  claim agrees_with(result.0, result.1) and agrees_with(result.1, result.0)

  one = untangle.attribute(
    @items,
    @scripts,
    (a, b) => @pairs.has((a, b)),
    @max_strays,
    budget,
    @signed,
  )
  other = untangle.attribute(
    @items,
    @scripts,
    (a, b) => @pairs.has((a, b)),
    @max_strays,
    other_budget,
    @signed,
  )
  (one, other)
}

spec fn agrees_with(one: Outcome, other: Outcome) -> Bool {
  match (one, other) {
    (:out_of_budget, _) | (_, :out_of_budget) => true
    (:complete(a), :complete(b)) => a.candidates.size == b.candidates.size
      and every item, owners in a.candidates {
        every owner in owners { b.candidates[item].has(owner) }
      }
    (:complete(_) | :unsettled(_), :complete(_) | :unsettled(_)) => true
    (:mismatch(a, _), :mismatch(b, _)) => a == b
    (:ended_early(_), :ended_early(_)) => true
    else => false
  }
}

// Whoever really wrote an item, it's never pinned on someone else.
pub fn Case.certain_owner(self, budget: Size, item: Size) -> Owner? {
  require item < @items.size
  claim never panics
  claim every truth: List<Owner> {
    if @is_shuffled_as(truth) and result is some(owner) { truth[item] == owner }
  }

  outcome =
    untangle.attribute(@items, @scripts, (a, b) => @pairs.has((a, b)), @max_strays, budget, @signed)
  if outcome is :complete(found) { found.certain_owner(item) } else { none }
}

// Nobody is sent to look into an item unless two true accounts of the list really disagree on it.
pub fn Case.uncertain_items(self, budget: Size) -> List<Size> {
  claim never panics
  claim every item in result { @is_in_dispute(item) }

  outcome =
    untangle.attribute(@items, @scripts, (a, b) => @pairs.has((a, b)), @max_strays, budget, @signed)
  :complete(found) = outcome else return []
  prove every item, owners in found.candidates {
    if owners.size != 1 { @is_in_dispute(item) }
  } by {
    prove owners.size >= 2 and owners[0] != owners[1]
  }

  found.uncertain_items()
}

spec fn Case.is_in_dispute(self, item: Int) -> Bool {
  opaque

  0 <= item < @items.size and any one: List<Owner> {
    any other: List<Owner> {
      @is_shuffled_as(one) and @is_shuffled_as(other) and one[item] != other[item]
    }
  }
}

// Workers aren't accused, or mistaken for each other, because `==` takes 0.0 for -0.0.
pub fn outcome_for_floats(
  items: [Int],
  scripts: [List<F64>],
  pairs: Set<(Int, u64)>,
  max_strays: Size,
  budget: Size,
) -> Outcome {
  claim never panics
  claim every truth: List<Owner> {
    if is_reading(items, scripts, (a, b) => pairs.has((a, b.bits())), max_strays, truth)
        and is_complete(items, scripts, truth) {
      match result {
        :complete(found) => found.candidates.size == truth.size
          and every item, owner in truth { found.candidates[item].has(owner) }
        :mismatch(_, _) | :ended_early(_) => false
        :unsettled(_) | :out_of_budget => true
      }
    }
  }

  untangle.attribute(items, scripts, (a, b) => pairs.has((a, b.bits())), max_strays, budget)
}

// The other kinds of type that a step can be made of, apart from Sets and Maps.
pub data Gauge { name: Text, level: F32 }
pub type Nested = missing | pair([Gauge; 2]) | maybe(Box<F64>?) | group(Frozen<List<(u8, F64)>>)

pub fn are_same_steps(a: [Nested], b: [Nested]) -> Bool {
  claim if result { identical(a, b) }

  comparable.are_same(a, b)
}

// If items match by being equal, picking out a source's items gives back exactly its script.
pub fn owners_by_equality(
  items: [Int],
  scripts: [List<Int>],
  max_strays: Size,
  budget: Size,
) -> List<Owner>? {
  claim if result is some(owners) {
    owners.size == items.size and every source, script in scripts {
      picked_out(items, owners, source, items.size) == script
    }
  }

  owners = match untangle.attribute(items, scripts, (a, b) => a == b, max_strays, budget) {
    :complete(found) => found.owners
    :unsettled(unsettled) => unsettled
    else => return none
  }

  prove every source, script in scripts {
    picked_out(items, owners, source, items.size) == script
  } by {
    picks_start_of_script(items, scripts, max_strays, owners, source, items.size)
  }

  owners
}

// Those of the first few items that are given to a source.
spec fn picked_out(items: [Int], owners: [Owner], source: Int, count: Int) -> [Int] {
  require count <= items.size, count <= owners.size

  if count <= 0 { return [] }
  before = picked_out(items, owners, source, count - 1)
  if owners[count - 1] is :source(other) and other == source {
    before + [items[count - 1]]
  } else {
    before
  }
}

proof fn picks_start_of_script(
  items: [Int],
  scripts: [List<Int>],
  max_strays: Int,
  owners: [Owner],
  source: Int,
  count: Int,
) {
  require is_reading(items, scripts, (a, b) => a == b, max_strays, owners)
  require 0 <= source < scripts.size, 0 <= count <= owners.size
  claim share(owners[..count], source) <= scripts[source].size
  claim picked_out(items, owners, source, count)
    == scripts[source][..share(owners[..count], source)]

  if count > 0 {
    picks_start_of_script(items, scripts, max_strays, owners, source, count - 1)
  }
}

// The same, for a list that may be damaged.
pub data DamagedCase {
  items: List<Int>,
  scripts: List<List<Int>>,
  pairs: Set<(Int, Int)>,
  choices: Choices,
  signed: Signatures,
}

spec fn DamagedCase.is_complete(self, reading: [StepId?]) -> Bool {
  damage_rules.is_complete_with(
    @items,
    @scripts,
    (a, b) => @pairs.has((a, b)),
    @choices,
    reading,
    @signed,
  )
}

spec fn DamagedCase.is_valid(self, reading: [StepId?]) -> Bool {
  damage_rules.is_valid_with(
    @items,
    @scripts,
    (a, b) => @pairs.has((a, b)),
    @choices,
    reading,
    @signed,
  )
}

spec fn DamagedCase.faults(self, reading: [StepId?]) -> Int {
  strays_in(reading) + lost_in_all(@scripts, @choices, reading)
}

spec fn DamagedCase.fate_in(self, reading: [StepId?], id: StepId) -> Fate {
  fate_of(reading, not @choices.may_be_unfinished, id.source, id.step)
}

pub fn DamagedCase.finding(self, budget: Size) -> Finding {
  claim never panics
  claim is_true_finding_with(
    @items,
    @scripts,
    (a, b) => @pairs.has((a, b)),
    @choices,
    result,
    @signed,
  )

  // However small the budget is, a list that the allowances account for is never rejected, and it's
  // never said to have more faults than really happened.
  claim every truth: List<StepId?> {
    if @is_complete(truth) {
      match result {
        :complete(found) => @faults(found.reading.matched) <= @faults(truth)
        :unsettled(reading) => @faults(reading.matched) <= @faults(truth)
        :mismatch(_, _) | :ended_early(_) => false
        :out_of_budget => true
      }
    }
  }

  Choices { max_strays, max_lost, may_be_unfinished } = @choices
  untangle.reconstruct(
    @items,
    @scripts,
    (a, b) => @pairs.has((a, b)),
    max_strays,
    budget,
    max_lost,
    may_be_unfinished,
    @signed,
  )
}

// A signed item is never pinned on another source, or even listed as possibly another's.
pub fn DamagedCase.signed_finding(self, budget: Size) -> Finding {
  claim match result {
    :complete(found) =>
      spares_others(found.reading.owners, @signed) and lists_no_others(found.candidates, @signed)
    :unsettled(reading) | :mismatch(_, reading) | :ended_early(reading) =>
      spares_others(reading.owners, @signed)
    :out_of_budget => true
  }

  finding = @finding(budget)
  :complete(found) = finding else return finding
  prove every item, owners in found.candidates {
    every owner in owners { @allows(:owner(item, owner)) }
  }

  finding
}

// The budget can cost a caller a finding, but two calls never contradict each other.
pub fn DamagedCase.findings(self, budget: Size, other_budget: Size) -> (Finding, Finding) {
  claim match result {
    (:out_of_budget, _) | (_, :out_of_budget) => true
    (:complete(a), :complete(b)) => every fact: Fact {
      lists(a.candidates, a.fates, fact) == lists(b.candidates, b.fates, fact)
    }
    (:complete(_) | :unsettled(_), :complete(_) | :unsettled(_)) => true
    (:mismatch(a, _), :mismatch(b, _)) => a == b
    (:ended_early(_), :ended_early(_)) => true
    else => false
  }

  (@finding(budget), @finding(other_budget))
}

// An item's owner is called certain exactly when every valid reading agrees on it.
pub fn DamagedCase.certain_owner(self, budget: Size, item: Size) -> (Bool, Owner?) {
  require item < @items.size
  claim never panics
  claim if result.0 {
    every owner: Owner {
      (result.1 == owner) == every reading: List<StepId?> {
        if @is_valid(reading) { item < reading.size and owner_of(reading[item]) == owner }
      }
    }
  }

  :complete(found) = @finding(budget) else return (false, none)
  prove every reading: List<StepId?> {
    if @is_valid(reading) {
      item < reading.size and found.candidates[item].has(owner_of(reading[item]))
    }
  } by {
    prove @allows(:owner(item, owner_of(reading[item])))
  }

  prove every owner in found.candidates[item] { @allows(:owner(item, owner)) }
  (true, found.certain_owner(item))
}

spec fn DamagedCase.allows(self, fact: Fact) -> Bool {
  damage_rules.is_possible_with(
    @items,
    @scripts,
    (a, b) => @pairs.has((a, b)),
    @choices,
    fact,
    @signed,
  )
}

// So is a step's fate. Nobody is sent after a lost step that a valid reading accounts for, and none
// that a valid reading loses goes unmentioned.
pub fn DamagedCase.about_step(self, budget: Size, id: StepId) -> (Fate?, Bool, Bool)? {
  require id.source < @scripts.size, id.step < @scripts[id.source].size
  claim never panics
  claim if result is some((certain, is_certainly_lost, is_maybe_lost)) {
    is_certainly_lost == (certain == :lost)
      and (is_certainly_lost or is_maybe_lost) == @allows(:fate(id, :lost))
      and not (is_certainly_lost and is_maybe_lost)
      and every fate: Fate {
        (certain == fate) == every reading: List<StepId?> {
          if @is_valid(reading) { @fate_in(reading, id) == fate }
        }
      }
  }

  :complete(found) = @finding(budget) else return none
  spec fates = found.fates[id.source][id.step]
  prove fates.seen == @allows(:fate(id, :seen))
    and fates.lost == @allows(:fate(id, :lost))
    and fates.not_reached == @allows(:fate(id, :not_reached))

  // So the fate that any valid reading gives the step is one of those.
  prove every reading: List<StepId?> {
    if @is_valid(reading) { @allows(:fate(id, @fate_in(reading, id))) }
  }

  (
    found.certain_fate(id.source, id.step),
    found.certainly_lost().has(id),
    found.maybe_lost().has(id),
  )
}

// Whatever else is allowed, a list that `attribute` finds to be a shuffle keeps its candidates, and
// no step of it is called lost or not reached.
pub fn both_ways(
  puzzle: Puzzle<Int, Int>,
  pairs: Set<(Int, Int)>,
  max_lost: Size,
  may_be_unfinished: Bool,
  budget: Size,
) -> (Outcome, Finding) {
  claim if result is (:complete(before), :complete(found)) {
    before.candidates.size == found.candidates.size
      and (every item, owners in before.candidates {
        every owner: Owner { owners.has(owner) == found.candidates[item].has(owner) }
      })
      and every script in found.fates {
        every fates in script { untangle.is_only(fates, :seen) }
      }
  }

  Puzzle { items, scripts, max_strays, signed, .. } = puzzle
  outcome =
    untangle.attribute(items, scripts, (a, b) => pairs.has((a, b)), max_strays, budget, signed)
  finding = untangle.reconstruct(
    items,
    scripts,
    (a, b) => pairs.has((a, b)),
    max_strays,
    budget,
    max_lost,
    may_be_unfinished,
    signed,
  )
  if outcome is :complete(before) and finding is :complete(found) {
    spec choices = Choices { max_strays, max_lost, may_be_unfinished }
    proof shuffle_decides_facts(puzzle, (a, b) => pairs.has((a, b)), choices, before.owners)
    prove every item, owners in before.candidates {
      every owner: Owner {
        owners.has(owner) == lists(found.candidates, found.fates, :owner(item, owner))
      }
    }

    prove every source, script in found.fates {
      every step in 0..script.size {
        every fate: Fate {
          lists(found.candidates, found.fates, :fate(StepId { source, step }, fate))
            == (fate is :seen)
        }
      }
    }
  }

  (outcome, finding)
}

// The claims on `reconstruct` hold for steps that are floats too.
pub fn finding_for_floats(
  items: [Int],
  scripts: [List<F64>],
  pairs: Set<(Int, u64)>,
  choices: Choices,
  budget: Size,
) -> Finding {
  claim never panics
  claim is_true_finding(items, scripts, (a, b) => pairs.has((a, b.bits())), choices, result)

  Choices { max_strays, max_lost, may_be_unfinished } = choices
  untangle.reconstruct(
    items,
    scripts,
    (a, b) => pairs.has((a, b.bits())),
    max_strays,
    budget,
    max_lost,
    may_be_unfinished,
  )
}
