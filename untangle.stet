// Decides whether one list is a shuffle of several scripts that each kept their order, as when
// workers write to one log without signing their lines, and says who wrote each item.
//
// A *reading* gives items to owners, so that each source's items match the start of its script in
// order, with no more strays than are allowed. It's *complete* if it covers every item and finishes
// every script. `attribute` looks for those. `reconstruct` also lets a reading lose steps, or leave
// scripts unfinished.

pub module

import ./damage_rules {
  Choices, Fact, fate_of, got_through, is_best_partial_with, is_valid_with, owner_of,
}
import ./rules {
  are_in_order, is_complete, is_no_worse, is_possible_with, is_reading_with, steps_done, unsigned,
}
import ./search/budget { Budget, OutOfBudget }
import ./search/comparable
import ./search/reading
import ./search/recover { recover }
import ./search/tally
import ./search/longest
import ./search/solve { solve }
import ./search/work { all_work_done }

// Enough for a log of some hundreds of thousands of lines, if few of them are in doubt.
pub const default_budget: Size = 20_000_000

// What a step has to be, so that workers with the very same script can be searched as one group.
// Any Key is, and so are floats, Sets, Maps, and the lists, variants and `data` records of those.
pub trait Comparable = comparable.Comparable

// Who wrote an item: `:source(n)` for the source that followed `scripts[n]`, or `:stray`.
pub type Owner = rules.Owner

// `signed[i] = n` says that item i was signed by the source that followed `scripts[n]`. The item
// can then only be that source's or a stray, and only a stray if there's no such script.
pub type Signatures = rules.Signatures

// A reading that isn't complete. Its `owners` are those of the list's first items, and its
// `steps_done` says how far each script had got.
pub type Partial = longest.Partial

pub data Attribution {
  // One complete reading. For an item that isn't certain, its owner here is only a possibility.
  owners: List<Owner>,
  // For each item, every owner that it has in some complete reading. Sources come first, in order.
  candidates: List<List<Owner>>,
}

// Returns the item's owner if every complete reading agrees on it.
pub fn Attribution.certain_owner(self, item: Size) -> Owner? {
  require item < @candidates.size
  claim if result is some(only) { @candidates[item] == [only] } else { @candidates[item].size != 1 }

  if @candidates[item] is [only] { only } else { none }
}

// The indexes of the items that could belong elsewhere, in order.
pub fn Attribution.uncertain_items(self) -> List<Size> {
  claim result == range_list(0, @candidates.size).filter(item => @candidates[item].size != 1)

  items_in_doubt(@candidates)
}

fn items_in_doubt(candidates: [List<Owner>]) -> List<Size> {
  claim result == range_list(0, candidates.size).filter(item => candidates[item].size != 1)

  var uncertain = List<Size>()
  for item, owners in candidates {
    if owners.size != 1 { uncertain.push(item) }
  }

  uncertain
}

pub type Outcome =
  // The list is a shuffle of the scripts.
  | complete(Attribution)
  // The index of the first item that no reading explains, and a reading of the items before it.
  | mismatch(Size, Partial)
  // Every item can be explained, but no reading finishes every script.
  | ended_early(Partial)
  // The list is a shuffle, and this is one complete reading. But the budget ran out before the
  // others were found, so no item is known to be certain.
  | unsettled(List<Owner>)
  // The budget ran out. This says nothing about the list.
  | out_of_budget

// Works out who wrote each item. `matches(item, step)` says whether a step of a script could have
// produced an item, and up to max_strays items may come from no script at all. An item that's
// signed is given to no source but its signer.
//
// A unit of the budget pays for a call of matches, or for a word or two of memory.
pub fn attribute<Item, Step: Comparable>(
  items: [Item],
  scripts: [List<Step>],
  matches: pure fn(Item, Step) -> Bool,
  max_strays: Size = 0,
  budget: Size = default_budget,
  signed: Signatures = unsigned,
) -> Outcome {
  // `must not panic` would say more, but then each `stet add` would prove all of the package's
  // claims for any matching function. That takes about a minute.
  claim never panics
  claim terminates

  // Every call succeeds. Without the `if`, this would also have to be proved at each call on the
  // way.
  claim if succeeds { all_work_done(scripts.size) <= budget }

  // It gives up only if the caller's own budget couldn't pay for something.
  claim before Budget.new(units) { units == budget }
  claim if succeeds and result is :out_of_budget | :unsettled(_) { Budget.spend failed _ }

  claim readings_are_valid_with(items, scripts, matches, max_strays, result, signed)
  claim every other: List<Owner> {
    if is_reading_with(items, scripts, matches, max_strays, other, signed) {
      allows_for(result, items, scripts, other)
    }
  }

  claim if result is :complete(found) {
    are_all_possible_with(items, scripts, matches, max_strays, found.candidates, signed)
  }

  solve(items, scripts, matches, max_strays, signed, budget) catch OutOfBudget(_) { :out_of_budget }
}

// The step `scripts[source][step]`.
pub type StepId = damage_rules.StepId

// A reading that may have lost steps. It has each item's owner in `owners` and its step in
// `matched`, the `lost` steps, and in `steps_done` how far each script got.
pub type Reading = reading.Reading

// What became of a step in a reading: `:seen`, `:lost` or `:not_reached`.
pub type Fate = damage_rules.Fate

// A set of those, with a Bool for each and a method `has`.
pub type Fates = tally.Fates

pub data Reconstruction {
  // One valid reading. Where the others differ from it, it's only a possibility.
  reading: Reading,
  // For each item, every owner that it has in some valid reading. Sources come first, in order.
  candidates: List<List<Owner>>,
  // fates[source][step] is every fate that the step has in some valid reading.
  fates: List<List<Fates>>,
}

// Returns the item's owner if every valid reading agrees on it.
pub fn Reconstruction.certain_owner(self, item: Size) -> Owner? {
  require item < @candidates.size
  claim if result is some(only) { @candidates[item] == [only] } else { @candidates[item].size != 1 }

  if @candidates[item] is [only] { only } else { none }
}

// The indexes of the items that could belong elsewhere, in order.
pub fn Reconstruction.uncertain_items(self) -> List<Size> {
  claim result == range_list(0, @candidates.size).filter(item => @candidates[item].size != 1)

  items_in_doubt(@candidates)
}

// Returns the step's fate if every valid reading agrees on it.
pub fn Reconstruction.certain_fate(self, source: Size, step: Size) -> Fate? {
  require source < @fates.size, step < @fates[source].size
  claim every fate: Fate { (result == fate) == is_only(@fates[source][step], fate) }

  @fates[source][step].only()
}

// The steps that every valid reading loses, in order of source and then step.
pub fn Reconstruction.certainly_lost(self) -> List<StepId> {
  claim are_steps_in_order(result)
  claim every id: StepId { result.has(id) == is_lost(@fates, id, is_certain: true) }

  @lost_steps(is_certain: true)
}

// The steps that some valid readings lose and others don't, in order of source and then step.
pub fn Reconstruction.maybe_lost(self) -> List<StepId> {
  claim are_steps_in_order(result)
  claim every id: StepId { result.has(id) == is_lost(@fates, id, is_certain: false) }

  @lost_steps(is_certain: false)
}

fn Reconstruction.lost_steps(self, is_certain: Bool) -> List<StepId> {
  claim are_steps_in_order(result)
  claim every id: StepId { result.has(id) == is_lost(@fates, id, is_certain) }

  var lost = List<StepId>()
  for source, script in @fates {
    for step, fates in script {
      invariant every id: StepId {
        lost.has(id)
          == ((id.source < source or (id.source == source and id.step < step))
            and is_lost(@fates, id, is_certain))
      }

      if fates.lost and (fates.only() == :lost) == is_certain { lost.push(StepId { source, step }) }
    }
  }

  lost
}

pub type Finding =
  // The list has a complete reading.
  | complete(Reconstruction)
  // The index of the first item that no reading explains, and a reading of the items before it.
  | mismatch(Size, Reading)
  // Every item can be explained, but the scripts must finish, and too many steps are missing.
  | ended_early(Reading)
  // This is one valid reading, but the budget ran out before the others were found.
  | unsettled(Reading)
  // The budget ran out. This says nothing about the list.
  | out_of_budget

// Like `attribute`, for a list that may have lost lines or been cut off. Up to max_lost steps may
// have left no item. Those after a script's last item count too, unless it may_be_unfinished.
//
// The *valid* readings are the complete ones with the fewest *faults*, which are strays and lost
// steps. So allowance to spare puts nothing in doubt.
pub fn reconstruct<Item, Step: Comparable>(
  items: [Item],
  scripts: [List<Step>],
  matches: pure fn(Item, Step) -> Bool,
  max_strays: Size = 0,
  budget: Size = default_budget,
  max_lost: Size = 0,
  may_be_unfinished: Bool = false,
  signed: Signatures = unsigned,
) -> Finding {
  claim never panics
  claim terminates
  claim if succeeds { all_work_done(scripts.size) <= budget }
  claim before Budget.new(units) { units == budget }
  claim if succeeds and result is :out_of_budget | :unsettled(_) { Budget.spend failed _ }
  claim is_true_finding_with(
    items,
    scripts,
    matches,
    Choices { max_strays, max_lost, may_be_unfinished },
    result,
    signed,
  )

  choices = Choices { max_strays, max_lost, may_be_unfinished }
  recover(items, scripts, matches, choices, signed, budget) catch OutOfBudget(_) { :out_of_budget }
}

// The claims above are written in terms of these definitions and those in rules.stet and
// damage_rules.stet.

// Whether the reading that an outcome holds is what the outcome says it is.
pub spec fn readings_are_valid_with<Item, Step>(
  items: [Item],
  scripts: [List<Step>],
  matches: pure fn(Item, Step) -> Bool,
  max_strays: Size,
  outcome: Outcome,
  signed: Signatures,
) -> Bool {
  match outcome {
    :complete(Attribution { owners, .. }) | :unsettled(owners) => {
      is_reading_with(items, scripts, matches, max_strays, owners, signed)
        and is_complete(items, scripts, owners)
    }
    :mismatch(_, partial) | :ended_early(partial) => {
      is_reading_with(items, scripts, matches, max_strays, partial.owners, signed)
        and partial.steps_done == steps_done(partial.owners, scripts.size)
        and partial.owners.size == if outcome is :mismatch(item, _) { item } else { items.size }
    }
    :out_of_budget => true
  }
}

// Whether each item's candidates are different owners that it has in some complete reading.
pub spec fn are_all_possible_with<Item, Step>(
  items: [Item],
  scripts: [List<Step>],
  matches: pure fn(Item, Step) -> Bool,
  max_strays: Size,
  candidates: [List<Owner>],
  signed: Signatures,
) -> Bool {
  every item, owners in candidates {
    are_in_order(owners) and every owner in owners {
      is_possible_with(items, scripts, matches, max_strays, item, owner, signed)
    }
  }
}

// Whether an outcome is still true, given that there is this other reading.
pub spec fn allows_for<Item, Step>(
  outcome: Outcome,
  items: [Item],
  scripts: [List<Step>],
  other: [Owner],
) -> Bool {
  match outcome {
    :complete(found) => if is_complete(items, scripts, other) {
      found.candidates.size == items.size
        and every item, owner in other { found.candidates[item].has(owner) }
    }
    :mismatch(item, partial) =>
      other.size <= item < items.size and is_no_worse(partial.owners, other)
    :ended_early(partial) =>
      not is_complete(items, scripts, other) and is_no_worse(partial.owners, other)
    :unsettled(_) | :out_of_budget => true
  }
}

// Whether a finding is all that its case says it is.
pub spec fn is_true_finding_with<Item, Step>(
  items: [Item],
  scripts: [List<Step>],
  matches: pure fn(Item, Step) -> Bool,
  choices: Choices,
  finding: Finding,
  signed: Signatures,
) -> Bool {
  match finding {
    :complete(Reconstruction { reading, .. }) | :unsettled(reading) => {
      is_valid_with(items, scripts, matches, choices, reading.matched, signed)
        and is_spelled_out(scripts, not choices.may_be_unfinished, reading)
        and if finding is :complete(found) {
          lists_what_is_possible_with(items, scripts, matches, choices, found, signed)
        }
    }
    :mismatch(_, partial) | :ended_early(partial) => {
      is_best_partial_with(items, scripts, matches, choices, partial.matched, signed)
        and is_spelled_out(scripts, false, partial)
        and if finding is :mismatch(item, _) {
          partial.matched.size == item < items.size
        } else {
          partial.matched.size == items.size and every other: List<StepId?> {
            not damage_rules.is_complete_with(items, scripts, matches, choices, other, signed)
          }
        }
    }
    :out_of_budget => true
  }
}

// Whether a reading's other fields follow from the steps that its items matched.
pub spec fn is_spelled_out<Step>(
  scripts: [List<Step>],
  must_finish: Bool,
  reading: Reading,
) -> Bool {
  reading.owners == reading.matched.map(owner_of)
    and reading.steps_done.size == scripts.size
    and (every source, done in reading.steps_done {
      done == if must_finish { scripts[source].size } else { got_through(reading.matched, source) }
    })
    and are_steps_in_order(reading.lost)
    and every id: StepId {
      reading.lost.has(id)
        == (id.source < scripts.size
          and id.step < scripts[id.source].size
          and fate_of(reading.matched, must_finish, id.source, id.step) is :lost)
    }
}

// Whether these are in order of source and then step, and none comes twice.
pub spec fn are_steps_in_order(steps: [StepId]) -> Bool {
  every later, b in steps {
    every a in steps[..later] {
      a.source < b.source or (a.source == b.source and a.step < b.step)
    }
  }
}

// Whether each item has just the owners, and each step just the fates, that valid readings give it.
pub spec fn lists_what_is_possible_with<Item, Step>(
  items: [Item],
  scripts: [List<Step>],
  matches: pure fn(Item, Step) -> Bool,
  choices: Choices,
  found: Reconstruction,
  signed: Signatures,
) -> Bool {
  found.candidates.size == items.size
    and (every owners in found.candidates { are_in_order(owners) })
    and found.fates.size == scripts.size
    and (every source, fates in found.fates { fates.size == scripts[source].size })
    and every fact: Fact {
      lists(found.candidates, found.fates, fact)
        == damage_rules.is_possible_with(items, scripts, matches, choices, fact, signed)
    }
}

// Whether an answer's candidates and fates include a fact.
pub spec fn lists(candidates: [List<Owner>], fates: [List<Fates>], fact: Fact) -> Bool {
  match fact {
    :owner(item, owner) => item < candidates.size and candidates[item].has(owner)
    :fate(id, fate) => id.source < fates.size
      and id.step < fates[id.source].size
      and fates[id.source][id.step].has(fate)
  }
}

pub spec fn is_only(fates: Fates, fate: Fate) -> Bool {
  fates.seen == (fate is :seen)
    and fates.lost == (fate is :lost)
    and fates.not_reached == (fate is :not_reached)
}

// Whether a step may be lost, and either has no other fate or has one.
pub spec fn is_lost(fates: [List<Fates>], id: StepId, is_certain: Bool) -> Bool {
  id.source < fates.size
    and id.step < fates[id.source].size
    and fates[id.source][id.step].lost
    and is_only(fates[id.source][id.step], :lost) == is_certain
}

// The same terms, for the claims of callers who pass no signatures.

pub spec fn readings_are_valid<Item, Step>(
  items: [Item],
  scripts: [List<Step>],
  matches: pure fn(Item, Step) -> Bool,
  max_strays: Size,
  outcome: Outcome,
) -> Bool {
  readings_are_valid_with(items, scripts, matches, max_strays, outcome, unsigned)
}

pub spec fn are_all_possible<Item, Step>(
  items: [Item],
  scripts: [List<Step>],
  matches: pure fn(Item, Step) -> Bool,
  max_strays: Size,
  candidates: [List<Owner>],
) -> Bool {
  are_all_possible_with(items, scripts, matches, max_strays, candidates, unsigned)
}

pub spec fn is_true_finding<Item, Step>(
  items: [Item],
  scripts: [List<Step>],
  matches: pure fn(Item, Step) -> Bool,
  choices: Choices,
  finding: Finding,
) -> Bool {
  is_true_finding_with(items, scripts, matches, choices, finding, unsigned)
}

pub spec fn lists_what_is_possible<Item, Step>(
  items: [Item],
  scripts: [List<Step>],
  matches: pure fn(Item, Step) -> Bool,
  choices: Choices,
  found: Reconstruction,
) -> Bool {
  lists_what_is_possible_with(items, scripts, matches, choices, found, unsigned)
}
