// Decides whether one list is a shuffle of several scripts that each kept their order, as when
// workers write to one log without signing their lines, and says who wrote each item.
//
// A *reading* gives items to owners, so that each source's items match the start of its script in
// order, with no more strays than are allowed. It's *complete* if it covers every item and finishes
// every script. `attribute` looks for those. `reconstruct` also lets a reading lose steps, or leave
// scripts unfinished.
//
// The search imports nothing from here but the answers' types. They can't move behind aliases,
// since a caller's tests could then no longer give them methods.

pub module

part terms

import ./answer_rules
import ./damage_rules { Choices, Fact }
import ./rules { is_reading_with, unsigned }
import ./search/breadth_first
import ./search/budget { Budget, OutOfBudget }
import ./search/calls { recover, solve }
import ./search/comparable
import ./search/reading
import ./search/tally
import ./search/work { all_work_done }

// Enough for a log of some hundreds of thousands of lines, if few of them are in doubt.
pub const default_budget: Size = 20_000_000

// What a step has to be, so that workers with the very same script can be searched as one group.
// Any Key is, and so are floats, Sets, Maps, and the lists, variants and `data` records of those.
pub trait Comparable = comparable.Comparable

// Who wrote an item: `:source(n)` for the source that followed `scripts[n]`, or `:stray`.
pub type Owner = rules.Owner

// `signed[i] = n` says that item i was signed by the source that followed `scripts[n]`. The item
// can then only be that source's or a stray, and only a stray if there's no such script.
pub type Signatures = rules.Signatures

// A reading that isn't complete. Its `owners` are those of the list's first items, and its
// `steps_done` says how far each script had got.
pub type Partial = breadth_first.Partial

pub data Attribution {
  // One complete reading. For an item that isn't certain, its owner here is only a possibility.
  owners: List<Owner>,
  // For each item, every owner that it has in some complete reading. Sources come first, in order.
  candidates: List<List<Owner>>,
}

// Returns the item's owner if every complete reading agrees on it.
pub fn Attribution.certain_owner(self, item: Size) -> Owner? {
  require item < @candidates.size
  claim if result is some(only) { @candidates[item] == [only] } else { @candidates[item].size != 1 }

  if @candidates[item] is [only] { only } else { none }
}

// The indexes of the items that could belong elsewhere, in order.
pub fn Attribution.uncertain_items(self) -> List<Size> {
  claim result == range_list(0, @candidates.size).filter(item => @candidates[item].size != 1)

  items_in_doubt(@candidates)
}

fn items_in_doubt(candidates: [List<Owner>]) -> List<Size> {
  claim result == range_list(0, candidates.size).filter(item => candidates[item].size != 1)

  var uncertain = List<Size>()
  for item, owners in candidates {
    if owners.size != 1 { uncertain.push(item) }
  }

  uncertain
}

pub type Outcome =
  // The list is a shuffle of the scripts.
  | complete(Attribution)
  // The index of the first item that no reading explains, and a reading of the items before it.
  | mismatch(Size, Partial)
  // Every item can be explained, but no reading finishes every script.
  | ended_early(Partial)
  // The list is a shuffle, and this is one complete reading. But the budget ran out before the
  // others were found, so no item is known to be certain.
  | unsettled(List<Owner>)
  // The budget ran out. This says nothing about the list.
  | out_of_budget

// Works out who wrote each item. `matches(item, step)` says whether a step of a script could have
// produced an item, and up to max_strays items may come from no script at all. An item that's
// signed is given to no source but its signer.
//
// A unit of the budget pays for a call of matches, or for a word or two of memory.
pub fn attribute<Item, Step: Comparable>(
  items: [Item],
  scripts: [List<Step>],
  matches: pure fn(Item, Step) -> Bool,
  max_strays: Size = 0,
  budget: Size = default_budget,
  signed: Signatures = unsigned,
) -> Outcome {
  // `must not panic` would say more, but then each `stet add` would prove all of the package's
  // claims for any matching function. That takes about a minute.
  claim never panics
  claim terminates

  // Every call succeeds. Without the `if`, this would also have to be proved at each call on the
  // way.
  claim if succeeds { all_work_done(scripts.size) <= budget }

  // It gives up only if the caller's own budget couldn't pay for something.
  claim before Budget.new(units) { units == budget }
  claim if succeeds and result is :out_of_budget | :unsettled(_) { Budget.spend failed _ }

  claim readings_are_valid_with(items, scripts, matches, max_strays, result, signed)
  claim every other: List<Owner> {
    if is_reading_with(items, scripts, matches, max_strays, other, signed) {
      allows_for(result, items, scripts, other)
    }
  }

  claim if result is :complete(found) {
    are_all_possible_with(items, scripts, matches, max_strays, found.candidates, signed)
  }

  solve(items, scripts, matches, max_strays, signed, budget) catch OutOfBudget(_) { :out_of_budget }
}

// The step `scripts[source][step]`.
pub type StepId = damage_rules.StepId

// A reading that may have lost steps. It has each item's owner in `owners` and its step in
// `matched`, the `lost` steps, and in `steps_done` how far each script got.
pub type Reading = reading.Reading

// What became of a step in a reading: `:seen`, `:lost` or `:not_reached`.
pub type Fate = damage_rules.Fate

// A set of those, with a Bool for each and a method `has`.
pub type Fates = tally.Fates

pub data Reconstruction {
  // One valid reading. Where the others differ from it, it's only a possibility.
  reading: Reading,
  // For each item, every owner that it has in some valid reading. Sources come first, in order.
  candidates: List<List<Owner>>,
  // fates[source][step] is every fate that the step has in some valid reading.
  fates: List<List<Fates>>,
}

// Returns the item's owner if every valid reading agrees on it.
pub fn Reconstruction.certain_owner(self, item: Size) -> Owner? {
  require item < @candidates.size
  claim if result is some(only) { @candidates[item] == [only] } else { @candidates[item].size != 1 }

  if @candidates[item] is [only] { only } else { none }
}

// The indexes of the items that could belong elsewhere, in order.
pub fn Reconstruction.uncertain_items(self) -> List<Size> {
  claim result == range_list(0, @candidates.size).filter(item => @candidates[item].size != 1)

  items_in_doubt(@candidates)
}

// Returns the step's fate if every valid reading agrees on it.
pub fn Reconstruction.certain_fate(self, source: Size, step: Size) -> Fate? {
  require source < @fates.size, step < @fates[source].size
  claim every fate: Fate { (result == fate) == is_only(@fates[source][step], fate) }

  @fates[source][step].only()
}

// The steps that every valid reading loses, in order of source and then step.
pub fn Reconstruction.certainly_lost(self) -> List<StepId> {
  claim are_steps_in_order(result)
  claim every id: StepId { result.has(id) == is_lost(@fates, id, is_certain: true) }

  @lost_steps(is_certain: true)
}

// The steps that some valid readings lose and others don't, in order of source and then step.
pub fn Reconstruction.maybe_lost(self) -> List<StepId> {
  claim are_steps_in_order(result)
  claim every id: StepId { result.has(id) == is_lost(@fates, id, is_certain: false) }

  @lost_steps(is_certain: false)
}

fn Reconstruction.lost_steps(self, is_certain: Bool) -> List<StepId> {
  claim are_steps_in_order(result)
  claim every id: StepId { result.has(id) == is_lost(@fates, id, is_certain) }

  var lost = List<StepId>()
  for source, script in @fates {
    for step, fates in script {
      invariant every id: StepId {
        lost.has(id)
          == ((id.source < source or (id.source == source and id.step < step))
            and is_lost(@fates, id, is_certain))
      }

      if fates.lost and (fates.only() == :lost) == is_certain { lost.push(StepId { source, step }) }
    }
  }

  lost
}

pub type Finding =
  // The list has a complete reading.
  | complete(Reconstruction)
  // The index of the first item that no reading explains, and a reading of the items before it.
  | mismatch(Size, Reading)
  // Every item can be explained, but the scripts must finish, and too many steps are missing.
  | ended_early(Reading)
  // This is one valid reading, but the budget ran out before the others were found.
  | unsettled(Reading)
  // The budget ran out. This says nothing about the list.
  | out_of_budget

// Like `attribute`, for a list that may have lost lines or been cut off. Up to max_lost steps may
// have left no item. Those after a script's last item count too, unless it may_be_unfinished.
//
// The *valid* readings are the complete ones with the fewest *faults*, which are strays and lost
// steps. So allowance to spare puts nothing in doubt.
pub fn reconstruct<Item, Step: Comparable>(
  items: [Item],
  scripts: [List<Step>],
  matches: pure fn(Item, Step) -> Bool,
  max_strays: Size = 0,
  budget: Size = default_budget,
  max_lost: Size = 0,
  may_be_unfinished: Bool = false,
  signed: Signatures = unsigned,
) -> Finding {
  claim never panics
  claim terminates
  claim if succeeds { all_work_done(scripts.size) <= budget }
  claim before Budget.new(units) { units == budget }
  claim if succeeds and result is :out_of_budget | :unsettled(_) { Budget.spend failed _ }
  claim is_true_finding_with(
    items,
    scripts,
    matches,
    Choices { max_strays, max_lost, may_be_unfinished },
    result,
    signed,
  )

  choices = Choices { max_strays, max_lost, may_be_unfinished }
  recover(items, scripts, matches, choices, signed, budget) catch OutOfBudget(_) { :out_of_budget }
}
