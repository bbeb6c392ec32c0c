// Sources that follow the very same script are twins. Two twins that have done the same number of
// steps can trade all of their later items, so a search only needs the readings in which no twin
// overtakes an earlier one. That saves trying every order of the workers in a pool.
//
// A source that signed an item can't trade it away, so it's nobody's twin.

part proofs/twins

import ./comparable { Comparable }
import ../rules {
  Owner, Signatures, is_complete, is_possible_with, is_reading_with, may_go_to, share, stray_count,
}
import ./budget { Budget }

// The words of memory that a search keeps for a source, even one with no steps.
const source_overhead = 16

pub type Twins {
  first: List<Size>,      // For each source, the first of its twins, which may be itself.
  previous: List<Size?>,  // For each source, the nearest twin before it.
  // Whether two sources share a script that isn't empty, even if one of them is a signer.
  pub readonly has_pool: Bool,
}
  claim @first.size == @previous.size
  claim every source, twin in @previous {
    if twin is some(earlier) { earlier < source and @first[earlier] == @first[source] }
  }

pub fn Twins.new<Step: Comparable>(
  scripts: [List<Step>],
  signers: Set<Int>,
  edit budget: Budget,
) -> Twins {
  claim if succeeds { result.are_of(scripts) and result.leave_out(signers) }
  claim comparisons() <= budget.spent_since(old budget)

  var first = List<Size>(), previous = List<Size?>(), has_pool = false

  // For each source, the last one up to it that has the same script and signed nothing.
  var last_unsigned = List<Size?>()
  for source in 0..scripts.size {
    invariant last_unsigned.size == source and every done, last in last_unsigned {
      if last is some(earlier) {
        earlier <= done and not signers.has(earlier) and identical(scripts[earlier], scripts[done])
      }
    }

    budget.spend(source_overhead)
    alike = previous_with_script(scripts, source, edit budget)
    if alike is not none and not scripts[source].is_empty() { has_pool = true }
    nearest = if alike is some(earlier) { last_unsigned[earlier] } else { none }
    is_signer = signers.has(source)
    last_unsigned.push(if is_signer { nearest } else { source })
    twin = if is_signer { none } else { nearest }
    first.push(if twin is some(earlier) { first[earlier] } else { source })
    previous.push(twin)
  }

  Twins { first, previous, has_pool }
}

fn previous_with_script<Step: Comparable>(
  scripts: [List<Step>],
  source: Size,
  edit budget: Budget,
) -> Size? {
  require source < scripts.size
  claim if succeeds and result is some(alike) {
    alike < source and identical(scripts[alike], scripts[source])
  }

  claim comparisons() <= budget.spent_since(old budget)

  for earlier in reverse 0..source {
    budget.spend(1)
    if are_same_script(scripts[earlier], scripts[source], edit budget) { return earlier }
  }

  none
}

// Most scripts differ early, so this pays for each step as it gets there.
fn are_same_script<Step: Comparable>(a: [Step], b: [Step], edit budget: Budget) -> Bool {
  claim if succeeds and result { identical(a, b) }
  claim are_same_step.calls.size <= budget.spent_since(old budget)

  if a.size != b.size { return false }
  for index, step in a {
    budget.spend(1)
    if not are_same_step(step, b[index]) { return false }
  }

  true
}

// The claims about the budget count these calls.
fn are_same_step<Step: Comparable>(a: Step, b: Step) -> Bool { a.is_same_as(b) }

pub spec fn comparisons() -> Int { are_same_script.calls.size + are_same_step.calls.size }

internal fn Twins.first_of(self, source: Size) -> Size {
  proved require source < @size()

  @first[source]
}

// Whether another step by source would put it ahead of an earlier twin.
internal fn Twins.would_overtake(self, steps_done: [Size], source: Size) -> Bool {
  proved require source < @size() and steps_done.size == @size()

  @previous[source] is some(earlier) and steps_done[earlier] <= steps_done[source]
}

// The first step that source can't take without overtaking an earlier twin, if it has one.
internal fn Twins.ceiling(self, steps_done: [Size], source: Size) -> Size? {
  proved require source < @size() and steps_done.size == @size()

  steps_done[try @previous[source]]
}

// Of source and its twins, the one that's nearest to a step and not past it, or else source.
internal fn Twins.nearest_before(self, steps_done: [Size], source: Size, step: Size) -> Size {
  proved require source < @size() and steps_done.size == @size()
  claim result < @size()

  var nearest = source
  for twin, done in steps_done {
    if @first[twin] != @first[source] or done > step { continue }
    if steps_done[nearest] > step or steps_done[nearest] < done { nearest = twin }
  }

  nearest
}

// For each source, the fewest steps that it can have done without falling behind a later twin.
internal fn Twins.floors(self, steps_done: [Size]) -> List<Size> {
  proved require steps_done.size == @size()

  claim result.size == steps_done.size
  claim every source, floor in result {
    every step: Size { @are_behind(steps_done, source, step) == (floor <= step) }
  }

  var floors = List.filled(steps_done.size, Size(0))
  for source, twin in @previous {
    invariant floors.size == steps_done.size and every earlier, floor in floors {
      (every later in 0..source {
        if @previous[later] == earlier { steps_done[later] <= floor }
      })
        and (floor == 0
          or any later in 0..source { @previous[later] == earlier and steps_done[later] == floor })
    }

    if twin is some(earlier) { floors[earlier] = max(floors[earlier], steps_done[source]) }
  }

  floors
}
