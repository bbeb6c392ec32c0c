// What the caller asked, and the ways to account for one more item of it.

part proofs/puzzle

import ../rules {
  Owner, Signatures, are_in_order, is_complete, is_reading_with, may_go_to, share, stray_count,
}
import ./budget { Budget, move_overhead }
import ./comparable { Comparable }
import ./twins { Twins, comparisons }
import ./work { try_step }

// The words of memory that it takes to note a signature's source.
const signature_price = 4

// The matching function belongs here too, but a closure can't be stored, so it's passed alongside.
pub data Puzzle<Item, Step> {
  items: [Item],
  scripts: [List<Step>],
  max_strays: Size,
  // This may have items that aren't in the list, so only ever look an item up in it.
  signed: read Signatures,
  has_signed_item: Bool,
  twins: Twins,
}

pub fn Puzzle.new<Item, Step: Comparable>(
  items: [Item],
  scripts: [List<Step>],
  max_strays: Size,
  signed: Signatures,
  edit budget: Budget,
) -> Puzzle<Item, Step> {
  claim if succeeds {
    result.is_sound() and identical(result, Puzzle { ..result, items, scripts, max_strays, signed })
  }

  claim comparisons() <= budget.spent_since(old budget)

  var signers = Set<Int>()
  for item, source in signed {
    invariant every done, signer in signed {
      if 0 <= done < items.size and not _rest.has(done) { signers.has(signer) }
    }

    if item < 0 or item >= items.size { continue }
    budget.spend(signature_price)
    signers.add(source)
  }

  twins = Twins.new(scripts, signers, edit budget)
  Puzzle { items, scripts, max_strays, signed, has_signed_item: not signers.is_empty(), twins }
}

// Whether an item was signed by some source other than this one.
pub fn Puzzle.is_signed_by_other(self, item: Int, source: Int) -> Bool {
  // This is in the inner loops, where even a lookup in an empty Map slows a search down.
  not @signed.is_empty() and @signed.get(item) is some(signer) and signer != source
}

// How far a reading has got. What can happen next depends only on this, so a search can treat all
// the readings that share it as one.
//
// It's a Position that has lost nothing, but it's kept apart for speed. A graph stores and hashes
// one for each of its vertices, so it has no field to spare, and `covers` needn't count strays.
pub type Progress {
  pub readonly items_read: Size,
  pub readonly strays: Size,
  pub readonly steps_done: List<Size>,
}
  claim @items_read == @strays + @steps_done.sum()

pub fn Progress.start(script_count: Size) -> Progress {
  claim result.is_of([]) and result.steps_done.size == script_count

  Progress { items_read: 0, strays: 0, steps_done: List.filled(script_count, Size(0)) }
}

// The progress once the next item has been given to owner.
internal fn Progress.after(self, owner: Owner) -> Progress {
  proved require @items_read < Size.max_items()
  proved require if owner is :source(source) { source < @steps_done.size }
  claim @leads_to(owner, result)

  var next = copy self
  next.items_read += 1
  match owner {
    :source(source) => next.steps_done[source] += 1
    :stray => next.strays += 1
  }

  next
}

// Whether this has got at least as far as other in every script. If both have read the same items,
// it can then explain whatever other can: the strays that it has saved pay for the items that other
// would catch up with.
internal fn Progress.covers(self, other: Progress) -> Bool {
  proved require @steps_done.size == other.steps_done.size
  claim result == @is_as_far_as(other)

  for source, done in @steps_done {
    if done < other.steps_done[source] { return false }
  }

  true
}

// How many more items there are than steps, which is negative if there are fewer. It's none if
// more steps are missing than may be lost.
pub fn Puzzle.spare_items(self, max_lost: Size = 0) -> Int? {
  spec exact = @exact_spare()
  claim if result is some(count) { count == exact >= -max_lost } else { exact < -max_lost }

  var spare: Int = @items.size
  for script in @scripts {
    spare -= script.size
    if spare < -max_lost { return none }
  }

  spare
}

// Everyone who could have written the next item, if there is one, without overtaking a twin. This
// also pays for the moves that the caller will make with them.
internal fn Puzzle.next_owners(
  self,
  matches: pure fn(Item, Step) -> Bool,
  progress: Progress,
  edit budget: Budget,
) -> List<Owner> {
  proved require progress.steps_done.size == @scripts.size and @twins.size() == @scripts.size
  claim try_step.calls.size <= budget.spent_since(old budget)
  claim if succeeds {
    try_step.calls.size + result.size * @move_price() < budget.spent_since(old budget)
  }

  claim if succeeds { budget.left < old budget.left }
  claim if succeeds {
    every owner in result { @allows(matches, progress, owner) }
  }

  claim if succeeds {
    every owner: Owner {
      if @offers(matches, progress, owner) { result.has(owner) }
    }
  }

  budget.spend(@scripts.size + 1)
  item = @items.get(progress.items_read) else return []
  var owners = List<Owner>()
  for source, script in @scripts {
    invariant every owner: Owner {
      if owner is :source(tried) and tried < source and @offers(matches, progress, owner) {
        owners.has(owner)
      }
    }

    if @twins.would_overtake(progress.steps_done, source) { continue }
    if @is_signed_by_other(progress.items_read, source) { continue }
    done = progress.steps_done[source]
    if done < script.size and try_step(matches, item, script[done]) { owners.push(:source(source)) }
  }

  if progress.strays < @max_strays { owners.push(:stray) }
  for paid in 0..owners.size {
    invariant budget.spent_since(old budget) == @scripts.size + 1 + paid * @move_price()

    budget.spend(@scripts.size + move_overhead)
  }

  owners
}

// These owners and all of their twins, with the sources first and in order.
internal fn Puzzle.with_twins(self, owners: [Owner]) -> List<Owner> {
  proved require @twins.size() == @scripts.size
  proved require every owner in owners { @has_owner(owner) }
  claim every owner in owners {
    every other: Owner {
      if @twins.are_alike(other, owner) and @has_owner(other) { result.has(other) }
    }
  }

  claim are_in_order(result)
  claim every other in result {
    any owner in owners { @twins.are_alike(other, owner) }
  }

  var all = List<Owner>()
  for source in 0..@scripts.size {
    invariant are_in_order(all) and every other in all {
      other is :source(tried)
        and tried < source
        and any owner in owners { @twins.are_alike(other, owner) }
    }

    invariant every owner in owners {
      every other: Owner {
        if other is :source(tried) and tried < source and @twins.are_alike(other, owner) {
          all.has(other)
        }
      }
    }

    first = @twins.first_of(source)
    if owners.any(owner => owner is :source(other) and @twins.first_of(other) == first) {
      all.push(:source(source))
    }
  }

  if owners.has(:stray) { all.push(:stray) }
  all
}
