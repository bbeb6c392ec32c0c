import random
import untangle { Outcome, Owner, Partial }
import ./model { Case }

fn outcome_of(case: Case, budget: Size = untangle.default_budget) -> Outcome {
  untangle.attribute(
    case.items,
    case.scripts,
    (item, step) => step.has(item),
    case.max_strays,
    budget,
    case.signed,
  )
}

fn expect_agreement(case: Case) {
  longest = case.longest_readings()
  complete = longest.filter(owners => case.is_complete(owners))
  match outcome_of(case) {
    :complete(found) => {
      expect complete.has(found.owners)
      expect found.candidates == List.filled_by(case.items.size, item => {
        case.everyone().filter(owner => complete.any(owners => owners[item] == owner))
      })
    }
    :mismatch(item, before) => {
      expect item == longest[0].size and item < case.items.size
      expect_best_partial(case, longest, before)
    }
    :ended_early(partial) => {
      expect complete.is_empty() and longest[0].size == case.items.size
      expect_best_partial(case, longest, partial)
    }
    :unsettled(_) | :out_of_budget => panic("the default budget is plenty for a small case")
  }
}

fn expect_best_partial(case: Case, longest: [List<Owner>], partial: Partial) {
  expect longest.has(partial.owners)
  expect partial.steps_done == case.steps_done(partial.owners)
  expect longest.all(other => stray_count(partial.owners) <= stray_count(other))
}

fn stray_count(owners: [Owner]) -> Int { owners.count(owner => owner is :stray) }

// Every list of 0s and 1s, up to a size.
pub fn binary_lists(max_size: Int) -> List<List<Int>> {
  if max_size == 0 { return [[]] }
  var lists: List<List<Int>> = [[]]
  for rest in binary_lists(max_size - 1) { lists.extend([rest + [0], rest + [1]]) }
  lists
}

test "every small case of two scripts agrees with the model" {
  set_time_limit(120s)
  scripts = binary_lists(2).map(script => script.map(item => List.filled(1, item)))
  for items in binary_lists(5) {
    for first in scripts {
      for second in scripts {
        for max_strays in 0..=2 {
          expect_agreement(Case { items, scripts: [first, second], max_strays })
        }
      }
    }
  }
}

// Unrelated lists nearly always mismatch at once, so this shuffles the scripts and then damages the
// result a little.
pub fn random_case(edit rng: random.Rng) -> Case {
  kinds = 2 + rng.below(4)
  var scripts = List<List<List<Int>>>()
  for _ in 0..1 + rng.below(4) {
    script = rng.choice(scripts) else List<List<Int>>()
    scripts.push(if rng.below(3) == 0 { script } else { random_script(edit rng, kinds) })
  }

  var items = shuffle_of(edit rng, scripts)
  for _ in 0..rng.below(3) {
    items.insert(rng.below(items.size + 1), rng.below(kinds + 1))
  }

  if rng.below(4) == 0 and not items.is_empty() { _ = items.remove(rng.below(items.size)) }

  // The model is exponential in the number of items.
  items.truncate(9)
  Case { items, scripts, max_strays: rng.below(4) }
}

fn random_script(edit rng: random.Rng, kinds: Int) -> List<List<Int>> {
  List.filled_by(rng.below(4), _ => List.filled_by(1 + rng.below(2), _ => rng.below(kinds)))
}

fn shuffle_of(edit rng: random.Rng, scripts: [List<List<Int>>]) -> List<Int> {
  var turns = List<Int>(), done = List.filled(scripts.size, 0), items = List<Int>()
  for source, script in scripts { turns.grow_by(script.size, source) }
  rng.shuffle(edit turns)
  for source in turns {
    step = scripts[source][done[source]]
    items.push(step[rng.below(step.size)])
    done[source] += 1
  }

  items
}

test "damaged shuffles agree with the model" (seed: u64) {
  set_time_limit(120s)
  var rng = random.new(seed)
  for _ in 0..5 { expect_agreement(random_case(edit rng)) }
}

// Every way for two sources and an unlisted one to sign some of a list's items.
pub fn all_signatures(item_count: Int) -> List<Map<Int, Int>> {
  var all: List<Map<Int, Int>> = [Map()]
  for item in 0..item_count {
    for earlier in copy all {
      for signer in 0..3 {
        var signed = copy earlier
        signed[item] = signer
        all.push(signed)
      }
    }
  }

  all
}

test "every small signed case of two scripts agrees with the model" {
  set_time_limit(120s)
  max_strays = each(Size(0), 1)
  scripts = binary_lists(2).map(script => script.map(item => List.filled(1, item)))
  for items in binary_lists(3) {
    for signed in all_signatures(items.size) {
      for first in scripts {
        for second in scripts {
          expect_agreement(Case { items, scripts: [first, second], max_strays, signed })
        }
      }
    }
  }
}

// Signs a few items, mostly by a source that has a step for them. The other signatures may name any
// source, or an item or a source that isn't there.
pub fn random_signatures(
  edit rng: random.Rng,
  items: [Int],
  scripts: [List<List<Int>>],
) -> Map<Int, Int> {
  var signed = Map<Int, Int>()
  for _ in 0..1 + rng.below(4) {
    index = rng.below(items.size + 2) - 1
    anyone = rng.below(scripts.size + 2) - 1
    writers = List.filled_by(scripts.size, source => source).filter(source => {
      items.get(index) is some(item) and scripts[source].any(step => step.has(item))
    })

    signed[index] = if rng.below(5) == 0 { anyone } else { rng.choice(writers) else anyone }
  }

  signed
}

// Some signatures for items that aren't in the list, and then those that are.
pub fn with_outside_signatures(
  edit rng: random.Rng,
  signed: Map<Int, Int>,
  item_count: Int,
) -> Map<Int, Int> {
  var all = Map<Int, Int>()
  for _ in 0..1 + rng.below(4) {
    all[if rng.below(2) == 0 { -1 - rng.below(3) } else { item_count + rng.below(3) }] =
      rng.below(5) - 1
  }

  for item, signer in signed { all[item] = signer }
  all
}

fn random_signed_case(edit rng: random.Rng) -> Case {
  case = random_case(edit rng)
  Case { ..case, signed: random_signatures(edit rng, case.items, case.scripts) }
}

test "damaged shuffles with signatures agree with the model" (seed: u64) {
  set_time_limit(120s)
  var rng = random.new(seed)
  for _ in 0..5 { expect_agreement(random_signed_case(edit rng)) }
}

test "a smaller budget can lose an answer, but never changes it" (seed: u64) {
  set_time_limit(120s)
  var rng = random.new(seed)
  expect_same_on_smaller_budgets(random_case(edit rng))
  expect_same_on_smaller_budgets(random_signed_case(edit rng))
}

fn expect_same_on_smaller_budgets(case: Case) {
  full = outcome_of(case)
  var budget: Size = 0
  while outcome_of(case, budget) != full {
    match outcome_of(case, budget) {
      :unsettled(owners) => expect full is :complete(found) and found.owners == owners
      other => expect other == :out_of_budget
    }

    budget += 1 + budget / 20
  }
}

test "signatures outside the list change no outcome, whatever the budget" (seed: u64) {
  set_time_limit(120s)
  var rng = random.new(seed)
  var case = if rng.below(2) == 0 { random_case(edit rng) } else { random_signed_case(edit rng) }
  case.signed.retain((item, _) => 0 <= item < case.items.size)
  other = Case { ..case, signed: with_outside_signatures(edit rng, case.signed, case.items.size) }
  for budget in 0..1000 { expect outcome_of(other, budget) == outcome_of(case, budget) }
}
