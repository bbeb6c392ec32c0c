import random
import untangle { Outcome, Owner, Partial }
import ./helpers/small_cases {
  all_signatures, binary_lists, binary_scripts, random_case, random_signed_case,
  with_outside_signatures,
}
import ./model { Case }

fn outcome_of(case: Case, budget: Size = untangle.default_budget) -> Outcome {
  untangle.attribute(
    case.items,
    case.scripts,
    (item, step) => step.has(item),
    case.max_strays,
    budget,
    case.signed,
  )
}

fn expect_agreement(case: Case) {
  longest = case.longest_readings()
  complete = longest.filter(owners => case.is_complete(owners))
  match outcome_of(case) {
    :complete(found) => {
      expect complete.has(found.owners)
      expect found.candidates == List.filled_by(case.items.size, item => {
        case.everyone().filter(owner => complete.any(owners => owners[item] == owner))
      })
    }
    :mismatch(item, before) => {
      expect item == longest[0].size and item < case.items.size
      expect_best_partial(case, longest, before)
    }
    :ended_early(partial) => {
      expect complete.is_empty() and longest[0].size == case.items.size
      expect_best_partial(case, longest, partial)
    }
    :unsettled(_) | :out_of_budget => panic("the default budget is plenty for a small case")
  }
}

fn expect_best_partial(case: Case, longest: [List<Owner>], partial: Partial) {
  expect longest.has(partial.owners)
  expect partial.steps_done == case.steps_done(partial.owners)
  expect longest.all(other => stray_count(partial.owners) <= stray_count(other))
}

fn stray_count(owners: [Owner]) -> Int { owners.count(owner => owner is :stray) }

test "every small case of two scripts agrees with the model" {
  set_time_limit(120s)
  scripts = binary_scripts()
  for items in binary_lists(5) {
    for first in scripts {
      for second in scripts {
        for max_strays in 0..=2 {
          expect_agreement(Case { items, scripts: [first, second], max_strays })
        }
      }
    }
  }
}

test "damaged shuffles agree with the model" (seed: u64) {
  set_time_limit(120s)
  var rng = random.new(seed)
  for _ in 0..5 { expect_agreement(random_case(edit rng)) }
}

test "every small signed case of two scripts agrees with the model" {
  set_time_limit(120s)
  max_strays = each(Size(0), 1)
  scripts = binary_scripts()
  for items in binary_lists(3) {
    for signed in all_signatures(items.size) {
      for first in scripts {
        for second in scripts {
          expect_agreement(Case { items, scripts: [first, second], max_strays, signed })
        }
      }
    }
  }
}

test "damaged shuffles with signatures agree with the model" (seed: u64) {
  set_time_limit(120s)
  var rng = random.new(seed)
  for _ in 0..5 { expect_agreement(random_signed_case(edit rng)) }
}

test "a smaller budget can lose an answer, but never changes it" (seed: u64) {
  set_time_limit(120s)
  var rng = random.new(seed)
  expect_same_on_smaller_budgets(random_case(edit rng))
  expect_same_on_smaller_budgets(random_signed_case(edit rng))
}

fn expect_same_on_smaller_budgets(case: Case) {
  full = outcome_of(case)
  var budget: Size = 0
  while outcome_of(case, budget) != full {
    match outcome_of(case, budget) {
      :unsettled(owners) => expect full is :complete(found) and found.owners == owners
      other => expect other == :out_of_budget
    }

    budget += 1 + budget / 20
  }
}

test "signatures outside the list change no outcome, whatever the budget" (seed: u64) {
  set_time_limit(120s)
  var rng = random.new(seed)
  var case = if rng.below(2) == 0 { random_case(edit rng) } else { random_signed_case(edit rng) }
  case.signed.retain((item, _) => 0 <= item < case.items.size)
  other = Case { ..case, signed: with_outside_signatures(edit rng, case.signed, case.items.size) }
  for budget in 0..1000 { expect outcome_of(other, budget) == outcome_of(case, budget) }
}
