import random
import untangle { Fate, Finding, Owner, Reading, Reconstruction, StepId }
import ./damage_model { Damaged }
import ./helpers/small_cases {
  all_signatures, binary_lists, binary_scripts, random_case, random_damage, random_signed_damage,
  with_outside_signatures,
}
import ./model { Case }

fn finding_of(case: Damaged, budget: Size = untangle.default_budget) -> Finding {
  untangle.reconstruct(
    case.items,
    case.scripts,
    (item, step) => step.has(item),
    case.max_strays,
    budget,
    case.max_lost,
    case.may_be_unfinished,
    case.signed,
  )
}

fn expect_agreement(case: Damaged) {
  longest = case.longest_readings()
  complete = longest.filter(reading => case.is_complete(reading))
  match finding_of(case) {
    :complete(found) => expect_all_valid(case, complete, found)
    :mismatch(item, before) => {
      expect item == longest[0].size and item < case.items.size
      expect_among_best(case, longest, before, must_finish: false)
    }
    :ended_early(partial) => {
      expect complete.is_empty() and longest[0].size == case.items.size
      expect_among_best(case, longest, partial, must_finish: false)
    }
    :unsettled(_) | :out_of_budget => panic("the default budget is plenty for a small case")
  }
}

fn expect_all_valid(case: Damaged, complete: [List<StepId?>], found: Reconstruction) {
  expect_among_best(case, complete, found.reading, not case.may_be_unfinished)
  valid = case.with_fewest_faults(complete, not case.may_be_unfinished)
  everyone = List.filled_by(case.scripts.size, source => Owner.source(source)) + [Owner.stray]
  expect found.candidates == List.filled_by(case.items.size, item => {
    everyone.filter(owner => valid.any(reading => owner_of(reading[item]) == owner))
  })

  expect found.fates.map(fates => fates.size) == case.scripts.map(script => script.size)
  for id in case.steps() {
    for fate in Fate.all {
      expect found.fates[id.source][id.step].has(fate)
        == valid.any(reading => case.fate_in(reading, id) == fate)
    }
  }
}

fn expect_among_best(case: Damaged, all: [List<StepId?>], reading: Reading, must_finish: Bool) {
  expect case.with_fewest_faults(all, must_finish).has(reading.matched)
  expect reading.owners == reading.matched.map(owner_of)
  expect reading.lost == case.lost_in(reading.matched, must_finish)
  done = case.steps().filter(id => reading.matched.has(id) or reading.lost.has(id))
  expect reading.steps_done
    == List.filled_by(case.scripts.size, source => Size(done.count(id => id.source == source)))
}

fn owner_of(matched: StepId?) -> Owner {
  if matched is some(id) { :source(id.source) } else { :stray }
}

test "every small damaged case of two scripts agrees with the model" {
  set_time_limit(120s)
  (max_strays, max_lost, may_be_unfinished) = (each(0..=2), each(0..=2), each(false, true))
  scripts = binary_scripts()
  for items in binary_lists(4) {
    for first in scripts {
      for second in scripts {
        expect_agreement(Damaged {
          items,
          scripts: [first, second],
          max_strays,
          max_lost,
          may_be_unfinished,
        })
      }
    }
  }
}

test "shuffles that lost items agree with the model" (seed: u64) {
  set_time_limit(120s)
  var rng = random.new(seed)
  for _ in 0..5 { expect_agreement(random_damage(edit rng)) }
}

test "every small damaged and signed case of two scripts agrees with the model" {
  set_time_limit(120s)
  (max_strays, max_lost, may_be_unfinished) = (each(0..=1), each(0, 2), each(false, true))
  scripts = binary_scripts()
  for items in binary_lists(3) {
    for signed in all_signatures(items.size) {
      for index, first in scripts {
        for second in scripts[index..] {
          expect_agreement(Damaged {
            items,
            scripts: [first, second],
            max_strays,
            max_lost,
            may_be_unfinished,
            signed,
          })
        }
      }
    }
  }
}

test "signed shuffles that lost items agree with the model" (seed: u64) {
  set_time_limit(120s)
  var rng = random.new(seed)
  for _ in 0..5 { expect_agreement(random_signed_damage(edit rng)) }
}

test "a smaller budget can lose a finding, but never changes it" (seed: u64) {
  set_time_limit(120s)
  var rng = random.new(seed)
  expect_same_on_smaller_budgets(random_damage(edit rng))
  expect_same_on_smaller_budgets(random_signed_damage(edit rng))
}

fn expect_same_on_smaller_budgets(case: Damaged) {
  full = finding_of(case)
  var budget: Size = 0
  while finding_of(case, budget) != full {
    match finding_of(case, budget) {
      :unsettled(reading) => expect full is :complete(found) and found.reading == reading
      other => expect other == :out_of_budget
    }

    budget += 1 + budget / 20
  }
}

test "a shuffle keeps its candidates and has every step seen, whatever is chosen" (seed: u64) {
  var rng = random.new(seed)
  Case { items, scripts, max_strays, signed: _ } = random_case(edit rng)
  :complete(before) = untangle.attribute(items, scripts, (a, b) => b.has(a), max_strays) else return
  case = Damaged {
    items,
    scripts,
    max_strays: max_strays + rng.below(9),
    max_lost: rng.below(9),
    may_be_unfinished: rng.below(2) == 0,
  }

  :complete(found) = finding_of(case) else panic("not complete")
  expect found.candidates == before.candidates
  expect case.steps().all(id => found.certain_fate(id.source, id.step) == :seen)
}

test "signatures outside the list change no finding, whatever the budget" (seed: u64) {
  set_time_limit(120s)
  var rng = random.new(seed)
  var case = if rng.below(2) == 0 {
    random_damage(edit rng)
  } else {
    random_signed_damage(edit rng)
  }

  case.signed.retain((item, _) => 0 <= item < case.items.size)
  other = Damaged {
    ..case,
    signed: with_outside_signatures(edit rng, case.signed, case.items.size),
  }

  for budget in 0..1000 { expect finding_of(other, budget) == finding_of(case, budget) }
}
