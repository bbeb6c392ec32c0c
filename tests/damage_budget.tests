import tasks
import untangle { Finding }
import ./helpers/costs { Matcher, SameOrZero, budget_needed, distinct_steps }
import ./helpers/letters { reconstructed }

// The arguments of a call of `reconstruct`. A step is a number, and only that item matches it.
data Call {
  items: List<Int>,
  scripts: List<List<Int>>,
  max_strays: Size = 0,
  max_lost: Size = 0,
  may_be_unfinished: Bool = false,
}

fn Call.finding(self, budget: Size) -> Finding {
  untangle.reconstruct(
    @items,
    @scripts,
    (a, b) => a == b,
    @max_strays,
    budget,
    @max_lost,
    @may_be_unfinished,
  )
}

fn Call.is_settled_by(self, budget: Size) -> Bool {
  @finding(budget) is not :out_of_budget | :unsettled(_)
}

test "as the budget grows, a damaged list is out of budget, then unsettled, then complete" {
  var answers = List<Text>()
  for budget in 0..1000 {
    answers.push(reconstructed("axcy", ["abc", "xy"], 3, 3, budget: budget))
  }

  answers.dedup()
  expect answers == ["out of budget", "unsettled 0101 [3, 2] lost [0.1]", "complete 0101 sls ss"]
}

test "a shuffle costs what it does for `attribute`, whatever is allowed" {
  sources = each(1, 2, 12)
  items = List.filled_by(20 * sources, index => index)
  call = Call {
    items,
    scripts: distinct_steps(sources, 20),
    max_strays: 99,
    max_lost: 99,
    may_be_unfinished: each(false, true),
  }

  budget = items.size * (3 * sources + 17) + 16 * sources + sources * (sources - 1)
  expect call.finding(budget) is :complete(_) and not call.is_settled_by(budget - 1)
}

test "a clear item of a damaged list costs what the README says" {
  (sources, lost) = (each(1, 4, 12), each(1, 10))
  all = List.filled_by(200 * sources, index => index)
  items = all[..all.size - lost - sources] + all[all.size - sources..]
  call = Call { items, scripts: distinct_steps(sources, 200), max_strays: 999, max_lost: 999 }
  expect call.is_settled_by(items.size * ((lost + 9) * sources + 40))
}

test "allowance to spare costs nothing" {
  items = [0, 1, -1, 3, 4, 5, 5, 8, 9]
  tight = Call { items, scripts: distinct_steps(2, 5), max_strays: 2, max_lost: 3 }
  loose = Call { ..tight, max_strays: 1 << 56, max_lost: 1 << 56 }
  needed = budget_needed(limit: 100_000, units => tight.is_settled_by(units))
  expect budget_needed(limit: 100_000, units => loose.is_settled_by(units)) == needed < 100_000
}

test "looking for lost steps calls the matching function no more often than the budget says"
    with Matcher = SameOrZero {} {
  scripts = distinct_steps(each(1, 3, 30), 20)
  items = [0, 7, -1, 0, 19]
  may_be_unfinished = each(false, true)
  for budget in [0, 1, 10, 30, 100, 300, 1000, 3000] {
    before = Matcher.matches.calls.size
    _ = untangle.reconstruct(
      items,
      scripts,
      (a, b) => Matcher.matches(a, b),
      2,
      budget,
      999,
      may_be_unfinished,
    )
    expect Matcher.matches.calls.size - before <= budget
  }

  expect Matcher.matches called
}

fn expect_memory_within(call: Call, budget: Size) {
  finding = tasks.isolated(limits: tasks.Limits { memory: 24 * budget + 10_000 }, () => {
    call.finding(budget)
  })

  expect finding == call.finding(budget)
}

test "a damaged list takes memory in proportion to the budget, whichever part is large" {
  set_time_limit(120s)
  (sources, steps) = each((0, 0), (1, 3000), (4, 700), (300, 3), (3000, 0))
  scripts = if each(false, true) {
    distinct_steps(sources, steps)
  } else {
    List.filled(sources, List.filled_by(steps, step => step))
  }

  // None of the steps were written, or all but the first, or all of them.
  all = scripts.join([])
  written = all.last_items(each(0, max(all.size - 1, 0), all.size))
  call = Call {
    items: written + List.filled(each(0, 3000), -1),
    scripts,
    max_strays: 1 << 56,
    max_lost: 1 << 56,
    may_be_unfinished: each(false, true),
  }

  expect_memory_within(call, budget_needed(limit: 300_000, units => call.is_settled_by(units)))
}

test "a small budget takes little memory, however long the list or the script is" {
  long = List.filled(1_000_000, 0)
  (items, script) = each((long, List.filled(1, 1)), (List.filled(1, 0), long))
  call = Call {
    items,
    scripts: [script],
    max_strays: 1 << 56,
    max_lost: 1 << 56,
    may_be_unfinished: each(false, true),
  }

  expect_memory_within(call, budget: 1000)
  expect not call.is_settled_by(1000)
}

test "a tangled list that lost a line isn't guessed at" {
  scripts = List.filled_by(8, worker => List.filled(8, 0) + [worker + 1] + List.filled(8, 0))
  items = List.filled(64, 0) + [1, 2, 3, 4, 5, 6, 7] + List.filled(64, 0)
  call = Call { items, scripts, max_strays: 5, max_lost: 5, may_be_unfinished: each(false, true) }
  expect_memory_within(call, budget: 200_000)
  expect call.finding(200_000) == :out_of_budget
}
