import tasks
import untangle { Outcome }
import ./helpers/costs { Matcher, SameOrZero, budget_needed, distinct_steps }
import ./helpers/letters { untangled }

// Each script is a different letter, between runs of a's that any of them could have written.
fn tangled_scripts() -> List<Text> { "ABCDEFGH".char_list().map(c => "aaaaaaaa{c}aaaaaaaa") }

test "with no budget, neither a shuffle nor a mismatch is reported" {
  expect untangled("ab", ["ab"], budget: 0) == "out of budget"
  expect untangled("ba", ["ab"], budget: 0) == "out of budget"
  expect untangled("a", ["ab"], budget: 0) == "out of budget"
}

test "a shuffle with too many readings to list still gets one of them" {
  scripts = tangled_scripts()
  log = "{"a".repeat(64)}ABCDEFGH{"a".repeat(64)}"
  outcome = untangled(log, scripts.map(script => script[..]), budget: 100_000)
  expect outcome.starts_with("unsettled ")
}

test "a mismatch that's too deep to reach isn't guessed at" {
  scripts = tangled_scripts()
  log = "{"a".repeat(64)}ABCDEFGH{"a".repeat(63)}?"
  expect untangled(log, scripts.map(script => script[..]), budget: 100_000) == "out of budget"
}

test "the matching function isn't called until it's paid for" {
  // The source takes 16 units, which leaves one.
  outcome = untangle.attribute([1, 2], [[1, 2]], (_, _) => panic("not paid for"), budget: 17)
  expect outcome == :out_of_budget
}

test "the matching function is called no more often than the budget says"
    with Matcher = SameOrZero {} {
  sources = each(1, 3, 30)
  scripts = List.filled_by(sources, source => List.filled(2, source + 1))
  items = List.filled(2 * sources - 1, 0) + each([0], [-1], [0, -1])
  for budget in [0, 1, 2, 5, 10, 30, 100, 300, 1000, 3000] {
    before = Matcher.matches.calls.size
    _ = untangle.attribute(items, scripts, (item, step) => Matcher.matches(item, step), 0, budget)
    expect Matcher.matches.calls.size - before <= budget
  }

  expect Matcher.matches called
}

const steps_each = 20

// Returns the outcome for a budget that's just enough. A source costs 16, and comparing two scripts
// that differ in their first step costs 2, on top of the units that are given.
fn outcome_that_costs(
  units: Size,
  items: [Int],
  scripts: [List<Int>],
  max_strays: Size = 0,
) -> Outcome {
  budget = units + 16 * scripts.size + scripts.size * (scripts.size - 1)
  expect untangle.attribute(items, scripts, (a, b) => a == b, max_strays, budget - 1)
    == :out_of_budget
  untangle.attribute(items, scripts, (a, b) => a == b, max_strays, budget)
}

test "a clear item costs what the README says" {
  sources = each(1, 2, 3, 12)
  scripts = distinct_steps(sources, steps_each)
  items = scripts.join([])
  expect outcome_that_costs(items.size * (3 * sources + 17), items, scripts) is :complete(_)
}

test "a clear item costs more while a stray is still to come" {
  sources = each(1, 2, 3, 12)
  scripts = distinct_steps(sources, steps_each)
  items = scripts.join([])
  units = items.size * (4 * sources + 33) + (3 * sources + 17)
  expect outcome_that_costs(units, items + [-1], scripts, max_strays: 1) is :complete(_)
}

test "comparing two scripts is paid for up to where they differ" {
  shared = each(0, 1, 50)
  scripts = List.filled_by(2, source => List.filled(shared, 0) + [source] + List.filled(9, 0))
  expect outcome_that_costs(shared, [], scripts) is :ended_early(_)
}

test "finding a mismatch is paid for out of what the search for a shuffle left" {
  sources = each(1, 2, 3, 12)
  scripts = distinct_steps(sources, steps_each)
  var items = scripts.join([])
  items[items.size - 1] = -1

  // The search pays for its deadlines, and misses one with its first move.
  search = sources * items.size + (2 * sources + 17)
  diagnosis = (items.size - 1) * (2 * sources + 17) + (sources + 1)
  outcome = outcome_that_costs(search + diagnosis, items, scripts)
  expect outcome is :mismatch(item, _) and item == items.size - 1
}

test "dropping a reading that another is ahead of is paid for" {
  sources = each(1, 2, 3, 12)
  scripts = distinct_steps(sources, steps_each)
  items = scripts[0][..steps_each - 1]

  // Each item could be a stray too, so it has two moves, and one is compared with the other.
  each_item = (sources + 1) + 2 * (sources + 16) + sources
  expect outcome_that_costs(items.size * each_item, items, scripts, max_strays: 1)
    is :ended_early(_)
}

test "a tangled list takes no more than 16 bytes of memory for each unit" {
  budget = 200_000
  scripts = tangled_scripts().map(script => script.char_list())
  items = "{"a".repeat(64)}ABCDEFGH{"a".repeat(64)}{each("", "?")}".char_list()
  outcome = tasks.isolated(limits: tasks.Limits { memory: 16 * budget }, () => {
    untangle.attribute(items, scripts, (item, step) => item == step, 0, budget)
  })

  expect if items.last() == '?' { outcome == :out_of_budget } else { outcome is :unsettled(_) }
}

// This is the most for each unit, since an item costs least when there are few sources.
test "a clear list from one source takes no more than 24 bytes for each unit" {
  items = List.filled(10_000, 0)
  budget = 20 * items.size + 16
  outcome = tasks.isolated(limits: tasks.Limits { memory: 24 * budget }, () => {
    untangle.attribute(items, [items], (item, step) => item == step, 0, budget)
  })

  expect outcome is :complete(_)
}

test "a small budget takes little memory, however long the list is" {
  items = List.filled(1_000_000, 0)
  scripts: List<List<Int>> = if each(false, true) { [[0]] } else { [] }
  max_strays = each(Size(0), items.size)
  outcome = tasks.isolated(limits: tasks.Limits { memory: 1 << 20 }, () => {
    untangle.attribute(items, scripts, (item, step) => item == step, max_strays, budget: 1000)
  })

  expect if max_strays == 0 { outcome is :mismatch(_, _) } else { outcome == :out_of_budget }
}

test "idle workers take no more than 24 bytes for each unit" {
  scripts = List.filled(100_000, List<Int>())
  budget = each(1, 20) * scripts.size
  outcome = tasks.isolated(limits: tasks.Limits { memory: 24 * budget }, () => {
    untangle.attribute(List<Int>(), scripts, (item, step) => item == step, 0, budget)
  })

  expect if budget == scripts.size { outcome == :out_of_budget } else { outcome is :complete(_) }
}

fn is_settled(items: [Int], scripts: [List<Int>], max_strays: Size, budget: Size) -> Bool {
  outcome = untangle.attribute(items, scripts, (a, b) => a == b, max_strays, budget)
  outcome is not :out_of_budget | :unsettled(_)
}

test "memory is in proportion to the budget, whichever part of the input is large" {
  set_time_limit(120s)
  (sources, steps) = each((0, 0), (1, 3000), (30, 100), (300, 3), (3000, 1), (3000, 0))
  are_twins = each(false, true)
  scripts = List.filled_by(sources, source => {
    List.filled_by(steps, step => if are_twins { step } else { source * steps + step })
  })

  noise = each(0, 1, 3000)
  items = scripts.join([]) + List.filled(noise, -1)
  max_strays = each(0, noise)
  budget = budget_needed(limit: 300_000, units => is_settled(items, scripts, max_strays, units))
  outcome = tasks.isolated(limits: tasks.Limits { memory: 24 * budget + 10_000 }, () => {
    untangle.attribute(items, scripts, (a, b) => a == b, max_strays, budget)
  })

  expect outcome == untangle.attribute(items, scripts, (a, b) => a == b, max_strays, budget)
}

type Few = Int where 0 <= it <= 12
type Steps = Int where 0 <= it <= 100

test "steps that come after the scripts differ, and after the list ends, cost nothing" (
  sources: Few,
  shared: Few,
  unused: Steps,
) {
  short = List.filled_by(sources, source => List.filled(shared, 0) + [source + 1])
  long = short.map(script => script + List.filled(unused, 0))
  items = [-1]
  expect budget_needed(limit: 100_000, units => is_settled(items, long, 0, units))
    <= budget_needed(limit: 100_000, units => is_settled(items, short, 0, units))
}
