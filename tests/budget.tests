import tasks
import untangle
import ./letters { untangled }

// Each script is a different letter, between runs of a's that any of them could have written.
fn tangled_scripts() -> List<Text> { "ABCDEFGH".char_list().map(c => "aaaaaaaa{c}aaaaaaaa") }

test "with no budget, neither a shuffle nor a mismatch is reported" {
  expect untangled("ab", ["ab"], budget: 0) == "out of budget"
  expect untangled("ba", ["ab"], budget: 0) == "out of budget"
  expect untangled("a", ["ab"], budget: 0) == "out of budget"
}

test "a shuffle with too many readings to list still gets one of them" {
  scripts = tangled_scripts()
  log = "{"a".repeat(64)}ABCDEFGH{"a".repeat(64)}"
  outcome = untangled(log, scripts.map(script => script[..]), budget: 100_000)
  expect outcome.starts_with("unsettled ")
}

test "a mismatch that's too deep to reach isn't guessed at" {
  scripts = tangled_scripts()
  log = "{"a".repeat(64)}ABCDEFGH{"a".repeat(63)}?"
  expect untangled(log, scripts.map(script => script[..]), budget: 100_000) == "out of budget"
}

test "the matching function isn't called until it's paid for" {
  outcome = untangle.attribute([1, 2], [[1, 2]], (_, _) => panic("not paid for"), budget: 1)
  expect outcome == :out_of_budget
}

test "a clear item costs what the README says" {
  log = "ab".repeat(500)
  scripts = ["a".repeat(500), "b".repeat(500)]
  budget = log.size * (3 * scripts.size + 17)

  // Comparing the two scripts costs one more than their size.
  expect untangled(log, [scripts[0], scripts[1]], budget: budget + 501).starts_with("complete")
  expect untangled(log, [scripts[0], scripts[1]], budget: budget + 500) == "out of budget"
}

test "a small budget takes little memory, however long the list is" {
  items = List.filled(1_000_000, 0)
  scripts: List<List<Int>> = if each(false, true) { [[0]] } else { [] }
  max_strays = each(Size(0), items.size)
  outcome = tasks.isolated(limits: tasks.Limits { memory: 1 << 20 }, () => {
    untangle.attribute(items, scripts, (item, step) => item == step, max_strays, budget: 1000)
  })

  expect if max_strays == 0 { outcome is :mismatch(_, _) } else { outcome == :out_of_budget }
}
