import tasks
import untangle { Signatures }
import ./helpers/letters { reconstructed, untangled }

test "a signature costs what the README says" {
  signed = [(0, 0), (1, 1), (3, 1)].first_items(each(0..=3))

  // Four clear items, two sources and their comparison.
  budget = 4 * (3 * 2 + 17) + 2 * 16 + 2 + 4 * signed.size
  expect untangled("axby", ["ab", "xy"], 0, budget, signed) == "complete 0101"
  expect untangled("axby", ["ab", "xy"], 0, budget - 1, signed) == "out of budget"
  expect reconstructed("axby", ["ab", "xy"], 0, 0, false, budget, signed) == "complete 0101 ss ss"
  expect reconstructed("axby", ["ab", "xy"], 0, 0, false, budget - 1, signed) == "out of budget"
}

test "with no budget, a signature isn't blamed" {
  expect untangled("a", ["a"], budget: 0, signed: [(0, 7)]) == "out of budget"
  expect reconstructed("a", ["a"], budget: 0, signed: [(0, 7)]) == "out of budget"
}

test "signatures take no more than 24 bytes for each unit, however many there are" {
  items = List.filled_by(100_000, index => index)
  signed: Signatures = Map.of(items, index => (index, index))
  scripts: List<List<Int>> = [[0]]
  budget = each(1000, 30_000, 4 * items.size)
  (outcome, finding) = tasks.isolated(limits: tasks.Limits { memory: 24 * budget }, () => {
    (
      untangle.attribute(items, scripts, (a, b) => a == b, 0, budget, signed),
      untangle.reconstruct(items, scripts, (a, b) => a == b, 0, budget, signed: signed),
    )
  })

  expect outcome == :out_of_budget and finding == :out_of_budget
}

test "a signature for an item that isn't there changes no answer, on any budget" {
  set_time_limit(120s)
  (listed, expected) = each((0, "complete [01][01]-"), (1, "complete 10-"))
  signed = [(0, 1)].first_items(listed)
  with_more = signed + [(each(3, -1), 0)]
  expect untangled("aax", ["a", "a"], 1, 1000, with_more) == expected
  for budget in 0..=1000 {
    expect untangled("aax", ["a", "a"], 1, budget, with_more)
      == untangled("aax", ["a", "a"], 1, budget, signed)
    expect reconstructed("aax", ["a", "a"], 1, budget: budget, signed: with_more)
      == reconstructed("aax", ["a", "a"], 1, budget: budget, signed: signed)
  }
}
