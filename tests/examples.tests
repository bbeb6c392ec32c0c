import untangle
import ./helpers/letters { untangled }

test "a shuffle is attributed to its sources" {
  expect untangled("axbycz", ["abc", "xyz"]) == "complete 010101"
}

test "a later item can decide who wrote an earlier one" {
  expect untangled("acab", ["ab", "ac"]) == "complete 1100"
}

test "items that two sources could swap are uncertain" {
  expect untangled("aabc", ["ab", "ac"]) == "complete [01][01]01"
  expect untangled("xaabca", ["xab", "ac", "a"]) == "complete 0[01][01]012"
}

test "sources with equal scripts can't be told apart" {
  expect untangled("axabb", ["ab", "x", "ab"]) == "complete [02]1[02][02][02]"
}

test "either copy of a repeated item could be the stray" {
  expect untangled("aab", ["ab"], max_strays: 1) == "complete [0-][0-]0"
  expect untangled("aba", ["ab"], max_strays: 1) == "complete 00-"
}

test "an attribution names its certain and uncertain items" {
  outcome = untangle.attribute([1, 1, 2, 3], [[1, 2], [1, 3]], (item, step) => item == step)
  :complete(found) = outcome else panic("this is a shuffle")
  expect found.uncertain_items() == [0, 1]
  expect found.certain_owner(0) is none and found.certain_owner(3) == :source(1)
}

test "the first item that no reading explains is blamed" {
  expect untangled("axcybz", ["abc", "xyz"]) == "mismatch at 2 after 01 [1, 1]"
  expect untangled("acb", ["ab", "ac"]) == "mismatch at 2 after 11 [0, 2]"
  expect untangled("abb", ["ab"]) == "mismatch at 2 after 00 [2]"
}

test "a list that stops short has no item to blame" {
  expect untangled("axb", ["abc", "xy"]) == "ended early after 010 [2, 1]"
}

test "strays are allowed up to the allowance" {
  expect untangled("a?b!", ["ab"], max_strays: 2) == "complete 0-0-"
  expect untangled("a?b!", ["ab"], max_strays: 1 << 56) == "complete 0-0-"
  expect untangled("a?b!", ["ab"], max_strays: 1) == "mismatch at 3 after 0-0 [2]"
}

test "the allowance doesn't excuse a missing step" {
  expect untangled("a?c", ["abc"], max_strays: 9) == "ended early after 0-- [1]"
}

test "lists and scripts may be empty" {
  expect untangled("", []) == "complete "
  expect untangled("a", ["", "a", ""]) == "complete 1"
  expect untangled("", ["a"]) == "ended early after  [0]"
  expect untangled("a", []) == "mismatch at 0 after  []"
  expect untangled("a", [], max_strays: 1) == "complete -"
}

data Between { low: Int, high: Int }

test "steps needn't have the items' type" {
  scripts: List<List<Between>> = [[Between { low: 0, high: 9 }], [Between { low: 5, high: 6 }]]
  outcome = untangle.attribute([5, 8], scripts, (n, step) => step.low <= n <= step.high)
  expect outcome is :complete(found) and found.owners == [:source(1), :source(0)]
}

// A step is the fields of a line, and a worker prints them in the order that they were added.
fn printed(fields: Map<Text, Int>) -> Text {
  fields.map((name, value) => "{name}={value}").join(" ")
}

test "scripts that are `==` but match different items are told apart" {
  scripts: List<List<Map<Text, Int>>> = [
    [Map.of_pairs([("x", 1), ("y", 2)])],
    [Map.of_pairs([("y", 2), ("x", 1)])],
  ]

  first = each(0..2)
  lines = [printed(scripts[first][0]), printed(scripts[1 - first][0])]
  outcome = untangle.attribute(lines, scripts, (line, step) => line == printed(step))
  expect outcome is :complete(found)
    and found.candidates == [[:source(first)], [:source(1 - first)]]
}

test "an item isn't called certain because 0.0 is `==` to -0.0" {
  scripts: List<List<F64>> = [[0.0], [-0.0], [-1.0]]
  outcome = untangle.attribute([-1, 1, -1], scripts, (sign, step) => F64(sign) / step > 0.0)
  expect outcome is :complete(found)
    and found.candidates == [[:source(1), :source(2)], [:source(0)], [:source(1), :source(2)]]
}
