import ./letters { untangled }

// Each script is a different letter, between runs of a's that any of them could have written.
fn tangled_scripts() -> List<Text> { "ABCDEFGH".char_list().map(c => "aaaaaaaa{c}aaaaaaaa") }

test "with no budget, neither a shuffle nor a mismatch is reported" {
  expect untangled("ab", ["ab"], budget: 0) == "out of budget"
  expect untangled("ba", ["ab"], budget: 0) == "out of budget"
  expect untangled("a", ["ab"], budget: 0) == "out of budget"
}

test "a shuffle with too many readings to list still gets one of them" {
  scripts = tangled_scripts()
  log = "{"a".repeat(64)}ABCDEFGH{"a".repeat(64)}"
  outcome = untangled(log, scripts.map(script => script[..]), budget: 100_000)
  expect outcome.starts_with("unsettled ")
}

test "a mismatch that's too deep to reach isn't guessed at" {
  scripts = tangled_scripts()
  log = "{"a".repeat(64)}ABCDEFGH{"a".repeat(63)}?"
  expect untangled(log, scripts.map(script => script[..]), budget: 100_000) == "out of budget"
}
