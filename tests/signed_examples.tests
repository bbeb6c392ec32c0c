import ./helpers/letters { reconstructed, untangled }

// Returns what `attribute` says. `reconstruct` has to say the same, and then a little more.
fn both_ways(log: Str, scripts: [Str], max_strays: Size = 0, signed: [(Int, Int)] = []) -> Text {
  outcome = untangled(log, scripts, max_strays, signed: signed)
  expect reconstructed(log, scripts, max_strays, signed: signed).starts_with("{outcome} ")
  outcome
}

const jobs: [Str; 2] = ["sak", "sbk"]

test "a signature settles its own item, and others too" {
  expect both_ways("ssabkk", jobs) == "complete [01][01]01[01][01]"
  expect both_ways("ssabkk", jobs, signed: [(0, 1)]) == "complete 1001[01][01]"
  expect both_ways("ssabkk", jobs, signed: [(0, 1), (5, 0)]) == "complete 100110"
}

// Two readings tie for the first two items, and the calls happen to return different ones.
test "a signed item still has to match its signer's step" {
  expect untangled("ssabkk", jobs, signed: [(2, 1)]) == "mismatch at 2 after 01 [1, 1]"
  expect reconstructed("ssabkk", jobs, signed: [(2, 1)]) == "mismatch at 2 after 10 [1, 1] lost []"
}

test "a signature can contradict a later item" {
  expect both_ways("sasbkk", jobs) == "complete 0011[01][01]"
  expect both_ways("sasbkk", jobs, signed: [(0, 1)]) == "mismatch at 1 after 1 [0, 1]"
}

test "a signed line that's written twice uses up a stray" {
  signed = [(0, 0), (1, 0)]
  expect both_ways("aaabc", ["ab", "ac"], 1, signed) == "complete [0-][0-]101"
  expect both_ways("aaabc", ["ab", "ac"], signed: signed) == "mismatch at 1 after 0 [1, 0]"
}

test "an item whose signer has no script can only be a stray" {
  signed = [(0, each(7, 1, -1, Int.max_value()))]
  expect both_ways("aab", ["ab"], 1, signed) == "complete -00"
  expect both_ways("aab", ["ab"], signed: signed) == "mismatch at 0 after  [0]"
}

test "a signature for an item that isn't there signs nothing" {
  signed = [(each(-1, 3, Int.max_value()), each(0, 1))]
  expect both_ways("aab", ["ab", "ab"], signed: signed) == both_ways("aab", ["ab", "ab"])
}

test "a signer is told apart from the workers who share its script" {
  pool = ["ab", "ab", "ab"]
  expect both_ways("abaabb", pool, signed: [(0, 2)]) == "complete 22[01][01][01][01]"
  expect both_ways("abaabb", pool, signed: [(1, 1)]) == "complete 11[02][02][02][02]"
  expect both_ways("abaabb", pool, signed: [(5, 0)]) == "complete [12][12][012][012][12]0"
}

test "a signature says whose step is missing" {
  signed = [(4, 1)]
  expect reconstructed("ssabk", jobs, max_lost: 1, signed: signed) == "complete [01][01]011 ssl sss"
  expect reconstructed("ssabk", jobs, may_be_unfinished: true, signed: signed)
    == "complete [01][01]011 ssn sss"
  expect reconstructed("ssabk", jobs, signed: signed) == "ended early after 10011 [2, 3] lost []"
  expect untangled("ssabk", jobs, signed: signed) == "ended early after 01011 [2, 3]"
}

test "a signature can make a fault of what would be a shuffle" {
  expect reconstructed("ab", ["a", "b"], 1, 1, signed: [(0, 1)]) == "complete -1 l s"
}

test "a signer's fates aren't shared with the workers who share its script" {
  expect reconstructed("aaabb", ["ab", "ab", "ab"], max_lost: 1, signed: [(4, 1)])
    == "complete [012][012][012][02]1 s[sl] ss s[sl]"
}
