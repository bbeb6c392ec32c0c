import untangle
import ./letters { untangled }

const jobs: [Str; 2] = ["sak", "sbk"]

test "a signature settles its own item, and others too" {
  expect untangled("ssabkk", jobs) == "complete [01][01]01[01][01]"
  expect untangled("ssabkk", jobs, signed: [(0, 1)]) == "complete 1001[01][01]"
  expect untangled("ssabkk", jobs, signed: [(0, 1), (5, 0)]) == "complete 100110"
}

test "a signed item still has to match its signer's step" {
  expect untangled("ssabkk", jobs, signed: [(2, 1)]) == "mismatch at 2 after 01 [1, 1]"
}

test "a signature can contradict a later item" {
  expect untangled("sasbkk", jobs) == "complete 0011[01][01]"
  expect untangled("sasbkk", jobs, signed: [(0, 1)]) == "mismatch at 1 after 1 [0, 1]"
}

test "a signed line that's written twice uses up a stray" {
  signed = [(0, 0), (1, 0)]
  expect untangled("aaabc", ["ab", "ac"], 1, signed: signed) == "complete [0-][0-]101"
  expect untangled("aaabc", ["ab", "ac"], signed: signed) == "mismatch at 1 after 0 [1, 0]"
}

test "an item whose signer has no script can only be a stray" {
  signed = [(0, each(7, 1, -1, Int.max_value()))]
  expect untangled("aab", ["ab"], 1, signed: signed) == "complete -00"
  expect untangled("aab", ["ab"], signed: signed) == "mismatch at 0 after  [0]"
}

test "a signature for an item that isn't there signs nothing" {
  signed = [(each(-1, 3, Int.max_value()), each(0, 1))]
  expect untangled("aab", ["ab", "ab"], signed: signed) == untangled("aab", ["ab", "ab"])
}

test "a signer is told apart from the workers who share its script" {
  pool = ["ab", "ab", "ab"]
  expect untangled("abaabb", pool, signed: [(0, 2)]) == "complete 22[01][01][01][01]"
  expect untangled("abaabb", pool, signed: [(1, 1)]) == "complete 11[02][02][02][02]"
  expect untangled("abaabb", pool, signed: [(5, 0)]) == "complete [12][12][012][012][12]0"
}
