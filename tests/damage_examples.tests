import untangle { Reconstruction, StepId }
import ./helpers/letters { reconstructed, step_names }

fn complete(log: Str, scripts: [Str], max_strays: Size, max_lost: Size) -> Reconstruction {
  steps = scripts.map(script => script.char_list())
  finding =
    untangle.reconstruct(log.char_list(), steps, (a, b) => a == b, max_strays, max_lost: max_lost)
  :complete(found) = finding else panic("not complete")
  found
}

test "a lost step is named, however much allowance is spare" {
  (max_strays, max_lost) = each((0, 1), (3, 3), (1 << 56, 1 << 56))
  expect reconstructed("axcy", ["abc", "xy"], max_strays, max_lost) == "complete 0101 sls ss"
  found = complete("axcy", ["abc", "xy"], max_strays, max_lost)
  expect found.reading.owners == [:source(0), :source(1), :source(0), :source(1)]
  expect found.reading.matched[2] == StepId { source: 0, step: 2 }
  expect step_names(found.reading.lost) == "0.1"
  expect step_names(found.certainly_lost()) == "0.1" and found.maybe_lost().is_empty()
  expect found.certain_fate(0, 1) == :lost and found.certain_fate(0, 2) == :seen
  expect found.certain_owner(1) == :source(1) and found.uncertain_items().is_empty()
}

test "by default no step may be lost, and scripts must finish" {
  expect reconstructed("axcy", ["abc", "xy"]) == "mismatch at 2 after 01 [1, 1] lost []"
  expect untangle.reconstruct([2], [[1, 2]], (a, b) => a == b) is :mismatch(0, _)
  expect untangle.reconstruct([1], [[1, 2]], (a, b) => a == b) is :ended_early(_)
}

test "spare allowance puts nothing in doubt" {
  expect reconstructed("axbyc", ["abc", "xy"], 2, 2, each(false, true)) == "complete 01010 sss ss"
}

test "either of two swapped items could be a stray whose step was lost" {
  expect reconstructed("acb", ["abc"], 1, 1) == "complete 0[0-][0-] s[sl][sl]"
  found = complete("acb", ["abc"], 1, 1)
  expect found.reading.lost.size == 1 and found.reading.owners.count(owner => owner is :stray) == 1
  expect found.certainly_lost().is_empty() and step_names(found.maybe_lost()) == "0.1 0.2"
  expect found.certain_fate(0, 1) is none
  expect found.certain_owner(1) is none and found.uncertain_items() == [1, 2]
}

test "a step that isn't reached is no fault if scripts may be unfinished" {
  expect reconstructed("acb", ["abc"], 1, 1, may_be_unfinished: true) == "complete 0-0 ssn"
}

test "a stray ties with a lost step" {
  expect reconstructed("ac", ["abcd"], 1, 1, may_be_unfinished: true) == "complete 0[0-] s[ln][sn]n"
}

test "a list that's cut off is still attributed" {
  scripts = ["sak", "sbk"]
  expect reconstructed("ssakb", scripts, may_be_unfinished: true) == "complete [01][01]001 sss ssn"
  expect reconstructed("ssabk", scripts, may_be_unfinished: true)
    == "complete [01][01]01[01] ss[sn] ss[sn]"
  expect reconstructed("", scripts, may_be_unfinished: true) == "complete  nnn nnn"
}

test "a partial reading names the steps that it passed over" {
  expect reconstructed("ace", ["abcde"], max_lost: 1) == "mismatch at 2 after 00 [3] lost [0.1]"
  expect reconstructed("ac", ["abcde"], max_lost: 2) == "ended early after 00 [3] lost [0.1]"
}

test "the steps that aren't reached are lost if scripts must finish" {
  expect reconstructed("ac", ["abcde"], max_lost: 3) == "complete 00 slsll"
  found = complete("ac", ["abcde"], 0, 3)
  expect step_names(found.certainly_lost()) == "0.1 0.3 0.4"
  expect found.reading.lost == found.certainly_lost() and found.reading.steps_done == [5]
}

test "neither allowance lends to the other" {
  expect reconstructed("a?b", ["ab"], max_lost: 9) == "mismatch at 1 after 0 [1] lost []"
  expect reconstructed("a?c", ["abc"], max_strays: 9) == "ended early after 0-- [1] lost []"

  // One stray would be fewer faults than two lost steps.
  expect reconstructed("c", ["abc"], 1, 2, may_be_unfinished: true) == "complete - nnn"
  expect reconstructed("c", ["abc"], 0, 2, may_be_unfinished: true) == "complete 0 lls"
}

test "all scripts share the allowance for lost steps" {
  expect reconstructed("yb", ["ab", "xy"], max_lost: 1) == "mismatch at 1 after 1 [0, 2] lost [1.0]"
  expect step_names(complete("yb", ["ab", "xy"], 0, 2).certainly_lost()) == "0.0 1.0"
}

test "with no budget, no step is called lost" {
  expect reconstructed(each("", "b", "ba"), ["ab"], 1, 2, each(false, true), budget: 0)
    == "out of budget"
}

test "any copy of a block could have its steps, even one that's neither first nor last" {
  expect reconstructed("abababd", ["abcd"], 4, 1) == "complete [0-][0-][0-][0-][0-][0-]0 ssls"
  expect reconstructed("axbaxbd", ["abcd", "x"], 3, 1)
    == "complete [0-][1-][0-][0-][1-][0-]0 ssls s"
}
