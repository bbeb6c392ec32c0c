#!/bin/sh
# One program can claim `never panics` of both calls, beside claims about their answers.

sh test/helpers/release_caller.sh 'true true' <<'END'
import logs/untangle { Finding, Outcome }
import logs/untangle/damage_rules { Choices }

fn attributed(items: [Text], scripts: [List<Text>]) -> Outcome {
  claim never panics
  claim untangle.readings_are_valid(items, scripts, (a, b) => a == b, 2, result)

  untangle.attribute(items, scripts, (a, b) => a == b, 2)
}

const choices = Choices { max_strays: 1, max_lost: 2, may_be_unfinished: true }

fn reconstructed(items: [Text], scripts: [List<Text>]) -> Finding {
  claim never panics
  claim untangle.is_true_finding(items, scripts, (a, b) => a == b, choices, result)

  untangle.reconstruct(items, scripts, (a, b) => a == b, 1, max_lost: 2, may_be_unfinished: true)
}

fn main() {
  scripts: List<List<Text>> = [["a", "b"], ["a", "c"]]
  outcome = attributed(["a", "a", "c", "b"], scripts)
  finding = reconstructed(["a", "c"], scripts)
  Console.print("{outcome is :complete(_)} {finding is :complete(_)}")
}
END
