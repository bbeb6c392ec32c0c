#!/bin/sh
# Proves the claims of someone else's program, which are written in each of untangle.stet's terms.
set -eu

package=$PWD
program=$(mktemp -d)
trap 'rm -rf "$program"' EXIT
cd "$program"

stet new . tool empty
stet add "$package" logs/untangle > added

cat > src/main.stet <<'END'
import logs/untangle { Finding, Outcome, Owner, Signatures, StepId }
import logs/untangle/damage_rules { Choices, Fact }
import logs/untangle/rules

fn attributed(items: [Int], scripts: [List<Int>]) -> Outcome {
  claim untangle.readings_are_valid(items, scripts, (a, b) => a == b, 1, result)
  claim if result is :complete(found) {
    untangle.are_all_possible(items, scripts, (a, b) => a == b, 1, found.candidates)
  }

  claim every other: List<Owner> {
    if rules.is_reading(items, scripts, (a, b) => a == b, 1, other) {
      untangle.allows_for(result, items, scripts, other)
    }
  }

  // A caller can see what a term means.
  claim if result is :complete(found) { found.owners.size == items.size }

  untangle.attribute(items, scripts, (a, b) => a == b, 1)
}

fn attributed_with(items: [Int], scripts: [List<Int>], signed: Signatures) -> Outcome {
  claim untangle.readings_are_valid_with(items, scripts, (a, b) => a == b, 1, result, signed)
  claim if result is :complete(found) {
    untangle.are_all_possible_with(items, scripts, (a, b) => a == b, 1, found.candidates, signed)
  }

  untangle.attribute(items, scripts, (a, b) => a == b, 1, signed: signed)
}

const choices = Choices { max_strays: 1, max_lost: 2, may_be_unfinished: false }

fn reconstructed(items: [Int], scripts: [List<Int>]) -> Finding {
  claim untangle.is_true_finding(items, scripts, (a, b) => a == b, choices, result)
  claim if result is :complete(found) {
    untangle.lists_what_is_possible(items, scripts, (a, b) => a == b, choices, found)
      and untangle.is_spelled_out(scripts, true, found.reading)
      and untangle.are_steps_in_order(found.reading.lost)
      and every fact: Fact {
        untangle.lists(found.candidates, found.fates, fact)
          == damage_rules.is_possible(items, scripts, (a, b) => a == b, choices, fact)
      }
  }

  untangle.reconstruct(items, scripts, (a, b) => a == b, 1, max_lost: 2)
}

fn reconstructed_with(items: [Int], scripts: [List<Int>], signed: Signatures) -> Finding {
  claim untangle.is_true_finding_with(items, scripts, (a, b) => a == b, choices, result, signed)
  claim if result is :complete(found) {
    untangle.lists_what_is_possible_with(items, scripts, (a, b) => a == b, choices, found, signed)
  }

  untangle.reconstruct(items, scripts, (a, b) => a == b, 1, max_lost: 2, signed: signed)
}

fn lost_steps(found: untangle.Reconstruction) -> List<StepId> {
  claim every id in result {
    untangle.is_lost(found.fates, id, is_certain: true)
      and untangle.is_only(found.fates[id.source][id.step], :lost)
  }

  found.certainly_lost()
}

fn main() {
  scripts: List<List<Int>> = [[1, 2]]
  Console.print("{attributed([1, 2], scripts) == attributed_with([1, 2], scripts, Map())}")
  Console.print("{reconstructed([2], scripts) == reconstructed_with([2], scripts, Map())}")
  if reconstructed([2], scripts) is :complete(found) { Console.print("{lost_steps(found)}") }
}
END

stet prove
