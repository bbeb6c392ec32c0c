#!/bin/sh
# Releases a program of someone else's that imports the package. The package's own proofs only see
# the types that this project uses, so only an outside program shows what a release asks of others.
set -eu

package=$PWD
program=$(mktemp -d)
trap 'rm -rf "$program"' EXIT
cd "$program"

stet new . tool empty
stet add "$package" logs/untangle > added
if grep -E 'calls? of `panic`|may not terminate' added; then exit 1; fi

cat > src/main.stet <<'END'
import logs/untangle

data Near { value: F64, margin: F64 }

// This isn't a Key, so it has to lend its private fields.
pub type Above { limit: F64 }

pub Above is untangle.Comparable { may read }

fn passed_on<Step: untangle.Comparable>(
  items: [F64],
  scripts: [List<Step>],
  matches: pure fn(F64, Step) -> Bool,
) -> untangle.Outcome {
  untangle.attribute(items, scripts, matches)
}

fn show(outcome: untangle.Outcome) {
  Console.print(if outcome is :complete(found) { "{found.candidates}" } else { "not complete" })
}

fn main() {
  levels: List<List<Near>> = [
    [Near { value: 1.0, margin: 0.5 }],
    [Near { value: 2.0, margin: 0.5 }],
  ]

  show(untangle.attribute([2.1, 0.9], levels, (x, step) => (x - step.value).abs() <= step.margin))

  codes: List<List<Set<Int>>> = [[Set.of([1, 2])], [Set.of([2, 1])], [Set.of([3])]]
  show(untangle.attribute([2, 3, 1], codes, (code, step) => step.has(code)))

  words: List<List<Text>> = [["start", "copied"]]
  lines = ["start", "noise", "copied 12 files"]
  show(untangle.attribute(lines, words, (line, step) => line.starts_with(step), max_strays: 1))

  limits: List<List<Above>> = [[Above { limit: 5.0 }], [Above { limit: 1.0 }]]
  show(passed_on([2.0, 6.0], limits, (x, step) => x > step.limit))

  finding = untangle.reconstruct([1, 4], [codes.join([])], (code, step) => step.has(code), 1, max_lost: 2)
  if finding is :complete(found) { Console.print("{found.maybe_lost().size} {found.certainly_lost().size}") }

  var signed = untangle.Signatures()
  signed[0] = 1
  show(untangle.attribute([2, 3, 1], codes, (code, step) => step.has(code), signed: signed))
}
END

stet release
out/main > printed

diff - printed <<'END'
[[source(1)], [source(0)]]
[[source(0), source(1)], [source(2)], [source(0), source(1)]]
[[source(0)], [stray], [source(0)]]
[[source(1)], [source(0)]]
2 1
[[source(1)], [source(2)], [source(0)]]
END
