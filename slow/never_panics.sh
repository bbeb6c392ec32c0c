#!/bin/sh
# Releases a caller that claims `never panics` of each call, for each kind of step and item that
# README.md promises it for. Each program makes just one call, so that no proof is helped by
# another's. Run this from the package's folder.
set -eu

# Takes a type of item and one of them, a type of step and two of them, and any declarations that
# they need.
try_types() {
  for call in attribute reconstruct; do
    echo "$call, with items of type $1 and steps of type $3"
    case $call in
      attribute) answer=Outcome damage='' ;;
      reconstruct) answer=Finding damage='limit, limit > 0, ' ;;
    esac

    sh test/helpers/release_caller.sh true <<END
import logs/untangle { $answer, Signatures }

${6-}

fn read(
  items: [$1],
  scripts: [List<$3>],
  does_match: Bool,
  limit: Size,
  budget: Size,
  signed: Signatures,
) -> $answer {
  claim never panics

  untangle.$call(items, scripts, (_, _) => does_match, limit, budget, ${damage}signed)
}

fn main() {
  items: List<$1> = [$2, $2, $2]
  scripts: List<List<$3>> = [[$4], [$5]]
  Console.print("{read(items, scripts, true, 1, 10_000, Map()) is :complete(_)}")
}
END
  done
}

try_types Str '"a"' Str '"a"' '"b"'
try_types Int 1 F32 1.0 2.0
try_types Int 1 'Int?' 1 none
try_types Int 1 '(Text, F64)' '("a", 1.0)' '("b", 2.0)'
try_types Int 1 'List<F64>' '[1.0]' '[1.0, 2.0]'
try_types Int 1 '[u8; 2]' '[1, 2]' '[2, 1]'
try_types Int 1 Step ':word("a")' ':near(1.0, 0.5)' 'type Step = word(Text) | near(F64, F64) | other'
try_types Int 1 Gauge 'Gauge { limit: 1.0 }' 'Gauge { limit: 2.0 }' 'pub type Gauge { limit: F64 }
pub Gauge is untangle.Comparable { may read }'

# README.md's limit is only on steps.
try_types 'Map<Text, Set<Int>>' 'Map()' Int 1 2
try_types Tree ':leaf' Int 1 2 'type Tree = leaf | fork(Tree, Tree)'
