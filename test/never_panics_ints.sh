#!/bin/sh
# A caller can claim `never panics` if its steps are Ints, and its scripts may be unfinished.

sh test/helpers/release_caller.sh true <<'END'
import logs/untangle

fn read(items: [Int], scripts: [List<Int>]) -> untangle.Finding {
  claim never panics

  untangle.reconstruct(items, scripts, (a, b) => a == b, 1, max_lost: 2, may_be_unfinished: true)
}

fn main() {
  scripts: List<List<Int>> = [[1, 2], [1, 3]]
  Console.print("{read([1, 1, 3, 2], scripts) is :complete(_)}")
}
END
