#!/bin/sh
# A caller can claim `never panics` if its steps are floats.

sh test/helpers/release_caller.sh true <<'END'
import logs/untangle

fn read(items: [F64], scripts: [List<F64>]) -> untangle.Finding {
  claim never panics

  untangle.reconstruct(items, scripts, (a, b) => (a - b).abs() <= 0.5, 1, max_lost: 2)
}

fn main() {
  scripts: List<List<F64>> = [[1.0, 2.0], [1.0, 3.0]]
  Console.print("{read([1.0, 1.1, 3.0, 2.2], scripts) is :complete(_)}")
}
END
