#!/bin/sh
# A caller can claim `never panics` if its steps are records of its own.

sh test/helpers/release_caller.sh 'true 1' <<'END'
import logs/untangle

data Step { prefix: Text, level: Int }

fn read(items: [Text], scripts: [List<Step>]) -> untangle.Finding {
  claim never panics

  untangle.reconstruct(items, scripts, (line, step) => line.starts_with(step.prefix), max_lost: 1)
}

fn main() {
  scripts: List<List<Step>> = [[Step { prefix: "a", level: 1 }, Step { prefix: "b", level: 2 }]]
  if read(["b"], scripts) is :complete(found) {
    Console.print("{found.certain_owner(0) is some(:source(0))} {found.certainly_lost().size}")
  }
}
END
