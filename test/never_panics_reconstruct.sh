#!/bin/sh
# A program can claim that its call of `reconstruct` never panics, and be released.

sh test/helpers/release_caller.sh true <<'END'
import logs/untangle

fn read(items: [Text], scripts: [List<Text>]) -> untangle.Finding {
  claim never panics

  untangle.reconstruct(items, scripts, (line, step) => line.starts_with(step), 1, max_lost: 2)
}

fn main() {
  scripts: List<List<Text>> = [["a", "b"], ["a", "c"]]
  Console.print("{read(["a", "a", "c", "b"], scripts) is :complete(_)}")
}
END
