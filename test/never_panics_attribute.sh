#!/bin/sh
# A program can claim that its call of `attribute` never panics, and be released.

sh test/helpers/release_caller.sh true <<'END'
import logs/untangle

fn read(items: [Text], scripts: [List<Text>]) -> untangle.Outcome {
  claim never panics

  untangle.attribute(items, scripts, (line, step) => line.starts_with(step), 1)
}

fn main() {
  scripts: List<List<Text>> = [["a", "b"], ["a", "c"]]
  Console.print("{read(["a", "a", "c", "b"], scripts) is :complete(_)}")
}
END
