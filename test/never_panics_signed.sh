#!/bin/sh
# A caller can claim `never panics` if it passes signatures. This is README.md's second example.

expected='[source(0), source(1), source(0), source(1)]
[]
copied'

sh test/helpers/release_caller.sh "$expected" <<'END'
import logs/untangle { Finding, Signatures }

fn read(log: [Text], scripts: [List<Text>], signed: Signatures) -> Finding {
  claim never panics

  untangle.reconstruct(
    log,
    scripts,
    (line, step) => line.starts_with(step),
    max_strays: 0,
    max_lost: 5,
    may_be_unfinished: true,
    signed: signed,
  )
}

fn main() {
  log: List<Text> = ["start", "start (mailer)", "closed", "sent 3 mails"]
  scripts: List<List<Text>> = [["start", "copied", "closed"], ["start", "sent", "logout"]]
  if read(log, scripts, Map.of_pairs([(1, 1)])) is :complete(found) {
    Console.print("{found.reading.owners}")
    Console.print("{found.uncertain_items()}")
    for id in found.certainly_lost() { Console.print(scripts[id.source][id.step]) }
  }
}
END
