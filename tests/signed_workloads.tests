// Everyday logs in which some lines are signed. Each should be settled by both calls.

import untangle { Owner, Signatures, StepId }
import ./helpers/logs {
  Log, distinct_scripts, expect_seen_but_for, jobs_with_shared_lines, shared_script,
}

// Returns each line's candidates, which both calls have to agree on.
fn candidates_of(
  lines: [Text],
  scripts: [List<Text>],
  signed: Signatures,
  max_strays: Size = 0,
  budget: Size = untangle.default_budget,
) -> List<List<Owner>> {
  outcome = untangle.attribute(lines, scripts, (a, b) => a == b, max_strays, budget, signed)
  finding =
    untangle.reconstruct(lines, scripts, (a, b) => a == b, max_strays, budget, signed: signed)
  :complete(attribution) = outcome else panic("not attributed")
  :complete(reconstruction) = finding else panic("not reconstructed")
  expect attribution.candidates == reconstruction.candidates
  attribution.candidates
}

test "many workers are settled if all but two sign the lines that they have in common" {
  scripts = jobs_with_shared_lines(40)
  lines = Log.in_rounds(scripts).texts()
  var signed = Signatures()
  for worker in 2..40 {
    signed[worker] = worker
    signed[80 + worker] = worker
  }

  // It would cost ten times as much if the deadlines counted on lines that others signed.
  budget = each(untangle.default_budget, 250_000)
  either: List<Owner> = [:source(0), :source(1)]
  expect candidates_of(lines, scripts, signed, budget: budget) == List.filled_by(160, index => {
    if index is 0 | 1 | 80 | 81 { either } else { [Owner.source(index % 40)] }
  })
}

test "the workers of a pool that sign nothing are still searched as one group" {
  scripts = shared_script(100, 4)
  log = Log.shuffled(scripts)
  signed = log.signed_by([0, 50])
  others = List
    .filled_by(100, source => Owner.source(source))
    .filter(owner => { owner is not :source(0 | 50) })

  expect candidates_of(log.texts(), scripts, signed, budget: 2_000_000)
    == List.filled_by(400, index => if signed.has(index) {
      [log.lines[index].writer()]
    } else {
      others
    })
}

test "the lines of unlisted workers don't swamp a pool" {
  log = Log.shuffled(shared_script(110, 4))
  signed = log.signed_by(List.filled_by(10, index => 100 + index))
  everyone = List.filled_by(100, source => Owner.source(source))
  expect candidates_of(
    log.texts(),
    shared_script(100, 4),
    signed,
    max_strays: 40,
    budget: 1_000_000,
  ) == List.filled_by(440, index => if signed.has(index) { [Owner.stray] } else { everyone })
}

test "noise doesn't swamp a pool in which everyone signs" {
  scripts = shared_script(10, 20)
  log = Log.shuffled(scripts, noise: 30)
  signed = log.signed_by(List.filled_by(10, source => source))
  expect candidates_of(log.texts(), scripts, signed, max_strays: 30, budget: 100_000)
    == log.writers().map(writer => List.filled(1, writer))
}

test "the workers of a pool in which everyone signs are told which lines they lost" {
  set_time_limit(120s)
  var log = Log.in_rounds(List.filled_by(100, _ => ["a", "b", "c", "d"]))
  lost = List.filled_by(10, source => StepId { source, step: 1 })
  for id in lost { log.lose(id.source, id.step) }
  signed = log.signed_by(List.filled_by(100, source => source))

  (max_strays, may_be_unfinished) = each((0, true), (10, false))
  found = log.reconstructed(max_strays, max_lost: 10, may_be_unfinished, signed)
  expect log.lines.size == 390 and found.certainly_lost() == lost
  expect found.candidates == log.writers().map(writer => List.filled(1, writer))
  expect_seen_but_for(found, lost)
}

test "a long log's lost line is named, among an unlisted worker's copies of other lines" {
  set_time_limit(120s)
  scripts = distinct_scripts(4, 2500)
  var written = scripts + [copy scripts[0][..1000]]
  _ = written[2].remove(700)
  log = Log.shuffled(written)
  spare = each(0, 1 << 55)
  finding = untangle.reconstruct(
    log.texts(),
    scripts,
    (a, b) => a == b,
    max_strays: 1000 + spare,
    max_lost: 1 + spare,
    may_be_unfinished: each(false, true),
    signed: log.signed_by([4]),
  )

  :complete(found) = finding else panic("not complete")
  expect found.certainly_lost() == [StepId { source: 2, step: 700 }]
  expect found.uncertain_items().is_empty()
}
