// Everyday logs in which some lines are signed. Each should be settled by both calls.

import untangle { Owner, Signatures }
import ./workloads { WrittenLog, jobs_with_shared_lines, write_log }

// Returns each line's candidates, which both calls have to agree on.
fn candidates_of(
  lines: [Text],
  scripts: [List<Text>],
  signed: Signatures,
  max_strays: Size = 0,
  budget: Size = untangle.default_budget,
) -> List<List<Owner>> {
  outcome = untangle.attribute(lines, scripts, (a, b) => a == b, max_strays, budget, signed)
  finding =
    untangle.reconstruct(lines, scripts, (a, b) => a == b, max_strays, budget, signed: signed)
  :complete(attribution) = outcome else panic("not attributed")
  :complete(reconstruction) = finding else panic("not reconstructed")
  expect attribution.candidates == reconstruction.candidates
  attribution.candidates
}

test "many workers are settled if all but two sign the lines that they have in common" {
  scripts = jobs_with_shared_lines(40)
  lines = List.filled_by(160, index => scripts[index % 40][index / 40])
  var signed = Signatures()
  for worker in 2..40 {
    signed[worker] = worker
    signed[80 + worker] = worker
  }

  // It would cost ten times as much if the deadlines counted on lines that others signed.
  budget = each(untangle.default_budget, 250_000)
  either: List<Owner> = [:source(0), :source(1)]
  expect candidates_of(lines, scripts, signed, budget: budget) == List.filled_by(160, index => {
    if index is 0 | 1 | 80 | 81 { either } else { [Owner.source(index % 40)] }
  })
}

fn pool(workers: Size, steps: Size) -> List<List<Text>> {
  List.filled_by(workers, _ => List.filled_by(steps, step => "step {step}"))
}

// The signatures on every line of these workers.
fn signed_by(log: WrittenLog, signers: [Int]) -> Signatures {
  var signed = Signatures()
  for index, writer in log.writers {
    if writer is :source(source) and signers.has(source) { signed[index] = source }
  }

  signed
}

test "the workers of a pool that sign nothing are still searched as one group" {
  scripts = pool(100, 4)
  log = write_log(scripts)
  signed = signed_by(log, [0, 50])
  others = List
    .filled_by(100, source => Owner.source(source))
    .filter(owner => { owner is not :source(0 | 50) })

  expect candidates_of(log.lines, scripts, signed, budget: 2_000_000)
    == List.filled_by(400, index => if signed.has(index) { [log.writers[index]] } else { others })
}

test "the lines of unlisted workers don't swamp a pool" {
  log = write_log(pool(110, 4))
  signed = signed_by(log, List.filled_by(10, index => 100 + index))
  everyone = List.filled_by(100, source => Owner.source(source))
  expect candidates_of(log.lines, pool(100, 4), signed, max_strays: 40, budget: 1_000_000)
    == List.filled_by(440, index => if signed.has(index) { [Owner.stray] } else { everyone })
}

test "noise doesn't swamp a pool in which everyone signs" {
  scripts = pool(10, 20)
  log = write_log(scripts, noise: 30)
  signed = signed_by(log, List.filled_by(10, source => source))
  expect candidates_of(log.lines, scripts, signed, max_strays: 30, budget: 100_000)
    == log.writers.map(writer => List.filled(1, writer))
}

test "a long log's lost line is named, among an unlisted worker's copies of other lines" {
  set_time_limit(120s)
  scripts = List.filled_by(4, worker => List.filled_by(2500, step => "job {worker}.{step}"))
  var written = scripts + [copy scripts[0][..1000]]
  _ = written[2].remove(700)
  log = write_log(written)
  spare = each(0, 1 << 55)
  finding = untangle.reconstruct(
    log.lines,
    scripts,
    (a, b) => a == b,
    max_strays: 1000 + spare,
    max_lost: 1 + spare,
    may_be_unfinished: each(false, true),
    signed: signed_by(log, [4]),
  )

  :complete(found) = finding else panic("not complete")
  expect found.certainly_lost() == [untangle.StepId { source: 2, step: 700 }]
  expect found.uncertain_items().is_empty()
}
