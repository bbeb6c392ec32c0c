// Noisy logs that stop before their scripts do.

import random
import untangle { Fates, Reconstruction, StepId }
import ./helpers/logs { Line, Log, distinct_scripts, scripts_with_oks, steps_that_may_be }

// Expects that foreign lines are certainly strays, that the others are certainly their writers'
// unless they say "ok", and that these steps are certainly lost and no others may be.
fn expect_plain_answer(log: Log, found: Reconstruction, lost: [StepId]) {
  expect found.certainly_lost() == lost and steps_that_may_be(found, :lost) == lost
  for index, line in log.lines {
    expect found.candidates[index].has(line.writer())
    expect line.text == "ok" or found.candidates[index].size == 1
  }
}

test "no allowance for lost steps is too much for a noisy log that's cut off" {
  set_time_limit(120s)
  var log = Log.in_rounds(scripts_with_oks(4, 2500), noise_every: 4)
  lost = [StepId { source: 1, step: 100 }, StepId { source: 2, step: 200 }]
  for id in lost { log.lose(id.source, id.step) }
  log.lines.truncate(9000)

  tight = log.reconstructed(max_strays: 1000, max_lost: 2, may_be_unfinished: true)
  expect_plain_answer(log, tight, lost)
  expect log.lines.count(line => line.step is none) == 529 and tight.uncertain_items().size == 1694
  for max_lost in [Size(3), 5, 10, 20, 50, 100, 1000] {
    found = log.reconstructed(1000, max_lost, may_be_unfinished: true)
    expect found.candidates == tight.candidates and found.fates == tight.fates
  }
}

test "the lines that looping scripts lost are named, if few strays are allowed" {
  set_time_limit(120s)
  scripts = List.filled_by(4, worker => List.filled_by(2500, step => "job {worker}.{step % 3}"))
  var log = Log.in_rounds(scripts)
  lost = List.filled_by(9, index => StepId { source: index % 4, step: 100 * (index + 1) })
  for id in lost { log.lose(id.source, id.step) }
  log.lines.truncate(9000)

  found = log.reconstructed(max_strays: each(0, 5), max_lost: 9, may_be_unfinished: true)
  expect_plain_answer(log, found, lost.sorted_by(id => (id.source, id.step)))
  expect found.reading.steps_done == [2253, 2252, 2252, 2252]
}

// The first few workers each lose one step. In scripts_with_oks, it's the step after an "ok".
fn lose_steps(edit log: Log, edit rng: random.Rng, losers: Size) -> List<StepId> {
  var lost = List<StepId>()
  for source in 0..losers {
    step = 10 + 5 * rng.below(log.scripts[source].size / 10) - source
    log.lose(source, step)
    lost.push(StepId { source, step })
  }

  lost
}

test "any noisy log of about 10,000 lines that's cut off is settled, whatever may be lost" (
  seed: u64,
) {
  set_time_limit(120s)
  var rng = random.new(seed)
  workers = 3 + rng.below(3)
  steps = 10_000 / workers
  scripts = if rng.below(4) == 0 {
    distinct_scripts(workers, steps)
  } else {
    scripts_with_oks(workers, steps)
  }

  var log = if rng.below(2) == 0 {
    Log.in_rounds(scripts)
  } else {
    Log.at_random(scripts, edit rng)
  }

  lost = lose_steps(edit log, edit rng, losers: rng.below(4))
  log.add_noise(edit rng, rng.below(1200))
  log.lines.truncate(8000 + rng.below(2000))

  max_lost = lost.size + rng.below(1 << rng.below(12))
  expect_plain_answer(log, log.reconstructed(1200, max_lost, may_be_unfinished: true), lost)
}

test "a long log that ends in a stack trace is settled" {
  set_time_limit(120s)
  var log = Log.in_rounds(distinct_scripts(4, 25_000))
  log.lines.truncate(60_000)
  for _ in 0..200 { log.add_foreign(log.lines.size) }
  found = log.reconstructed(max_strays: 200, max_lost: each(0, 5), may_be_unfinished: true)
  expect_plain_answer(log, found, [])
  fates =
    List.filled(15_000, Fates { seen: true }) + List.filled(10_000, Fates { not_reached: true })
  expect found.fates == List.filled(4, fates)
}

test "any log of about 60,000 lines is settled, wherever its stack trace comes" (seed: u64) {
  set_time_limit(120s)
  var rng = random.new(seed)
  workers = 2 + rng.below(3)
  var log = Log.at_random(distinct_scripts(workers, 100_000 / workers), edit rng)
  lost = lose_steps(edit log, edit rng, losers: rng.below(3))
  log.lines.truncate(55_000 + rng.below(10_000))

  // Most come at the end, or just before a few last lines.
  at = log.lines.size - rng.below(min(1 << rng.below(20), log.lines.size))
  trace_lines = List.filled(1 + rng.below(1000), Line { text: "at main", step: none })
  log.lines = log.lines[..at] + trace_lines + log.lines[at..]
  found = log.reconstructed(max_strays: 1000, max_lost: 5, may_be_unfinished: true)
  expect_plain_answer(log, found, lost)
}
