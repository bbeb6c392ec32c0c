// Everyday damaged logs. Each should be settled on the default budget, however much is allowed.

import random
import untangle { Finding, Owner, Reconstruction, StepId }
import ./helpers/letters { step_names }
import ./helpers/logs {
  Log, distinct_scripts, jobs_with_shared_lines, scripts_with_oks, shared_script,
}

// Each test runs with the allowances that it gives, and with far more.
fn finding_of(
  lines: [Text],
  scripts: [List<Text>],
  max_strays: Size,
  max_lost: Size,
  may_be_unfinished: Bool = false,
) -> Finding {
  spare = each(0, 1000, 1 << 55)
  untangle.reconstruct(
    lines,
    scripts,
    (line, step) => line == step,
    max_strays + spare,
    max_lost: max_lost + spare,
    may_be_unfinished: may_be_unfinished,
  )
}

fn complete(finding: Finding) -> Reconstruction {
  :complete(found) = finding else panic("not complete")
  found
}

fn Reconstruction.steps_where(self, f: fn(untangle.Fate?) -> Bool) -> List<StepId> {
  var steps = List<StepId>()
  for source, script in @fates {
    for step in 0..script.size {
      if f(@certain_fate(source, step)) { steps.push(StepId { source, step }) }
    }
  }

  steps
}

// A hundred workers take turns at four steps, and one of them loses its second.
fn pool_log() -> Log {
  var log = Log.in_rounds(shared_script(100, 4))
  log.lose(0, 1)
  log
}

test "any worker of a pool could have lost its line" {
  log = pool_log()
  found = complete(finding_of(log.texts(), log.scripts, max_strays: 0, max_lost: 1))
  everyone = List.filled_by(100, source => Owner.source(source))
  expect found.candidates == List.filled(399, everyone)
  expect found.maybe_lost() == List.filled_by(100, source => StepId { source, step: 1 })
  expect found.certainly_lost().is_empty()
  expect found.steps_where(fate => fate != :seen) == found.maybe_lost()
}

test "unfinished scripts don't excuse a pool's lost line" {
  log = pool_log()
  finding =
    untangle.reconstruct(log.texts(), log.scripts, (a, b) => a == b, may_be_unfinished: true)
  expect finding is :mismatch(298, _)
}

fn long_log() -> List<Text> {
  var log = Log.in_rounds(distinct_scripts(4, 2500), noise_every: 25)
  for (source, step) in [(0, 500), (1, 1250), (1, 1251)] { log.lose(source, step) }
  log.texts()
}

test "the lost lines of a long, noisy log are named" {
  set_time_limit(120s)
  lines = long_log()
  found = complete(finding_of(lines, distinct_scripts(4, 2500), max_strays: 200, max_lost: 5))
  expect lines.size == 10_097 and found.uncertain_items().is_empty()
  expect found.reading.owners.count(owner => owner is :stray) == 100
  expect step_names(found.certainly_lost()) == "0.500 1.1250 1.1251"
  expect found.steps_where(fate => fate != :seen) == found.certainly_lost()
}

test "they're named if the log is cut off too" {
  set_time_limit(120s)
  found = complete(finding_of(long_log()[..9000], distinct_scripts(4, 2500), 200, 5, true))
  expect found.uncertain_items().is_empty() and found.steps_where(fate => fate is none).is_empty()
  expect step_names(found.certainly_lost()) == "0.500 1.1250 1.1251"
  expect found.reading.steps_done == [2229, 2229, 2228, 2228]
}

fn log_with_oks() -> List<Text> {
  var log = Log.in_rounds(scripts_with_oks(4, 250), noise_every: 25)
  for (source, step) in [(1, 100), (2, 200)] { log.lose(source, step) }
  log.texts()
}

test "lines that workers have in common don't hide the lost ones" {
  lines = log_with_oks()
  found = complete(finding_of(lines, scripts_with_oks(4, 250), max_strays: 20, max_lost: 5))
  expect lines.size == 1008 and step_names(found.certainly_lost()) == "1.100 2.200"
  expect found.steps_where(fate => fate != :seen) == found.certainly_lost()
  expect found.uncertain_items().size == 200
  expect found.uncertain_items().all(item => lines[item] == "ok")
}

test "nor do they if the log is cut off" {
  found = complete(finding_of(log_with_oks()[..900], scripts_with_oks(4, 250), 20, 5, true))
  expect step_names(found.certainly_lost()) == "1.100 2.200" and found.maybe_lost().is_empty()
}

// The workers run in a random order, and each of the first few loses one step.
fn with_lost_steps(scripts: [List<Text>], losers: Size, noise: Size) -> List<Text> {
  var written = copy scripts
  for worker in 0..losers { _ = written[worker].remove(lost_by(worker)) }
  Log.shuffled(written, noise).texts()
}

// In scripts_with_oks, this is the step after an "ok".
fn lost_by(worker: Size) -> Size { 10 + 4 * worker }

test "noise, lines in common and lost lines are settled together" {
  set_time_limit(120s)
  (workers, steps, noise) = each((4, 1500, 400), (6, 100, 30))
  may_be_unfinished = each(false, true)
  scripts = scripts_with_oks(workers, steps)
  lines = with_lost_steps(scripts, losers: 4, noise: noise)
  kept = if may_be_unfinished { lines.size * 9 / 10 } else { lines.size }
  found = complete(finding_of(lines[..kept], scripts, noise, 4, may_be_unfinished))
  expect found.certainly_lost()
    == List.filled_by(4, source => StepId { source, step: lost_by(source) })
}

test "a foreign line is blamed at once, however many steps may be lost" {
  set_time_limit(120s)
  lines = long_log()
  finding = untangle.reconstruct(
    lines,
    distinct_scripts(4, 2500),
    (line, step) => line == step,
    max_strays: 99,
    max_lost: 1 << 56,
  )

  expect finding is :mismatch(10_096, before) and step_names(before.lost) == "0.500 1.1250 1.1251"
}

test "the line after one lost line too many is blamed, once the strays have run out" {
  set_time_limit(120s)
  lines = long_log()
  finding =
    untangle.reconstruct(lines, distinct_scripts(4, 2500), (a, b) => a == b, 50, max_lost: 2)
  expect finding is :mismatch(item, before)
    and lines[item] == "job 1.1252"
    and step_names(before.lost) == "0.500"
}

test "a shuffle that's too tangled to settle still gets a valid reading" {
  scripts = jobs_with_shared_lines(40)
  finding = untangle.reconstruct(
    Log.shuffled(scripts).texts(),
    scripts,
    (line, step) => line == step,
    max_strays: 5,
    budget: 1_000_000,
    max_lost: 5,
    may_be_unfinished: each(false, true),
  )

  expect finding is :unsettled(reading)
    and reading.lost.is_empty()
    and not reading.matched.has(none)
}

test "a noisy pool is settled, whether or not it lost lines" {
  scripts = shared_script(100, 4)
  var written = copy scripts
  losers = each(0, 3)
  for worker in 0..losers { _ = written[worker].remove(1) }
  lines = Log.shuffled(written, noise: 30).texts()
  found = complete(finding_of(lines, scripts, 30, losers, each(false, true)))
  expect found.reading.owners.count(owner => owner is :stray) == 30
  expect found.reading.lost.map(id => id.step) == List.filled(losers, 1)
}

test "a shuffle with twins, lines in common and a stray keeps its candidates" (seed: u64) {
  set_time_limit(120s)
  var rng = random.new(seed)
  var scripts = List.filled_by(7, worker => List.filled_by(8, step => {
    if rng.below(2) == 0 { "ok" } else { "job {worker}.{step}" }
  }))

  scripts.push(copy scripts[0])
  lines = Log.shuffled(scripts, noise: 1).texts()
  :complete(before) = untangle.attribute(lines, scripts, (a, b) => a == b, 1, 100_000) else return

  // Finding the foreign line costs a little.
  finding = untangle.reconstruct(lines, scripts, (a, b) => a == b, 1, 103_000, max_lost: 5)
  expect complete(finding).candidates == before.candidates
}

test "a very noisy log that's cut off is settled" {
  set_time_limit(120s)
  scripts = distinct_scripts(4, 2500)
  lines = with_lost_steps(scripts, losers: 3, noise: 1000)
  found = complete(finding_of(lines[..10_000], scripts, 1000, 3, may_be_unfinished: true))
  expect step_names(found.certainly_lost()) == "0.10 1.14 2.18"
}
