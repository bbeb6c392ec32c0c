// Pools whose workers start at different times.

import random
import untangle { Fates, Owner, StepId }
import ./helpers/logs { Log, expect_seen_but_for, shared_script }

// A foreign line is certainly a stray, and any other could be any worker's.
fn pool_candidates(log: Log) -> List<List<Owner>> {
  everyone = List.filled_by(log.scripts.size, source => Owner.source(source))
  log.lines.map(line => if line.step is none { [Owner.stray] } else { everyone })
}

// These steps of each worker.
fn steps_of_all(log: Log, steps: [Size]) -> List<StepId> {
  List.filled_by(log.scripts.size, source => steps.map(step => StepId { source, step })).join([])
}

test "a noisy pool is settled, however far apart its workers start" {
  set_time_limit(120s)
  (apart, line_count) = each((100, 10_112), (300, 10_136))
  log = Log.in_rounds(shared_script(4, 2500), apart, noise_every: 25)
  found = log.reconstructed(max_strays: 200, max_lost: 5)
  expect log.lines.size == line_count and found.candidates == pool_candidates(log)
  expect_seen_but_for(found, [])
}

test "any of its workers could have lost the lines that are missing" {
  set_time_limit(120s)
  var log = Log.in_rounds(shared_script(4, 2500), apart: 100, noise_every: 25)
  for (source, step) in [(0, 500), (1, 1250), (1, 1251)] { log.lose(source, step) }
  found = log.reconstructed(max_strays: 200, max_lost: 5)
  expect log.lines.size == 10_109 and found.candidates == pool_candidates(log)
  expect_seen_but_for(found, steps_of_all(log, [500, 1250, 1251]))
  expect found.certainly_lost().is_empty()
}

test "if it's cut off, any of its workers could be the one that got furthest" {
  set_time_limit(120s)
  var log = Log.in_rounds(shared_script(4, 2500), apart: 100)
  log.lines.truncate(9000)
  found = log.reconstructed(max_strays: 0, max_lost: 5, may_be_unfinished: true)
  expect found.candidates == pool_candidates(log)
  fates = List.filled(2100, Fates { seen: true })
    + List.filled(300, Fates { seen: true, not_reached: true })
    + List.filled(100, Fates { not_reached: true })
  expect found.fates == List.filled(4, fates)
}

test "any noisy pool of about 10,000 lines is settled, whenever its workers write" (seed: u64) {
  set_time_limit(120s)
  var rng = random.new(seed)
  workers = 2 + rng.below(7)
  (scripts, apart) = (shared_script(workers, 10_000 / workers), rng.below(1000))
  var log = if rng.below(2) == 0 {
    Log.in_rounds(scripts, apart)
  } else {
    Log.at_random(scripts, edit rng, apart)
  }

  log.add_noise(edit rng, rng.below(500))
  expect log.attributed(max_strays: 500).candidates == pool_candidates(log)

  lost = List.filled_by(rng.below(4), index => Size(400 * index + rng.below(400)))
  for step in lost { log.lose(rng.below(workers), step) }
  found = log.reconstructed(max_strays: 500, max_lost: 5)
  expect found.candidates == pool_candidates(log)
  expect_seen_but_for(found, steps_of_all(log, lost))
}

test "following each worker doesn't cost a large pool its answer" {
  set_time_limit(120s)
  var rng = random.new(1)
  var log = Log.at_random(shared_script(300, 20), edit rng)
  log.add_noise(edit rng, 500)
  expect log.reconstructed(max_strays: 500).candidates == pool_candidates(log)
}
