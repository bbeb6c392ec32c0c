// Logs in which a batch of lines was sent again.

import random
import tasks
import untangle { Fates, Owner, Signatures, StepId }
import ./helpers/logs {
  Log, distinct_scripts, expect_seen_but_for, scripts_with_oks, shared_script,
}

// If no two steps are alike, a line is its writer's, unless it could be the stray among its copies.
fn distinct_candidates(log: Log) -> List<List<Owner>> {
  var copies = Map<Text, Int>()
  for line in log.lines { copies.increment(line.text) }
  log.lines.map(line => {
    if copies[line.text] > 1 { [line.writer(), Owner.stray] } else { [line.writer()] }
  })
}

test "only a repeated block and its copy are in doubt" {
  set_time_limit(120s)
  (workers, block) = each((20, 20), (4, 100))
  var log = Log.in_rounds(distinct_scripts(workers, 10_000 / workers))
  log.repeat(5000 - block, 5000)
  expected = distinct_candidates(log)
  expect log.lines.size == 10_000 + block
  for max_strays in [Size(block), 200] {
    found = log.attributed(max_strays)
    expect found.candidates == expected
    expect found.uncertain_items() == List.filled_by(2 * block, index => Size(5000 - block + index))
  }

  for (max_strays, max_lost) in [(block, 0), (200, 0), (200, 5)] {
    found = log.reconstructed(max_strays, max_lost)
    expect found.candidates == expected
    expect_seen_but_for(found, [])
  }
}

// Four workers take turns, and items 4,900 to 4,999 are written again just after themselves.
fn log_with_block() -> Log {
  var log = Log.in_rounds(distinct_scripts(4, 2500))
  log.repeat(4900, 5000)
  log
}

fn block_candidates(log: Log) -> List<List<Owner>> {
  List.filled_by(log.lines.size, index => {
    writer = log.lines[index].writer()
    if 4900 <= index < 5100 { [writer, Owner.stray] } else { [writer] }
  })
}

test "only the block is in doubt if the log is cut off too" {
  set_time_limit(120s)
  var log = log_with_block()
  log.lines.truncate(9100)
  found = log.reconstructed(max_strays: 100, max_lost: each(0, 5), may_be_unfinished: true)
  expect found.candidates == block_candidates(log)
  fates = List.filled(2250, Fates { seen: true }) + List.filled(250, Fates { not_reached: true })
  expect found.fates == List.filled(4, fates)
}

test "a block's last line is blamed if one stray too few is allowed" {
  set_time_limit(120s)
  log = log_with_block()
  outcome = untangle.attribute(log.texts(), log.scripts, (a, b) => a == b, max_strays: 99)
  expect outcome is :mismatch(5099, before) and before.steps_done == [1250, 1250, 1250, 1250]
  finding = untangle.reconstruct(log.texts(), log.scripts, (a, b) => a == b, max_strays: 99)
  expect finding is :mismatch(5099, before) and before.steps_done == [1250, 1250, 1250, 1250]
}

test "signing every line doesn't say which copy is the stray" {
  set_time_limit(120s)
  log = log_with_block()
  signed = log.signed_by([0, 1, 2, 3])
  expect log.lines.size == 10_100 and signed.size == 10_100
  expect log.attributed(max_strays: 100, signed: signed).candidates == block_candidates(log)
  expect log.reconstructed(max_strays: 100, signed: signed).candidates == block_candidates(log)
}

test "a copy that an unlisted worker signed settles its own line and no other" {
  set_time_limit(120s)
  log = log_with_block()
  signed: Signatures = Map.of_pairs([(5000, -1)])
  var expected = block_candidates(log)
  expected[4900] = [:source(0)]
  expected[5000] = [:stray]
  expect log.attributed(max_strays: 100, signed: signed).candidates == expected
  expect log.reconstructed(max_strays: 100, signed: signed).candidates == expected
}

// Up to three blocks in the first 8,000 lines are written two or three times, among some noise.
fn with_blocks(take scripts: List<List<Text>>, edit rng: random.Rng, apart: Size = 0) -> Log {
  var log = if rng.below(2) == 0 {
    Log.in_rounds(scripts, apart)
  } else {
    Log.at_random(scripts, edit rng, apart)
  }

  for block in reverse 0..1 + rng.below(3) {
    start = 2000 * (block + 1) + rng.below(1800)
    end = start + 1 + rng.below(150)
    for _ in 0..1 + rng.below(2) { log.repeat(start, end) }
  }

  log.add_noise(edit rng, rng.below(2) * rng.below(100))
  log
}

test "any log of about 10,000 lines with repeated blocks is settled" (seed: u64) {
  set_time_limit(120s)
  var rng = random.new(seed)
  workers = 1 + rng.below(24)
  var log = with_blocks(distinct_scripts(workers, 10_000 / workers), edit rng)
  expect log.attributed(max_strays: 1000).candidates == distinct_candidates(log)

  lost = List.filled_by(rng.below(3), index => StepId { source: index % workers, step: 9 * index })
  for id in lost { log.lose(id.source, id.step) }
  found = log.reconstructed(max_strays: 1000, max_lost: 5)
  expect found.candidates == distinct_candidates(log)
  expect_seen_but_for(found, lost)
}

test "so is a pool's, or one with lines in common" (seed: u64) {
  set_time_limit(120s)
  var rng = random.new(seed)
  log = if rng.below(2) == 0 {
    with_blocks(shared_script(4, 2500), edit rng, apart: rng.below(2) * rng.below(300))
  } else {
    with_blocks(scripts_with_oks(4, 2500), edit rng)
  }

  found = log.attributed(max_strays: 1000)
  for index, line in log.lines { expect found.candidates[index].has(line.writer()) }

  // No block comes this early.
  for index, line in log.lines[..1000] {
    expect found.candidates[index].has(:stray) == (line.step is none) or line.text == "ok"
  }
}

test "as the budget grows, such a log keeps its first reading, and its memory stays in proportion" {
  set_time_limit(120s)
  var log = Log.in_rounds(distinct_scripts(20, 50))
  log.repeat(480, 500)
  var outcomes = List<untangle.Outcome>()
  for budget in 50_000..5_000_000 by 100_000 {
    outcomes.push(tasks.isolated(limits: tasks.Limits { memory: 24 * budget }, () => {
      untangle.attribute(log.lines, log.scripts, (line, step) => line.text == step, 20, budget)
    }))
  }

  outcomes.dedup()
  expect outcomes is [:out_of_budget, :unsettled(owners), :complete(found)]
    and owners == found.owners
}

test "a line that's lost from a pool with a repeated block isn't overlooked" {
  set_time_limit(120s)
  var log = Log.in_rounds(shared_script(4, 2500), apart: 100)
  log.repeat(4900, 5000)
  log.lose(3, 2499)
  outcome = untangle.attribute(log.lines, log.scripts, (line, step) => line.text == step, 200)
  expect outcome is :ended_early(partial) and partial.steps_done == [2500, 2500, 2500, 2499]
  found = log.reconstructed(max_strays: 200, max_lost: 5)
  expect_seen_but_for(found, List.filled_by(4, source => StepId { source, step: 2499 }))
}

// A sweep would need more than the default budget for this.
test "a few repeated lines don't make the search give up on a log that's only tangled" {
  set_time_limit(120s)
  var rng = random.new(1)
  var log = Log.at_random(scripts_with_oks(10, 1000), edit rng)
  log.repeat(4997, 5000)
  log.add_noise(edit rng, 100)
  found = log.attributed(max_strays: 200)
  for index, line in log.lines { expect found.candidates[index].has(line.writer()) }
}

test "a block is settled among many workers with lines in common" {
  set_time_limit(120s)
  var log = Log.in_rounds(scripts_with_oks(9, 1100))
  log.repeat(4950, 5000)
  found = log.attributed(max_strays: 50)
  for index, line in log.lines {
    expect found.candidates[index].has(line.writer())
    expect found.candidates[index].has(:stray) == (4950 <= index < 5050) or line.text == "ok"
  }
}
