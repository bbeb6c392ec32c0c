// Everyday logs that have far too many partial readings to try one by one. Each should be answered
// within a small budget.

import random
import untangle { Outcome, Owner }

const small_budget: Size = 1_000_000

pub data WrittenLog { lines: List<Text>, writers: List<Owner> }

// Runs the scripts in a random order, with some lines of noise.
pub fn write_log(scripts: [List<Text>], noise: Size = 0) -> WrittenLog {
  var writers = List.filled(noise, Owner.stray), rng = random.new(1)
  for source, script in scripts { writers.grow_by(script.size, :source(source)) }
  rng.shuffle(edit writers)

  var lines = List<Text>(), done = List.filled(scripts.size, 0)
  for writer in writers {
    if writer is :source(source) {
      lines.push(scripts[source][done[source]])
      done[source] += 1
    } else {
      lines.push("noise")
    }
  }

  WrittenLog { lines, writers }
}

fn outcome_of(lines: [Text], scripts: [List<Text>], max_strays: Size = 0) -> Outcome {
  untangle.attribute(lines, scripts, (line, step) => line == step, max_strays, small_budget)
}

fn numbered_scripts(workers: Size, steps: Size) -> List<List<Text>> {
  List.filled_by(workers, worker => List.filled_by(steps, step => "job {worker}.{step}"))
}

test "noise among distinct lines leaves every line certain" {
  scripts = numbered_scripts(10, 100)
  log = write_log(scripts, noise: 200)
  :complete(found) = outcome_of(log.lines, scripts, max_strays: 200) else panic("not complete")
  expect found.owners == log.writers and found.uncertain_items().is_empty()
}

pub fn jobs_with_shared_lines(workers: Size) -> List<List<Text>> {
  List.filled_by(workers, worker => ["start", "job {worker}", "ok", "done {worker}"])
}

test "many workers with lines in common are found to be a shuffle" {
  scripts = jobs_with_shared_lines(40)
  log = write_log(scripts)
  :unsettled(owners) = outcome_of(log.lines, scripts) else panic("not unsettled")
  for index, line in log.lines {
    if line != "start" and line != "ok" { expect owners[index] == log.writers[index] }
  }
}

fn pool(workers: Size) -> List<List<Text>> {
  List.filled_by(workers, _ => ["connect", "read", "write", "close"])
}

test "a pool of workers on one script is settled" {
  scripts = pool(100) + numbered_scripts(1, 5)
  log = write_log(scripts)
  :complete(found) = outcome_of(log.lines, scripts) else panic("not complete")
  for index, line in log.lines {
    expect found.candidates[index].size == if line.starts_with("job") { 1 } else { 100 }
  }
}

test "a pool's one line too many is found" {
  scripts = pool(100)
  expect outcome_of(write_log(scripts).lines + ["close"], scripts) is :mismatch(400, _)
}

test "a large allowance doesn't hide where it was used up" {
  scripts = numbered_scripts(10, 100)
  log = write_log(scripts, noise: 201)
  :mismatch(item, before) =
    outcome_of(log.lines, scripts, max_strays: 200) else panic("no mismatch")
  expect item == log.writers.find_last_where(writer => writer is :stray)
  expect before.owners == log.writers[..item]
}

test "a lost line is traced to its worker, among noise and lines in common" {
  var scripts = List.filled_by(4, worker => List.filled_by(200, step => {
    if step % 2 == 0 { "job {worker}.{step}" } else { "ok" }
  }))

  log = write_log(scripts, noise: 100)
  scripts[2].push("goodbye")
  :ended_early(partial) = outcome_of(log.lines, scripts, max_strays: 150) else panic("not early")
  expect partial.steps_done == [200, 200, 200, 200]
}

test "a bad line in a short log is found, however long the scripts are" {
  scripts = numbered_scripts(100, 500)
  expect outcome_of(["job 7.0", "job 7.1", "job 7.3"], scripts) is :mismatch(2, _)
}
