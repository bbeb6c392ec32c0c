// Everyday logs that have far too many partial readings to try one by one. Each should be answered
// within a small budget.

import untangle { Outcome }
import ./helpers/logs { Log, distinct_scripts, jobs_with_shared_lines, shared_script }

const small_budget: Size = 1_000_000

fn outcome_of(lines: [Text], scripts: [List<Text>], max_strays: Size = 0) -> Outcome {
  untangle.attribute(lines, scripts, (line, step) => line == step, max_strays, small_budget)
}

test "noise among distinct lines leaves every line certain" {
  scripts = distinct_scripts(10, 100)
  log = Log.shuffled(scripts, noise: 200)
  :complete(found) = outcome_of(log.texts(), scripts, max_strays: 200) else panic("not complete")
  expect found.owners == log.writers() and found.uncertain_items().is_empty()
}

test "many workers with lines in common are found to be a shuffle" {
  scripts = jobs_with_shared_lines(40)
  log = Log.shuffled(scripts)
  :unsettled(owners) = outcome_of(log.texts(), scripts) else panic("not unsettled")
  for index, line in log.lines {
    if line.text != "start" and line.text != "ok" { expect owners[index] == line.writer() }
  }
}

test "a pool of workers on one script is settled" {
  scripts = shared_script(100, 4) + distinct_scripts(1, 5)
  log = Log.shuffled(scripts)
  :complete(found) = outcome_of(log.texts(), scripts) else panic("not complete")
  for index, line in log.lines {
    expect found.candidates[index].size == if line.text.starts_with("job") { 1 } else { 100 }
  }
}

test "a pool's one line too many is found" {
  scripts = shared_script(100, 4)
  expect outcome_of(Log.shuffled(scripts).texts() + ["step 3"], scripts) is :mismatch(400, _)
}

test "a large allowance doesn't hide where it was used up" {
  scripts = distinct_scripts(10, 100)
  log = Log.shuffled(scripts, noise: 201)
  :mismatch(item, before) =
    outcome_of(log.texts(), scripts, max_strays: 200) else panic("no mismatch")
  expect item == log.writers().find_last_where(writer => writer is :stray)
  expect before.owners == log.writers()[..item]
}

test "a lost line is traced to its worker, among noise and lines in common" {
  var scripts = List.filled_by(4, worker => List.filled_by(200, step => {
    if step % 2 == 0 { "job {worker}.{step}" } else { "ok" }
  }))

  log = Log.shuffled(scripts, noise: 100)
  scripts[2].push("goodbye")
  :ended_early(partial) = outcome_of(log.texts(), scripts, max_strays: 150) else panic("not early")
  expect partial.steps_done == [200, 200, 200, 200]
}

test "a bad line in a short log is found, however long the scripts are" {
  scripts = distinct_scripts(100, 500)
  expect outcome_of(["job 7.0", "job 7.1", "job 7.3"], scripts) is :mismatch(2, _)
}
