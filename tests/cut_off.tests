// Noisy logs that stop before their scripts do.

import untangle { Reconstruction, StepId }
import ./logs { Log, scripts_with_oks, steps_that_may_be }

// Expects that foreign lines are certainly strays, that the others are certainly their writers'
// unless they say "ok", and that these steps are certainly lost and no others may be.
fn expect_plain_answer(log: Log, found: Reconstruction, lost: [StepId]) {
  expect found.certainly_lost() == lost and steps_that_may_be(found, :lost) == lost
  for index, line in log.lines {
    expect found.candidates[index].has(line.writer())
    expect line.text == "ok" or found.candidates[index].size == 1
  }
}

test "no allowance for lost steps is too much for a noisy log that's cut off" {
  set_time_limit(120s)
  var log = Log.in_rounds(scripts_with_oks(4, 2500), noise_every: 4)
  lost = [StepId { source: 1, step: 100 }, StepId { source: 2, step: 200 }]
  for id in lost { log.lose(id.source, id.step) }
  log.lines.truncate(9000)

  tight = log.reconstructed(max_strays: 1000, max_lost: 2, may_be_unfinished: true)
  expect_plain_answer(log, tight, lost)
  expect log.lines.count(line => line.step is none) == 529 and tight.uncertain_items().size == 1694
  for max_lost in [Size(3), 5, 10, 20, 50, 100, 1000] {
    found = log.reconstructed(1000, max_lost, may_be_unfinished: true)
    expect found.candidates == tight.candidates and found.fates == tight.fates
  }
}
