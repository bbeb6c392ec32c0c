// Logs in which a batch of lines was sent again.

import untangle { Owner }
import ./logs { Log, distinct_scripts, expect_seen_but_for }

// If no two steps are alike, a line is its writer's, unless it could be the stray among its copies.
fn distinct_candidates(log: Log) -> List<List<Owner>> {
  var copies = Map<Text, Int>()
  for line in log.lines { copies.increment(line.text) }
  log.lines.map(line => {
    if copies[line.text] > 1 { [line.writer(), Owner.stray] } else { [line.writer()] }
  })
}

test "only a repeated block and its copy are in doubt" {
  set_time_limit(120s)
  (workers, block) = each((20, 20), (4, 100))
  var log = Log.in_rounds(distinct_scripts(workers, 10_000 / workers))
  log.repeat(5000 - block, 5000)
  expected = distinct_candidates(log)
  expect log.lines.size == 10_000 + block
  for max_strays in [Size(block), 200] {
    found = log.attributed(max_strays)
    expect found.candidates == expected
    expect found.uncertain_items() == List.filled_by(2 * block, index => Size(5000 - block + index))
  }

  for (max_strays, max_lost) in [(block, 0), (200, 0), (200, 5)] {
    found = log.reconstructed(max_strays, max_lost)
    expect found.candidates == expected
    expect_seen_but_for(found, [])
  }
}
