// Runs long and badly tangled lists through the built package, with its default budget, and prints
// how long each took.

import untangle { Outcome }

// The workers take turns. Every step is a different number.
fn distinct_steps(workers: Size, steps: Size) -> List<List<Int>> {
  List.filled_by(workers, worker => List.filled_by(steps, step => step * workers + worker))
}

// Each worker has one step of its own, between runs of zeros.
fn mostly_zeros(workers: Size, zeros: Size) -> List<List<Int>> {
  run = List.filled(zeros, 0)
  List.filled_by(workers, worker => run + [worker + 1] + run)
}

fn zeros_log(workers: Size, zeros: Size) -> List<Int> {
  run = List.filled(workers * zeros, 0)
  run + List.filled_by(workers, worker => worker + 1) + run
}

fn timed(name: Str, items: [Int], scripts: [List<Int>], max_strays: Size = 0) -> Outcome {
  start = Clock.monotonic()
  outcome = untangle.attribute(items, scripts, (item, step) => item == step, max_strays)
  Console.print("{name}: {Clock.monotonic() - start}")
  outcome
}

fn verify(is_right: Bool) {
  if not is_right { panic("the outcome is wrong") }
}

fn main() {
  long = List.filled_by(500_000, index => index)
  scripts = distinct_steps(4, 125_000)
  outcome = timed("500,000 clear items", long, scripts)
  verify(outcome is :complete(found) and found.uncertain_items().is_empty())
  verify(timed("the same, and one too many", long + [0], scripts) is :mismatch(500_000, _))
  noisy = long[..400_000] + [-1]
  verify(timed("400,000 and a stray", noisy, distinct_steps(4, 100_000), 1) is :complete(_))
  verify(timed("100 sources", long[..60_000], distinct_steps(100, 600)) is :complete(_))
  verify(timed("1,000 sources", long[..2000], distinct_steps(1000, 2)) is :complete(_))

  for (workers, zeros) in [(2, 5000), (8, 50), (100, 2)] {
    log = zeros_log(workers, zeros)
    tangled = mostly_zeros(workers, zeros)
    verify(timed("{workers} tangled sources", log, tangled) is :unsettled(_))
    verify(timed("{workers} tangled sources, one too many", log + [0], tangled) is :out_of_budget)
  }
}
