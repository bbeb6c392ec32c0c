// Runs long and badly tangled lists through the built package, with its default budget, and prints
// how long each took.

import untangle { Finding, Outcome, Signatures, StepId }

// The workers take turns. Every step is a different number.
fn distinct_steps(workers: Size, steps: Size) -> List<List<Int>> {
  List.filled_by(workers, worker => List.filled_by(steps, step => step * workers + worker))
}

// Each worker has one step of its own, between runs of zeros.
fn mostly_zeros(workers: Size, zeros: Size) -> List<List<Int>> {
  run = List.filled(zeros, 0)
  List.filled_by(workers, worker => run + [worker + 1] + run)
}

fn zeros_log(workers: Size, zeros: Size) -> List<Int> {
  run = List.filled(workers * zeros, 0)
  run + List.filled_by(workers, worker => worker + 1) + run
}

fn timed(
  name: Str,
  items: [Int],
  scripts: [List<Int>],
  max_strays: Size = 0,
  signed: Signatures = Map(),
) -> Outcome {
  start = Clock.monotonic()
  outcome =
    untangle.attribute(items, scripts, (item, step) => item == step, max_strays, signed: signed)
  Console.print("{name}: {Clock.monotonic() - start}")
  outcome
}

// Any number of strays and lost steps is allowed.
fn timed_damaged(
  name: Str,
  items: [Int],
  scripts: [List<Int>],
  may_be_unfinished: Bool = false,
  signed: Signatures = Map(),
) -> Finding {
  start = Clock.monotonic()
  finding = untangle.reconstruct(
    items,
    scripts,
    (item, step) => item == step,
    max_strays: Size.largest(),
    max_lost: Size.largest(),
    may_be_unfinished: may_be_unfinished,
    signed: signed,
  )

  Console.print("{name}: {Clock.monotonic() - start}")
  finding
}

fn without(items: [Int], index: Size) -> List<Int> { items[..index] + items[index + 1..] }

fn lost_only(finding: Finding, source: Size, step: Size) -> Bool {
  finding is :complete(found)
    and found.certainly_lost() == [StepId { source, step }]
    and found.uncertain_items().is_empty()
}

fn run_damaged() {
  long = List.filled_by(700_000, index => index)
  whole = timed_damaged("500,000 and nothing lost", long[..500_000], distinct_steps(4, 125_000))
  verify(whole is :complete(found) and found.reading.lost.is_empty())

  lines = without(long[..250_000], 125_001)
  four = distinct_steps(4, 62_500)
  verify(lost_only(timed_damaged("250,000 and one lost", lines, four), 1, 31_250))
  verify(lost_only(timed_damaged("200,000 and cut off", lines[..200_000], four, true), 1, 31_250))
  one = distinct_steps(1, 400_000)
  verify(lost_only(timed_damaged("400,000 from one source", without(one[0], 7), one), 0, 7))
  many = distinct_steps(100, 150)
  verify(lost_only(timed_damaged("100 sources", without(long[..15_000], 7), many), 7, 0))

  noisy = without(long[..20_000], 7).chunks(100).map(chunk => chunk + [-1]).join([])
  verify(lost_only(timed_damaged("20,000 and noise", noisy, distinct_steps(4, 5000), true), 3, 1))

  verify(timed_damaged("too long", without(long, 7), [long]) is :unsettled(_))
  verify(timed_damaged("only strays", long + long, []) is :out_of_budget)
  for (workers, zeros) in [(2, 5000), (8, 50), (100, 2)] {
    log = without(zeros_log(workers, zeros), workers * zeros)
    tangled = mostly_zeros(workers, zeros)
    verify(timed_damaged("{workers} tangled sources, one lost", log, tangled) is :out_of_budget)
  }
}

// Four workers take turns to log the same line, so only their signatures tell them apart.
fn run_signed() {
  long = List.filled_by(500_000, index => index)
  signed: Signatures = Map.of(long, index => (index, index % 4))
  pool = List.filled(4, List.filled(125_000, 0))
  outcome = timed("500,000 signed items", List.filled(500_000, 0), pool, signed: signed)
  verify(outcome is :complete(found) and found.uncertain_items().is_empty())

  lines = without(long[..200_000], 100_001)
  writers: Signatures = Map.of(long[..lines.size], index => (index, lines[index] % 4))
  four = distinct_steps(4, 50_000)
  finding = timed_damaged("200,000 signed and one lost", lines, four, signed: writers)
  verify(lost_only(finding, 1, 25_000))

  // This takes nearly all of the budget.
  pair = List.filled_by(4, worker => List.filled_by(90_000, step => 4 * step + max(worker, 1)))
  rounds = List.filled_by(360_000, index => pair[index % 4][index / 4]) + [-1]
  plain = timed("360,000 with twins and a stray", rounds, pair, 1)
  outside: Signatures = Map.of_pairs([(rounds.size, 0)])
  verify(timed("the same, with a signature outside it", rounds, pair, 1, outside) == plain)
  verify(
    plain is :complete(found)
      and found.uncertain_items()
        == long[..360_000].filter(index => index % 4 < 2).map(index => Size(index))
      and found.certain_owner(360_000) == :stray
  )

  unlisted: Signatures = Map.of(List.filled_by(5_000_000, index => index), index => (index, index))
  zeros = List.filled(unlisted.size, 0)
  verify(timed("5,000,000 signers", zeros, pool, signed: unlisted) is :out_of_budget)
}

fn verify(is_right: Bool) {
  if not is_right { panic("the outcome is wrong") }
}

fn main() {
  long = List.filled_by(500_000, index => index)
  scripts = distinct_steps(4, 125_000)
  outcome = timed("500,000 clear items", long, scripts)
  verify(outcome is :complete(found) and found.uncertain_items().is_empty())
  verify(timed("the same, and one too many", long + [0], scripts) is :mismatch(500_000, _))
  noisy = long[..400_000] + [-1]
  verify(timed("400,000 and a stray", noisy, distinct_steps(4, 100_000), 1) is :complete(_))
  repeated = long[..50_000] + long[49_900..100_000]
  twice = timed("100,000 and a repeated block", repeated, distinct_steps(4, 25_000), 100)
  verify(twice is :complete(found) and found.uncertain_items().size == 200)
  whole = long[..50_000] + long[..50_000]
  verify(timed("50,000 written twice", whole, distinct_steps(4, 12_500), 50_000) is :unsettled(_))
  verify(timed("100 sources", long[..60_000], distinct_steps(100, 600)) is :complete(_))
  verify(timed("1,000 sources", long[..2000], distinct_steps(1000, 2)) is :complete(_))

  for (workers, zeros) in [(2, 5000), (8, 50), (100, 2)] {
    log = zeros_log(workers, zeros)
    tangled = mostly_zeros(workers, zeros)
    verify(timed("{workers} tangled sources", log, tangled) is :unsettled(_))
    verify(timed("{workers} tangled sources, one too many", log + [0], tangled) is :out_of_budget)
  }

  run_damaged()
  run_signed()
}
