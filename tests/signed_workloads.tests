// Everyday logs in which some lines are signed. Each should be settled by both calls.

import untangle { Owner, Signatures }
import ./workloads { jobs_with_shared_lines }

// Returns each line's candidates, which both calls have to agree on.
fn candidates_of(
  lines: [Text],
  scripts: [List<Text>],
  signed: Signatures,
  max_strays: Size = 0,
  budget: Size = untangle.default_budget,
) -> List<List<Owner>> {
  outcome = untangle.attribute(lines, scripts, (a, b) => a == b, max_strays, budget, signed)
  finding =
    untangle.reconstruct(lines, scripts, (a, b) => a == b, max_strays, budget, signed: signed)
  :complete(attribution) = outcome else panic("not attributed")
  :complete(reconstruction) = finding else panic("not reconstructed")
  expect attribution.candidates == reconstruction.candidates
  attribution.candidates
}

test "many workers are settled if all but two sign the lines that they have in common" {
  scripts = jobs_with_shared_lines(40)
  lines = List.filled_by(160, index => scripts[index % 40][index / 40])
  var signed = Signatures()
  for worker in 2..40 {
    signed[worker] = worker
    signed[80 + worker] = worker
  }

  // It would cost ten times as much if the deadlines counted on lines that others signed.
  budget = each(untangle.default_budget, 250_000)
  either: List<Owner> = [:source(0), :source(1)]
  expect candidates_of(lines, scripts, signed, budget: budget) == List.filled_by(160, index => {
    if index is 0 | 1 | 80 | 81 { either } else { [Owner.source(index % 40)] }
  })
}
