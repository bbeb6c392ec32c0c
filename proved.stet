// This file is only here for its proofs, and the package's users can't import it.
//
// A generic function is proved for the types and the closure that it's given. Here the matching
// function looks in a table that may hold any pairs at all, so it stands for every other.

import ./untangle { Outcome }

pub fn attribute_by_table(
  items: [Int],
  scripts: [List<Int>],
  pairs: Set<(Int, Int)>,
  max_strays: Size,
  budget: Size,
) -> Outcome {
  untangle.attribute(items, scripts, (item, step) => pairs.has((item, step)), max_strays, budget)
}
