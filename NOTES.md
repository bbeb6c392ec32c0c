# Notes

## Open questions about the spec
None.

## Rules that must always hold
A *reading* gives each item to a step of a source or calls it a stray. The *valid* readings are the
complete ones with the fewest *faults*, which are strays and lost steps. Unless I allow lost steps or
unfinished scripts, every complete reading is valid. An item that's *signed* can only go to the source
that signed it or be a stray, and whatever breaks that isn't a reading.

1. In a complete attribution, the items given to each source match steps of its script in order.
   There are no more strays than I allowed, and no more lost steps. Neither allowance lends to the
   other. Unless I said that scripts may be unfinished, a step that isn't reached is lost.
2. An item's owner or a step's fate is called certain exactly when every valid reading agrees on it.
3. The item that's blamed is the first that no reading within both allowances explains. A list that
   has a complete reading is never said to mismatch or to end early.
4. Running out of budget is never reported as a mismatch, an early end or a lost step. A smaller
   budget can cost me an answer, but it can't change one. A call gives up for no other reason.
5. However long or tangled the list is, the budget bounds the work and the memory.
6. A call ends, and doesn't panic.
7. All of this holds for any matching function, even one that tells apart steps that are `==`.
8. No budget or spare allowance makes a complete or unsettled answer report more faults than it
   needs. So a shuffle keeps its candidates, and has every step seen, whatever I choose.
9. No answer gives a signed item to another source, or lists another source among its candidates.
10. A signature for an item that isn't in the list changes no answer, whatever the budget. It costs no
    units, and the time that it takes to pass over it is the one exception to rule 5.

## Other rules
- A list that ends before its scripts do has no item to blame. It's `ended_early`, unless scripts may
  be unfinished or the allowance for lost steps covers the rest.
- An item that matches a script can still be a stray, since a line may be written twice. So if a
  script has one `a` and the list has two, neither is certain.
- Each allowance is for the whole list. The one for strays never excuses a step that's missing.
- A list that's known to have no complete reading is still `out_of_budget` if the budget runs out
  before an item is blamed, even if it's just too long or too short.
- A step has to be `Comparable`. Other steps are passed by index.
- These are settled on the default budget, in logs of about 10,000 lines: a noisy pool whose workers
  start at different times, a block that's written twice, and a noisy log that was cut off, however many
  lost steps I allow. So is a log of 60,000 lines that ends in a stack trace, if I allow few lost steps.
  README.md's limits say where that stops.
- A pool in which several workers each sign a few lines needn't be settled on the default budget.
- A log that's tested, or that README.md says is settled, stays settled. Otherwise a call's cost may
  shift, and so may which of the valid readings it returns.
- A signed item still has to match a step of its signer's, in order. As a stray, it uses up the
  allowance like any other. If its signer has no script, it can only be a stray, and that's no mistake.
- An item that isn't signed can go to any source, even one that signed others.
- I can pass the start of a log with the signatures for all of it.
- The guards that `stet add` warns of needn't be proved at import, in old code or new.
