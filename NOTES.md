# Notes

## Open questions about the spec
None.

## Rules that must always hold
README.md defines a *reading*, and which readings are *complete* and *valid*. These rules hold of both
calls, for any matching function, even one that tells apart steps that are `==`.

1. In a reading that's returned, the items given to each source match steps of its script in order.
   There are no more strays than I allowed, and no more lost steps. Each allowance is for the whole
   list, and neither lends to the other. In a complete reading, a step that isn't reached is lost,
   unless I said that scripts may be unfinished.
2. No answer gives a signed item to another source, or lists another source among its candidates.
3. An item's owner or a step's fate is called certain exactly when every valid reading agrees on it.
4. No budget or spare allowance makes a complete or unsettled answer report more faults than it
   needs. So a shuffle keeps its candidates, and has every step seen, whatever I choose.
5. The item that's blamed is the first that no reading within both allowances explains. A list that
   has a complete reading is never said to mismatch or to end early.
6. Running out of budget is never reported as a mismatch, an early end or a lost step. A smaller
   budget can cost me an answer, but it can't change one. A call gives up for no other reason.
7. A call ends, and doesn't panic. However long or tangled the list is, the budget bounds the work and
   the memory. The one exception is the time that it takes to pass over signatures for items that
   aren't in the list. Those cost no units and change no answer, whatever the budget.
8. A program that writes `claim never panics` on its call is released with no edits, unless its steps
   are of a kind that README.md rules out for that claim.

## Other rules
- A list that's known to have no complete reading is still `out_of_budget` if the budget runs out
  before an item is blamed, even if it's just too long or too short.
- A log that's tested, or that README.md says is settled, has to be settled by every later version. A
  later version may otherwise cost more or less, and may return another of the valid readings.
