# Notes

## Open questions about the spec
- **What if the list ends before the scripts do?** Then there's no complete attribution, and no item
  to blame either. It's a result of its own, `ended_early`, which says how far each script got.
- **Can an item that matches a script still be a stray?** Yes, since a line may be written twice. So
  if a script has one `a` and the list has two, neither is certain.
- **Is the allowance shared?** Yes. It's the most strays that the whole list may have. It never
  excuses a step that's missing.
- **What if a list is known not to be a shuffle, but the budget runs out before an item is blamed?**
  It's `out_of_budget`, even if the list is just too long or too short. The alternative is an outcome
  that says "not a shuffle" and names no item, which every caller would have to handle.
- **Can a step be of any type?** No, it has to be `Comparable`, and other steps are passed by index.
  The alternative is to accept them all, but a pool of workers with such steps would then quietly run
  out of budget.

## Rules that must always hold
A *reading* gives each item to a source or calls it a stray.

1. In a complete attribution, the items given to each source match its whole script in order, and
   there are no more strays than I allowed.
2. An item is called certain only if every complete reading agrees on it, and uncertain only if two
   of them disagree.
3. The item that's blamed is the first that no reading can explain. A list that is a shuffle of my
   scripts is never said to mismatch or to end early.
4. Running out of budget is never reported as a mismatch. A smaller budget can cost me an answer,
   but it can't change one. A call gives up for no other reason.
5. However long or tangled the list is, the budget bounds the work and the memory.
6. A call ends, and doesn't panic.
7. All of this holds for any matching function, even one that tells apart steps that are `==`.
