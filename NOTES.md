# Notes

## Open questions about the spec
- **What if the list ends before the scripts do?** Then there's no complete attribution, and no item
  to blame either. It's a result of its own, `ended_early`, which says how far each script got.
- **Can an item that matches a script still be a stray?** Yes, since a line may be written twice. So
  if a script has one `a` and the list has two, neither is certain.
- **Is the allowance shared?** Yes. It's the most strays that the whole list may have. It never
  excuses a step that's missing.

## Rules that must always hold
A *reading* gives each item to a source or calls it a stray.

1. In a complete attribution, the items given to each source match its whole script in order, and
   there are no more strays than I allowed.
2. An item is called certain only if every complete reading agrees on it, and uncertain only if two
   of them disagree.
3. The item that's blamed is the first that no reading can explain. A list that is a shuffle of my
   scripts is never said to mismatch or to end early.
4. Running out of budget is never reported as a mismatch. A smaller budget can cost me an answer,
   but it can't change one.
5. However long or tangled the list is, the budget bounds the work and the memory.
6. A call ends, and doesn't panic.
