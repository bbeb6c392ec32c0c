# Notes

## Open questions about the spec
- **Does a pool in which many workers each sign a line have to be settled on the default budget?** The
  ticket doesn't say, and I took it that it needn't be. Each such signer costs about four times as much,
  so a pool of 100 that's settled with no signatures is `unsettled` with five signers. The answers are
  never wrong. Doing better takes a new search, which keeps a signer in its group between signatures.

## Rules that must always hold
A *reading* gives each item to a step of a source or calls it a stray. The *valid* readings are the
complete ones with the fewest *faults*, which are strays and lost steps. Unless I allow lost steps or
unfinished scripts, every complete reading is valid. An item that's *signed* can only go to the source
that signed it or be a stray, and whatever breaks that isn't a reading.

1. In a complete attribution, the items given to each source match steps of its script in order.
   There are no more strays than I allowed, and no more lost steps. Neither allowance lends to the
   other. Unless I said that scripts may be unfinished, a step that isn't reached is lost.
2. An item's owner or a step's fate is called certain exactly when every valid reading agrees on it.
3. The item that's blamed is the first that no reading within both allowances explains. A list that
   has a complete reading is never said to mismatch or to end early.
4. Running out of budget is never reported as a mismatch, an early end or a lost step. A smaller
   budget can cost me an answer, but it can't change one. A call gives up for no other reason.
5. However long or tangled the list is, the budget bounds the work and the memory.
6. A call ends, and doesn't panic.
7. All of this holds for any matching function, even one that tells apart steps that are `==`.
8. No budget or spare allowance makes a complete or unsettled answer report more faults than it
   needs. So a shuffle keeps its candidates, and has every step seen, whatever I choose.
9. No answer gives a signed item to another source, or lists another source among its candidates.
10. With no item signed, signatures change no answer and cost nothing.

## Other rules
- A list that ends before its scripts do has no item to blame. It's `ended_early`, unless scripts may
  be unfinished or the allowance for lost steps covers the rest.
- An item that matches a script can still be a stray, since a line may be written twice. So if a
  script has one `a` and the list has two, neither is certain.
- Each allowance is for the whole list. The one for strays never excuses a step that's missing.
- A list that's known to have no complete reading is still `out_of_budget` if the budget runs out
  before an item is blamed, even if it's just too long or too short.
- A step has to be `Comparable`. Other steps are passed by index.
- Everyday damaged logs are settled on the default budget, even with allowance to spare.
- A signed item still has to match a step of its signer's, in order. As a stray, it uses up the
  allowance like any other. If its signer has no script, it can only be a stray, and that's no mistake.
- An item that isn't signed can go to any source, even one that signed others.
- A signature for an item that isn't in the list signs nothing, so I can pass the start of a log with
  the signatures for all of it.
- The guards that `stet add` warns of needn't be proved at import, in old code or new.
