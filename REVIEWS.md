# Reviews

## 2027-01-09, at f877854
I found no wrong answer and no panic. I found three bugs in what a call costs, and each can turn
`:complete` into `:out_of_budget`.

### What I tried
All of it went through an outside program that imports the package.
- 100,000 small random cases, against a brute-force model of my own. They had both calls, shared
  scripts, steps that match several items, every kind of damage, true and false signatures, unlisted
  signers, indexes outside the list, and allowances and budgets up to 2^56. All agreed.
- 30,000 unsigned cases with random budgets, against the package at 531d961. All were identical.
- Over 1,000 larger calls on logs built from a known answer, changing only the allowances or the
  signatures. Signed lists of up to a million items each took under a second.
- The README's examples, a step with its own `equals`, and `claim never panics` on a signed call.

### Bugs
Workers write in rounds, as in tests/damage_workloads.tests. An item matches a step that equals it,
and the budget is the default.

1. **Spare `max_lost` loses the answer for a noisy log that was cut off.** Both inputs are for
   `reconstruct`, with `may_be_unfinished` and `max_strays: 1000`.
   - Four workers have 2,500 steps each. Step j of worker k is `ok` if (j + k) % 5 is 4, and the rest
     all differ. A foreign line follows every 4th round. Remove step 100 of worker 1 and step 200 of
     worker 2, and keep the first 9,000 items. With `max_lost` at 2, 3, 5 or 1,000 it's `:complete`,
     with two steps certainly lost. At 10, 20 or 100 it's `:out_of_budget`.
   - Four workers have 12,500 steps each, all different, and a foreign line follows every 25th round.
     Remove step 500 of worker 0 and steps 1,250 and 1,251 of worker 1, and keep the first 45,000
     items. With `max_lost` at 3, 5, 10 or 20 it's `:complete`, with every item certain. At 50, 100 or
     1,000 it's `:out_of_budget`. It needs 12 million units at 3, and 51 million at 100.

   Each should be `:complete` at all of those values. NOTES.md says that everyday damaged logs are
   settled "even with allowance to spare", and README.md that you pay "very little" for it. A caller
   doesn't know how many lines were lost, so can't choose a value that works.

2. **A pool in which every line is signed runs out of budget, where the unsigned log is settled.** 100
   workers have the script `a b c d`. Remove the `b` of workers 0 to 9, which leaves 390 items, and sign
   each with its writer. Call `reconstruct` with `may_be_unfinished`, `max_lost: 10` and
   `max_strays: 10`.

   It should be `:complete`, with every item certain and those ten steps certainly lost, as it is with
   `max_strays: 0`. README.md says "A pool in which every line is signed is cheap", and the log has no
   stray. It's `:out_of_budget`, and still isn't settled with 400 million units. With no signatures it
   takes 1 million. Nine lost lines, with both allowances at 9, fail too.

3. **A signature that signs nothing changes the answer.** Four workers have 90,000 steps each. Workers
   0 and 1 share a script, and all other steps differ. One foreign line comes last, which makes 360,001
   items. `attribute` with `max_strays: 1` is `:complete`. Pass it one signature, for index 360,001,
   and it's `:out_of_budget`, since it then needs over 2 million more units. A small case is the scripts
   `a` and `a`, the list `a a x` and 1 stray. That takes 160 units, and 169 with `signed[3] = 0`.

   No item is signed, so the ticket ("every answer is as before") and rule 10 of NOTES.md ask for the
   same answer, and README.md prices the signature at 4 units. NOTES.md invites such a call, by letting
   the start of a log be passed with the signatures for all of it.

### For the owner to decide
- **A few signed lines can cost a pool its answer.** This is the open question in NOTES.md, and the
  ticket's own example, an error that names its worker. It comes sooner than the README's figures for
  four steps suggest. Take 100 workers with the same 20 steps, in a random order, which is settled
  unsigned. With one line signed by each of two workers it was `:unsettled` in five runs of five, and
  with three, `:out_of_budget` in four. With one line lost, a single signature made it `:unsettled`.
- **`attribute` doesn't settle a noisy pool that `reconstruct` does.** 100 workers with the script
  `a b c d`, in a random order, with 30 foreign lines and `max_strays: 30`, are `:unsettled`. They're
  `:complete` at once under `reconstruct`, or given any signature at all, even one outside the list.
  That keeps the old callers' cost, but README.md doesn't tell them to use the other call.

## 2027-01-09, second review, at f3e3dd4
I found no wrong answer and no panic. I found four more everyday logs that lose their answer to the
budget, and one way for a caller's release to fail. The code hasn't changed since the review above, so
its three bugs are still open.

### What I tried
I looked where that review didn't, through outside programs that import the package.
- Other shapes of log: scripts that loop, workers that start at different times, several pools, a
  missing start, a gap, late and swapped lines, a block or a whole log written twice, a crash, and up
  to five foreign lines for each real one.
- 30 kinds of step, such as recursive variants, Decimals, distinct floats, borrows and Maps of Sets.
  Those that compile were all grouped and told apart rightly, and the rest are refused as README.md says.
- Releases of callers, with and without `claim never panics`.
- Time and memory on 34 extreme inputs, up to about a million items or sources, or ten million steps.
  The worst were 0.4 seconds and 339 MB, as README.md says. Its prices for a clear item held too, where
  no step repeats.

### Bugs
Workers write in rounds, one line each, from worker 0 up. An item matches a step that equals it, and
the budget is the default. NOTES.md says that everyday damaged logs are settled on that budget, "even
with allowance to spare", and README.md lists none of the logs in 1 to 4 as too costly.

1. **A noisy pool of four isn't settled if its workers start at different times.** Four workers share a
   script of 2,500 different steps. Worker k starts in round 100 × k, and a foreign line follows every
   25th round, which makes 10,112 items. Call `reconstruct` with `max_strays: 200` and `max_lost: 5`.

   It should be `:complete`, with the 112 foreign lines certainly strays and every other line any
   worker's. It's `:unsettled`, even with 400 million units. If they start 10 rounds apart, it takes
   under 2 million.

   Remove step 500 of worker 0 and steps 1,250 and 1,251 of worker 1 as well. It should be `:complete`,
   with those three steps of each worker maybe lost. It's `:out_of_budget`, and needs 69 million units.
   README.md gives "about 2 million" for 10,000 lines from four workers, with 100 foreign and three lost.

2. **Spare `max_strays` loses the answer if scripts loop and the log was cut off.** Four workers have
   2,500 steps each, and step j of worker k is `job k.m`, where m is j % 3. So no two workers have a line
   in common. For i from 0 to 8, remove step 100 × (i + 1) of worker i % 4, and keep the first 9,000
   items. Call `reconstruct` with `may_be_unfinished` and `max_lost: 9`.

   With `max_strays` at 0, 2 or 5 it's `:complete`, with every item certain and those nine steps
   certainly lost. It should be the same at 10 or 100, since the log has no stray, but it's
   `:out_of_budget`. It needs 1 million units at 0, and 78 million at 10. README.md says that you pay
   "very little for allowance to spare". Unlike bug 1 of the last review, this has no foreign line and no
   spare `max_lost`.

3. **A short block that's written twice leaves the whole log unsettled.** This is what a log shipper
   does when it sends a batch again. 20 workers have 500 steps each, all different. After item 4,999,
   repeat the last 20 items, which is one line from each worker. Allow 20 strays, in either call.

   It should be `:complete`, with each of those 40 lines its writer's or a stray, and the other 9,980
   certain. It's `:unsettled`, so nothing is certain, and it needs about 250 million units. If each copy
   comes right after its line, it takes 1 million. Four workers with 2,500 steps fail on a block of 60,
   and on one of 100 even with 400 million units. Signing every line doesn't help.

4. **A log that ends in a stack trace runs out of budget.** Four workers have 25,000 steps each, all
   different. Keep the first 60,000 items, and add 200 foreign lines at the end. Call `reconstruct` with
   `may_be_unfinished` and `max_strays: 200`.

   It should be `:complete`, with every item certain and no step lost. It's `:out_of_budget`, also with
   `max_lost` at 5, 100 or 1,000, and needs 25 million units. It's `:complete` if the same 200 lines come
   first or are spread evenly. `attribute` reads all of it, to `:ended_early`, for 3 million.

5. **`claim never panics` stops a caller's release in two cases that README.md doesn't warn of.** It
   says to write that claim for "your own types", unless the steps hold Sets or Maps. Both of these
   should be released, but `stet release` fails, as the claim at search/twins.stet:84 isn't proved.
   - The steps are a recursive variant, such as `type R = leaf(Text) | no(R)`, and the function that
     calls `attribute` has the claim. Without the claim it's released.
   - One function calls `attribute` with Text steps, and has the claim. Another calls it with `Set<Int>`
     steps, and has none. Either is released by itself, but not both in one program.

### For the owner to decide
- **A small pool whose script loops gets no answer.** Eight workers share the script `a`, then `b c` ten
  times, then `d`. In five random orders of those 176 lines, the log was always `:unsettled`. With one
  foreign line at the end and no strays allowed, it was `:out_of_budget` and not a mismatch. So was its
  first half, with `may_be_unfinished`. That may be too hard to do better, but README.md warns only of
  "many *different* scripts".
