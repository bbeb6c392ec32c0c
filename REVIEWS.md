# Reviews

## 2027-01-09, at f877854
I found no wrong answer and no panic. I found three bugs in what a call costs, and each can turn
`:complete` into `:out_of_budget`.

### What I tried
All of it went through an outside program that imports the package.
- 100,000 small random cases, against a brute-force model of my own. They had both calls, shared
  scripts, steps that match several items, every kind of damage, true and false signatures, unlisted
  signers, indexes outside the list, and allowances and budgets up to 2^56. All agreed.
- 30,000 unsigned cases with random budgets, against the package at 531d961. All were identical.
- Over 1,000 larger calls on logs built from a known answer, changing only the allowances or the
  signatures. Signed lists of up to a million items each took under a second.
- The README's examples, a step with its own `equals`, and `claim never panics` on a signed call.

### Bugs
Workers write in rounds, as in tests/damage_workloads.tests. An item matches a step that equals it,
and the budget is the default.

1. **Spare `max_lost` loses the answer for a noisy log that was cut off.** Both inputs are for
   `reconstruct`, with `may_be_unfinished` and `max_strays: 1000`.
   - Four workers have 2,500 steps each. Step j of worker k is `ok` if (j + k) % 5 is 4, and the rest
     all differ. A foreign line follows every 4th round. Remove step 100 of worker 1 and step 200 of
     worker 2, and keep the first 9,000 items. With `max_lost` at 2, 3, 5 or 1,000 it's `:complete`,
     with two steps certainly lost. At 10, 20 or 100 it's `:out_of_budget`.
   - Four workers have 12,500 steps each, all different, and a foreign line follows every 25th round.
     Remove step 500 of worker 0 and steps 1,250 and 1,251 of worker 1, and keep the first 45,000
     items. With `max_lost` at 3, 5, 10 or 20 it's `:complete`, with every item certain. At 50, 100 or
     1,000 it's `:out_of_budget`. It needs 12 million units at 3, and 51 million at 100.

   Each should be `:complete` at all of those values. NOTES.md says that everyday damaged logs are
   settled "even with allowance to spare", and README.md that you pay "very little" for it. A caller
   doesn't know how many lines were lost, so can't choose a value that works.

2. **A pool in which every line is signed runs out of budget, where the unsigned log is settled.** 100
   workers have the script `a b c d`. Remove the `b` of workers 0 to 9, which leaves 390 items, and sign
   each with its writer. Call `reconstruct` with `may_be_unfinished`, `max_lost: 10` and
   `max_strays: 10`.

   It should be `:complete`, with every item certain and those ten steps certainly lost, as it is with
   `max_strays: 0`. README.md says "A pool in which every line is signed is cheap", and the log has no
   stray. It's `:out_of_budget`, and still isn't settled with 400 million units. With no signatures it
   takes 1 million. Nine lost lines, with both allowances at 9, fail too.

3. **A signature that signs nothing changes the answer.** Four workers have 90,000 steps each. Workers
   0 and 1 share a script, and all other steps differ. One foreign line comes last, which makes 360,001
   items. `attribute` with `max_strays: 1` is `:complete`. Pass it one signature, for index 360,001,
   and it's `:out_of_budget`, since it then needs over 2 million more units. A small case is the scripts
   `a` and `a`, the list `a a x` and 1 stray. That takes 160 units, and 169 with `signed[3] = 0`.

   No item is signed, so the ticket ("every answer is as before") and rule 10 of NOTES.md ask for the
   same answer, and README.md prices the signature at 4 units. NOTES.md invites such a call, by letting
   the start of a log be passed with the signatures for all of it.

### For the owner to decide
- **A few signed lines can cost a pool its answer.** This is the open question in NOTES.md, and the
  ticket's own example, an error that names its worker. It comes sooner than the README's figures for
  four steps suggest. Take 100 workers with the same 20 steps, in a random order, which is settled
  unsigned. With one line signed by each of two workers it was `:unsettled` in five runs of five, and
  with three, `:out_of_budget` in four. With one line lost, a single signature made it `:unsettled`.
- **`attribute` doesn't settle a noisy pool that `reconstruct` does.** 100 workers with the script
  `a b c d`, in a random order, with 30 foreign lines and `max_strays: 30`, are `:unsettled`. They're
  `:complete` at once under `reconstruct`, or given any signature at all, even one outside the list.
  That keeps the old callers' cost, but README.md doesn't tell them to use the other call.
