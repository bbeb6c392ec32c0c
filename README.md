# untangle
Several workers wrote to one log without signing their lines, and you know the script that each
should have followed. This Stet package decides whether the log is a shuffle of those scripts, and
says who wrote each line wherever that's certain. If it isn't a shuffle, it finds the first line
that nothing explains. It can also read a log that lost lines or was cut off, and use the signatures
that some lines have.

Add it with `stet add PATH/TO/THIS/FOLDER logs/untangle`, put this in src/main.stet, and `stet run`
it.

```stet
import logs/untangle

fn main() {
  log = ["start", "start", "copied 12 files", "clock adjusted", "sent 3 mails"]
  scripts: List<List<Text>> = [["start", "copied"], ["start", "sent"]]

  match untangle.attribute(log, scripts, (line, step) => line.starts_with(step), max_strays: 1) {
    :complete(found) => {
      Console.print("{found.owners}")  // [source(0), source(1), source(0), stray, source(1)]
      Console.print("{found.uncertain_items()}")  // [0, 1]
    }
    :mismatch(index, _) => Console.print("nothing explains \"{log[index]}\"")
    :ended_early(partial) => Console.print("the scripts only got to {partial.steps_done}")
    :unsettled(owners) => Console.print("one reading is {owners}, but nothing is certain")
    :out_of_budget => Console.print("too tangled to tell")
  }
}
```

demo/main.stet is a longer example, which `stet run demo/main.stet` runs from this folder.

## The two calls
Use `attribute` if every step should be in the log, and `reconstruct` if some may be missing.

```
attribute(items, scripts, matches, max_strays = 0, budget = default_budget, signed = Map())
reconstruct(items, scripts, matches, max_strays = 0, budget = default_budget,
            max_lost = 0, may_be_unfinished = false, signed = Map())
```

- `items` are the log's lines, and can be of any type. `scripts` has a list of steps for each
  worker, or *source*. `matches(item, step)` says whether a step could have produced an item.
- `max_strays` is how many items may come from no script. Even an item that matches a step can be a
  *stray*, since a line may be written twice.
- `budget` limits the work and the memory. The default is 20 million [units](#what-a-call-costs).
- `max_lost` is how many steps may have left no item, in all the scripts together.
- `may_be_unfinished` lets scripts stop early, as when a worker crashed or is still running. Without
  it, each step after a script's last item counts as lost.
- `signed` maps an item's index to the source that signed it. That item is then its signer's, in its
  script's order, or else a stray like any other. If its signer has no script, such as -1 for a
  worker that you didn't list, it can only be a stray. An item that isn't signed can go to any
  source. An index outside the list is ignored, so you can pass the start of a log with all of its
  signatures.

Steps have to be `untangle.Comparable`, so that workers with the very same script can be found. Any
Map key is, and so are floats, Sets, Maps, and the lists, tuples, variants and `data` records of
those. For a record of yours that has private fields and can't be a key, write
`pub Gauge is untangle.Comparable { may read }`. For anything else, such as compiled patterns, Urls
or JSON values, keep the steps in a list and use their indexes as the steps.

## The answers
A *reading* gives each item an owner, either `:source(n)` for `scripts[n]` or `:stray`, so that each
source's items match steps of its script in order. It has to keep to the signatures and to both
allowances. It's *complete* if it covers every item, and each step is seen or is allowed to be
missing.

A reading's *faults* are its strays plus its lost steps. The complete readings with the fewest
faults are *valid*, so allowance to spare puts nothing in doubt. For `attribute`, every complete one
is valid.

| Answer | What it means |
|-|-|
| `:complete(found)` | `found` has one valid reading, and all that the others say. |
| `:mismatch(i, partial)` | Item `i` is the first that no reading explains. |
| `:ended_early(partial)` | All the items have a reading, but too many steps are missing. This never happens if scripts may be unfinished. |
| `:unsettled(reading)` | This is a valid reading, but the budget ran out before anything was known to be certain. |
| `:out_of_budget` | The budget ran out, which says nothing about the list. |

`found.candidates[i]` is every owner that item `i` has in a valid reading. `found.certain_owner(i)`
is its owner if there's just one, and `found.uncertain_items()` lists the other items. **"Certain"
means that the valid readings agree.** What really happened may have had more faults than they do.
If a line was lost and a look-alike from elsewhere took its place, the step is still called
certainly seen.

A `partial` has the `owners` of the items that could be explained, and the `steps_done` of each
script. It has the fewest faults for those items, though other such readings may have got further in
some script. The real fault may have used up an allowance first, so look at its strays and lost
steps too.

`attribute` gives a complete reading as a list of owners, as in `found.owners`. `reconstruct` says
more:
- `found.reading`, like each of its readings, has `owners`, `steps_done` and the `lost` steps, which
  `steps_done` counts too. In `matched` it has each item's `StepId { source, step }`, or none. A
  `partial` only loses the steps that it passed over.
- A step's *fate* is `:seen`, `:lost` or `:not_reached`. `found.fates[source][step]` has a Bool for
  each, which says whether a valid reading gives it that fate. `found.certain_fate(source, step)` is
  its fate if there's just one.
- `found.certainly_lost()` lists the steps that all valid readings lose, and `found.maybe_lost()`
  those that only some do. Lists of steps are in order of source and then step.

```stet
import logs/untangle

fn main() {
  log = ["start", "start (mailer)", "closed", "sent 3 mails"]
  scripts: List<List<Text>> = [["start", "copied", "closed"], ["start", "sent", "logout"]]
  signed: untangle.Signatures = Map.of_pairs([(1, 1)])  // Item 1 is the mailer's.

  finding = untangle.reconstruct(
    log,
    scripts,
    (line, step) => line.starts_with(step),
    max_strays: 0,
    max_lost: 5,
    may_be_unfinished: true,
    signed: signed,
  )

  if finding is :complete(found) {
    Console.print("{found.reading.owners}")  // [source(0), source(1), source(0), source(1)]
    Console.print("{found.uncertain_items()}")  // [], where it would be [0, 1] with nothing signed
    for id in found.certainly_lost() { Console.print(scripts[id.source][id.step]) }  // copied
  }
}
```

## What a call costs
The problem is NP-complete, so some lists can't be settled in any reasonable time. A unit of the
budget pays for one call of `matches`, or about 8 to 18 bytes of memory. With a cheap `matches`, the
default is used up in about 0.2 seconds and 200 MB, and at worst in about half a second and 350 MB.

An item is *clear* if it matches the next step of just one source, and *foreign* if it matches no
step that it could go to. Workers with the same script are a *pool*, and are searched as one group.

| What's paid for | Units |
|-|-|
| A source | 16, and for each pair of scripts, up to one more than the steps that tell them apart |
| A signature for an item in the list | 4, though it can save far more if scripts have lines in common |
| A clear item of a shuffle, in either call | `3 × sources + 17`, or `4 × sources + 33` if a stray comes later |
| A clear item of a log that lost steps | At most about `(lost + 9) × sources + 40`, and usually two to four times that if scripts may be unfinished or strays match a step |
| Showing that a line is foreign | A little over one for each step of the scripts |

So for four sources, the default covers over 500,000 clear items, 400,000 with strays, or 250,000
with one lost. You pay mostly for the faults that a log has, and not for what you allow. But a
mismatch has to rule out all of `max_lost`, unless it's foreign lines that use up the strays. A
noisy pool may also pay to find its foreign lines before anything else.

These everyday logs are settled on the default budget. They're from four workers and have about
10,000 lines, unless they say otherwise.

| Log | About how many units |
|-|-|
| 100 foreign lines and three lost | 2 million |
| A noisy pool whose workers start at different times | Under the default |
| A block that's written twice, if no two steps are alike | 4 million, or 18 million from 100 workers |
| Cut off, with 500 foreign lines, whatever `max_lost` is | 7 million |
| 60,000 lines that end in a stack trace, with `max_lost` at 5 | 10 million |

## Limits
These everyday logs can be too much for the default budget. You then get `:unsettled` or
`:out_of_budget`, and never a wrong answer. Raising the budget may help with any of them.
- **Many different scripts with lines in common** are costly, such as eight that mostly log "ok", or
  400 that begin with the same line. Sign the lines that they share, if you can.
- **Many hundreds of lost steps** are too many in a log of 10,000 lines. If it was cut off, say
  `may_be_unfinished`.
- **Many workers in doubt at once** are costly with unfinished scripts or a mismatch. Examples are
  100 different workers that lost 20 lines, or ten that log "ok" on every fifth line and lost three.
  Don't say `may_be_unfinished` if the scripts did finish, and allow fewer strays.
- **A repeated block** is too costly if it's over about 3,000 lines, and even a short one can be
  among nine or more workers with lines in common. In random logs of 10,000 lines, with 10 foreign
  lines and a fifth of the steps "ok", a block of 20 was settled in all ten logs from eight workers,
  in nine from nine workers, in four from ten, and in none from eleven. Just three lines written
  twice unsettled three of ten logs from ten workers. Drop a batch that you know was sent twice.
- **A pool whose script loops** can be `:unsettled` on few lines. Eight workers that each log `a`,
  then `b c` ten times, then `d`, are too many, though four are settled at once. Make the lines say
  which pass they're from, or sign them all.
- **A pool in which a few lines are signed** costs about four times as much for each signer, since a
  signer is searched apart from its pool. With 100 workers of four steps, the default covers three
  or four signers, or two if a line was lost. With 20 steps, two can be too many, or one if a line
  was lost. Leave those signatures out, at the price of what they would settle or contradict.
- **A pool in which every line is signed** costs what different scripts do. 100 workers that lost
  ten lines are `:out_of_budget` with `may_be_unfinished` and ten strays allowed. Allow no strays,
  let the scripts finish, or leave out the signatures.
- **Spare `max_strays`** is costly if scripts loop and the log was cut off. Four workers that repeat
  three steps and lost nine lines are settled with up to five strays allowed, and not with ten.
  Start from few strays, and allow more only after a `:mismatch`.
- **Spare `max_lost`** is costly if a cut-off log has a long repeated block, or more foreign lines
  than the search can check. That's when those lines times the scripts' steps pass about 15 million,
  or 5 million in a log of 60,000 lines. With 45,000 lines and 445 foreign ones, 50 is fine and 100
  needs 27 million units. If workers have lines in common, even 5 can be too many. Start from a
  small `max_lost`.

Take care when you lower an allowance, since the answer is only about the readings within it. If you
allow less than the log really has, it may blame a line, or be certain of the wrong reading.

## What's proved
These hold of both calls, for any items, scripts, allowances, budget and signatures.
- Each reading that's returned keeps to the scripts' order and the allowances, and its fields agree
  with each other. The one in `:complete` or `:unsettled` is valid.
- No answer gives a signed item to another source, or lists another source among its candidates.
- An item's candidates and a step's fates are exactly those that it has in the valid readings. So an
  owner or a fate is called certain if they all agree, and only then. `certainly_lost()` and
  `maybe_lost()` have just the steps that they should. Each of these lists is in order, with no
  repeats.
- In `:mismatch` and `:ended_early`, no reading explains more items, or the same items with fewer
  faults. A list that has a complete reading is never reported as either, however small the budget
  is.
- Calls with different budgets never contradict each other. If both have an answer, they agree on
  whether there's a complete reading, on the item that's blamed, and on any candidates and fates.
- If `attribute` and `reconstruct` are both complete with the same `max_strays`, budget and
  signatures, they give the same candidates, and every step is certainly seen.
- The main work stays within the budget. Calling `matches`, or comparing two scripts or two steps,
  counts one unit. Trying an owner for an item counts `sources + 16`, and comparing two readings
  counts `sources` (search/work.stet). A call only gives up when too little is left for its next
  piece of work.
- Every call ends without a panic, apart from a caller's mistakes, which are checked at run time.
  Those are an allowance or a budget that's negative or over 2^56, such as `Int.max_value()`, and
  asking `certain_owner` or `certain_fate` about an item or a step that isn't there.

The proofs stop short in these ways:
- They're checked for Int items and steps under every possible matching relation. The claims on the
  two calls are also checked for F64 steps, and for the demo's types. They suppose that your
  `matches` returns, and take std's claims as given.
- They don't limit time or memory, but only the work that's listed above, as counted by the calls of
  eight helpers. That leaves out sorting, the size of a step, reading the signatures, building the
  answer, and looking at a script without calling `matches`.
- They don't promise an answer, since they don't say how large a budget is enough. A list that's
  `:complete` can become `:unsettled` or `:out_of_budget` if you raise an allowance or add a
  signature.

### In your own proofs
rules.stet and damage_rules.stet define the two calls' readings, and terms.stet names the terms for
their answers. For a call with signatures, use the terms that end in `_with`, such as
`rules.is_reading_with`, and otherwise the plain ones. test/claims.sh has examples.

`stet add` lists 80 guards as unproved, since it doesn't look at the claims that rule them out. To
have them proved for your own types, write `claim never panics` on the function that makes the call,
which `must not panic` doesn't accept. That claim fails your release if the steps of any call in the
program hold Sets or Maps or are a recursive variant. Leave it out then, or pass those steps by
index.

## What's only tested
- Small cases agree with a model that tries every way to hand out the items.
- The sample logs in tests/ are answered within the budget, and most of the damaged ones with
  allowance to spare too. Logs are also drawn at random, for pools that start apart, repeated
  blocks, noisy logs that are cut off, and stack traces. Logs much like them can still run out, as
  [Limits](#limits) says.
- A signature for an item that isn't in the list changes no answer, whatever the budget.
- Steps that hold Sets or Maps are only taken to be the same if they are, and workers with the same
  script are always searched as one group, unless they signed something.
- A smaller budget returns the very same reading, if it returns one.
- A source, a signature and a clear item cost what's said above if the scripts finish, and memory is
  in proportion to the budget. Times, and the other costs, were measured by hand.
- A program whose steps hold floats, Sets or text can import the package, be released and get the
  right answers (test/import.sh).
- A program that writes `claim never panics` on either call can be released. That's tried with
  Text, Int, F64 and record steps (test/never_panics_*.sh), and with other kinds of step and item in
  slow/never_panics.sh.

## Working on the package
To read the code, start at untangle.stet and then search/calls.stet, which says which search runs
when. search/guesses.stet has the numbers that were tuned, and proved.stet draws out what the claims
mean for a caller. NOTES.md has the rules to keep. `stet test --scripts` runs the tests in about a
minute, or four if it has to prove the outside programs afresh, and `stet prove --thorough` takes
about seven. slow/never_panics.sh takes about eight, so run it by hand after a change to search/.
