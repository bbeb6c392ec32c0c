# untangle
Several workers wrote to one log without signing their lines, and you know the script that each
should have followed. This Stet package decides whether the log is a shuffle of those scripts, and
says who wrote each line wherever that's certain. If it isn't a shuffle, it finds the first line that
nothing explains. It can also [read a log that lost lines or was cut off](#damaged-logs), and
[use the signatures that some lines have](#signed-lines).

Add it with `stet add PATH/TO/THIS/FOLDER logs/untangle`, and then:

```stet
import logs/untangle

fn main() {
  log = ["start", "start", "copied 12 files", "clock adjusted", "sent 3 mails"]
  scripts: List<List<Text>> = [["start", "copied"], ["start", "sent"]]

  match untangle.attribute(log, scripts, (line, step) => line.starts_with(step), max_strays: 1) {
    :complete(found) => {
      Console.print("{found.owners}")  // [source(0), source(1), source(0), stray, source(1)]
      Console.print("{found.uncertain_items()}")  // [0, 1]
    }
    :mismatch(index, _) => Console.print("nothing explains \"{log[index]}\"")
    :ended_early(partial) => Console.print("the scripts only got to {partial.steps_done}")
    :unsettled(owners) => Console.print("one reading is {owners}, but nothing is certain")
    :out_of_budget => Console.print("too tangled to tell")
  }
}
```

demo/main.stet is a longer example. Build it with `stet build demo/main.stet -o tmp/demo`.

## The call
`attribute(items, scripts, matches, max_strays = 0, budget = default_budget, signed = Map())`

`matches(item, step)` says whether a step could have produced an item. Items can be of any type.
Steps have to be `untangle.Comparable`, so that workers with the very same script can be found:
- Anything that can be a Map's key is, and so are floats, Sets, Maps, and the lists, tuples, variants
  and `data` records of those.
- For a record of yours that has private fields and can't be a key, write
  `pub Gauge is untangle.Comparable { may read }`.
- For anything else, such as compiled patterns, Urls or JSON values, keep the steps in a list and use
  their indexes as the steps.

A *reading* gives each item an owner, either `:source(n)` for `scripts[n]` or `:stray`. Each source's
items have to match the start of its script in order, and at most `max_strays` items may be strays. A
reading is *complete* if it covers every item and finishes every script.

| Outcome | What it means |
|-|-|
| `:complete(found)` | `found.owners` is one complete reading. `found.candidates[i]` is every owner that item `i` has in any of them. `found.certain_owner(i)` is its owner if there's just one, and `found.uncertain_items()` lists the other items. |
| `:mismatch(i, partial)` | The items before `i` have a reading, and none goes on to explain item `i`. |
| `:ended_early(partial)` | All the items have a reading, but none is complete. |
| `:unsettled(owners)` | This is a complete reading, but the budget ran out before any item was known to be certain. |
| `:out_of_budget` | The budget ran out. The list may or may not be a shuffle. |

A `partial` has the `owners` of the items that could be explained, and the `steps_done` of each
script. It's one of the readings with the fewest strays, and others may have got further in some
script. With strays allowed, a fault may use up the allowance first, so look at `partial.owners` for
strays before item `i`.

## The budget
The problem is NP-complete, so some lists can't be settled in any reasonable time. A unit of the budget
pays for one call of `matches`, or about 8 to 18 bytes of memory. With a cheap `matches`, the default
of 20 million is used up in about 0.2 seconds and 200 MB. About a million items from one source or none
take the most, about half a second and 350 MB.

If each item matches the next step of just one source, it costs `3 × sources + 17` units, or
`4 × sources + 33` if there's a stray later in the list. So the default covers over 500,000 items from
four sources, or 400,000 with strays. Before that, a source costs 16, and a pair of scripts costs up to
one more than the steps that it takes to tell them apart.

It costs more if the strays are in doubt, as when a block of lines is written twice, or workers who
share a script have noise among their lines. The search then spends a few million units before it turns
to a method that suits them. A log of 10,000 lines with a repeated block takes about 4 million from four
workers or 20, and 18 million from 100.

Workers with the same script are a *pool*, and are searched as one group unless they
[sign](#what-signatures-cost). They needn't start together. What's costly is many *different* scripts
that could each be at many places at once, such as eight that mostly log "ok". The usual outcome is
then `:unsettled`, or `:out_of_budget` if it isn't a shuffle. With 400 different scripts that begin
with the same line, even a shuffle can be `:out_of_budget`. [Limits](#limits) has the other logs that
cost too much.

## Damaged logs
`reconstruct(items, scripts, matches, max_strays = 0, budget = default_budget, max_lost = 0,
may_be_unfinished = false, signed = Map())` is `attribute` with two more choices:
- `max_lost` is how many steps may have left no item, in all the scripts together.
- `may_be_unfinished` lets scripts stop early, as when a worker crashed or is still running. Without
  it, each step after a script's last item counts as lost.

```stet
import logs/untangle

fn main() {
  log = ["open", "login", "closed", "sent 3 mails"]
  scripts: List<List<Text>> = [["open", "copied", "closed"], ["login", "sent", "logout"]]

  finding = untangle.reconstruct(
    log,
    scripts,
    (line, step) => line.starts_with(step),
    max_lost: 5,
    may_be_unfinished: true,
  )

  match finding {
    :complete(found) => {
      for id in found.certainly_lost() {
        Console.print("lost \"{scripts[id.source][id.step]}\"")  // lost "copied"
      }

      Console.print("{found.reading.steps_done}")  // [3, 2]
    }
    :mismatch(index, _) => Console.print("nothing explains \"{log[index]}\"")
    :ended_early(partial) => Console.print("the scripts only got to {partial.steps_done}")
    :unsettled(reading) => Console.print("one reading loses {reading.lost}, but nothing is certain")
    :out_of_budget => Console.print("too tangled to tell")
  }
}
```

Here a source's items still match steps of its script in order, but may pass over some. Each step's
*fate* is `:seen` if it has an item, `:lost` if it's passed over, or `:not_reached` if it comes after
its script's last item and scripts may be unfinished.

A reading is *complete* if it covers every item within both allowances, and neither lends to the
other. Its *faults* are its strays plus its lost steps. Only the complete readings with the fewest
faults are *valid*, and ties all count. So allowance to spare puts nothing in doubt.

**"Certain" means that the valid readings agree.** What really happened may have had more faults than
they do, and then a certain answer can be wrong. If a line was lost and a foreign one that looks the
same took its place, for example, the step is called certainly seen.

| Finding | What it means |
|-|-|
| `:complete(found)` | `found.reading` is one valid reading. `found.candidates`, `certain_owner(i)` and `uncertain_items()` are as before, over the valid readings. `found.fates[source][step]` says whether the step is `seen`, `lost` or `not_reached` in any of them, and `certain_fate(source, step)` is its fate if there's just one. `certainly_lost()` lists the steps that they all lose, and `maybe_lost()` those that only some do. |
| `:mismatch(i, reading)` | Item `i` is the first that no reading within both allowances explains. |
| `:ended_early(reading)` | All the items have a reading, but none is complete. This never happens if scripts may be unfinished. |
| `:unsettled(reading)` | This is a valid reading, but the budget ran out before the others were found. |
| `:out_of_budget` | The budget ran out before any reading was known to be valid, or any item to be at fault. |

A `reading` has each item's owner in `owners`, and in `matched` its step, as a `StepId { source, step }`
or none. It has the `lost` steps, and each script's `steps_done`, which counts the lost ones too. Lists
of steps are in order of source and then step. In `:mismatch` and `:ended_early`, the reading has the
fewest faults for the items that it covers, and only the steps that it passed over are lost.

### What the choices cost
- A log that's a shuffle costs what it does for `attribute`, whatever you choose. If it has strays and
  some workers share a script, it first pays to find its foreign lines, which match no step.
- In any other log, you pay mostly for the faults that it has. Allowance to spare usually adds little,
  but see [Limits](#limits). If the scripts must finish, a clear item costs at most about `(lost + 9) ×
  sources + 40`, where `lost` is how many steps the log lost. So the default covers 250,000 items from
  four sources with one lost.
- With unfinished scripts, or strays that match a step, the search starts again with twice the faults
  until it has allowed enough. That usually costs two to four times as much. Foreign lines are allowed
  for from the start, so it matters little where they come.
- A foreign line costs a little over a unit for each step of the scripts. The search stops checking
  them after 5 million units, and only counts the rest. If scripts may be unfinished, it checks those
  too if the default budget has room for it, or if `max_lost` is so large that it would cost more not
  to.
- A mismatch has to rule out all that you allowed. So unless it's foreign lines that use up the strays,
  it costs as if `max_lost` steps had been lost.

A log of 10,000 lines from four workers, with 100 foreign lines and three lost, takes about 2 million
units. One that's cut off and has 500 foreign lines takes about 7 million, whatever `max_lost` is. One
of 60,000 lines that ends in a stack trace takes about 10 million, with `max_lost` at 5.

## Signed lines
If some lines say who wrote them, pass either call `signed`, a `Map<Int, Int>` from an item's index to
its source.

```stet
import logs/untangle

fn main() {
  log = ["start", "start (mailer)", "copied 12 files", "sent 3 mails"]
  scripts: List<List<Text>> = [["start", "copied"], ["start", "sent"]]

  var signed = untangle.Signatures()
  for index, line in log {
    if line.ends_with("(mailer)") { signed[index] = 1 }
  }

  outcome = untangle.attribute(log, scripts, (line, step) => line.starts_with(step), signed: signed)
  if outcome is :complete(found) {
    Console.print("{found.owners}")  // [source(0), source(1), source(0), source(1)]
    Console.print("{found.uncertain_items()}")  // [], where it would be [0, 1] with nothing signed
  }
}
```

- A signed item can go to no source but its signer, and still has to match that script in order.
- It can also be a stray, and then uses up the allowance like any other. If its signer has no script,
  such as -1 for a worker that you didn't list, it can only be a stray.
- An item that isn't signed can go to any source, even one that signed others.
- A signature for an item that isn't in the list signs nothing, and changes no answer on any budget.

Whatever breaks these rules isn't a reading, and the answers mean what they did for the readings that
are left.

### What signatures cost
Each costs 4 units, if its item is in the list. The others cost none, so the budget doesn't limit the
time that it takes to pass over them. Where different scripts have lines in common, signatures can save
far more than they cost, since they leave fewer readings to try. A signed list with strays and workers
who share a script first pays to find its foreign lines, under either call. A signed line is foreign if
it matches no step of its signer's.

**Signatures can make a pool too costly to settle.** A worker that signs anything is searched apart
from the others with its script, and if it leaves most of its lines unsigned, it multiplies the cost by
about four. In a pool of 100 with four steps each, the default budget covers three or four such
signers, or two if a line was lost. With more it's `:unsettled`, and soon `:out_of_budget`. So raise the
budget, or leave those signatures out, at the price of what they would settle or contradict. Longer
scripts bear fewer: with 20 steps each, two signers can be too many, or one if a line was lost. A pool
in which every line is signed costs what workers with different scripts do.

## Limits
These everyday logs can be too much for the default budget. You then get `:unsettled` or
`:out_of_budget`, and never a wrong answer.
- **Many hundreds of lost steps,** in a log of 10,000 lines. If it was cut off, say `may_be_unfinished`.
- **Many workers in doubt at once, with unfinished scripts or a mismatch.** Examples are 100 different
  workers that lost 20 lines, or ten that log "ok" on every fifth line and lost three. Don't say
  `may_be_unfinished` if the scripts did finish. Otherwise allow fewer strays, and raise the budget.
- **A pool in which every line is signed,** if it's damaged in that way. 100 workers that lost ten
  lines are `:out_of_budget` with `may_be_unfinished` and ten strays allowed. Allow no strays, let the
  scripts finish, or leave out the signatures.
- **Spare `max_strays`, if scripts loop and the log was cut off.** Four workers that repeat three steps
  and lost nine lines are settled with up to five strays allowed, and not with ten. Start from few
  strays, and allow more only after a `:mismatch`.
- **Spare `max_lost`, if a cut-off log has more strays than the search can check.** That's when its
  foreign lines times its scripts' steps pass about 15 million, or 5 million in a log of 60,000 lines,
  or when it has a long repeated block. With 45,000 lines and 445 foreign ones, 50 is fine and 100 needs
  27 million units. If workers have lines in common, even 5 can be too many. Start from a small
  `max_lost`, or raise the budget.
- **A repeated block** of more than about 3,000 lines, or among a dozen or more workers with lines in
  common. Drop a batch that you know was sent twice, or raise the budget.
- **A pool whose script loops.** Eight workers that each log `a`, then `b c` ten times, then `d`, are
  `:unsettled` on just those 176 lines, though four are settled at once. If you can, make the lines say
  which pass they're from, or sign them all.

Take care when you lower an allowance, since the answer is only about the readings within it. If you
allow less than the log really has, it may blame a line, or be certain of the wrong reading.

## What's proved
These hold of `attribute`, for any items, scripts, allowance, budget and signatures. rules.stet defines
a reading, the claims are on `attribute`, and proved.stet draws out what they mean for a caller.
- Each reading that's returned gives every source items that match its script in order, within the
  allowance for strays. In `:complete` and `:unsettled`, it finishes every script. In a `partial`,
  `steps_done` is right.
- No answer gives a signed item to another source, or lists another source among its candidates.
- An item's candidates are exactly the owners that it has in the complete readings, each listed once,
  with the sources first and in order. So an item is called certain if they all agree, and only then.
- In `:mismatch(i, _)`, the items before `i` have a reading, and no reading gets past `i`. In
  `:ended_early`, all the items have a reading, and none is complete. In both, no reading of the same
  items has fewer strays than the `partial`.
- A true shuffle is never reported as `:mismatch` or `:ended_early`, however small the budget is.
- Calls with different budgets never contradict each other. If both have an answer, they agree on
  whether the list is a shuffle, on the item that's blamed and on the candidates.
- The search's main work stays within the budget. Calling `matches`, or comparing two scripts or two
  steps, counts one unit. Trying an owner for an item counts `sources + 16`, and comparing two readings
  counts `sources` (search/work.stet).
- It only gives up, with `:out_of_budget` or `:unsettled`, when too little of the budget is left for
  the next piece of work.
- Every call ends without a panic. An allowance or budget that's negative or over 2^56, such as
  `Int.max_value()`, is a caller's mistake, and is checked at run time. So is asking `certain_owner`
  about an item that isn't there.

These hold of `reconstruct`, whatever you choose or sign. damage_rules.stet defines its readings.
- The reading in `:complete` and `:unsettled` is valid, so no complete reading has fewer faults. In
  every reading that's returned, `owners`, `lost` and `steps_done` are right for `matched`.
- No answer gives a signed item to another source, or lists another source among its candidates.
- An item's candidates and a step's fates are exactly those that it has in the valid readings. So an
  owner or a fate is called certain if they all agree, and only then. `certainly_lost()` has just the
  steps that they all lose, and `maybe_lost()` those that some do and some don't, each once and in
  order.
- In `:mismatch` and `:ended_early`, no reading within both allowances explains more items, or the same
  items with fewer faults. A list that has a complete reading is never reported as either.
- Calls with different budgets agree on whether there's a complete reading, on the item that's blamed,
  and on the candidates and fates.
- If `attribute` and `reconstruct` are both complete with the same `max_strays`, budget and signatures,
  they give the same candidates, and every step is certainly seen.
- Its main work stays within the budget, and it only gives up when too little is left, as above.
- Every call ends without a panic, apart from the same mistakes by a caller. Asking `certain_fate`
  about a step that isn't there is one too.

To write a claim about a call with signatures, use the terms that end in `_with`, such as
`rules.is_reading_with`. For a call with none, use the plain ones, such as `rules.is_reading`.

### Where the proofs stop
- They're checked for Int items and steps under every possible matching relation. The claims on
  `attribute` and `reconstruct` are also checked for F64 steps, and for the demo's types. They suppose
  that your `matches` returns, and take std's claims as given.
- They don't limit time or memory, but only the work that's listed above, as counted by the calls of
  eight helpers. That leaves out sorting, the size of a step, reading the signatures, building the
  answer, and looking at a script without calling `matches`.
- They don't promise an answer, since they don't say how large a budget is enough. A list that's
  `:complete` can become `:unsettled` or `:out_of_budget` if you raise an allowance or add a signature.
- `stet add` lists 78 guards as unproved, since it doesn't look at the claims that rule them out. To
  have them proved for your own types, write `claim never panics` on the function that calls
  `attribute` or `reconstruct`. `must not panic` doesn't accept the call.
- That claim fails your release if the steps hold Sets or Maps or are a recursive variant, or if any
  other call in the program has such steps. Leave the claim out, or pass those steps by index.

## What's only tested
- That small cases agree with a model that tries every way to hand out the items.
- That the sample logs in tests/, which include signed and damaged ones, are answered within the budget.
  Most of the damaged ones are also run with allowance to spare. Logs are drawn at random too, for pools
  that start apart, repeated blocks, noisy logs that are cut off, and stack traces. Logs much like them
  can still run out, as [Limits](#limits) says.
- That a signature for an item that isn't in the list changes no answer, whatever the budget.
- That steps which hold Sets or Maps are only taken to be the same if they are, and that workers with
  the same script are always searched as one group, unless they signed something.
- That a smaller budget returns the very same reading, if it returns one.
- What a clear item, a mismatch and a signature cost, that a shuffle costs no more for `reconstruct`,
  and that memory is in proportion to the budget. Times, and the other costs of damaged and signed logs,
  were measured by hand.
- That a program whose steps hold floats, Sets or text can import the package, be released and get the
  right answers (test/import.sh).
