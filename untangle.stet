// Decides whether one list is a shuffle of several scripts that each kept their order, as when
// workers write to one log without signing their lines, and says who wrote each item.
//
// A *reading* gives items to owners, so that each source's items match the start of its script in
// order, with no more strays than are allowed. It's *complete* if it covers every item and finishes
// every script.

pub module

import ./search/longest { longest_reading }
import ./search/puzzle { Puzzle }

// Who wrote an item: `:source(n)` for the source that followed `scripts[n]`, or `:stray`.
pub type Owner = puzzle.Owner

// A reading that isn't complete. Its `owners` are those of the list's first items, and its
// `steps_done` says how far each script had got.
pub type Partial = longest.Partial

pub type Outcome =
  // The list is a shuffle of the scripts, and this is one complete reading.
  | complete(List<Owner>)
  // The index of the first item that no reading explains, and a reading of the items before it.
  | mismatch(Size, Partial)
  // Every item can be explained, but no reading finishes every script.
  | ended_early(Partial)

// Works out who wrote each item. `matches(item, step)` says whether a step of a script could have
// produced an item, and up to max_strays items may come from no script at all.
pub fn attribute<Item, Step>(
  items: [Item],
  scripts: [List<Step>],
  matches: pure fn(Item, Step) -> Bool,
  max_strays: Size = 0,
) -> Outcome {
  reading = longest_reading(Puzzle { items, scripts, max_strays }, matches)
  if reading.owners.size < items.size { return :mismatch(reading.owners.size, reading) }
  if reading.steps_done != scripts.map(script => script.size) { return :ended_early(reading) }
  :complete(reading.owners)
}
