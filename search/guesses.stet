// The guesses about which way will cost least. No answer's truth depends on them, but they do
// decide which logs are settled, and which reading is returned. So none is a share of the caller's
// budget, or that reading would depend on the budget.
//
// A number that's marked "Measured" was tuned on sample logs, and doesn't follow from anything.

import ../damage_rules { Choices }
import ./puzzle { Puzzle }

// When foreign items are looked for

// It takes a call for every step to show that an item is foreign, and that's only a shortcut. These
// are all the points at which a call may take it. Each look goes on from where the last one
// stopped.
pub type Occasion =
  // Before either call's search for a shuffle.
  | start_of_attribute
  | start_of_reconstruct
  // In either call, once strays have swamped the depth-first search.
  | swamped
  // In `reconstruct`, once the list is known not to be a shuffle.
  | not_a_shuffle
  // In `reconstruct`, before the sweep that needn't finish the scripts.
  | last_sweep(Choices, Suspects)

// How far to look. The units are for this look and the earlier ones together.
pub type Look = skip | up_to(Size) | to_the_end

// The items that haven't been looked at, and match no step nearby. They're a cheap guess at the
// rest of the foreign ones. If even that costs too much, the count stops short.
pub data Suspects { count: Size, are_all: Bool }

// The units that looking is usually worth. Measured.
const usual_worth = 5_000_000

// The units that counting the suspects is worth. Measured.
pub const worth_of_suspects = 2_500_000

// The units of the default budget that checking the suspects can share with the sweeps. Measured.
// It's a million more than would be left if the two above were both spent in full.
const room_for_foreign = 13_500_000

// An item usually matches a step near where its source last matched, so the steps within each of
// these distances are tried first. Measured.
pub const near_distances: [Size; 3] = [1, 8, 64]

internal fn look_on<Item, Step>(occasion: Occasion, puzzle: Puzzle<Item, Step>) -> Look {
  proved require puzzle.is_sound()

  usual = Look.up_to(usual_worth)
  match occasion {
    // Most shuffles needn't pay for a look, so `attribute` usually waits until it's swamped. But
    // signatures make a noisy pool so costly to search that it's better not to.
    :start_of_attribute if puzzle.has_signed_item and is_noisy_pool(puzzle) => usual
    :start_of_reconstruct if is_noisy_pool(puzzle) => usual
    :swamped | :not_a_shuffle => usual
    :last_sweep(choices, suspects) if choices.may_be_unfinished =>
      further_look(puzzle, choices.max_lost, suspects)
    :start_of_attribute | :start_of_reconstruct | :last_sweep(_, _) => :skip
  }
}

// Whether the list has items to spare, and workers that have something to do share a script. One's
// line can stand in for another's, so no deadline would stop the search from wasting its strays in
// every way. It has to know which of them the foreign items need.
fn is_noisy_pool<Item, Step>(puzzle: Puzzle<Item, Step>) -> Bool {
  puzzle.twins.has_pool and puzzle.spare_items() is some(spare) and spare > 0
}

// If scripts may be unfinished, the number of items says nothing about how many steps were lost. So
// a sweep has to allow for one in place of each stray that isn't known to be foreign. It could end
// up trying each item against max_lost more steps of every script, and many times over if they have
// lines in common. A look is worth as much as those tries.
fn further_look<Item, Step>(
  puzzle: Puzzle<Item, Step>,
  max_lost: Size,
  suspects: Suspects,
) -> Look {
  proved require puzzle.is_sound()

  tries = puzzle.items.size.saturating_mul(puzzle.scripts.size).saturating_mul(max_lost)
  if not suspects.are_all {
    return if tries > usual_worth { :up_to(min(tries, Size.largest())) } else { :skip }
  }

  // Leaving a few suspects is nearly as bad as leaving them all. So they're all checked if that
  // costs no more than the tries, or if the default budget can spare it, and otherwise none is.
  to_spare = room_for_foreign - price_of_sweeps(puzzle)
  price = price_of_foreign(puzzle).saturating_mul(suspects.count)
  if 0 < price <= max(tries, to_spare) { :to_the_end } else { :skip }
}

// About what it costs to show that an item is foreign.
fn price_of_foreign<Item, Step>(puzzle: Puzzle<Item, Step>) -> Int {
  proved require puzzle.is_sound()

  var price = 0
  for source, script in puzzle.scripts {
    nearby = min(script.size, 2 * near_distances[2])
    if puzzle.twins.first_of(source) == source {
      price = price.saturating_add(nearby + script.size)
    }
  }

  price
}

// About what the sweeps cost once the foreign items are known. An item that's clear costs about
// `9 × sources + 40` if the scripts finish and lose little, as README.md says. If they may be
// unfinished, the sweep may start again, which makes that about three times as much. Measured.
fn price_of_sweeps<Item, Step>(puzzle: Puzzle<Item, Step>) -> Int {
  puzzle.items.size.saturating_mul(3 * (9 * puzzle.scripts.size + 40))
}

// When the depth-first search is swamped

// The units that calling one item a stray may take, over all the readings that do. A repeated block
// soon gets there. Measured.
pub const worth_of_stray = 20_000

// The units that calling items strays may take in all, beyond one move for each item. In a pool, no
// deadline stops a wasted stray, so there's less hope that the search will finish. Measured.
pub fn worth_of_all_strays<Item, Step>(puzzle: Puzzle<Item, Step>) -> Size {
  if puzzle.twins.has_pool { 500_000 } else { 2_000_000 }
}

// Whether enough strays aren't known to be foreign that they could swamp a search. Outside a pool,
// one or two aren't enough. Measured.
pub fn has_strays_to_waste<Item, Step>(puzzle: Puzzle<Item, Step>, known_foreign: Size) -> Bool {
  spare = puzzle.spare_items() else return false
  spare - known_foreign > if puzzle.twins.has_pool { 0 } else { 2 }
}

// How many faults a sweep starts with

// A sweep that fails near the end of a long list has cost as much as one that doesn't. So if there
// are suspects, the first allows for them, and for a few other faults too. The margin of an
// eighth and eight more is only a guess.
pub fn first_faults(suspects: Size) -> Int {
  if suspects == 0 { 0 } else { suspects + suspects / 8 + 8 }
}
