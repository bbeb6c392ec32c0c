// Cases that are small enough for the slow models, listed in full or drawn at random.

import random
import ../damage_model { Damaged }
import ../model { Case }

// Every list of 0s and 1s, up to a size.
pub fn binary_lists(max_size: Int) -> List<List<Int>> {
  if max_size == 0 { return [[]] }
  var lists: List<List<Int>> = [[]]
  for rest in binary_lists(max_size - 1) { lists.extend([rest + [0], rest + [1]]) }
  lists
}

// Every script of up to two steps, each of which accepts just 0 or just 1.
pub fn binary_scripts() -> List<List<List<Int>>> {
  binary_lists(2).map(script => script.map(item => List.filled(1, item)))
}

// Every way for two sources and an unlisted one to sign some of a list's items.
pub fn all_signatures(item_count: Int) -> List<Map<Int, Int>> {
  var all: List<Map<Int, Int>> = [Map()]
  for item in 0..item_count {
    for earlier in copy all {
      for signer in 0..3 {
        var signed = copy earlier
        signed[item] = signer
        all.push(signed)
      }
    }
  }

  all
}

// Unrelated lists nearly always mismatch at once, so this shuffles the scripts and then damages the
// result a little.
pub fn random_case(edit rng: random.Rng) -> Case {
  kinds = 2 + rng.below(4)
  var scripts = List<List<List<Int>>>()
  for _ in 0..1 + rng.below(4) {
    script = rng.choice(scripts) else List<List<Int>>()
    scripts.push(if rng.below(3) == 0 { script } else { random_script(edit rng, kinds) })
  }

  var items = shuffle_of(edit rng, scripts)
  for _ in 0..rng.below(3) {
    items.insert(rng.below(items.size + 1), rng.below(kinds + 1))
  }

  if rng.below(4) == 0 and not items.is_empty() { _ = items.remove(rng.below(items.size)) }

  // The model is exponential in the number of items.
  items.truncate(9)
  Case { items, scripts, max_strays: rng.below(4) }
}

fn random_script(edit rng: random.Rng, kinds: Int) -> List<List<Int>> {
  List.filled_by(rng.below(4), _ => List.filled_by(1 + rng.below(2), _ => rng.below(kinds)))
}

fn shuffle_of(edit rng: random.Rng, scripts: [List<List<Int>>]) -> List<Int> {
  var turns = List<Int>(), done = List.filled(scripts.size, 0), items = List<Int>()
  for source, script in scripts { turns.grow_by(script.size, source) }
  rng.shuffle(edit turns)
  for source in turns {
    step = scripts[source][done[source]]
    items.push(step[rng.below(step.size)])
    done[source] += 1
  }

  items
}

// A shuffle that has gained some items, lost some, and perhaps been cut off.
pub fn random_damage(edit rng: random.Rng) -> Damaged {
  case = random_case(edit rng)
  var items = copy case.items
  for _ in 0..rng.below(4) {
    if not items.is_empty() { _ = items.remove(rng.below(items.size)) }
  }

  // The model is exponential in the number of items.
  items.truncate(7)
  Damaged {
    items,
    scripts: case.scripts,
    max_strays: case.max_strays,
    max_lost: if rng.below(8) == 0 { 1 << 56 } else { rng.below(5) },
    may_be_unfinished: rng.below(2) == 0,
  }
}

// Signs a few items, mostly by a source that has a step for them. The other signatures may name any
// source, or an item or a source that isn't there.
fn random_signatures(
  edit rng: random.Rng,
  items: [Int],
  scripts: [List<List<Int>>],
) -> Map<Int, Int> {
  var signed = Map<Int, Int>()
  for _ in 0..1 + rng.below(4) {
    index = rng.below(items.size + 2) - 1
    anyone = rng.below(scripts.size + 2) - 1
    writers = List.filled_by(scripts.size, source => source).filter(source => {
      items.get(index) is some(item) and scripts[source].any(step => step.has(item))
    })

    signed[index] = if rng.below(5) == 0 { anyone } else { rng.choice(writers) else anyone }
  }

  signed
}

pub fn random_signed_case(edit rng: random.Rng) -> Case {
  case = random_case(edit rng)
  Case { ..case, signed: random_signatures(edit rng, case.items, case.scripts) }
}

pub fn random_signed_damage(edit rng: random.Rng) -> Damaged {
  case = random_damage(edit rng)
  Damaged { ..case, signed: random_signatures(edit rng, case.items, case.scripts) }
}

// Some signatures for items that aren't in the list, and then those that are.
pub fn with_outside_signatures(
  edit rng: random.Rng,
  signed: Map<Int, Int>,
  item_count: Int,
) -> Map<Int, Int> {
  var all = Map<Int, Int>()
  for _ in 0..1 + rng.below(4) {
    all[if rng.below(2) == 0 { -1 - rng.below(3) } else { item_count + rng.below(3) }] =
      rng.below(5) - 1
  }

  for item, signer in signed { all[item] = signer }
  all
}
