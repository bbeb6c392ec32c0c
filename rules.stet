// What the package's claims mean by a reading. It shares nothing with the search but its types.

pub module

// Who wrote an item: the source whose script is at this index, or none of them.
pub type Owner = source(Size) | stray

// For each item that's signed, its index and the source that signed it.
pub type Signatures = Map<Int, Int>

pub const unsigned: Signatures = Map()

// Whether an item isn't signed, or was signed by this source.
pub spec fn may_go_to(signed: Signatures, item: Int, source: Int) -> Bool {
  if signed.get(item) is some(signer) { signer == source }
}

// How many items are given to a source.
pub spec fn share(owners: [Owner], source: Int) -> Int {
  owners.count(owner => owner is :source(other) and other == source)
}

pub spec fn steps_done(owners: [Owner], script_count: Int) -> [Int] {
  range_list(0, script_count).map(source => share(owners, source))
}

pub spec fn stray_count(owners: [Owner]) -> Int { owners.count(owner => owner is :stray) }

// Whether these owners for the first items give each source the start of its script, in order, and
// no item that another signed.
pub spec fn is_reading_with<Item, Step>(
  items: [Item],
  scripts: [List<Step>],
  matches: pure fn(Item, Step) -> Bool,
  max_strays: Int,
  owners: [Owner],
  signed: Signatures,
) -> Bool {
  owners.size <= items.size and stray_count(owners) <= max_strays and every index, owner in owners {
    if owner is :source(source) {
      source < scripts.size
        and may_go_to(signed, index, source)
        and share(owners[..index], source) < scripts[source].size
        and matches(items[index], scripts[source][share(owners[..index], source)])
    }
  }
}

// Whether a reading covers every item and finishes every script.
pub spec fn is_complete<Item, Step>(items: [Item], scripts: [List<Step>], owners: [Owner]) -> Bool {
  owners.size == items.size
    and every source, script in scripts { share(owners, source) == script.size }
}

// Whether a reading explains more items than another, or as many with no more strays.
pub spec fn is_no_worse(owners: [Owner], other: [Owner]) -> Bool {
  owners.size > other.size
    or (owners.size == other.size and stray_count(owners) <= stray_count(other))
}

// Whether some complete reading gives an item to this owner.
pub spec fn is_possible_with<Item, Step>(
  items: [Item],
  scripts: [List<Step>],
  matches: pure fn(Item, Step) -> Bool,
  max_strays: Int,
  item: Int,
  owner: Owner,
  signed: Signatures,
) -> Bool {
  any owners: List<Owner> {
    is_reading_with(items, scripts, matches, max_strays, owners, signed)
      and is_complete(items, scripts, owners)
      and 0 <= item < owners.size
      and owners[item] == owner
  }
}

// Whether the sources come first and in order, and no owner comes twice.
pub spec fn are_in_order(owners: [Owner]) -> Bool {
  every later in 0..owners.size {
    every earlier in 0..later {
      owners[earlier] is :source(a) and if owners[later] is :source(b) { a < b }
    }
  }
}

// The same terms, for the claims of callers who pass no signatures.

pub spec fn is_reading<Item, Step>(
  items: [Item],
  scripts: [List<Step>],
  matches: pure fn(Item, Step) -> Bool,
  max_strays: Int,
  owners: [Owner],
) -> Bool {
  is_reading_with(items, scripts, matches, max_strays, owners, unsigned)
}

pub spec fn is_possible<Item, Step>(
  items: [Item],
  scripts: [List<Step>],
  matches: pure fn(Item, Step) -> Bool,
  max_strays: Int,
  item: Int,
  owner: Owner,
) -> Bool {
  is_possible_with(items, scripts, matches, max_strays, item, owner, unsigned)
}
