// What the package's claims mean by a reading. It shares nothing with the search but Owner.

pub module

// Who wrote an item: the source whose script is at this index, or none of them.
pub type Owner = source(Size) | stray

// How many items are given to a source.
pub spec fn share(owners: [Owner], source: Int) -> Int {
  owners.count(owner => owner is :source(other) and other == source)
}

pub spec fn steps_done(owners: [Owner], script_count: Int) -> [Int] {
  range_list(0, script_count).map(source => share(owners, source))
}

pub spec fn stray_count(owners: [Owner]) -> Int { owners.count(owner => owner is :stray) }

// Whether these owners for the first items give each source the start of its script, in order.
pub spec fn is_reading<Item, Step>(
  items: [Item],
  scripts: [List<Step>],
  matches: pure fn(Item, Step) -> Bool,
  max_strays: Int,
  owners: [Owner],
) -> Bool {
  owners.size <= items.size and stray_count(owners) <= max_strays and every index, owner in owners {
    if owner is :source(source) {
      source < scripts.size
        and share(owners[..index], source) < scripts[source].size
        and matches(items[index], scripts[source][share(owners[..index], source)])
    }
  }
}

// Whether a reading covers every item and finishes every script.
pub spec fn is_complete<Item, Step>(items: [Item], scripts: [List<Step>], owners: [Owner]) -> Bool {
  owners.size == items.size
    and every source, script in scripts { share(owners, source) == script.size }
}
