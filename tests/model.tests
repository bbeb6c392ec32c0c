// The spec's words as slow code, which tries every way to hand out the items. It calls nothing of
// the package's.

import untangle { Owner }

// A step is the list of the items that it accepts, so steps can overlap in any way.
pub data Case {
  items: List<Int>,
  scripts: List<List<List<Int>>>,
  max_strays: Size,
  signed: Map<Int, Int> = Map(),
}

fn Case.given_to(self, owners: [Owner], owner: Owner) -> List<Int> {
  var given = List<Int>()
  for index in 0..owners.size {
    if owners[index] == owner { given.push(@items[index]) }
  }

  given
}

fn Case.is_reading(self, owners: [Owner]) -> Bool {
  for source, script in @scripts {
    given = @given_to(owners, :source(source))
    if given.size > script.size { return false }
    for index, item in given {
      if not script[index].has(item) { return false }
    }
  }

  for item, signer in @signed {
    if owners.get(item) is some(:source(source)) and source != signer { return false }
  }

  @given_to(owners, :stray).size <= @max_strays
}

pub fn Case.steps_done(self, owners: [Owner]) -> List<Size> {
  List.filled_by(@scripts.size, source => Size(@given_to(owners, :source(source)).size))
}

pub fn Case.everyone(self) -> List<Owner> {
  List.filled_by(@scripts.size, source => Owner.source(source)) + [Owner.stray]
}

// Every reading of as many items as can be explained.
pub fn Case.longest_readings(self) -> List<List<Owner>> {
  var readings: List<List<Owner>> = [[]]
  for _ in @items {
    longer = readings
      .flat_map(owners => @everyone().map(owner => owners + [owner]))
      .filter(owners => @is_reading(owners))

    if longer.is_empty() { break }
    readings = longer
  }

  readings
}

pub fn Case.is_complete(self, owners: [Owner]) -> Bool {
  owners.size == @items.size and @steps_done(owners) == @scripts.map(script => Size(script.size))
}
