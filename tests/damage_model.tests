// The rules for lost steps and unfinished scripts as slow code, which tries every way to give the
// items to steps. It calls nothing of the package's.

import untangle { Fate, StepId }

// A step is the list of the items that it accepts, so steps can overlap in any way.
pub data Damaged {
  items: List<Int>,
  scripts: List<List<List<Int>>>,
  max_strays: Size,
  max_lost: Size,
  may_be_unfinished: Bool,
  signed: Map<Int, Int> = Map(),
}

pub fn Damaged.steps(self) -> List<StepId> {
  var all = List<StepId>()
  for source, script in @scripts {
    for step in 0..script.size { all.push(StepId { source, step }) }
  }

  all
}

// Whether a reading sees this step, or a later one of the same script.
fn gets_to(reading: [StepId?], id: StepId) -> Bool {
  reading.any(seen => seen is some(other) and other.source == id.source and other.step >= id.step)
}

// If it must_finish, the steps that aren't reached are lost too.
pub fn Damaged.lost_in(self, reading: [StepId?], must_finish: Bool) -> List<StepId> {
  @steps().filter(id => not reading.has(id) and (must_finish or gets_to(reading, id)))
}

pub fn Damaged.fate_in(self, reading: [StepId?], id: StepId) -> Fate {
  if reading.has(id) { return :seen }
  if gets_to(reading, id) or not @may_be_unfinished { :lost } else { :not_reached }
}

pub fn Damaged.faults(self, reading: [StepId?], must_finish: Bool) -> Int {
  reading.count(seen => seen is none) + @lost_in(reading, must_finish).size
}

fn Damaged.longer_readings(self, reading: List<StepId?>) -> List<List<StepId?>> {
  var choices = List<StepId?>()
  if reading.count(seen => seen is none) < @max_strays { choices.push(none) }
  for id in @steps() {
    if @scripts[id.source][id.step].has(@items[reading.size]) and not gets_to(reading, id) {
      choices.push(id)
    }
  }

  choices
    .map(choice => reading + [choice])
    .filter(longer => @lost_in(longer, false).size <= @max_lost and @keeps_signatures(longer))
}

fn Damaged.keeps_signatures(self, reading: [StepId?]) -> Bool {
  for item, seen in reading {
    if seen is some(id) and @signed.has(item) and @signed[item] != id.source { return false }
  }

  true
}

// Every reading of as many items as can be explained.
pub fn Damaged.longest_readings(self) -> List<List<StepId?>> {
  var readings: List<List<StepId?>> = [[]]
  for _ in @items {
    longer = readings.flat_map(reading => @longer_readings(reading))
    if longer.is_empty() { break }
    readings = longer
  }

  readings
}

pub fn Damaged.is_complete(self, reading: [StepId?]) -> Bool {
  reading.size == @items.size and @lost_in(reading, not @may_be_unfinished).size <= @max_lost
}

pub fn Damaged.with_fewest_faults(
  self,
  readings: [List<StepId?>],
  must_finish: Bool,
) -> List<List<StepId?>> {
  fewest = readings.map(reading => @faults(reading, must_finish)).min()
  readings.filter(reading => @faults(reading, must_finish) == fewest)
}
