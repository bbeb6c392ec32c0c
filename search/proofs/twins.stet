// Why a search loses nothing by keeping twins in order. Any reading can be made orderly by having
// twins trade their later items, and that moves no item out of its group.

part of twins

pub spec fn Twins.size(self) -> Int { @previous.size }

pub spec fn Twins.are_of<Step>(self, scripts: [List<Step>]) -> Bool {
  @previous.size == scripts.size
    and every source, twin in @previous {
      if twin is some(earlier) { identical(scripts[earlier], scripts[source]) }
    }
    and every source, first in @first {
      first <= source and identical(scripts[first], scripts[source])
    }
}

// Whether none of these sources has a twin.
pub spec fn Twins.leave_out(self, signers: Set<Int>) -> Bool {
  every source, first in @first {
    first == source or not (signers.has(source) or signers.has(first))
  }
}

// Whether each of the first few items may go to all of a group of twins, or to none of it.
pub spec fn Twins.can_trade(self, signed: Signatures, item_count: Int) -> Bool {
  every source, first in @first {
    every item in 0..item_count {
      may_go_to(signed, item, source) == may_go_to(signed, item, first)
    }
  }
}

// The twin that owner has to stay behind.
pub spec fn Twins.before(self, owner: Owner) -> Size? {
  if owner is :source(source) and source < @previous.size { @previous[source] } else { none }
}

pub spec fn Twins.are_alike(self, a: Owner, b: Owner) -> Bool {
  a == b
    or (a is :source(x)
      and b is :source(y)
      and x < @first.size
      and y < @first.size
      and @first[x] == @first[y])
}

pub spec fn Twins.overtakes_at(self, owners: [Owner], index: Int) -> Bool {
  0 <= index < owners.size
    and owners[index] is :source(source)
    and @before(owners[index]) is some(earlier)
    and share(owners[..index], earlier) <= share(owners[..index], source)
}

// Whether no twin overtakes an earlier one in the first few items.
pub spec fn Twins.are_orderly(self, owners: [Owner], count: Int) -> Bool {
  every index in 0..count { not @overtakes_at(owners, index) }
}

pub proof fn twin_stays_behind(
  twins: Twins,
  owners: [Owner],
  count: Int,
  source: Size,
  earlier: Size,
) {
  require 0 <= count <= owners.size,
    twins.are_orderly(owners, count),
    twins.before(:source(source)) == earlier
  claim share(owners[..count], source) <= share(owners[..count], earlier)

  if count > 0 { twin_stays_behind(twins, owners, count - 1, source, earlier) }
}

spec fn partner(source: Size, a: Size, b: Size) -> Size {
  if source == a { b } else if source == b { a } else { source }
}

spec fn new_owner(owner: Owner, a: Size, b: Size) -> Owner {
  if owner is :source(source) { :source(partner(source, a, b)) } else { owner }
}

// The reading in which a and b have traded their items from an index on.
spec fn traded(owners: [Owner], from: Int, a: Size, b: Size) -> [Owner] {
  opaque

  require 0 <= from <= owners.size
  claim result.size == owners.size and result[..from] == owners[..from]
  claim every index in from..owners.size { result[index] == new_owner(owners[index], a, b) }

  owners[..from] + owners[from..].map(owner => new_owner(owner, a, b))
}

proof fn trade_swaps_shares(owners: [Owner], from: Int, a: Size, b: Size, count: Int) {
  require 0 <= from <= count <= owners.size, share(owners[..from], a) == share(owners[..from], b)

  spec after = traded(owners, from, a, b)
  claim every source: Size {
    share(after[..count], partner(source, a, b)) == share(owners[..count], source)
  }

  claim stray_count(after[..count]) == stray_count(owners[..count])

  if count > from {
    trade_swaps_shares(owners, from, a, b, count - 1)
    prove owners[..count] == owners[..count - 1] + [owners[count - 1]]
  }
}

proof fn trade_keeps_reading<Item, Step>(
  items: [Item],
  scripts: [List<Step>],
  matches: pure fn(Item, Step) -> Bool,
  max_strays: Int,
  owners: [Owner],
  from: Int,
  a: Size,
  b: Size,
  signed: Signatures,
) {
  require is_reading_with(items, scripts, matches, max_strays, owners, signed),
    0 <= from <= owners.size
  require a < scripts.size, b < scripts.size, identical(scripts[a], scripts[b])
  require every item in 0..items.size { may_go_to(signed, item, a) == may_go_to(signed, item, b) }
  require share(owners[..from], a) == share(owners[..from], b)

  spec after = traded(owners, from, a, b)
  claim is_reading_with(items, scripts, matches, max_strays, after, signed)
  claim stray_count(after) == stray_count(owners)

  trade_swaps_shares(owners, from, a, b, owners.size)

  prove every index in from..owners.size {
    if owners[index] is :source(source) {
      share(after[..index], partner(source, a, b)) == share(owners[..index], source)
    }
  } by {
    trade_swaps_shares(owners, from, a, b, index)
  }
}

// Twins can trade all of their items, so whatever one could have written, so could the other.
pub proof fn twin_can_stand_in<Item, Step>(
  twins: Twins,
  items: [Item],
  scripts: [List<Step>],
  matches: pure fn(Item, Step) -> Bool,
  max_strays: Int,
  owners: List<Owner>,
  item: Int,
  twin: Owner,
  signed: Signatures,
) {
  require twins.are_of(scripts), twins.can_trade(signed, items.size)
  require is_reading_with(items, scripts, matches, max_strays, owners, signed)
  require is_complete(items, scripts, owners),
    0 <= item < owners.size <= Size.max_items(),
    twins.are_alike(twin, owners[item])
  claim is_possible_with(items, scripts, matches, max_strays, item, twin, signed)

  if owners[item] is :source(a) and twin is :source(b) {
    trade_keeps_reading(items, scripts, matches, max_strays, owners, 0, a, b, signed)
    trade_swaps_shares(owners, 0, a, b, owners.size)
    spec after = traded(owners, 0, a, b)
    prove every source, script in scripts {
      share(after, source) == share(owners, partner(source, a, b))
    }
  }
}

// Mends each overtaking from an index on. A trade may leave the item with a twin that overtakes in
// turn, but always an earlier one.
pub spec fn Twins.put_in_order(self, owners: [Owner], from: Int) -> [Owner] {
  opaque

  require 0 <= from <= owners.size
  decreases (owners.size - from, source_at(owners, from))

  if from == owners.size { return owners }
  if @overtakes_at(owners, from)
      and owners[from] is :source(source)
      and @before(owners[from]) is some(earlier) {
    return @put_in_order(traded(owners, from, source, earlier), from)
  }

  @put_in_order(owners, from + 1)
}

spec fn source_at(owners: [Owner], index: Int) -> Int {
  if owners.get(index) is some(:source(source)) { source } else { 0 }
}

pub proof fn order_keeps_reading<Item, Step>(
  twins: Twins,
  items: [Item],
  scripts: [List<Step>],
  matches: pure fn(Item, Step) -> Bool,
  max_strays: Int,
  owners: [Owner],
  from: Int,
  signed: Signatures,
) {
  require twins.are_of(scripts), twins.can_trade(signed, items.size)
  require is_reading_with(items, scripts, matches, max_strays, owners, signed)
  require 0 <= from <= owners.size, twins.are_orderly(owners, from)

  spec ordered = twins.put_in_order(owners, from)
  claim ordered.size == owners.size and stray_count(ordered) == stray_count(owners)
  claim is_reading_with(items, scripts, matches, max_strays, ordered, signed)
    and twins.are_orderly(ordered, owners.size)
  claim every index, owner in owners { twins.are_alike(owner, ordered[index]) }

  decreases (owners.size - from, source_at(owners, from))

  if from == owners.size { return }
  if twins.overtakes_at(owners, from)
      and owners[from] is :source(source)
      and twins.before(owners[from]) is some(earlier) {
    spec after = traded(owners, from, source, earlier)
    twin_stays_behind(twins, owners, from, source, earlier)
    trade_keeps_reading(items, scripts, matches, max_strays, owners, from, source, earlier, signed)

    order_keeps_reading(twins, items, scripts, matches, max_strays, after, from, signed)
  } else {
    order_keeps_reading(twins, items, scripts, matches, max_strays, owners, from + 1, signed)
  }
}

// The rest is for readings that pass over steps. They're compared by how far each source has got.

pub spec fn Twins.are_twins(self, a: Int, b: Int) -> Bool {
  0 <= a < @first.size and 0 <= b < @first.size and @first[a] == @first[b]
}

// Whether no source has done more steps than the twin before it.
pub spec fn Twins.are_in_step(self, steps_done: [Int]) -> Bool {
  steps_done.size == @previous.size and every source, twin in @previous {
    if twin is some(earlier) { steps_done[source] <= steps_done[earlier] }
  }
}

pub spec fn Twins.first_ahead(self, steps_done: [Int]) -> Int? {
  require steps_done.size == @size()
  claim if result is some(later) {
    0 <= later < @size()
      and @previous[later] is some(earlier)
      and steps_done[earlier] < steps_done[later]
  } else {
    @are_in_step(steps_done)
  }

  range_list(0, @size()).find_where(source => {
    @previous[source] is some(earlier) and steps_done[earlier] < steps_done[source]
  })
}

// Whether the twin after source, if there is one, has yet to get past a step.
pub spec fn Twins.are_behind(self, steps_done: [Int], source: Size, step: Int) -> Bool {
  steps_done.size == @previous.size and every later, twin in @previous {
    if twin == source { steps_done[later] <= step }
  }
}

// The last twin that's past a step, given that source is.
pub spec fn Twins.last_past(self, steps_done: [Int], source: Size, step: Int) -> Size {
  opaque

  claim if @are_in_step(steps_done) and source < @size() and step < steps_done[source] {
    @are_twins(source, result)
      and step < steps_done[result] <= steps_done[source]
      and @are_behind(steps_done, result, step)
  }

  decreases max(@size() - source, 0)

  if steps_done.size != @size() { return source }
  later = range_list(0, @size())
    .find_where(other => { @previous[other] == source and step < steps_done[other] })

  if later is some(next) { @last_past(steps_done, next, step) } else { source }
}

// Whether the twin before source, if there is one, is past a step.
pub spec fn Twins.are_ahead(self, steps_done: [Int], source: Size, step: Int) -> Bool {
  steps_done.size == @previous.size
    and source < @previous.size
    and if @previous[source] is some(earlier) { step < steps_done[earlier] }
}

// The first twin that isn't past a step, given that source isn't.
pub spec fn Twins.first_short_of(self, steps_done: [Int], source: Size, step: Int) -> Size {
  require steps_done.size == @size(), source < @size(), steps_done[source] <= step
  claim @are_twins(source, result)
    and steps_done[result] <= step
    and @are_ahead(steps_done, result, step)
  decreases source

  if @previous[source] is some(earlier) and steps_done[earlier] <= step {
    @first_short_of(steps_done, earlier, step)
  } else {
    source
  }
}

pub proof fn earlier_twin_has_room(
  twins: Twins,
  done: [Int],
  room: [Int],
  source: Size,
  step: Int,
) {
  require done.size == twins.size(), source < twins.size(), done[source] <= step
  require twins.are_in_step(room)
  claim room[source] <= room[twins.first_short_of(done, source, step)]
  decreases source

  if twins.before(:source(source)) is some(earlier) and done[earlier] <= step {
    earlier_twin_has_room(twins, done, room, earlier, step)
  }
}
