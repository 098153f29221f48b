// Carries out what repair_plan.stet has planned, and holds the result that a user gets.

import ./arrange { Link, Place }
import ./repair_plan { Plan, Slot }
import ./faults { Fault }
import ./outline { Outline }

// An item of a repaired hierarchy.
pub type Member<Row, K> =
  | row(read Row)
  // This takes the place of a missing ancestor. It has that ancestor's key, and the position of the
  // earliest kept row that needs it.
  | stand_in(K, Size)

// A repair of rows with parent keys or paths. An Outline only borrows its items, so this owns the
// stand-ins. `members` has one for each slot of the plan, and `places` has those slots' order.
pub type Repair<Row, K> {
  internal readonly members: List<Member<Row, K>>,
  internal readonly places: List<Place>,
  // Every fault, just as a salvage reports them.
  pub faults: List<Fault>,
  // The positions of the empty paths, and of the duplicates other than the first, in order.
  pub left_out: List<Size>,
}
  claim every place in @places { place.slot() < @members.size }
  claim outline.skips_no_depth(@places, place => place.depth)
  claim every at, place in @places {
    if @members.get(place.slot()) is some(:stand_in(_, _)) {
      at + 1 < @places.size and @places[at + 1].depth > place.depth
    }
  }

// Lists the repaired hierarchy, in time that grows with its size.
pub fn Repair.outline<Row, K>(self) -> Outline<Member<Row, K>> {
  claim terminates
  claim result.lists(@members, @places)

  // No stand-in is a leaf, so each has a row somewhere below it.
  claim every at, entry in result.entries {
    if entry.item is :stand_in(_, _) {
      at + 1 < result.entries.size and result.entries[at + 1].depth > entry.depth
    }
  }

  outline.of_places(@members, @places)
}

pub fn of_plan<Row, K: Copy>(
  rows: [Row],
  take plan: Plan<K>,
  take faults: List<Fault>,
) -> Repair<Row, K> {
  require plan.row_count == rows.size
  proved require plan.makes_trees()
  claim result.follows(rows, old plan) and result.faults == old faults

  var members = List<Member<Row, K>>()
  for done, slot in plan.slots {
    invariant members.size == done
      and every at, member in members { fills(member, plan.slots[at], rows) }

    match slot {
      :row(row) => members.push(:row(rows[row]))
      :stand_in(key, row) => members.push(:stand_in(key, row))
    }
  }

  places = arrange.ranked_reading_order(plan.links, plan.slots.map(slot => slot.position()))
  proof arrange.trees_are_placed(plan.links, places)

  // Each stand-in has a child, which is placed below it.
  prove every at, place in places {
    if members[place.slot()] is :stand_in(_, _) {
      at + 1 < places.size and places[at + 1].depth > place.depth
    }
  } by {
    if plan.links.find(:child_of(place.slot())) is some(child) {
      arrange.parent_is_no_leaf(plan.links, places, at, child)
    }
  }

  Repair { members, places, faults, left_out: plan.left_out }
}

// A repair of rows with depths. It has no stand-ins, so its items are the rows themselves.
pub type DepthRepair<Row> {
  repaired: Outline<Row>,
  // Every fault, just as a salvage reports them.
  pub faults: List<Fault>,
  // The positions of the duplicates other than the first, in order.
  pub left_out: List<Size>,
}

pub fn DepthRepair.outline<Row>(self) -> read Outline<Row> {
  claim identical(result, @repaired)

  @repaired
}

pub fn of_links<Row>(rows: [Row], links: [Link], take faults: List<Fault>) -> DepthRepair<Row> {
  from rows
  proved require links.size == rows.size and arrange.are_trees(links)
  claim result.follows(rows, links) and result.faults == old faults
  claim every row, link in links { result.left_out.has(row) == (link is :detached) }
  claim result.outline().entries.size + result.left_out.size == rows.size
  claim if result.left_out.is_empty() { result.outline().follows(rows, links) }

  places = arrange.reading_order(links)
  proof arrange.trees_are_placed(links, places)
  left_out = arrange.left_out(rows.size, places)
  DepthRepair { repaired: outline.of_places(rows, places), faults, left_out }
}

// The claims are written in these terms.

// Whether it has a member for each slot that isn't detached, once, under the parent that its link
// gives it and with siblings in the order of their positions.
pub spec fn Repair.follows<Row, K>(self, rows: [Row], plan: Plan<K>) -> Bool {
  @members.size == plan.slots.size
    and (every at, member in @members { fills(member, plan.slots[at], rows) })
    and arrange.has_no_repeats(@places)
    and arrange.is_under_parents(@places, plan.links)
    and arrange.has_siblings_by_rank(@places, plan.links, plan.slots.map(slot => position_of(slot)))
    and (every at, link in plan.links { arrange.is_placed(@places, at) == (link is not :detached) })
    and @left_out == plan.left_out
}

spec fn fills<Row, K>(member: Member<Row, K>, slot: Slot<K>, rows: [Row]) -> Bool {
  match member {
    :row(item) => slot is :row(row) and row < rows.size and identical(item, rows[row])
    :stand_in(key, row) => identical(slot, Slot.stand_in(key, row))
  }
}

spec fn position_of<K>(slot: Slot<K>) -> Size {
  match slot {
    :row(row) | :stand_in(_, row) => row
  }
}

// Whether its outline follows the links, and `left_out` has just the rows that it lacks.
pub spec fn DepthRepair.follows<Row>(self, rows: [Row], links: [Link]) -> Bool {
  @repaired.follows_apart_from(@left_out, rows, links)
}
