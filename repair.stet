// Makes trees of faulty rows, and leaves out only those that can't have a place.

import ./arrange { Link, Place }
import ./mending { Plan }
import ./faults { Fault }
import ./outline { Outline }

// An item of a repaired hierarchy.
pub type Member<Row, K> =
  | row(read Row)
  // This takes the place of a missing ancestor. It has that ancestor's key, and the position of the
  // earliest kept row that needs it.
  | stand_in(K, Size)

// A repair of rows with parent keys or paths. An Outline only borrows its items, so this owns the
// stand-ins, and each place names one of `members`.
pub type Repair<Row, K> {
  members: List<Member<Row, K>>,
  places: List<Place>,
  // Every fault, just as a salvage reports them.
  pub faults: List<Fault>,
  // The positions of the empty paths, and of the duplicates other than the first, in order.
  pub left_out: List<Size>,
}

// Lists the repaired hierarchy, in time that grows with its size.
pub fn Repair.outline<Row, K>(self) -> Outline<Member<Row, K>> {
  outline.of_places(@members, @places)
}

pub fn of_plan<Row, K: Copy>(
  rows: [Row],
  take plan: Plan<K>,
  take faults: List<Fault>,
) -> Repair<Row, K> {
  var members = List<Member<Row, K>>()
  for slot in plan.slots {
    match slot {
      :row(row) => members.push(:row(rows[row]))
      :stand_in(key, row) => members.push(:stand_in(key, row))
    }
  }

  places = arrange.ranked_reading_order(plan.links, plan.slots.map(slot => slot.position()))
  Repair { members, places, faults, left_out: plan.left_out }
}

// A repair of rows with depths. It has no stand-ins, so its items are the rows themselves.
pub type DepthRepair<Row> {
  repaired: Outline<Row>,
  // Every fault, just as a salvage reports them.
  pub faults: List<Fault>,
  // The positions of the duplicates other than the first, in order.
  pub left_out: List<Size>,
}

pub fn DepthRepair.outline<Row>(self) -> read Outline<Row> { @repaired }

pub fn of_links<Row>(rows: [Row], links: [Link], take faults: List<Fault>) -> DepthRepair<Row> {
  from rows

  places = arrange.reading_order(links)
  left_out = arrange.left_out(rows.size, places)
  DepthRepair { repaired: outline.of_places(rows, places), faults, left_out }
}
