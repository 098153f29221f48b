// Makes trees of faulty rows, and leaves out only those that can't have a place.

import ./arrange { Link }
import ./faults { Fault }
import ./outline { Outline }

// A repair of rows with depths. It has no stand-ins, so its items are the rows themselves.
pub type DepthRepair<Row> {
  repaired: Outline<Row>,
  // Every fault, just as a salvage reports them.
  pub faults: List<Fault>,
  // The positions of the duplicates other than the first, in order.
  pub left_out: List<Size>,
}

pub fn DepthRepair.outline<Row>(self) -> read Outline<Row> { @repaired }

pub fn of_links<Row>(rows: [Row], links: [Link], take faults: List<Fault>) -> DepthRepair<Row> {
  from rows

  places = arrange.reading_order(links)
  left_out = arrange.left_out(rows.size, places)
  DepthRepair { repaired: outline.of_places(rows, places), faults, left_out }
}
